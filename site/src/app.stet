// A console for rehearsing a charity's giving day.
import widgets/dialog
import widgets/toasts
import widgets/tooltips
import ./room
import ./sim/scripts { Script }
import ./views/debrief { Debrief }
import ./views/desk { Desk }
import ./views/gift_dialog { GiftDialog }
import ./views/gift_table { GiftTable }
import ./views/lead_gift_dialog { LeadGiftDialog }
import ./views/next_move { NextMove }
import ./views/offer_editor { OfferEditor }
import ./views/offer_list { OfferList }
import ./views/office_dialog { OfficeDialog }
import ./views/timeline { Timeline }
import ./views/top_bar { TopBar }
import ./views/totals { Totals }

// Starting over can't be undone, so no control may do it without asking.
claim before room.start_over(_) { dialog.confirm returned true }

// Nor may going back undo a move without asking. It always keeps those that were made at 6 am.
claim before Script.rewound(script, to) {
  dialog.confirm returned true
    or every turn in script.turns { turn.minute == 0 or turn.minute < to }
}

view Page() {
  <div>
    <TopBar/>
    <main>
      <Totals/>
      <div class="console">
        <div>
          <Timeline/>
          <OfferList/>
        </div>
        <div>
          if room.is_over { <Debrief/> } else { <NextMove/> }
          <Desk/>
        </div>
      </div>
      <GiftTable/>
    </main>
    if room.dialog is some(open) {
      match open {
        :gift(id) => <GiftDialog id={id}/>
        :offer(id) => <OfferEditor id={id}/>
        :office => <OfficeDialog/>
        :lead_gift => <LeadGiftDialog/>
      }
    }
    <dialog.ConfirmDialog/>
    <toasts.ToastList/>
    <tooltips.Tooltips/>
  </div>
}
