// A console for rehearsing a charity's giving day.
import widgets/tooltips
import ./views/offer_list { OfferList }
import ./views/timeline { Timeline }
import ./views/top_bar { TopBar }
import ./views/totals { Totals }

view Page() {
  <div>
    <TopBar/>
    <main>
      <Totals/>
      <Timeline/>
      <OfferList/>
    </main>
    <tooltips.Tooltips/>
  </div>
}
