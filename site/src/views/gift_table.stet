// Every gift of the day, to search, open and download.
import browser
import fields
import icons { Icon }
import extra/data_table { DataTable, column }
import ../room
import ../rules/day { Minute }
import ../rules/gifts { Status }
import ../rules/ledger { Ledger }
import ../rules/money
import ../words/gift_words { donor_name }
import ../words/spreadsheets { spreadsheet }
import ./gift_dialog { StatusBadge }
import ./lead_gift_dialog { LeadGiftButton }

data GiftRow {
  number: Int,
  minute: Minute,
  donor: Text,
  is_first_time: Bool,
  cents: Int,
  matched: Int,
  status: Status,
}

pub GiftRow is fields.Fields

pub view GiftTable() {
  var query = data_table.Query { page_size: 10 }

  // The widths are set, so that the columns don't shift as gifts arrive.
  live columns = [
    column("donor", "Donor", width: 220),
    column("number", "Gift", width: 80),
    column("minute", "Time", width: 100, searchable: false),
    column("cents", "Amount", width: 110, searchable: false),
    column("matched", "Match", width: 130, searchable: false),
    column("sponsors", "Matched by", cell_class: "wrap", has_data: false),
    column("status", "Payment", filter: true, width: 120),
  ]
  live table = data_table.table(
    rows(room.rehearsal.ledger),
    row => "{row.number}",
    @columns,
    @query,
    default_sort: "-number",
    on.query: @query = value,
  )

  <section class="panel ledger" aria-label="Ledger">
    <header>
      <h2>"Ledger"</h2>
      <LeadGiftButton class="small ring"/>
      <button
        class="small ghost"
        disabled={room.rehearsal.ledger.gifts.is_empty()}
        on.click={Files.download(File([spreadsheet(room.rehearsal.ledger)], "ledger.csv"))}
      >
        <Icon name={icons.download}/>"Download CSV"
      </button>
    </header>
    <DataTable table={@table} label="Gifts" empty={empty_text()}>
      view cell(row, field) {
        match field {
          "donor" => <Donor row={row}/>
          "minute" => "{day.clock_time(row.minute)}"
          "cents" => "{money.with_cents(row.cents)}"
          "matched" => "{money.with_cents(row.matched)}"
          "sponsors" => <Sponsors id={row.number - 1}/>
          "status" => <StatusBadge status={row.status}/>
          else => "{@table.cell_text(row, field)}"
        }
      }
    </DataTable>
  </section>
}

fn empty_text() -> Str {
  if room.now == 0 { return "Gifts will appear here once the day starts." }
  if room.is_over { "Nobody gave today." } else { "Nobody has given yet." }
}

view Donor(row: GiftRow) {
  <button
    class="link"
    aria-label="Gift {row.number}, from {row.donor}"
    on.click={room.open_dialog(:gift(row.number - 1))}
  >
    {row.donor}
  </button>
  if row.is_first_time { <small class="muted">" first-time"</small> }
}

view Sponsors(id: Size) {
  for offer, pool in room.rehearsal.ledger.pools key offer {
    if pool.shares.get(id) is some(share) and share > 0 {
      <span class="share sponsor-{offer}">"{pool.offer.sponsor} {money.exact(share)}"</span>
    }
  }
}

fn rows(ledger: Ledger) -> List<GiftRow> {
  List.filled_by(ledger.gifts.size, id => {
    gift = ledger.gifts[id]
    GiftRow {
      number: id + 1,
      minute: gift.minute,
      donor: donor_name(gift.donor),
      is_first_time: gift.is_first_time,
      cents: gift.cents,
      matched: ledger.pools.sum(pool => Int(pool.shares[id])),
      status: gift.status,
    }
  })
}
