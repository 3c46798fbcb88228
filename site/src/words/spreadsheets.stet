// The ledger's download, as the text of a CSV file.
import csv
import ../rules/day
import ../rules/downloads
import ../rules/ledger { Ledger }
import ../rules/money { Dollars }
import ./gift_words { donor_name }

pub fn spreadsheet(ledger: Ledger) -> Text {
  headings: List<Text> = ["Gift", "Time", "Donor number", "Donor", "Amount", "Payment"]
  var out = csv.Writer.for_people(',')
  out.write_row(headings + ledger.pools.map(pool => pool.offer.sponsor))
  for row in downloads.rows(ledger) {
    var cells: List<Text> = if row.gift is some(id) {
      gift = ledger.gifts[id]
      ["{id + 1}", day.clock_time(gift.minute), "{gift.donor}", donor_name(gift.donor)]
    } else {
      ["", "", "", "Bonus"]
    }

    cells.append([Dollars.units(row.cents).text(), row.status.name])
    out.write_row(cells + row.shares.map(share => Dollars.units(share).text()))
  }

  // Excel needs the byte-order mark to read the file as UTF-8.
  "\u{feff}{out.take_text()}"
}
