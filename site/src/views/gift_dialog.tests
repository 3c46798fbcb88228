import test_tabs { BrowserTab, css }
import ../reckoning { reckon }
import ../rules/day
import ../steps { open_at, open_gift, open_with_early_birds, total_pending, total_raised }
import ../words/gift_words { donor_name }

with test_tabs

// The day's first gift is $25 from a first-time donor at 6 am.
const first_gift = "Gift 1, from {donor_name(10_104)}"

test "a gift explains its match, and a chargeback releases just that" {
  tab = open_at(24)
  tab.click(css("th button", text: "Gift"))
  expect tab.texts(css("tbody td:nth-child(5)"))[0] == "$62.50"
  expect tab.texts(css("tbody tr:first-child .share"))
    == ["Alder & Finch $12.50", "Okafor Family Fund $50"]

  tab.click(first_gift)
  expect tab.texts(css("dialog .number")) == ["$12.50", "$50.00", "$0.00", "$0.00", "$0.00"]
  expect tab.texts(css("dialog li small"))[1..3]
    == ["Matched in full.", "It came before the offer opened at noon."]

  // Alder & Finch ran out in the evening, and Okafor never did.
  tab.click("Charge it back")
  expect tab.texts(css("dialog li small"))[..2]
    == ["Released $12.50, and all of it went to gifts that the cap had cut short.", "Released $50."]
  expect not tab.is_visible("Charge it back")

  tab.click("Close")
  sums = reckon(day.length, failed: [0])
  expect tab.texts(css(".progress strong"))[..4] == sums.owed.map(money.with_cents)
  expect total_raised(tab) == money.with_cents(sums.given + sums.owed.sum())
  expect tab.texts(css("tbody tr:first-child .badge")) == ["Failed"]
}

test "the gift that cost a bonus says so beside that sponsor, and no other gift does" {
  tab = open_with_early_birds(donors: 9, hour: 7)
  no_match = "A bonus counts people, and matches no gift."
  open_gift(tab, 10, "Noor Vance")
  tab.click("Charge it back")
  expect tab.texts(css("dialog .sponsor-0 small")) == ["Released $5."]
  expect tab.texts(css("dialog li small"))[4..]
    == [no_match, "That took back the $1,000 bonus from Early Birds."]

  tab.click("Close")
  open_gift(tab, 4, "Noor Patel")
  tab.click("Charge it back")
  expect tab.texts(css("dialog li small"))[4..] == [no_match, no_match]
}

// What the open gift's dialog says beside this sponsor.
fn note_for(tab: BrowserTab, sponsor: Str) -> Text {
  offer = tab.texts(css("dialog li strong")).find_where(name => name == sponsor)
    else panic("no such sponsor")
  tab.texts(css("dialog li small"))[offer]
}

test "declining a payment releases what it held, and leaves the total raised alone" {
  tab = open_at(12)
  expect total_pending(tab) == "$2,232.78"

  open_gift(tab, 126, "Theo Hughes")
  expect tab.texts(css("dialog h2")) == ["$250 from Theo Hughes"]

  tab.click("Decline the payment")
  expect tab.texts(css("dialog hgroup p"))[0].ends_with(". Declined at 12:00 pm.")
  expect note_for(tab, "Alder & Finch") == "Released $125."
  expect note_for(tab, "Okafor Family Fund") == "Released $500."

  tab.click("Close")
  expect total_pending(tab) == "$1,357.78" and total_raised(tab) == "$19,560.65"

  open_gift(tab, 128, "Mateo Young")
  expect note_for(tab, "Okafor Family Fund") == "The offer is only for first-time donors."
}

test "a gift says why each offer didn't match it" {
  tab = open_at(20)
  open_gift(tab, 338, "Maya Lopez")
  expect note_for(tab, "Alder & Finch") == "It qualifies for $25.75, but the cap was reached."
  expect note_for(tab, "Tidewater Bank") == "It came after the offer closed at 1 pm."
  expect note_for(tab, "Marlowe Trust") == "The offer is only for returning donors."

  tab.click("Close")
  open_gift(tab, 339, "Nell Ellis")
  expect note_for(tab, "Marlowe Trust") == "It's less than the offer's smallest gift."

  tab.click("Close")
  open_gift(tab, 331, "Imani Garza")
  expect note_for(tab, "Alder & Finch") == "It held nothing when it failed."
}
