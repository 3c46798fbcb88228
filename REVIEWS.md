# Reviews

## 2027-01-08, second review, at fe80864

**One bug was found, in the forecast.** The first review's two questions, below, are still open.

### Bug: a match that depends on a few large gifts is "On course to fill" when it will most likely go unused

**The input.** On the page as it first opens, add a match from Big Fund: a total of $500, noon to 1 pm, $2 per $1 for everyone, with a smallest gift of $5,000.

**The right answer** is that the $500 will very likely go unused. Only a major donor's largest gift qualifies. That's one in 16 of their gifts, and they make about 1.1 gifts in that hour, so the chance of filling it is about 6%. SPEC.md says that the page "predicts which offers will go partly unused", and README.md says that the forecast is about this simulation, so the simulation is what it has to agree with.

**What the page did.** It said, in green, "On course to fill" and "53% chance of claiming it all", and counted none of the $500 in "Forecast to go unused". It still said so at noon. At midnight it said "$500 went unused". That wasn't bad luck: over 1,000 days with other donors, the offer filled on 56, and paid nothing on the other 944.

It isn't only that offer. Each row is the forecast at 6 am, against days with no moves, from different seeds:

| Donors | Offer, for everyone | The page said | It filled on |
|-|-|-|-|
| The sample | $500, noon to 1 pm, $2 per $1, gifts of $5,000 or more | On course to fill, 53% | 56 of 1,000 days |
| The sample | $1,000, noon to 1 pm, $2 per $1, gifts of $1,000 or more | On course to fill, 55% | 242 of 1,000 |
| The sample | $2,500, 6 pm to 10 pm, $2 per $1, gifts of $2,500 or more | On course to fill, 50% | 74 of 400 |
| The sample | $1,000, 7 pm to 9 pm, $1 per $1, gifts of $2,500 or more | About $300 will go unused | 48 of 400, and all $1,000 went unused on the rest |
| A small office | $2,000, noon to 1 pm, $1 per $1, any gift | On course to fill, 51% | 93 of 400 |
| A small office | $4,000, 7 pm to 9 pm, $1 per $1, any gift | On course to fill, 53% | 105 of 400 |

The small office's groups have 240, 90, 120 and 6 people, who expect 17, 22, 5 and 3 gifts. Its major donors' usual gift is $5,000, and the rest is as in the sample. So an offer needs no smallest gift to be affected. With only its $2,000 offer, the page also said that personal calls at noon would claim $250 more on average, and they claimed about $520.

Staff who size a sponsor's offer by this are told that it's safe when it's not. Nothing warns them, and README.md's table measures only the usual offers.

### For the owner to decide

**Should "Back an hour" ask first, or be undoable?** README.md says that it doesn't ask. At noon, ring in $8,000 and send the newsletter, then skip to 1 pm, when $58,787.97 is raised. Press "Back an hour", and then "Skip an hour", which looks like its opposite. Both moves are gone, and the total at 1 pm is $30,331.11. Only the button's tooltip says that it undoes anything.

### What else was tried

All of it was on the built page, in Chromium, and none of it showed a bug.

- **Other forecasts,** each against 400 or 1,000 days. Alder & Finch's 98% held on 980 of 1,000. Nine bonuses in two small offices, one with 30% of payments failing, were each within ten points of their chance. The first suggestion says $9,100, and claimed about $8,500.
- **The ledger.** Searching, sorting, the filter's counts, and staying on its last page while going back to 6 am.
- **Announcements.** Publishing each kind of milestone, undoing them all with Stolen cards, correcting and copying them, and reloading.
- **The running clock.** A whole day at 8×, taking suggestions as they came, was the same after a reload. A time that has just passed can't be booked. Escape from Our donors or a lead gift restarts the clock.
- **Forms and saves.** Amounts typed a key at a time, and emptying an offer's limit. Neither the offer form nor Our donors can be saved once another tab has started the day. A save from before Our donors opens, and 0%, 4% and 30% failing each give 456 gifts.

### Too small to call bugs

- The ledger's search finds names, gift numbers and payment states. It finds nothing for a sponsor, an amount or "first-time", though the rows show them, or for a donor's number.
- A double click on "Do it" also takes the next suggestion, unread, and one on the Chargeback drill fails two gifts.
- After Enter on "Extend", nothing has the keyboard's focus.

## 2027-01-08, at 5236c75

**No bug was found.** Two questions for the owner follow, and then what was tried.

### For the owner to decide

1. **An offer that's meant for lead gifts stops them from being rung in.** This is README.md's open question. Add an all-day match of $10,000 from Big Fund, with a smallest gift of $6,000. The page drafts "Big Fund has at least $10,000 left to match gifts … giving $6,000 or more". At noon, ring in $8,000. It's refused, because Big Fund is out of reach. So is every lead gift of $6,000 or more, all day, even one that's meant for Tidewater Bank. The ticket says that a lead gift needn't be in proportion to the usual gift, but it also keeps the rule that such an offer never pays. The page's way around this is to go back to 6 am and raise the major donors' usual gift. That undoes the day's moves, and inflates the rehearsal: at $600, "If you'd done nothing" goes from $72,092.87 to $81,415.87. Should a lead gift be able to claim such an offer?
2. **In a small office, the simulation can use up the major donors before their lead gifts are due.** Give the major donors 3 people, and keep their 14 gifts. All three have given by 3:20 pm, so no lead gift can be tried against Marlowe Trust at 7 pm. That follows the ticket's rule, and the form gives the reason. Should a lead gift then come from a major donor who has already given?

### What was tried

All of it was on the built page, in Chromium.

- **The money.** 131 generated days, with odd offices, up to eight offers, caps from 1¢ to $10,000,000, and random lead gifts, drills, extensions, posts, reloads and going back. A separate model agreed with each gift's match in the download, each bonus, the total raised, the donors and what was left unused.
- **Lead gifts.** The totals of the ticket's cases 1 to 3, 22 odd amounts, a gift that empties a cap and is topped up by a chargeback, and a milestone that's won by one, charged back, corrected and won again.
- **Doing it twice.** A double click or two Enters rings in one gift, and a double click on Remove removes one offer.
- **Two tabs.** None of 56 chargebacks was lost while the other tab's clock ran, half of them in a day with the most donors. A tab that was frozen, or came back by the Back button, caught up before it saved.
- **Saves.** Full storage is reported. A save that's cut short starts a fresh day without a word, as the owner has already settled.
- **Odd text.** Sponsors with quotes, commas, a formula, markup, Arabic, control characters or the same name, amounts in a German browser, and a phone's width.
- **Size.** With 40,000 people and over 9,000 gifts, an outage of 914 payments took 0.6 s. With eight bonuses and twenty Stolen cards drills, a reload took 5 s.

### Too small to call bugs

- The offer form says only "This isn't valid." of an amount that it refuses, such as a smallest gift of 0 or a total of $20,000,000. The other forms give the range.
- The offer form takes "1e3" as $1,000, and "+5" as $5. The lead gift's form takes neither.
