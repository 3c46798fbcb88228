# Reviews

## 2027-01-08, at 5236c75

**No bug was found.** Two questions for the owner follow, and then what was tried.

### For the owner to decide

1. **An offer that's meant for lead gifts stops them from being rung in.** This is README.md's open question. Add an all-day match of $10,000 from Big Fund, with a smallest gift of $6,000. The page drafts "Big Fund has at least $10,000 left to match gifts … giving $6,000 or more". At noon, ring in $8,000. It's refused, because Big Fund is out of reach. So is every lead gift of $6,000 or more, all day, even one that's meant for Tidewater Bank. The ticket says that a lead gift needn't be in proportion to the usual gift, but it also keeps the rule that such an offer never pays. The page's way around this is to go back to 6 am and raise the major donors' usual gift. That undoes the day's moves, and inflates the rehearsal: at $600, "If you'd done nothing" goes from $72,092.87 to $81,415.87. Should a lead gift be able to claim such an offer?
2. **In a small office, the simulation can use up the major donors before their lead gifts are due.** Give the major donors 3 people, and keep their 14 gifts. All three have given by 3:20 pm, so no lead gift can be tried against Marlowe Trust at 7 pm. That follows the ticket's rule, and the form gives the reason. Should a lead gift then come from a major donor who has already given?

### What was tried

All of it was on the built page, in Chromium.

- **The money.** 131 generated days, with odd offices, up to eight offers, caps from 1¢ to $10,000,000, and random lead gifts, drills, extensions, posts, reloads and going back. A separate model agreed with each gift's match in the download, each bonus, the total raised, the donors and what was left unused.
- **Lead gifts.** The totals of the ticket's cases 1 to 3, 22 odd amounts, a gift that empties a cap and is topped up by a chargeback, and a milestone that's won by one, charged back, corrected and won again.
- **Doing it twice.** A double click or two Enters rings in one gift, and a double click on Remove removes one offer.
- **Two tabs.** None of 56 chargebacks was lost while the other tab's clock ran, half of them in a day with the most donors. A tab that was frozen, or came back by the Back button, caught up before it saved.
- **Saves.** Full storage is reported. A save that's cut short starts a fresh day without a word, as the owner has already settled.
- **Odd text.** Sponsors with quotes, commas, a formula, markup, Arabic, control characters or the same name, amounts in a German browser, and a phone's width.
- **Size.** With 40,000 people and over 9,000 gifts, an outage of 914 payments took 0.6 s. With eight bonuses and twenty Stolen cards drills, a reload took 5 s.

### Too small to call bugs

- The offer form says only "This isn't valid." of an amount that it refuses, such as a smallest gift of 0 or a total of $20,000,000. The other forms give the range.
- The offer form takes "1e3" as $1,000, and "+5" as $5. The lead gift's form takes neither.
