# Giving Day Match Room

This page lets a charity's fundraising office rehearse its annual giving day. Simulated donors give from 6 am to midnight, and sponsors' overlapping offers match their gifts. You time appeals, extend offers and make payments fail, and try to leave none of the sponsors' money unused. The page assigns the matching money, forecasts what will go unused, and drafts only the announcements that the confirmed figures support.

It runs in the browser with no server, and sends nothing anywhere. It's written in Stet, whose pages are experimental, and has only been tried in Chromium.

## Starting it

You need Stet, and Node 22.15 or later. Run the first of these in this folder, and open http://127.0.0.1:8080.

    stet run --watch    # serves the page
    stet test           # runs the tests
    stet prove          # proves the claims
    stet release        # writes the site to site/dist

## Rehearsing a day

The page first opens at 6 am, with a sample office's donors and five offers. Those donors always give in the same way, so you'll see just these figures.

1. **Plan.** "Forecast to go unused" is $57,100, and the page suggests setting the social push for noon. Press "Do it", and the forecast falls to $48,500.
2. **Let the morning pass.** "Start the day" runs the clock, but for now press "Skip an hour" six times. At noon, 117 donors have raised $19,560.65 with their matches, and $2,232.78 more is pending.
3. **Announce it.** In the Announcements tab, press "Publish" beside "We've reached 100 donors today."
4. **Break something.** In the Failures tab, press "Stolen cards". It says "25 payments failed. Released $1,855.98." That leaves 93 donors and $14,288.67.
5. **Put it right.** Back in Announcements, your post is "No longer true". Press "Correct". Then press "Extend" beside Tidewater Bank, which now matches until 2 pm.
6. **Compare.** Press "Skip an hour" twelve times. At midnight, your day has 493 donors and $89,575.02. If you'd done nothing, it would have had 416 and $72,092.87.

To rehearse your own day, press "Start over", enter your figures under "Our donors", and change the offers or add your own. Once the day has started, you can ring in a lead gift that you've been promised, go back an hour, or download the ledger. Open any gift there to see why each offer did or didn't match it.

## Rules

These settle what SPEC.md leaves open.

### Matching

- **Offers stack.** Each one matches the gift itself, and never another offer's match. Half a cent stays with the sponsor.
- **An offer's hours** include its opening minute and not its closing one. What counts is when a gift was made, and not when it cleared. A sponsor extends once, by up to an hour, if it's asked before closing.
- **A first-time donor** had never given before today, so their second gift today qualifies too. People are told apart by their donor numbers, and not their names.
- **A pending gift holds its match.** That counts against the cap, but not toward anything that's announced as raised.
- **A failed gift's match is passed on** at once to qualifying gifts that the cap had cut short, oldest first, even if the offer has closed. The rest returns to the offer.
- **A bonus is all or nothing,** and a chargeback that takes it below its target locks it again. The failure that crossed the line names each such bonus, in the offers' order and apart from the match that it released. It does so in its record, its gift's dialog and a drill's message, even if the bonus is earned again.
- **The download has a column for every offer,** in order, and a gift has 0.00 under a bonus. After the gifts, each bonus that's owed has a confirmed row, with "Bonus" as its donor and its total in its own column. The file begins with a byte-order mark, so that Excel reads it as UTF-8.

### Planning

- **Offers and Our donors can be changed only at 6 am,** though the figures can be read at any time. The page takes up to eight offers.
- **Saving keeps the plan,** except that an offer that's changed or removed loses its own extension and announcements. Every other offer keeps its own, word for word, and so does one that's saved unchanged.
- **The day follows Our donors.** Simulated gifts run from a fifth of a group's usual gift to ten times it. An appeal or announcement draws from a group in proportion to its people, even if it expects no gifts without one. The failure rate decides only which payments fail by themselves, and one group's figures never change another's gifts.
- **An offer is out of reach** if it's a bonus that needs more people than there are, or a match whose smallest gift no group that it's for can make in the simulation. All of it is forecast as unused, and nothing is suggested for its sake. Once it has closed, it says what went unused, and why.

### Typing a number

Every form reads a number in the same way, whatever the browser's language. A comma only separates thousands, dollars may begin with "$", and a share may end in "%". So "$5,000" is taken, but "5,00", "1e3" and "+5" aren't. A figure that's refused gets a sentence with its range, which names the field or stands beside it.

| Figure | Range |
|-|-|
| An offer's total, smallest gift or most per gift | $0.01 to $10,000,000, and the last two may be empty |
| The donors that a bonus needs | 1 to 100,000 |
| A lead gift | $1 to $100,000, with or without cents, whatever the major donors' usual gift |
| A group's people | 0 to 10,000 |
| A group's gifts without appeals | Up to five a person, and 5,000 for all groups together. Too many together is said beside each group that expects any |
| A group's usual gift | $1 to $10,000 in whole dollars, such as "$25" or "$25.00" |
| Payments that fail | 0% to 30%, in whole numbers |

### Lead gifts

- **A lead gift is rung in by staff,** after 6 am and before midnight, and its dialog says so. It comes from the lowest-numbered major donor who has no gift in the ledger, not even a failed one. It's made at the time on the clock, ahead of that minute's simulated gifts, and is confirmed at once.
- **It's refused, with the reason,** if there's no such donor, or if an offer that's out of reach would match it.
- **It takes no match from an earlier gift, and changes nothing in the simulation.** So its donor may give again, and counts as one person. The forecast counts it and its match, but doesn't expect more gifts because of it. "If you'd done nothing" leaves it out, and the page never suggests one.

### The forecast

- **A match is "On course to fill"** just when that's at least as likely as not. Otherwise "About" gives its middle outcome, rounded: no more than half of days leave less unused, and no more than half leave more. At most one day in ten falls below its likely range, and at most one above.
- **"Forecast to go unused" adds up the offers' middle outcomes,** so it agrees with their rows. A suggestion's gain is an average over all days.

### Announcements

- **Milestones** come at each $25,000 raised, each 100 donors or first-time donors, and each offer that's wholly claimed. If a chargeback undoes a published one, the page flags it and drafts a correction. Once that's out, the milestone can be announced again if it's regained.
- **A call to action** says what's left to match, rounded down to $500, on what terms and until when. Each offer gets one. It gives its time, so it's never corrected, and a later extension doesn't reword it.

### The clock and saving

- **The clock waits** while a gift, Our donors or the form for a lead gift is open. Opening the offer form stops it.
- **A double click** on "Do it" or on a drill acts once.
- **Going back an hour undoes that hour's moves,** but keeps the plan that was made at 6 am. If there's a move to undo, it stops the clock and asks first. If another tab changes the rehearsal meanwhile, a yes does nothing, and the page says why.
- **The rehearsal is saved in the browser,** and its tabs share it. Acting in one tab stops the clock in the others. Every way of starting over keeps Our donors, and a save that has no such figures gets the sample's.

## Limits

- **The forecast is about this simulation, and not about real donors.** Their hours, the spread of their gifts and how they answer appeals and announcements are made up, whatever figures you enter. An open match doesn't draw them by itself.
- **Suggestions look one move ahead,** and weigh only each appeal's three most promising times, so they may miss the best plan.
- **The "Not yet" list** shows only the milestones in money raised and in donors that wait on a payment, and counts no bonus that's about to unlock.
- **The latest save wins.** If two tabs save within a few milliseconds, one's move can be lost, and a browser that's killed can lose its last minute. A half-typed offer or Our donors is lost if another tab changes the same thing or starts the day. A gift's dialog, or the form for a lead gift, closes at any change in another tab.
- **A damaged save starts a fresh day,** and the page doesn't say why.

## What's proved

These hold after any sequence of gifts, payments and moves by staff. They're about the figures that the page works out, and not about how it shows them.

**Matching**

- No sponsor's cap is exceeded by a cent, counting the money that's held for pending gifts.
- A gift is matched only by offers that it qualifies for. It gets its full match unless the cap has been reached, and earlier gifts come first.
- A failed gift releases exactly the match that it held, holds none afterward, and is never confirmed. No more than that is passed on, and no other gift loses a cent.
- A sponsor owes only the match on confirmed gifts. A bonus is owed just when enough different people have confirmed gifts from its hours.
- A failure's record lists just the bonuses that it took back, and never changes. Apart from those, no sponsor's total falls by more than the record says was released.
- The download's confirmed rows add up to exactly what each sponsor owes, and to the total raised.
- An offer can be extended just once, before it closes, by an hour or until midnight if that's sooner. Nothing else in the ledger changes.

**Forms and donors**

- A form's figures are accepted just when the numbers that were read are within the ranges above, and they're kept exactly. An offer also needs a sponsor and has to close after it opens, and it gets just the hours and terms that the form read. Our donors marks no figure as wrong in a set that it accepts.
- A group never has more different donors than it has people, and nobody is in two groups. Each simulated gift is from a fifth of its group's usual gift to ten times it.
- One group's figures make no difference to the gifts that are drawn for another, given the same appeals, announcements and failure rate.
- A lead gift can be rung in just when the rules above allow. That adds one confirmed gift from the right donor, for that amount and at the time on the clock. It changes no earlier gift or its match, no payment that's waiting to settle, and nothing that the simulation draws.

**The forecast**

- An offer is out of reach in just the two situations above. Then all of it is forecast as unused, and it never owes or holds a cent.
- While an offer could still go either way, none of it is forecast as unused just when the chance that's worked out for it is a half or more.

**Announcements**

- The total raised is exactly the confirmed gifts plus what the sponsors owe. Donors and first-time donors are different people with a confirmed gift. A pending gift adds nothing to these.
- What's left to match is the cap, less what's owed and held, and is nothing outside the offer's hours. The next qualifying gift is matched up to that figure. A call to action records the closing time that the offer had when it went out.
- An announcement is published only if those figures support it at that moment. An offer is called unlocked only when all of it is owed.
- There's a draft for the highest milestone in each count, and for each offer that's wholly claimed, unless an uncorrected post says as much. Each open match with at least $500 left has a draft call to action, until one is published. There are no other drafts.
- An uncorrected milestone is flagged just when the figures don't support it, and its correction records the confirmed figure and the time. No post's or correction's figure or time ever changes.

**Moves, saving and going back**

- A refused move changes nothing. Time alone extends no offer and publishes nothing.
- A saved rehearsal opens just as it was. Going back gives it as it was when the clock reached that minute, or at 6 am, the plan as it was at the start.
- Saving an offer or Our donors, or removing an offer, keeps the appeals. Every untouched offer keeps its terms, its closing time and just its own announcements, and a new or changed one has no extension or announcement. Saving or removing an offer keeps the donors' figures.
- "Start over" goes ahead only after staff have said yes. So does going back, whenever it would undo a move.

### Where the proofs stop

- None says that the page can't crash, hang or run out of memory.
- They take each gift's donor number, first-time mark and payment as given, and each rate's percentage. Only tests tie "$3 per $1" to 300%.
- The claims about the simulation take one minute's draw at a time. That each gift then enters the ledger and settles as it was drawn is only tested, and so is the rest of the day playing out the same.
- The claims about asking first assume Stet's experimental model of a page. Saving an offer or Our donors also resets the day, without asking, and only tests show that those forms can't be saved after 6 am.
- The claims about replaying and about the groups assume that `after_minute`, `after_move`, `pledges`, `pledges_from` and `group_of` return. Those about matching and announcements assume nothing.

A save is checked each time that it's read. If a time or an amount in it is out of range, it counts as damaged. Otherwise its moves are made again by the proved rules, and any that they refuse is dropped.

## What's only tested

- **Everything on screen is only tested.** That covers each sentence, the order of announcements, the "Not yet" list, and the order and text of the download's rows. Page tests compare the totals, offers, charts and download with a separate reckoning of the same gifts, and one plays the example above.
- **So is reading the forms.** That covers turning text into a number, which field sets which figure, which one a refusal names, and the limit of eight offers.
- **So are the clock and saving.** That covers when the page saves, how its tabs follow each other, when the clock waits or stops, and double clicks. It also covers that going back is by sixty minutes and asks only when it must, and that starting over keeps Our donors.
- **So is the simulation.** That covers who gives, whether an appeal has gone out and what it draws, when each payment settles or fails, the drills, and "If you'd done nothing". A test pins the sample's days, since a save holds only their seed.
- **So are the forecast and the suggestions,** apart from the two claims above. The forecast never sees the day's seed, and tests check that it stays between what's owed and what could still be.

## Measurements

**A likely range should hold eight times in ten,** or more where days tie. Each row is 1,000 simulated days, with three appeals and the usual offers scaled to suit. The forecast was read once a day, by 12:36 pm, and ranges that start at $0 aren't counted. `record_over` in forecast/forecasts.tests takes these.

| Office | Gifts expected | Ranges that held | Offers forecast to be wholly claimed | That were |
|-|-|-|-|-|
| A tenth of the sample | 45 | 88% of 1,388 | 1,950 | 1,923 |
| The sample | 449 | 79% of 2,813 | 1,661 | 1,658 |
| Ten times the sample | 4,490 | 79% of 2,999 | 1,178 | 1,176 |

**The forecast also holds for a few large gifts.** Four matches that depend on them were given chances of 6%, 13%, 57% and 19%, and filled on 6%, 13%, 56% and 19% of 10,000 days. Their middle outcomes were right to within $8, and a suggestion that was said to claim $592 more claimed $601. forecast/agreement.tests draws other offices, and offers of up to two hours. Of 9,600 such matches, each played on 2,000 days, 99% had their chance, middle outcome and range within 3 points, and the worst was within 6. So "On course to fill" can be wrong for a match that's close to an even chance.

**The largest day** has 40,000 people, eight offers, over 100 announcements and over 10,000 gifts, and largest_day.tests plays it. Late in it, in Chromium on four cores, a reload took about 0.6 s, going back an hour 0.4 s, and each quarter-second tick 0.1 s. Those take half as long again with seven bonuses in place of four, and each Stolen cards drill adds 0.06 s to a reload. On a machine half as fast, ringing in a gift took 0.3 s, and a hundred of them added 0.1 s to a reload. It hasn't been timed on a phone.

## The code

| In site/src | What it has |
|-|-|
| rules/ | Offers, the ledger, its download's rows and announcements, with their claims. Start at ledger.stet. facts.stet says what each figure means, and harms.stet what an announcement must never do. |
| sim/ | The office's figures, its simulated donors and lead gifts. Start at rehearsals.stet, which runs the day, and whose claims are spelled out in rehearsal_specs.stet. scripts.stet is what's saved, revisions.stet what the forms change, and sponsors.stet the usual offers. |
| sim/proofs/ | The proofs about replaying, revising, the donors' limits and lead gifts. |
| forecast/ | Start at forecasts.stet. evidence.stet reads the day so far into a turnout for each group, and a tally of cents for each match or of people for each bonus. incoming.stet and odds.stet add up what's to come. advice.stet and projections.stet give the suggestion and the timeline. |
| words/ | The sentences about offers, gifts, failures, suggestions, announcements and refused figures, and the CSV file. Headings, labels and captions stay with their views or tables. |
| room.stet | The page's state, its clock, and which dialog is open. |
| app.stet, views/ | What's drawn, with a style sheet for each part. |

A file's tests are beside it. The page tests share steps.tests, and the others rules/rule_fixtures.tests and sim/sim_fixtures.tests. The spec functions, facts.stet, reckoning.tests and the tests' models restate the code on purpose, so never merge them with what they check.

The page uses Stet's look, icons, data table, dialogs, tabs, menus, toasts and tooltips. It leaves out sortable, since offers stack and so have no order, and panes, since the page scrolls as a whole. It leaves out the range slider, since two lists of times are easier to set exactly, and it has no shortcuts. Our donors has a plain field in each cell, and not the data table's grid, since each figure shows its own mistake. The timeline is drawn by hand, because this copy of Stet has no part for charts.
