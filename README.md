# Giving Day Match Room

A console for rehearsing a charity's giving day. Simulated donors give from 6 am to midnight, sponsors' overlapping offers match them, and you try to leave none of the sponsors' money unused. It runs in the browser with no server, and sends nothing anywhere.

1. **Plan.** Enter your own figures under Our donors, change the offers or add your own, and set times for five appeals. The forecast follows each choice, and the page suggests a next move.
2. **Start the day.** Extend offers, ring in the lead gifts that you've been promised, and publish announcements as the figures come to support them. You can pause, speed up, skip an hour or take one back.
3. **Break something.** The Failures tab has four drills. Open any gift in the ledger to see why each offer did or didn't match it, and to fail it.
4. **At midnight,** compare your day with the one that the same donors would have had without you, and download the ledger.

It's written in Stet, whose pages are experimental. It has only been tried in Chromium.

    stet run --watch    # serves it at http://127.0.0.1:8080, and needs Node 22.15 or later
    stet test
    stet prove
    stet release        # writes the site to site/dist

## Rules

These settle what SPEC.md leaves open.

### Matching

- **Offers stack.** Each one matches the gift itself, and never another offer's match. Half a cent stays with the sponsor.
- **An offer's hours** include its opening minute and not its closing one. What counts is when a gift was made, and not when it cleared. A sponsor extends once, by up to an hour, if it's asked before closing.
- **A first-time donor** had never given before today, so their second gift today qualifies too. People are told apart by their donor numbers, and not their names.
- **A pending gift holds its match.** That counts against the cap, but not toward anything that's announced as raised.
- **A failed gift's match is passed on** at once to qualifying gifts that the cap had cut short, oldest first, even if the offer has closed. The rest returns to the offer.
- **A bonus is all or nothing,** and a chargeback that takes it below its target locks it again. The failure that crossed the line names each such bonus, in the offers' order and apart from the match that it released. It does so in its record, its gift's dialog and a drill's message, even if the bonus is earned again.
- **The download has a column for every offer,** in order, and a gift has 0.00 under a bonus. After the gifts, each bonus that's owed has a confirmed row, with "Bonus" as its donor and its total in its own column. The file begins with a byte-order mark, so that Excel reads it as UTF-8.

### Planning

- **Offers and Our donors can be changed only at 6 am,** though the figures can be read at any time. The page takes up to eight offers.
- **Saving keeps the plan,** except that an offer that's changed or removed loses its own extension and announcements. Every other offer keeps its own, word for word, and so does one that's saved unchanged.
- **The day follows Our donors.** Simulated gifts run from a fifth of a group's usual gift to ten times it. An appeal or announcement draws from a group in proportion to its people, even if it expects no gifts without one. The failure rate decides only which payments fail by themselves, and one group's figures never change another's gifts.
- **An offer is out of reach** if it's a bonus that needs more people than there are, or a match whose smallest gift no group that it's for can make in the simulation. All of it is forecast as unused, and nothing is suggested for its sake. Once it has closed, it says what went unused, and why.

### Typing a number

Every form reads a number in the same way, whatever the browser's language. A comma only separates thousands, dollars may begin with "$", and a share may end in "%". So "$5,000" is taken, but "5,00", "1e3" and "+5" aren't. A figure that's refused gets a sentence with its range, which names the field or stands beside it.

| Figure | Range |
|-|-|
| An offer's total, smallest gift or most per gift | $0.01 to $10,000,000, and the last two may be empty |
| The donors that a bonus needs | 1 to 100,000 |
| A lead gift | $1 to $100,000, with or without cents |
| A group's people | 0 to 10,000 |
| A group's gifts without appeals | Up to five a person, and 5,000 for all groups together. Too many together is said beside each group that expects any |
| A group's usual gift | $1 to $10,000 in whole dollars, such as "$25" or "$25.00" |
| Payments that fail | 0% to 30%, in whole numbers |

### Lead gifts

- **A lead gift is rung in by staff,** after 6 am and before midnight, and its dialog says so. It comes from the lowest-numbered major donor who has no gift in the ledger, not even a failed one. It's made at the time on the clock, ahead of that minute's simulated gifts, and is confirmed at once.
- **It's refused, with the reason,** if there's no such donor, or if an offer that's out of reach would match it.
- **It takes no match from an earlier gift, and changes nothing in the simulation.** So its donor may give again, and counts as one person. The forecast counts it and its match, but doesn't expect more gifts because of it. "If you'd done nothing" leaves it out, and the page never suggests one.

### The forecast

- **A match is "On course to fill"** just when that's at least as likely as not. Otherwise "About" gives its middle outcome, rounded: no more than half of days leave less unused, and no more than half leave more. At most one day in ten falls below its likely range, and at most one above.
- **"Forecast to go unused" adds up the offers' middle outcomes,** so it agrees with their rows. A suggestion's gain is an average over all days.

### Announcements

- **Milestones** come at each $25,000 raised, each 100 donors or first-time donors, and each offer that's wholly claimed. If a chargeback undoes a published one, the page flags it and drafts a correction. Once that's out, the milestone can be announced again if it's regained.
- **A call to action** says what's left to match, rounded down to $500, on what terms and until when. Each offer gets one. It gives its time, so it's never corrected, and a later extension doesn't reword it.

### The clock and saving

- **The clock waits** while a gift, Our donors or the form for a lead gift is open. Opening the offer form stops it.
- **A double click** on "Do it" or on a drill acts once.
- **Going back an hour undoes that hour's moves,** but keeps the plan that was made at 6 am. If there's a move to undo, it stops the clock and asks first. If another tab changes the rehearsal meanwhile, a yes does nothing, and the page says why.
- **The rehearsal is saved in the browser,** and its tabs share it. Acting in one tab stops the clock in the others. Every way of starting over keeps Our donors, and a save that has no such figures gets the sample's.

## Limits

- **The "Not yet" list** shows the milestones in money raised and in donors that wait on a payment. It leaves out first-time donors, offers and bonuses, and counts no bonus that's about to unlock.
- **The latest save wins.** If two tabs save within a few milliseconds, one's move can be lost, and a browser that's killed can lose its last minute. A half-typed offer is lost if another tab changes the offers or starts the day, and half-typed donors' figures if it changes those or starts the day. The form for a lead gift closes if another tab changes anything in the rehearsal.
- **A damaged save starts a fresh day,** and the page doesn't say why.

The donors' hours, the spread of their gifts and how they answer appeals are made up, whatever figures an office enters. They answer appeals and announcements, but an open match doesn't draw them by itself. So the forecast is about this simulation, and not about real donors.

## How often the forecast holds

A range is meant to hold eight times in ten, or more where days tie. Each row is 1,000 simulated days with three appeals, and the usual offers with their caps and the bonus's target scaled to suit. The forecast was read once a day, between 6 am and 12:36 pm, and every range that didn't start at $0 was compared with what went unused.

| Office | People | Gifts expected | Ranges | Held | Offers forecast to be wholly claimed | That were |
|-|-|-|-|-|-|-|
| A tenth of the sample | 456 | 45 | 1,388 | 88% | 1,950 | 1,923 |
| The sample | 4,560 | 449 | 2,813 | 79% | 1,661 | 1,658 |
| Ten times the sample | 29,600 | 4,490 | 2,999 | 79% | 1,178 | 1,176 |

So a small office's ranges are on the wide side. The large one has 10,000 prospects and 10,000 lapsed donors, which is the most that a group can have. `record_over` in site/src/forecast/forecasts.tests takes these measurements, and the tests repeat the first 100 or 120 days.

It also holds for a match that depends on a few large gifts. Each of these is for everyone, and was forecast at 6 am and then played on 10,000 days with no moves.

| Donors | Match | Chance forecast | It filled on | Unused, forecast | Unused on the middle day |
|-|-|-|-|-|-|
| The sample | $500, noon to 1 pm, $2 per $1, gifts of $5,000 or more | 6% | 6% | $500 | $500 |
| The sample | $1,000, 7 pm to 9 pm, $1 per $1, gifts of $2,500 or more | 13% | 13% | $1,000 | $1,000 |
| The sample | $5,000, all day, $1 per $1, gifts of $5,000 or more | 57% | 56% | $0 | $0 |
| A tenth of the sample, but with 3 major gifts, usually of $5,000 | $2,000, noon to 1 pm, $1 per $1, any gift | 19% | 19% | $1,782 | $1,790 |

In the last, personal calls at noon were said to claim $592 more, and claimed $601.

site/src/forecast/agreement.tests draws other offices and offers, of up to two hours, with each cap at just what some day brings or a cent more. Of 9,600 such matches, each played on 2,000 days, 99% had their chance, their middle outcome and both ends of their range within 3 points of the days, and the worst was within 6. So "On course to fill" can fall on the wrong side for a match that's within a few points of an even chance.

## The largest day

With 40,000 people, 5,000 expected gifts, 30% failing, eight offers, every appeal and over 100 announcements, a day has more than 10,000 gifts. Late in it, in Chromium on a four-core machine, a reload took about 0.6 s, going back an hour 0.4 s, and each quarter-second tick of the clock 0.1 s. Each Stolen cards drill adds about 0.06 s to a reload. That's with four bonuses, and with seven they all take about half as long again. On a machine that took twice those times, ringing in a gift took 0.3 s, and a hundred lead gifts added about 0.1 s to a reload. It hasn't been timed on a phone. site/src/largest_day.tests plays it.

## What's proved

These hold after any sequence of gifts, payments and moves by staff. They're about the figures that the page works out. How it reads what's typed, what it shows and when it saves are only tested.

**Matching**

- No sponsor's cap is exceeded by a cent, counting the money that's held for pending gifts.
- A gift is matched only by offers that it qualifies for. It gets the full match that their terms give it unless the cap has been reached, and earlier gifts come first.
- A failed gift releases exactly the match that it held, holds none afterward, and is never confirmed. No more than that match is passed on, and no other gift loses a cent.
- A sponsor owes only the match on confirmed gifts. A bonus is owed just when enough different people have confirmed gifts from its hours.
- A failure's record lists a bonus just when it was owed before the failure and isn't after it. Apart from those bonuses, no sponsor's total falls by more than the record says was released. A record never changes.
- In the download's confirmed rows, each sponsor's column adds up to exactly what that sponsor owes, and those columns and the amounts add up to exactly the total raised.
- An offer can be extended just once, before it closes, by an hour or until midnight if that's sooner. That changes its closing time, and nothing else in the ledger.
- The offer form accepts an offer just when it has a sponsor, closes after it opens, and its amounts or its number of donors read as numbers within their ranges. Only a match's two limits may be empty. The offer gets exactly the total, hours and terms that the form read.

**The office's donors**

- A group never has more different donors than it has people, nobody is in two groups, and a group with no people never gives. Each simulated gift is from a fifth of its group's usual gift to ten times it.
- An offer is out of reach in just the two situations under "Rules". Then all of it is forecast as unused, and it never owes or holds a cent. A lead gift that it would match is refused, to keep that so.
- One group's figures make no difference to the gifts that the simulation draws for another, given the same appeals, announcements and failure rate.
- Our donors accepts a set of figures just when all are within the limits. It then marks none as wrong, and changes none.

**Lead gifts**

- The form accepts an amount just when it's from $1 to $100,000, and keeps it to the cent.
- The gift can be rung in just when it's after 6 am and before midnight, some major donor has no gift in the ledger, and no offer that's out of reach would match it.
- Ringing it in adds one confirmed gift to the end of the ledger, for that amount and at the time on the clock, from the lowest-numbered such donor.
- Every gift that was already in the ledger is unchanged, and keeps exactly its match.
- Ringing it in changes no payment that's waiting to settle, and nothing that the simulation draws: who gives, when, how much, and whether the payment will fail.

**Announcements**

- The total raised is exactly the confirmed gifts plus what the sponsors owe. A new gift adds nothing to a figure that can be announced while it's pending.
- The count of donors is exactly the number of different people with a confirmed gift. First-time donors are counted in the same way.
- What's left to match is the cap, less what's owed and what's held, and is nothing outside the offer's hours. A qualifying gift that's made next is matched up to that figure. A call to action records the closing time that the offer had when it went out.
- An announcement is published only if those figures support it at that moment. An offer is called unlocked only when all of it is owed.
- There's a draft for the highest milestone reached in money, in donors and in first-time donors, and for each offer that's wholly claimed, unless an uncorrected post already says as much. Each open match with at least $500 left has a draft call to action, until one is published. There are no other drafts.
- An uncorrected milestone is flagged just when the figures don't support it, and its correction records the confirmed figure and the time. A post's figure and time never change, and nor do its correction's.

**The forecast**

- While a match could still go either way, none of it is forecast as unused just when the chance that's worked out for it is a half or more. How near that chance is to the simulation is only tested.

**Moves, reloading and going back**

- A refused move changes nothing. Time alone extends no offer and publishes nothing.
- A saved rehearsal opens just as it was, with the same ledger, posts, appeals and payments still to settle.
- Going back gives the rehearsal as it was when the clock reached that minute, whatever was done since. Going back to 6 am gives the plan as it was at the start.
- Adding, changing or removing an offer before the start keeps the appeals. Every other offer, and one that's saved unchanged, keeps its terms, its closing time and just its own announcements, with their figures and times. A new or changed offer has no extension and no announcement.
- Saving the donors' figures keeps the appeals, and every offer with its closing time and its announcements. Going back and saving an offer keep the figures.
- "Start over" goes ahead only after staff have been asked, and have said yes. So does going back, whenever it would undo a move.

## Where the proofs stop

- None says that the page can't crash, hang or run out of memory.
- The claims about what the simulation draws take one minute at a time. That each gift then enters the ledger and settles as it was drawn is only tested. So is the rest of the day playing out the same, after a lead gift or a change to another group.
- `stet prove` lists as assumed that `after_minute`, `after_move`, `pledges`, `pledges_from` and `group_of` return. The first two are how the proof of replaying names a step that the page has already taken: each runs that step on a copy. The others are how the claims about the groups name a minute's gifts, and a donor's group. The claims about matching and announcements assume nothing.
- The claims about asking first assume Stet's experimental model of a page. They don't cover the other way to lose moves, which doesn't ask. That's saving an offer or the donors' figures, which resets the day to 6 am, and only tests show that those forms can't be saved later.
- The claims about matching and announcements take each gift's donor number and first-time mark as given, and whether its payment has cleared. They also take each rate's percentage as given, so only tests tie "$3 per $1" to 300%.
- The code that calls the rules and saves (room.stet) has no claims, and nor do the words and the views.

## What's only tested

- The wording of announcements and corrections, their order, and which milestones are shown as waiting on pending payments.
- The sentences that a failure's record becomes, in the Failures tab, the gift's dialog and a drill's message.
- The order of the download's rows, and writing them out as CSV. Tests read the file back, and add it up for generated offers and gifts.
- That the page saves after a change, that its tabs follow each other and hand over the clock, and that its button goes back sixty minutes. That it asks only when there's a move to undo, stops the clock to ask, and goes back from the rehearsal that's on screen.
- That a double click makes one move.
- The simulation, including when each payment settles, the drills, and telling whether an appeal has gone out.
- That each of the offer form's controls sets its own field, that a refusal names the right one, that the form opens with the offer's terms, so that saving it untouched changes nothing, and that its buttons act on that offer.
- Reading a number from what's typed in any form, with its commas, "$" or "%". In Our donors, that each field sets its own figure, that a refused one says why, what the figures come to, that they can be changed only at 6 am, and that starting over keeps them.
- That the lead gift's form rings in the amount that was typed, says why one is refused and stops the clock. That the forecast counts a lead gift without expecting more gifts, and that "If you'd done nothing" leaves it out.
- That the sample gives the same days as it always has, that appeals draw in proportion to people, and that the failure rate decides only which payments fail.
- The forecast of an offer that's within reach, and how well it agrees with the simulation. It never sees the day's seed, and stays between what's owed and what could still be.
- The suggestions, and that none is made for an offer that's out of reach. They look one move ahead, and weigh only each appeal's three most promising times, so they may miss the best plan.
- What the page shows. Page tests compare its totals, offers, charts and download with a separate reckoning of the same gifts.

## What's checked as it runs

A save is checked as it's read. If a time or an amount in it is out of range, it counts as damaged. Otherwise its moves are made again by the proved rules, and any that they refuse is dropped.

## The code

| In site/src | |
|-|-|
| rules/ | Offers, the ledger, its download and announcements, with their claims. Start at ledger.stet. facts.stet says what each figure means, and harms.stet what an announcement must never do. |
| sim/ | The office's figures and their form, the simulated donors, lead gifts, the rehearsal, the forecast and the advice. odds.stet and incoming.stet count out a few large gifts for the forecast. replays.stet proves reloading and going back, revisions.stet saving an offer or the figures, limits.stet what the donors can never do, and lead_harms.stet what ringing in a gift must never do. |
| words/ | The sentences that describe offers, gifts, announcements and the office's figures |
| room.stet | The page's state and its clock |
| views/ | What's drawn, with a style sheet for each part |

The page uses Stet's look, icons, data table, dialogs, tabs, menus, toasts and tooltips. It leaves out sortable, since offers stack and so have no order, and panes, since the page scrolls as a whole. It leaves out the range slider, since two lists of times are easier to set exactly, and it has no shortcuts. Our donors is a data table with a plain field in each cell, and not its grid, since twelve figures need no cell cursor and each shows its own mistake. The timeline is drawn by hand, because this copy of Stet has no part for charts.
