# Giving Day Match Room

A console for rehearsing a charity's giving day. Simulated donors give from 6 am to midnight, sponsors' overlapping offers match them, and you try to leave none of the sponsors' money unused. It runs in the browser with no server, and sends nothing anywhere.

1. **Plan.** Change the offers or add your own, and set times for five appeals. The forecast follows each choice, and the page suggests a next move.
2. **Start the day.** Extend offers, and publish announcements as the figures come to support them. You can pause, speed up, skip an hour or take one back.
3. **Break something.** The Failures tab has four drills. Open any gift in the ledger to see why each offer did or didn't match it, and to fail it.
4. **At midnight,** compare your day with the one that the same donors would have had without you, and download the ledger.

It's written in Stet, whose pages are experimental. It has only been tried in Chromium.

    stet run --watch    # serves it at http://127.0.0.1:8080, and needs Node 22.15 or later
    stet test
    stet prove
    stet release        # writes the site to site/dist

## Where the brief was silent

The owner may want to decide these differently.

- **Released money is passed on.** It goes at once to qualifying gifts that the cap had cut short, oldest first, even if the offer has closed since. The rest returns to the offer.
- **Offers stack.** Each one matches the gift itself, and never another offer's match. Half a cent stays with the sponsor.
- **A pending gift holds its match.** That counts against the cap, but not toward anything that's announced as raised.
- **A first-time donor** had never given before today, so a second gift from them today qualifies too. People are told apart by their donor numbers, and not their names.
- **An offer's hours** include its opening minute and not its closing one. What counts is when a gift was made, and not when it cleared.
- **A bonus is all or nothing,** and a chargeback that takes it below its target locks it again.
- **A sponsor extends once,** by up to an hour, if it's asked before closing. Other changes to offers have to be made before the day starts.
- **If a chargeback undoes a published milestone,** the page flags it and drafts a correction.
- **The rehearsal is saved in the browser,** and its tabs share it. Going back an hour undoes that hour's moves, but keeps the plan made before the start.

The donors' habits, in site/src/sim/plan.stet, are made up. They answer appeals and announcements, but an open match doesn't draw them by itself. So the forecast is about this simulation, and not about real donors.

## What's proved

These hold after any sequence of gifts, confirmations, failures and extensions, for calls that return.

- No sponsor's cap is exceeded by a cent, counting the money that's held for pending gifts. Extending an offer changes only its closing time.
- A gift is matched only by offers that it qualifies for. It gets the full match that their terms give it unless the cap has been reached, and earlier gifts come first.
- A failed gift releases exactly the match that it held, and holds none afterward. No more than that is passed on, and no other gift loses a cent.
- A sponsor owes only the match on confirmed gifts. A bonus is owed just when enough different people have confirmed gifts from its hours.
- A milestone of all the day's donors is drafted or published only if that many different people have a confirmed gift.
- No statement is drafted or published with a figure above the one that's read from the ledger at that moment.

## What's only tested

- Adding up the grand total, counting first-time donors, and working out what's left in an open offer. Announcements of those figures rest on this.
- The wording of announcements, and noticing that one needs a correction.
- The simulation, the drills, the limit of one extension, the offer form, saving, and going back.
- The forecast. It never sees the day's seed, and over 100 simulated days its ranges hold about eight times in ten. The suggestions look one move ahead, so they may miss the best plan.
- What the page shows. Page tests compare its totals, offers, charts and download with a separate reckoning of the same gifts.

## The code

| In site/src | |
|-|-|
| rules/ | Offers, the ledger and announcements, with their claims. Start at ledger.stet. |
| sim/ | The simulated donors, the rehearsal, the forecast and the advice |
| words/ | The sentences that describe offers, gifts and announcements |
| room.stet | The page's state and its clock |
| views/ | What's drawn, with a style sheet for each part |

The page uses Stet's look, icons, data table, dialogs, tabs, menus, toasts and tooltips. It leaves out sortable, since offers stack and so have no order, and panes, since the page scrolls as a whole. It leaves out the range slider, since two lists of times are easier to set exactly, and it has no shortcuts. The timeline is drawn by hand, because this copy of Stet has no part for charts.
