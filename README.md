# The House That Snores

A game of change blindness, in HTML and SVG. A sleeper's snores swell and shrink a cutaway cottage, and under cover of that motion, nine of its 43 furnishings very slowly change their color, shape, size or place.

It's written in Stet, whose pages are experimental. It has only been tried in Chromium.

    stet run --watch    # serves the page, and needs Node 22.15 or later
    stet prove          # proves the rules
    stet test           # runs the tests, some of which need Chromium
    stet test --scripts # also checks high-contrast mode, and needs Python 3
    stet release        # writes the site to site/dist

## Playing

- **At dusk,** study the house for as long as you like, choose how hard he snores, and put the lights out. Every new dusk begins at the top of the page and zoomed out, whatever led to it.
- **At night,** which lasts 96 seconds, click whatever seems different, or go back from the Pause button with Shift+Tab and press Enter. On a touch screen you can pinch or use the buttons to zoom in. Clicking a furnishing that hasn't begun to change is a false alarm, and on a single night five of those wake him and end it. A pause hides the furnishings, and lets you skip to dawn.
- **A click or a tap** counts for the furnishing that you pressed, even if a snore carries it off before you let go. The box that a furnishing filled at dusk counts for it too, and rides on the snore, though nothing shows that it's there. Other bare wall is no guess, however near, by finger as by mouse. Nor is a drag, which is a press that's let go more than 24 pixels from where it began, across or up and down.
- **A double click or tap** is one guess at most. A press is ignored if it begins within **half a second and 24 pixels**, both across and up and down, of the start of the last press that was a guess. So a near miss can be put right at once.
- **At dawn,** the night replays in one second with the house at rest, and a slider shows any moment of it. Each change has a frame, and a tag with your time. Charts compare your times by size and by floor, for tonight or for your last ten nights, which the browser keeps. A table shows every change, and its points.
- **If the night ends early,** a change that no guess could yet have caught is "Not begun". It isn't a miss, and it's in no chart. The headline still counts out of nine, and the replay shows the whole night. A night in which nothing began is still one of your last ten, and nights that were saved with nine changes keep them all.

Each night has a number, and an address such as `/?night=12` always gives the same one. If your device asks for less motion, the page starts with the gentlest snorer, and the replay waits to be asked for. If it forces its own colors, as in high-contrast mode, the charts, the night's bar, the bells and the candles use those, and a chart's dots are staggered.

### The score

A catch earns 100, less one for each whole second of its time as the table shows it, so 9.96 s shows as 10.0 s and earns 90. Each false alarm costs 25. A night whose sum is negative scores 0, but the debt still counts against later catches.

### Staying a week

At dusk, "Stay a week" makes the night on show Monday, and gives you three candles. Each later night has the next number. After 9999, or any number outside 1 to 9999, comes 1.

| Day | Snorer | Catches needed | False alarms that wake him |
|-|-|-|-|
| Monday | Whiffler | 3 | 5 |
| Tuesday | Whiffler | 4 | 5 |
| Wednesday | Rumbler | 4 | 4 |
| Thursday | Rumbler | 5 | 4 |
| Friday | Foghorn | 5 | 3 |
| Saturday | Foghorn | 6 | 3 |
| Sunday | Foghorn | 7 | 2 |

If your device asks for less motion, he's a Whiffler all week.

- **You pass** if the night ends with enough catches and you haven't woken him. That adds its score to your total, and moves on a day. Failing adds nothing, snuffs a candle, and repeats the day. Either way, the night joins your last ten.
- **Passing Sunday wins,** and adds 200 for each candle left. Losing the last candle loses. A summary lists every night. Your best total, won or lost, shows there and beside "Stay a week". A tie isn't a new best.
- **The browser keeps your week,** and a reload or the plain address resumes it at dusk. A damaged one is dropped. If nothing can be saved, a week lasts until the page closes.
- **Leaving** between "Lights out" and dawn fails that night as "Left", with no catches or score, and it stays out of your last ten. Reloading, closing and taking up the week in another tab are all leaving.
- **A tab that has fallen behind** never alters the week. It catches up, or says so and offers "Back to the week".
- **"Give up the week",** at dusk, asks first, and sets no best.
- **A night's link always gives a single night,** which offers "Back to the week" while one is under way.

### Daring a friend to a week

A week's summary, won or lost, offers "Dare a friend to this week". It copies a link such as `/?week=12&beat=3966`, with the number of the week's first night and your total, or shows the link if it can't be copied.

- **The link** goes straight to Monday's dusk on that night. From there it's a week like any other, which the browser keeps and which can set a best.
- **"To beat"** shows beside the day and the goal. The summary says whether the total beat the dare, tied it or fell short, and by how much. The dare ends with that week, and daring someone onward sends the new total.
- **`week`** takes the same numbers as a night's link. Anything else there is ignored, along with `beat`. An address that also has `night` gives that single night.
- **`beat`** is a whole number from 0 to 9999. If it's missing or anything else, the week has nothing to beat.

## Rules that the owner has settled

- You're only ever said to have missed a change that you could have caught.
- Each change is claimed once at most, wherever you click it, and a click on a changed furnishing's old place is never a false alarm.
- A link always gives the same night.
- A press counts only for the furnishing or old place that it began on, by mouse or by finger. Bare wall and a drag count for nothing.
- One click, tap, double click or double tap is one guess at most, however the house moves.
- A double tap on a furnishing is a guess, and may cost a false alarm. On a touch screen, the dusk panel says so, and that a pinch or the buttons will zoom.
- A catch counts from the moment that a change begins, even if there's nothing to see yet.
- "Size" is the furnishing's at full size, and not the change's. So a cello that loses its thin bow is "Large".
- A reload loses the single night that's being played, or any night's dawn. From a link, the same night starts afresh, and goes into your last ten nights each time that it's finished.
- Each night of a week counts exactly once. After "Lights out", nothing lets you play it again for that week, score it twice, or escape its result and carry on.
- A week's total is always its passed nights' scores, plus a winner's bonus.
- Playing a single night never changes your week. A link can spoil a coming night.
- An empty night takes one of the last ten places, a neighbor's sliver counts for the neighbor, and "Began at" is given for a change that hadn't begun.
- At 390 by 760, Pause, the choice of snorer, "Stay a week", the goal, "To beat" and the score show without scrolling.
- If a save fails in the middle of a week, the older copy is removed too, since a reload would bring back a night that's been played. The page says that the week now lasts until it closes, and saves it again if room comes free.
- A tab at dusk catches up by itself, once no night is being played elsewhere. Any other tab that's behind says so. If it's mid-night it may play on, but that night counts for nothing.
- "Back to the week" takes the week up, so it's leaving if another tab is mid-night. A tab that's behind warns of that, and a single night doesn't.
- "Another night" leaves a link's address behind, as it always has, so a reload after that resumes the week.
- A week's summary shows at its last dawn, or when you come back from leaving its last night. After that, a reload gives a single night.
- A first week that totals 0 is your best, but isn't hailed as a new one. A damaged week doesn't take your best with it.
- On a phone, the three steps at dusk come after the buttons, and a week's figures take the title's place.
- A friend's week begins on the night that yours did, with exactly your total to beat.
- A dare adds nothing to a score, a total or a best, and takes nothing away.
- A dare's link that's opened while a week is under way shows the dare and alters nothing, until you choose "Take the dare", which asks first, or "Back to the week". That goes for a dare that you're partway through, too, unless its first night has yet to begin.
- If a night of that week has begun, either choice is leaving it, and the page warns of that. If that takes the last candle, the week is lost and not given up, so it can set a best.
- Like "Another night", starting a dare leaves its address behind, so a reload resumes the week and doesn't start it again.
- A `night` that isn't a number still outranks `week`, and gives a single night at random.
- If you go to another page in mid-night and come Back, the night carries on if the browser kept the page. If the page loads afresh, that's a reload.
- A finished week's link goes with its summary.

## How the brief was read

- "Changes never overlap" is taken to be about space. Several run at once: they start 4.5 seconds apart, and each takes 48. One change's marks at dawn mustn't hide another either.
- "Accepts a change" is taken to mean that it goes on the round's list. Its detection time runs from the moment that it begins.
- "Location" is the furnishing's floor. A night has one change of each size on each floor, so that neither comparison skews the other.

## The rules, and what's proved

A furnishing is a stack of solid polygons, and the rules judge those. The files named here are in site/src. No proof says what a view draws, so it's only tested that the page shows the same polygons, and that a click reaches the right furnishing. The proofs are about calls that return, and leave out numbers so large that they overflow.

### The list of changes is fixed, and each is claimed only once

Proved (round.stet, session.stet, tonight.stet, app.stet):

- From "Lights out" until dawn, no step of the game alters the night's number, its list, how many false alarms wake him or an earlier catch, or turns the clock back. Another night can begin only at dusk or dawn. That covers steps that are added later, and one that would put back an earlier copy of the session.
- A guess is a catch exactly when the night is running, and that change has begun and hasn't been caught. A guess at a furnishing whose drawing differs from dusk's is never a false alarm.
- Time passes and guesses count only while the night is running, and not in a pause.
- Nothing can be caught once the time is up, everything is caught, or false alarms have woken him. A night can't end twice.

Where that stops: no claim can say that `advance` stays the only function in tonight.stet to set the session.

Only tested:

- Dawn comes when the night is over or is skipped, and no sooner.
- The page shows the same catches and false alarms after a pause, a hidden tab or a press of Mute.
- A wrong guess costs a false alarm, unless the night is over. A held key costs just one.

### A press is one guess at most, at what it began on

Proved (hand.stet), given what a press began on, where and when, and where it was let go:

- It counts for what it began on or for nothing, and only once. Bare wall counts for nothing, and so does a press that's let go more than 24 pixels away, across or up and down.
- After a press that's a guess, a second that begins within half a second and 24 pixels is none, whatever is under it.
- Every other press on a furnishing or an old place counts.

Only tested:

- Finding what's under the pointer, and handing the browser's events to those rules. A tap counts for whatever a mouse would be on, which is tried round the furnishings' edges, zoomed in and not. Moving a zoomed house is no guess.
- A press in a change's old place is a guess at it, and the wall just outside is none. That's tried in a snore on four nights, by mouse or by finger. The place gets no highlight or focus ring. That the pointer keeps its shape there has only been checked by hand.
- A key, or a click that no press led to, as a screen reader's may be, goes round those rules and is a guess at its furnishing.

Where that stops: touch and a screen reader's click are emulated, and a pen hasn't been tried. A browser may take a finger that moves less than 24 pixels for a scroll or a pan, and that's no guess either.

### Changes never overlap or hide one another

Proved (plan.stet, tags.stet):

- With the house at rest, a changing furnishing stays all night in a box that no other furnishing enters, and two changes' boxes are at least 4 units apart. No other furnishing enters its old place either.
- The box that's chosen for a tag at dawn is beside its own change, and covers no change's box and no other tag. It may cover a furnishing that doesn't change.

Only tested:

- Snores leave at least 2 units between any two furnishings that could both be changing, and push no furnishing more than 1.5 units into another, as a candlestick dips into its mantelpiece. That's tried at each eighth of every change, on a grid that spans all of the snorers' breaths, and changes are checked to be apart at random moments of random nights (crowding.tests).
- In the picture, only the tags are drawn in front of the furnishings, and they keep off the changes. Halos and dawn's frames go behind. A phone's zoom buttons keep off the furnishings until you zoom in.
- The notice that a link was copied keeps off the furnishings on four sizes of screen, and goes when you leave the dawn or the summary.
- Every change finds room for its tag. One that was hemmed in would have just its frame.

Where a snore dips a furnishing into another's old place, a press on that sliver counts for the one in front. Nothing checks the keyboard's focus ring, which can lie 1.5 units over a neighbor.

### A change's beginning and end are plainly different

Proved (change.stet, difference.stet, plan.stet):

- A change is accepted exactly when it can be made gradually, its measured difference is at least 400 square units, and there's room for it. The house is 920 units wide. What's accepted is the change that was proposed, and admitting it leaves the house at dusk as it was.
- The measure equals a plain count of the square units in whose middles the two drawings show clearly different colors, against a flat wall.
- The drawing that the page asks for is the change's beginning at dusk, and its end at dawn. So at dawn each furnishing on the list is plainly different, and all the others are just as they were.
- On the way, no corner goes more than a fortieth of its journey in a second, give or take a tenth of a unit.

Only tested:

- Which colors are clearly different. Red against green alone counts for nothing.
- That the wall is the color of the furnishing's room, and that colors change gradually too.
- How well that count stands for the true area. Every change that a night could propose is painted a second way (plainness.tests). Near the threshold, the measure is within 35 square units of a count that's 25 times as fine. Each change that's accepted alters at least 396 in front of the real cottage, with its stripes and shelves.

The thresholds are a judgment, and haven't been tried on players.

### A link always gives the same night

People send links to each other, so no night's house or list may change. It's proved (app.stet, tonight.stet) that a night always begins as the one that its number deals. It's tested (links.tests) that nights 1 to 200 are still dealt as fingerprints.txt records them, down to each corner, color, story and starting time. Reading the number from the address is only tested, on a few nights.

### Saved nights change only when a night ends

It's proved (app.stet) that a night is recorded only just after it has ended, and with its own figures. The compiler checks that nothing else writes to the browser's storage, apart from the sound's switch and the function that saves the week and the best total. It's only tested that the switch and the best total save just their own values, that a night is recorded once, and that recording it keeps the nine before.

### The score

It's proved (score.stet) that a catch earns 100 less its whole seconds, once its time is rounded to a tenth, and that a night scores its catches' points less 25 for each false alarm, or 0 if that's negative. It's tested, at every millisecond of a night, that those are the seconds that the table prints.

### Each night of a week counts exactly once

Proved (week.stet, guestbook.stet, stay.stet, app.stet):

- A new week can begin only when none is under way. At dusk, you can only put the lights out or give up. Once the lights are out, the only way on is for that night to count, and the earlier nights stay as they were.
- No night's number comes twice in a week, and each follows the one before.
- A week's night begins only once the week has recorded its "Lights out". It's scored only as it ends, and joins your last ten nights only if it counted for the week.
- A night is passed exactly when it has its day's catches, and fewer false alarms than wake him. A left night has no catches or score, and costs a candle.
- The day is set by the nights passed, and the candles by the others. The total is the passed nights' scores, plus 200 a candle if seven were passed.
- A tab that's on a single night can change the week only by "Stay a week", by a dare or by taking the week up.
- A week is given up only after a yes, and only a finished week can set a best.

It's checked on every call that the night that ends has the week's number, and its day's limit on false alarms.

Only tested:

- That the catches and false alarms that the week is given are the ones that you made. The proofs cover the steps before and after that hand-over.
- The table of days, the snorer, and that the page shows these figures. The eight cases in the week's ticket are all tests.
- That a reload, the plain address or "Back to the week" takes the week up, and that a night's link doesn't.
- That a week reads back as it was saved, that a damaged one is dropped, and what happens when storage is full.
- That a tab looks at the browser's copy before each change, and so alters nothing if it's behind.
- That tabs catch up or say that they're behind, and that the best is the highest total.

Where that stops: the browser's storage is trusted. One that's killed outright can lose its last minute of saves, and a saved week can be edited by hand into another that could have been played. A browser has no lock on it either, so if two tabs save within a few milliseconds, the later save stands and the other tab falls behind.

### A dare sends my week, and alters no total

Proved (week.stet, dare.stet, stay.stet, app.stet):

- However a week is played, it keeps the first night and the total to beat that it began with.
- Any week's first night and total can be written as digits and read back exactly, as a dare's first night and total to beat.
- `week` is accepted exactly when it's a whole number, and `beat` when it's a whole number from 0 to 9999.
- Two weeks with the same nights have the same day, candles, total and result, whatever they have to beat. If they began with the same best, both or neither is a new best. A night's score is worked out without the week.
- How far you beat a dare, or fell short, is your total less the figure to beat.
- A week that's under way is given up for a dare only after a yes, and a night that had begun counts first.

Only tested:

- That the link is put together from those two numbers, copied, and taken apart again by the page that opens it, and that a `night` outranks it.
- That the link's week is the one that begins, and that "Stay a week" has nothing to beat.
- That just opening a dare's link doesn't fail a night that you've begun.
- That a dare leaves your best alone: a week starts from the best that you had, and only its own total can replace that.
- That the page shows "To beat", and words the comparison rightly.
- That a week saved before there were dares still opens. The seven cases in the dare's ticket are all tests.

Where that stops: anyone can type any figure into a link.

### The morning's figures

It's proved (round.stet, report.stet) that a change is missed exactly when it had begun and wasn't caught, which is when a guess in the night's last moment of play would have caught it. Each change that had begun counts once in each chart, in the row for its size or floor, and either as a miss or by the time from its beginning to its catch. One that hadn't is in neither chart. An average leaves out the misses, and is right to the millisecond. The "biggest miss" is the missed change with the largest measured difference, and there's none if nothing was missed. The proof covers each row's counts and average. Its separate dots, sorting the furnishings into sizes, and that the views give these rules the time at which the night ended, are only tested.

### The rest

Everything else is only tested: that a night has its nine changes and tells their stories truly, the snore, how the charts and the table are drawn, the slider, the layout on a phone, that ten ways to a new dusk each bring the house into view, and the defaults for less motion. A page test can't force colors, so test/forced_colors.py does, and reads the pixels of the charts, the night's bar and the panel's other marks. The page's figures are compared with ones worked out by hand for nights 1 and 2027. The tests check that each catch and false alarm makes its sound, and a win its fanfare, but nobody has listened to them. Showing a link that the browser won't copy has only been tried by hand, and for a week's link the refusal was faked.

## The code

| In site/src | What's there |
|-|-|
| drawing, difference, change, plan, round, session | The rules, which know nothing of cottages or pages |
| furnishings, rooms, look, art/ | The cottage's contents. Adding a furnishing or redrawing one would change the nights that links lead to, so don't |
| score, days, week, dare | The rules of the score, of a week and of its link |
| hand | The rules of which presses are guesses |
| deal, twists | Making up a night, by proposing changes to the rules |
| snore, report, tags | The bending of the house, the morning's figures, and where its tags go |
| tonight, game, address, pointer, replay, diary, sound | The page's state |
| stay, guestbook, best | This tab's week, the one that the browser keeps, and the best total |
| app, views/ | What it shows |

It uses Stet's look, icons, dialog, tabs, toasts and data_table. It uses zoomable only on touch screens, since with a mouse the house is large enough, and a double click shouldn't zoom it. It leaves out tooltips, since every control but the speaker has words, and shortcuts, since the few commands are all buttons in plain view. The week is saved without storage.slot, which would leave an outdated copy behind when a save fails. Stet has no part for charts here, so those are drawn by hand.
