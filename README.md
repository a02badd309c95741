# The House That Snores

This is a game about change blindness, which is how easily we miss a change that comes slowly. A sleeper's snores swell and shrink a cutaway cottage. Under cover of that motion, nine of its 43 furnishings change their color, shape, size or place, and you try to catch them. At dawn you see what you missed, and where your blind spots are.

It's a web page of HTML and SVG, with no server of its own. It's written in Stet, whose pages are experimental, and it has only been tried in Chromium.

## Run it and make a catch

You need Stet, and Node 22.15 or later. Run this in the project's folder:

    stet run --watch

1. Open http://127.0.0.1:8080/?night=1, and look at the stove in the bottom left corner of the house.
2. Press "Lights out". The house begins to snore, and the stove's fire begins to go out.
3. After ten seconds, when the clock beside the house says 10:50 pm, click the stove. The page says "You caught the stove!", and your score is 90. A second later it would have been 89.
4. Press "Pause" and then "Skip to dawn" to see the other eight changes.

These are the other commands:

    stet prove           # proves the rules
    stet test            # runs the tests, some of which need Chromium
    stet test --scripts  # also runs the scripts in test/, which need Python 3
    stet release         # writes the site to site/dist

## Rules that must always hold

1. A night's list of changes is fixed, and each change can be claimed only once, wherever you click it.
2. Changes never overlap in space or hide one another, and one change's marks at dawn never hide another.
3. A change goes on the list only if its beginning and end are plainly different with the house at rest.
4. You're only ever said to have missed a change that you could have caught.
5. One click, tap, double click or double tap is one guess at most, however the house moves.
6. A link always gives the same night.
7. Each night of a week counts exactly once. After "Lights out", nothing lets you play it again for that week, score it twice, or escape its result and carry on.
8. A week's total is its passed nights' scores, plus a winner's bonus. A dare adds nothing to a score, a total or a best, and takes nothing away.
9. Playing a single night never changes your week, though a link can spoil one of its coming nights.

## Playing a night

At dusk, study the house for as long as you like, choose how hard he snores, and put the lights out. The night lasts 96 seconds. Its changes start 4.5 seconds apart and each takes 48, so several run at once. A pause hides the furnishings, and lets you skip to dawn.

### Guesses

Click or tap whatever seems different. With a keyboard, go back from the Pause button with Shift+Tab, and press Enter.

- **A catch** counts from the moment that a change begins, even if there's nothing to see yet.
- **A false alarm** is a guess at a furnishing that hasn't begun to change. On a single night, five of them wake him and end it.
- **A slip** is a wrong guess that comes less than two seconds after a false alarm on the same furnishing, by key or by pointer. It's free, and it doesn't extend that time. So guessing the cat at 1, 2.5 and 3.5 seconds makes two false alarms.
- **A press** counts only for the furnishing that it began on, even if a snore carries that off before you let go. Bare wall is no guess, however near, by finger as by mouse.
- **An old place** is the box that a furnishing filled at dusk. It counts for that furnishing, so a changed one's is never a false alarm. It rides on the snore, and nothing shows that it's there. Where a snore dips a neighbor into it, that sliver counts for the neighbor.
- **A drag** is no guess. It's a press that's let go more than 24 pixels from where it began, across or up and down.
- **A double's second press** is ignored, whatever it's on. It's one that begins within half a second and 24 pixels, both across and up and down, of the start of the last press that was a guess. So a near miss can be put right at once.

### The score

A catch earns 100, less one for each whole second since its change began. That goes by the time as the table shows it, so 9.96 s shows as 10.0 s and earns 90. Each false alarm costs 25. A night whose sum is negative scores 0, but the debt still counts against later catches.

### Dawn

The night replays in one second with the house at rest, and a slider shows any moment of it. Each change has a frame and a tag with your time, and a table lists every change with its points.

Charts compare your times by size and by floor, for tonight or for your last ten nights. A night has one change of each size on each floor, so that neither comparison skews the other. The size is the furnishing's at full size, and not the change's, so a cello that loses its thin bow is "Large".

If the night ends early, a change that no guess could yet have caught is "Not begun". It's in no chart, though the table gives its "Began at". The headline still counts out of nine, and the replay shows the whole night.

### Links and saved nights

- Each night has a number, and a link such as `/?night=12` gives it as a single night. A `night` that isn't a number gives one at random.
- "Another night" leaves a link's address behind, and so does starting a dare. A reload after that resumes any week that's under way.
- A reload loses the single night that's being played, or any night's dawn. From a link, the same night starts afresh.
- If you go to another page in mid-night and come Back, the night carries on if the browser kept the page. If the page loads afresh, that's a reload.
- The browser keeps your last ten nights. A night joins them each time that it's finished, even if nothing began in it. One that was saved with all nine changes keeps them all.

### Screens and devices

- Every new dusk begins at the top of the page and zoomed out.
- On a touch screen, you zoom by a pinch or the buttons. A double tap on a furnishing is a guess, and may cost a false alarm. The dusk panel says both.
- On a phone, the three steps at dusk come after the buttons, and a week's figures take the title's place. At 390 by 760, Pause, the choice of snorer, "Stay a week", the goal, "To beat" and the score show without scrolling.
- If your device asks for less motion, the page starts with the Whiffler, who is the gentlest snorer, and he's a Whiffler on every night of a week. The replay waits to be asked for.
- If it forces its own colors, as in high-contrast mode, the charts, the night's bar, the bells and the candles use those, and a chart's dots are staggered.

## Staying a week

At dusk, "Stay a week" makes the night on show Monday, and gives you three candles. Each later night has the next number. After 9999, or any number outside 1 to 9999, comes 1.

| Day | Snorer | Catches needed | False alarms that wake him |
|-|-|-|-|
| Monday | Whiffler | 3 | 5 |
| Tuesday | Whiffler | 4 | 5 |
| Wednesday | Rumbler | 4 | 4 |
| Thursday | Rumbler | 5 | 4 |
| Friday | Foghorn | 5 | 3 |
| Saturday | Foghorn | 6 | 3 |
| Sunday | Foghorn | 7 | 2 |

- **You pass,** and move on a day, if the night ends with enough catches and you haven't woken him. Failing snuffs a candle, and repeats the day. Either way, the night joins your last ten.
- **Leaving** between "Lights out" and dawn fails that night as "Left", with no catches or score, and it stays out of your last ten. Reloading, closing and taking up the week in another tab are all leaving.
- **Passing Sunday wins,** with a bonus of 200 for each candle left. Losing the last candle loses.
- **A summary** lists every night. It shows at the last dawn, or when you come back from leaving the last night. After that, a reload gives a single night, and the summary and its link are gone.
- **Your best total,** won or lost, shows in the summary and beside "Stay a week". A tie isn't a new best. A first week that totals 0 is your best, but isn't hailed as a new one.
- **"Give up the week",** at dusk, asks first, and sets no best.

### Coming back to a week

- The browser keeps your week, and a reload or the plain address resumes it at dusk. A damaged week is dropped, but your best stays.
- If a save fails, the older copy is removed too, since a reload would bring back a night that's been played. The page says that the week lasts until it closes, and saves it again if room comes free.
- While a week is under way, a single night offers "Back to the week". That takes the week up, so it's leaving if another tab is mid-night. A tab that has fallen behind warns of that, and a single night doesn't.
- A tab that has fallen behind never alters the week. At dusk it catches up by itself, once no night is being played elsewhere. Otherwise it says that it's behind, and offers "Back to the week". If it's mid-night it may play on, but that night counts for nothing.

### Daring a friend

A week's summary, won or lost, offers "Dare a friend to this week". It copies a link such as `/?week=12&beat=3966`, with the week's first night and your exact total. "Dare a friend", at any dawn, copies that night's link. A link that can't be copied is shown instead.

- A week's link goes straight to Monday's dusk on that night. From there it's a week like any other, which the browser keeps and which can set a best.
- "To beat" shows beside the day and the goal. The summary says whether the total beat the dare, tied it or fell short, and by how much. The dare ends with that week, and daring someone onward sends the new total.
- `week` takes the same numbers as a night's link. Anything else there is ignored, along with `beat`. Any `night` in the address outranks it, even one that isn't a number.
- `beat` is a whole number from 0 to 9999. If it's missing or anything else, the week has nothing to beat.
- If a week is under way, the link shows the dare and alters nothing until you choose "Take the dare", which asks first, or "Back to the week". That goes for a dare that you're partway through too, unless its first night has yet to begin.
- If a night of that week has begun, either choice is leaving it, and the page warns of that. If that takes the last candle, the week is lost and not given up, so it can set a best.

## What's proved, and what's only tested

The files named here are in site/src. The proofs are about calls that return, and leave out numbers so large that they overflow. A furnishing is a stack of solid polygons, and the rules judge those. No proof says what a view draws, so it's only tested that the page shows the same polygons.

### Catches (rule 1)

**Proved** (round.stet, session.stet, tonight.stet, app.stet): From "Lights out" until dawn, no step alters the night's number, its list, how many false alarms wake him or an earlier catch, or turns the clock back. That covers steps that are added later, and one that would put back an earlier copy of the session. Time passes and guesses count only while the night is running. A guess then is a catch exactly when its change has begun and hasn't been caught, unless the time is up or he's been woken. A furnishing that looks different is never a false alarm. A night can't end twice, and another can begin only at dusk or dawn.

**Only tested:** A wrong guess is a false alarm or a slip as described, and a held key is one guess. Dawn comes when the night is over or skipped, and no sooner. The page shows the same tallies after a pause, a hidden tab or Mute.

**Limits:** No claim can say that `advance` stays the only function in tonight.stet to set the session.

### Overlaps (rule 2)

**Proved** (plan.stet, tags.stet): With the house at rest, no other furnishing enters a change's old place, or the box that the change stays in all night. Two changes' boxes are at least 4 units apart, in a house that's 920 wide. The box that's chosen for a tag is beside its own change, and covers no change's box and no other tag, though it may cover a furnishing that doesn't change.

**Only tested:** Snores leave 2 units between furnishings that could both be changing, and push none more than 1.5 units into another. crowding.tests tries that at each eighth of every change, on a grid of all the snorers' breaths, and also checks that changes are apart at random moments of random nights. Only the tags are drawn in front of the furnishings, and they keep off the changes. Every change finds room for its tag, and one that didn't would have just its frame. A phone's zoom buttons keep off the furnishings until you zoom in. So does the notice that a link was copied, on four sizes of screen, and it goes when you leave the dawn or the summary.

**Limits:** Nothing checks the keyboard's focus ring, which can lie 1.5 units over a neighbor.

### Plain differences (rule 3)

**Proved** (change.stet, difference.stet, plan.stet): A change is accepted, just as it was proposed, exactly when it can be made gradually, measures at least 400 square units and has room. That leaves the house at dusk as it was. The measure is a count of the square units whose middles differ clearly in color, against a flat wall. The drawings that the page asks for at dawn are plainly different from dusk's for the furnishings on the list, and the same for the rest. No corner goes more than a fortieth of its journey in a second, give or take a tenth of a unit.

**Only tested:** The right colors count as clearly different, and red against green alone doesn't. The wall is the room's color, and colors change gradually too. plainness.tests paints every possible change a second way. Near the threshold, the measure is within 35 square units of a count that's 25 times as fine, and each accepted change alters at least 396 in front of the real cottage.

**Limits:** The thresholds are a judgment, and haven't been tried on players.

### Misses, charts and the score (rule 4)

**Proved** (round.stet, report.stet, score.stet): A change is missed exactly when a guess in the night's last moment of play would have caught it. Just the changes that had begun count in each chart, once each and in the right row, as a miss or by their time. An average leaves out the misses, and is right to the millisecond. The "biggest miss" is the missed change that measures most, if there is one. Catches and nights score as described.

**Only tested:** The seconds that are scored are those that the table prints, at every millisecond of a night. A row has the right dots, the furnishings are sorted into the right sizes, and the views give these rules the time at which the night ended.

### Presses (rule 5)

**Proved** (hand.stet): Given what a press began on, where and when, and where it was let go, the rules for presses, drags and doubles hold. Every other press on a furnishing or an old place counts, and only once.

**Only tested:** The page finds what's under the pointer, and hands the browser's events to those rules. Taps agree with the mouse round the furnishings' edges, zoomed in and not, and moving a zoomed house is no guess. Old places and the wall round them are tried in a snore on four nights, and get no highlight or focus ring. A key, or a click that no press led to, goes round those rules and is a guess at its furnishing.

**Limits:** Touch and a screen reader's click are emulated, and a pen hasn't been tried. That the pointer keeps its shape over an old place has only been checked by hand. A browser may take a finger that moves less than 24 pixels for a scroll or a pan, and that's no guess either.

### Links and storage (rule 6)

**Proved** (app.stet, tonight.stet): A night always begins as the one that its number deals. It joins your last ten only just after it has ended, and with its own figures. The compiler checks that nothing else writes to storage, apart from the sound's switch and the function that saves the week and the best total.

**Only tested:** Nights 1 to 200 are still dealt as fingerprints.txt records them, down to each corner, color, story and starting time. The number is read from the address, on a few nights. The switch and the best total save just their own values, and a night is saved once, keeping the nine before.

**Limits:** The browser's storage is trusted. A browser that's killed can lose its last minute of saves, and a saved week can be edited by hand into another that could have been played. If two tabs save within a few milliseconds, the later save stands and the other tab falls behind.

### Weeks (rules 7 to 9)

**Proved** (week.stet, guestbook.stet, stay.stet, app.stet): A week can begin only when none is under way. At dusk you can only put the lights out or give up, and a night begins only once the week has recorded that. The only way on is then for that night to count, leaving the earlier ones as they were. Each night's number follows the last, and none comes twice. A night is scored only as it ends, and joins your last ten only if it counted. It's passed exactly when it has its day's catches without waking him, and a left night has no catches or score. The day, the candles and the total follow from those results. From a single night, only "Stay a week", a dare or taking the week up can change the week. Giving up needs a yes, and only a finished week can set a best.

**Checked on every call:** The night that ends has the week's number, and its day's limit on false alarms.

**Only tested:** The week is handed the catches and false alarms that you made. The table of days, the snorer and the best total are right, and the page shows the week's figures. A night's link doesn't take the week up. The rules under "Coming back to a week" hold, since a week reads back as it was saved and a tab looks at the browser's copy before each change.

### Dares (rule 8)

**Proved** (week.stet, dare.stet, stay.stet, app.stet): A week keeps the first night and the figure to beat that it began with. Any week's first night and total can be written as digits and read back exactly, and `week` and `beat` accept just the numbers described. The figure makes no difference to a week's day, candles, total or result, or to whether it beats the best that it began with. A night is scored without the week. The margin is your total less the figure. A week is given up for a dare only after a yes, and a night that had begun counts first.

**Only tested:** The link is put together, copied and taken apart again, and a `night` outranks it. Its week is the one that begins, and just opening it fails no night. "Stay a week" has nothing to beat, and nor has a saved week with no figure. A week starts from the best that you had, and only its own total can replace that. The page shows "To beat", and words the comparison rightly.

**Limits:** Anyone can type any figure into a link.

### The rest

Everything else is only tested. That includes that a night has its nine changes and tells their stories truly, the snore, how the charts and the table are drawn, the slider, the layout on a phone, ten ways to a new dusk, and the defaults for less motion. The page's figures are compared with ones worked out by hand for nights 1 and 2027.

The tests check that each catch and false alarm makes its sound, and a win its fanfare, but nobody has listened to them. Two scripts do what a page test can't. test/forced_colors.py emulates forced colors, and reads the pixels of the charts, the night's bar and the panel's other marks. test/uncopied_link.py fakes a refusal to copy a night's link. A real refusal has only been tried by hand, and a week's link only by hand with a faked one.

## The code

| In site/src | What's there |
|-|-|
| geometry, color, progress, night | Points and boxes, colors, how far a change has gone, and the night's timetable |
| drawing, difference, change, plan, round, session | The rules of a night, which know nothing of cottages or pages |
| score, days, week, dare | The rules of the score, of a week and of its link |
| hand | The rules of which presses are guesses |
| furnishings, rooms, look, bulk, art/ | The cottage's contents. Don't add a furnishing or redraw one, since that would change the nights that links lead to |
| deal, twists | Making up a night, by proposing changes to the rules |
| snore, report, tags, wording | The bending of the house, the morning's figures, where its tags go, and the page's sentences |
| tonight, game, stopwatch | The night that's being played, and its clock |
| snoring, pointer, replay, sound | The choice of snorer, the browser's presses, dawn's slider, and the sounds |
| booking, challenge, giving_up | Which night comes next, a dare that has come by a link, and the question before a week is given up |
| address, following | What the address asks for, and following it and other tabs |
| stay, guestbook, best, diary | This tab's week, the one that the browser keeps, the best total, and the last ten nights |
| app, views/ | What the page shows. app.stet also has the claims that cover the whole page |
| helpers/ | Steps and samples that the tests share |

A file's tests are beside it, under the same name. A few subjects span several files and have their own: crowding, early_dawn, links, plainness, tabs, views/old_places and views/phone. The spec functions, the tests' models and the plain numbers in claims repeat the code on purpose, so keep them apart from it.

A view's styles are in the .css file beside it if it has one, and otherwise in site/style.css.

The page uses Stet's look, icons, dialog, tabs, toasts and data_table. It uses zoomable only on touch screens, since with a mouse the house is large enough, and a double click shouldn't zoom it. It leaves out tooltips, since every control but the speaker has words, and shortcuts, since the few commands are all buttons in plain view. The week is saved without storage.slot, which would leave an outdated copy behind when a save fails. Stet has no part for charts here, so those are drawn by hand.
