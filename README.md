# The House That Snores

A game of change blindness, in HTML and SVG. A sleeper's snores swell and shrink a cutaway cottage, and under cover of that motion, nine of its 43 furnishings very slowly change their color, shape, size or place.

It's written in Stet, whose pages are experimental. It has only been tried in Chromium.

    stet run --watch    # serves the page, and needs Node 22.15 or later
    stet prove          # proves the rules
    stet test           # runs the tests, some of which need Chromium
    stet release        # writes the site to site/dist

## Playing

- **At dusk,** study the house for as long as you like, choose how hard he snores, and put the lights out.
- **At night,** which lasts 96 seconds, click whatever seems different, or use Tab and Enter. On a touch screen you can zoom in. Clicking a furnishing that hasn't begun to change is a false alarm, and five of those wake him and end the night.
- **At dawn,** the night replays in one second with the house at rest, and a slider shows any moment of it. Charts compare your times by size and by floor, for tonight or for your last ten nights, which the browser keeps. A table shows every change.

Each night has a number, and an address such as `/?night=12` always gives the same one. If your device asks for less motion, the page starts with the gentlest snorer, and the replay waits to be asked for.

## How the brief was read

- "Changes never overlap" is taken to be about space. Several run at once: they start 4.5 seconds apart, and each takes 48.
- "Accepts a change" is taken to mean that it goes on the round's list. A click on it counts from the moment that it begins, and its detection time runs from that moment too.
- "Size" is the furnishing's full size, and "location" is its floor. A night has one change of each size on each floor, so that neither comparison skews the other.
- If a night ends early, everything that wasn't caught counts as missed, even if it hadn't begun.

## The rules, and what's proved

A furnishing is a stack of solid polygons, and the rules judge the same polygons that the page draws. The files named here are in site/src.

**The list of changes is fixed, and each is claimed only once** (round.stet). It's proved that no guess alters the list or an earlier catch, and that a guess is a catch exactly when that change has begun, hasn't been caught, and the night isn't over. It's also proved that a guess at a furnishing whose drawing differs from dusk's is never a false alarm. That clicks reach the right furnishing is only tested.

**Changes never overlap or hide one another** (plan.stet). It's proved that with the house at rest, a changing furnishing stays all night in a box that no other furnishing enters, and that two changes' boxes have a gap between them. That the gap survives the hardest snores is only tested. During a snore, something such as a vase may dip slightly into what it stands on, but those two never both change in one night.

**A change's beginning and end are plainly different** (change.stet). It's proved that a change is accepted exactly when it can be made gradually and its measured difference is at least 400 square units, in a house that's 920 wide. It's also proved that its drawing is the beginning at dusk and the end at dawn. The measure (difference.stet) counts the area that shows a clearly different color against the room's wall, and gives nothing for red against green alone. It's proved to be zero for identical drawings, and is otherwise only tested. Its thresholds are a judgment, and haven't been tried on players.

The "biggest miss" at dawn is proved to be the uncaught change with the largest measured difference.

Everything else is only tested: that a night has its nine changes, the snore, the charts, the table, the slider, the saved nights and the layout on a phone. The tests check that sound doesn't break the page, but nobody has listened to it.

## The code

| In site/src | What's there |
|-|-|
| drawing, difference, change, plan, round | The rules, which know nothing of cottages or pages |
| furnishings, rooms, look, art/ | The cottage's contents. To add a furnishing, sketch it in art/ and give it a row in each table of furnishings.stet |
| deal, twists | Making up a night, by proposing changes to the rules |
| snore, report | The bending of the house, and the morning's figures |
| game, replay, diary, sound | The page's state |
| app, views/ | What it shows |

It uses Stet's look, icons, dialog, tabs, toasts and data_table. It uses zoomable only on touch screens, since with a mouse the house is large enough, and a double click shouldn't zoom it. It leaves out tooltips, since every control but the speaker has words, and shortcuts, since the few commands are all buttons in plain view. Stet has no part for charts here, so those are drawn by hand.
