# Reviews

Both bugs below have since been fixed, and the owner has answered all five questions. README.md has the rules.

## 2027-01-08, at fa19e0e

One bug was found. The built page was played in Chromium, by mouse, keyboard and emulated touch, and not on a real phone.

### Bug: on a touch screen, a tap on bare wall costs a false alarm

- **Input:** at 390 by 760 with a touch screen, open `/?night=1` and put the lights out. At 12 s, when the house is at rest and the stove has been changing all along, tap the wall 2 pixels to the right of the stove. That's (-333, -50) in the picture, and the table is 5 pixels away.
- **Right answer:** no guess. README.md says "Other bare wall is no guess", and a mouse click on that spot does nothing. Even if a finger were allowed some slack, the nearest furnishing is the stove, which would be a catch.
- **What it did:** "Nothing has happened to the table so far", and "1 of 5 false alarms". That costs 25, and on a Sunday two false alarms fail the night.

The wall above the armchair, at (112, -140), and the roof above the birdcage, at (-232, -685), cost a false alarm too. On a grid of taps over the house, 112 of the 154 that were on no furnishing were handed to one, up to 11 pixels away. All 98 that were on a furnishing went to the right one. To see it:

    stet eval site/src/app.stet <<'END'
    tab = open_blank_tab(); tab.add_touch_screen(); tab.resize(390, 760); tab.set_frame_rate(5); tab.visit("/?night=1"); tab.press_in("Lights out", "enter"); wait(12s)
      tab.finger_down(css(".house"), -333.0, -50.0); tab.finger_up(); tab.texts(css(".news, .patience h3"))
    END

### For the owner to decide

- **Is going to another page, and then Back, leaving?** Open `/?week=1&beat=277` and put the lights out. In the same tab, open `/?night=1`, skip to dawn, read the answers and go Back. The week's night carried on, and Monday was passed with three candles. With the browser's back-forward cache off, the same steps failed it as "Left". README.md doesn't say which is meant.
- **Should a finished week's link outlast a reload?** Finish a week and reload, and its summary is gone, as was settled before there were dares. "Dare a friend to this week" now goes with it, and there's no way back to it.
- **Should a drag inside one furnishing be a guess?** Pressing the wardrobe, dragging the mouse 60 pixels down it and letting go cost a false alarm. README.md said that a drag doesn't count, but what's tested is one that leaves the furnishing or moves a zoomed house.

### Tried, and found right

- Nights 1 to 10000 each have nine changes, and room in the picture for all nine tags.
- A dare's week was won, with reloads between nights and a second tab following. Its total, bonus, margin and best added up, and its copied link gave a fresh browser the same first night and that total to beat. Dawn's table sorted rightly by size, start, time and points.
- Odd links: broken percent signs, repeated and extra parameters, leading zeros, wide digits, and the largest and smallest 64-bit numbers, each with a reload.
- A dare opened in the middle of a night, and going Back to a page that had fallen behind, which said so.
- Storage that's full or blocked, a page served without HTTPS, and a clipboard whose refusal was faked, which showed both kinds of link.
- Double presses on the buttons from "Stay a week" to "Next night", a double guess, a held Enter, and screens from 320 to 1920 wide, with a phone on its side.

## 2027-01-08, second review, at 0872a01

One more bug was found, and the one above is still open. The released page was played in Chromium, by mouse, keyboard and emulated touch, and not on a real phone.

### Bug: in a snore, one double click can be two guesses, at two furnishings

- **Input:** at 1280 by 800, open `/?night=1`, choose Foghorn and put the lights out. At 2.15 s, as the house sinks, double-click the top of the nightstand at (211, 478), without moving the mouse. The presses are 150 ms apart.
- **Right answer:** one false alarm, on the nightstand. README.md says "A double click or a held key costs just one", and that a double tap on a furnishing is "a guess". A single press there, held for just as long, costs one.
- **What it did:** "Nothing has happened to the lamp so far", and "2 of 5 false alarms". That costs 50. On the Sunday of `/?week=1`, one such double click woke him and snuffed a candle.

A right guess is fined too. On night 3, where the nightstand is changing, the same double click at (216, 478) caught it and cost a false alarm on the lamp, which scored 73 in place of 98. A double tap at 390 by 760 also cost two false alarms, under a Foghorn and a Rumbler.

It takes a press near where two furnishings meet. Under a Foghorn, about 1 in 50 random points on the nightstand or the lamp was on another furnishing 150 ms later, and about 1 in 600 over all of the furnishings. To see it:

    stet eval site/src/app.stet <<'END'
    tab = open_tab("/?night=1"); tab.click("Mute"); tab.resize(1280, 800); tab.click("Foghorn"); tab.click("Lights out"); wait(2150ms)
      tab.point_at(css(".stage"), 211.0, 478.0); tab.pointer_down(); wait(60ms); tab.pointer_up(); wait(90ms); tab.pointer_down(); wait(60ms); tab.pointer_up(); tab.texts(css(".news, .patience h3"))
    END

### For the owner to decide

- **Should the charts show in high-contrast mode?** With forced colors on, dawn's charts have no bars or dots, just empty rows over an axis. Their averages and counts still show.
- **Should "Another night" always bring the house back into view?** At 375 by 620, lose a week by leaving three nights, scroll down the summary and press "Another night". The new dusk stays 171 pixels down the page, with the attic out of sight.

### Tried, and found right

- Double presses on Pause, "Keep watching" and "Skip to dawn", and a press outside the pause's dialog, on six sizes of screen. None became a guess at the furnishing behind.
- Taps that wobble up to 14 pixels or last up to 1.2 s, zoomed in or not, were one guess each. A pinch or a two-finger tap on furnishings was none. Turning a zoomed phone at night, and scrolling from the house at dawn, both worked.
- By keyboard: pausing and Escape five times over, dawn coming while a furnishing has the focus, and the slider.
- Playing a week, and going Back to a page that the browser had kept. It had the new best and the saved nights, and a lower total wasn't hailed as a new best.
- A page frozen in a week's pause carried on. Clearing the storage in mid-night gave the notice that the tab is behind, and then a single night.
- With the processor slowed 6 times, the night kept real time. At 20 times, it ran about a tenth slow.
- Nights 1 to 200 match their fingerprints as JavaScript too (`stet test --js site/src/links.tests`).
