# A Road for Square Wheels

A square wheel rolls smoothly if the road is made of the right humps. In this timing game you drive a
paver ahead of a soup cart, and pour a hump for each side of its wheel. Every error jolts the cart, so
the axle's trace and the soup that's left show how well your road fit.

There are eight deliveries, from squares through triangles to lopsided wheels. There's also a workshop
for shaping a wheel of your own, and a daily lunch rush, in which the cart doesn't wait.

## Running it

The game is a web page with no server of its own. It's written in Stet, whose pages are experimental,
and it has been tried only in Chromium. In this folder, run:

    stet run

Open http://127.0.0.1:8080. On a first visit the page shows the Square, each of whose sides needs
1.00 s, and the driver's speech bubble says "Hold to pour". Hold Space for a second, and let go as the
hump reaches the flag. The strip under the picture now says "1 of 12 humps", and the bubble says how
close you came. After a hold of 1.03 s it says:

    Close enough
    30 ms late

These commands check the game and publish it:

    stet test --scripts   # runs the tests, some of them in Chromium
    stet prove            # proves the claims
    stet release          # writes the site to site/dist

## How to play

### Pouring

**Hold to extend a hump, and let go to finish it.** You can hold Space, F, J, the pedal or the picture
itself. F and J work with or without Caps Lock, and never press a button. R starts again, M mutes the
sound, W opens the workshop and ? shows the help.

- Humps meet the wheel's sides in strict order, one to a side. Each is judged against its own side's
  ideal hold, which is shown under the picture.
- The ideal hump comes from the side's length and its place by the axle. For a side whose line is *d*
  from the axle, it's a piece of the catenary *y = −d cosh(x / d)*. The paver pours at one speed, so
  the ideal hold is in proportion to that hump's width, rounded to 10 ms.
- A hold is timed from its own press to its own release, to the nearest millisecond, however busy the
  page is. A tap of under 150 ms pours nothing. A hump stops growing at one and a half times its ideal
  hold, and is finished when it's let go.
- A chalk outline shows the next ideal hump. On later roads the chalk runs out, and comes back only
  for a side whose last hump spilled. You can then go by the beat or by the paver's hum, which climbs
  an octave a second for as long as the hump grows.

### The soup and the cart

- The bowl starts with 500 ml. Even a millisecond's error jolts it, but up to 40 ms is forgiven. Each
  3 ms past that spills 1 ml, rounded up, when the cart reaches that hump.
- A mistimed hump is too wide and steep, or too narrow and flat. The side skids across it, so the next
  side still starts on the next hump. A side touches only its own hump, so a sharp corner may pass
  behind a neighboring one, even on the ideal road.
- On an ordinary trip the cart waits between humps, so only the length of a hold counts.
- Once the cart has ridden the whole road, the bowl goes onto the diner's table, and then the result
  says how much it holds. If the bowl empties, the cart stops on the middle of that hump, even if it's
  the last, and serves nothing. No hold stays open once the road is finished or the bowl is empty.

### Two thumbs

- A press by another key, finger or the mouse during a pour is the hold for the following hump. It
  doesn't disturb the pour. Its wet hump and its hum take over when the pour is finished, as far along
  as it has been held.
- If the second hold is let go first, it keeps its length, and its hump is cast just after the first's.
- Until the first is let go, a third press does nothing, then or later.
- A tap takes no side. If the first hold is a tap, the second pours that side's hump. If the second is
  a tap, it's forgotten at once, without a word.

### Interruptions

- Leaving the tab or the window cuts off both holds and casts neither, so it never costs soup. Tabbing
  out to the browser's own bar counts as leaving.
- A touch that the browser cancels cuts off its own hold and any hold after it, but not the one before.
- During a hold, a key or a button that would open a dialog does nothing, then or later. Muting still
  works, and starting again or picking a wheel or the lunch rush gives up the trip with its holds.

### The lunch rush

One bowl, which is never refilled, travels six legs of three turns each, or 75 humps in all. Each leg
is a trip that starts on side 1, and its first two turns are chalked. The wheels are the Square, the
Triangle, and four with 3, 4, 5 and 6 sides that depend only on the date. Those four have holds from
500 to 1,400 ms, and no two holds on one of them are closer than 50 ms. The Lunch rush button, which
is last on the rack of wheels, starts today's rush by your own calendar. Starting again keeps the date.

- **The lead** is how long the cart can roll before it runs out of road. It's 3 s at a leg's first
  press, even a tap, and then runs down in real time, however many holds are open. It's shown to the
  nearest tenth of a second.
- Each finished hump adds its side's ideal hold and a breather to the lead, up to 3 s. The breather is
  600 ms on leg 1, and 100 ms less on each later leg.
- When the lead runs out, the rush ends "Out of road", which spills nothing, and no unfinished hump is
  cast. A release at that very millisecond is in time, even if the page hears of it late. If the humps
  that were cast empty the bowl, that's the ending instead, and later humps don't count.
- A leg's last hump stops the lead. Presses do nothing until the cart has its next wheel, which comes
  within five seconds, and then the rush waits for one. The strip shows only the leg that's under way.
  After leg 6 the soup is served.
- Leaving, a dialog or a canceled pour stops a running lead until the next press, unless it has
  already run out. If a pour was cut off, the lead goes back to what it was at that pour's press, plus
  what a hump has earned since, up to 3 s. A canceled second touch leaves the lead running.
- The cart keeps rolling forward while the lead runs, at the speed that would reach the road's end as
  that runs out. So a hump that's ahead of a paused cart spills nothing until play goes on.

### Results and best scores

- Any soup delivered earns a star, 350 ml earns two, and 470 ml earns three.
- The browser keeps a best for each wheel, which is the most soup. Every wheel is open from the start,
  and the page opens at the first that hasn't been delivered.
- It also keeps a best for each date's rush, which is the most humps and then the most soup. All three
  endings count, and none of them changes the rack's stars.
- A score is saved as soon as it's settled, so the rack's stars can change before the cart has made
  its last spills. A trip's is settled by its last hump, unless the bowl would empty. A rush's is
  settled by its last hump, by the hump that will empty the bowl, or by the lead's running out. A game
  that's given up before then records nothing.
- The result stays until you choose to leave it. A press that began before it appeared never presses
  one of its buttons.

### The workshop and links

- A wheel has to be convex, with its axle at least 20 units inside each side, no corner more than 130
  from the axle, and no side that's too short to time.
- You reshape the workshop's wheel by dragging it, or from within 24 units of a corner. From anywhere
  else a swipe scrolls, and the mouse does nothing. The arrow keys move a corner by four units, or by
  one with Shift.
- The workshop keeps one wheel, and asks before it replaces one that was shaped by hand. A link never
  replaces it.
- A wheel's link is just its corners, so one that's cut short and is still a wheel opens that wheel
  without a warning.
- `?rush=2027-01-09` opens that date's rush, even a future one, and wins over a wheel in the same
  link. An impossible date gets a warning, and a wheel beside it still opens.
- A link's wheel or date leaves the address, even if it's no good, once you start a trip from the
  rack, the workshop or the result's Next button. The rest of the address stays, and the history gains
  no step. Starting the same trip again keeps the link.

### The screen

- The page opens at its top. Starting a trip brings the picture into view, and the pedal too if
  there's room, as there is at 568x320. A short window that's from 528 to 575 pixels wide is laid out
  as a phone on its side, without the title. A narrower one is laid out as an upright phone, and scrolls.
- In a rush, the wheel, the bowl, the wet hump, the lead and the pedal are in view together.
- The picture slides aside for the result, except on an upright phone, where the result covers it. The
  speech bubble is whole or isn't shown. In a window that's up to 1,248 pixels wide, the hint goes as
  the picture slides, and the bubble goes when the result comes.
- The axle's trace is drawn over the cart and the cook's body. A level trace passes under his chin,
  and a higher one goes behind his head. The wheel's numbers are drawn over the trace and the handle,
  each with a margin of its slice's color.
- Notices are at the top, whole and with their ×, and clear of the pedal and the dialogs' buttons. In
  a small window they cover the rack until they go. The one that says whether a link was copied
  replaces any others.
- Every dialog opens at its top. Its buttons stay in view at its foot, and one of them has the focus.

## What is proved and what is only tested

The proofs cover any wheel and any series of presses, and say nothing of a call that panics. Indexes
and sums that the compiler hasn't proved safe are checked as the game runs, and a few places panic if
the code is wrong. No claim rules those panics out.

These are proved about the rules in site/src/rules:

- **A perfectly timed road never spills soup,** and a closer hold never spills more. Each hump is for
  the right side, and is timed and spills as described above, with one thumb or two. Working out a
  side's ideal hold is only tested.
- The soup never goes up, and the losses that are listed add up to what's gone. It's delivered only
  when the whole road has been ridden, and earns the right stars.
- An interruption casts nothing, and dropping a second hold leaves the pour alone.
- Each piece of the road has the side and the holds of the hump that was judged. Where it lies, and
  its shape, are only tested.
- Every wheel, even one from a link, is convex and keeps to the two distances from its axle. A shape
  is refused only for a fault that it has, though judging a side too short to time is only tested.
- Each leg of a rush is three turns of its own wheel from side 1, the bowl is never refilled, and the
  rush has the ending described above. Its lead starts, runs down, is earned, stops and is given back
  as described. That it keeps running between holds, what a tap costs, and how many humps count once
  it has run out are only tested.
- **From a full lead, a pause of up to the breather and then an ideal hold leave the lead full again.**
  That 75 such humps deliver 500 ml is only tested, on generated dates.
- The wheels that are drawn for a date have the right sides and holds. Shapes are drawn until one
  fits. That one is found, that they change daily, and that a rush uses its date's are only tested.
- A score is settled just when described above, and one that a hump has settled is the score that
  waiting gives. Recording it never lowers a best, or changes another wheel's or date's.

Three things are proved about the page itself:

- Only the key and pointer handlers open a hold or cast its hump, and each uses the time of the event
  that it's given. That those are the player's own events, with their true times, is only tested.
- A hold is interrupted only by the code for leaving or the code for a canceled touch. That the second
  runs only for a canceled touch is only tested, and so are the ways to give up a trip.
- The code for leaving listens both for the window losing the focus and for the tab being hidden. That
  it then interrupts the hold is only tested.

Everything else is only tested. That includes the rest of how keys, clicks, touches and dialogs reach
the rules, and all that the page draws, plays and saves.

- A test that knows nothing of catenaries rolls the eight wheels, and generated ones, along their ideal
  roads. It checks that each side meets the road without slipping, and that the axle stays level.
- Random trips, rushes, ways of leaving and drags in the workshop are compared with plain models.
- At each frame, every page test checks that the cart hasn't passed its stop, that the bowl is served
  before the result appears, and that a rush's score is what the cart rode.
- The layout is measured at many sizes of window, though no test reads its pixels.
- The scripts in test/ play the built site in Chromium. They measure the real hum, send presses and
  releases that are heard late, hold the right button, and refuse the clipboard. Touch is emulated,
  and nothing checks that the sounds are pleasant.

## Known limits

- R starts again without asking, even during a hold, and it's just above F. A Space that's pressed in
  rhythm after the result has appeared presses its first button.
- A tap on a result's button is dropped if it closely follows a quick tap on the picture in the same
  place.
- A double tap on a dialog's Close, or a double click on Try again, can start a rush's lead.
- A slow double tap on a number of sides can land on "Discard my wheel".
- Leaving a page that has stalled can cost a rush, since the page hears of it only after the stall.
- A key's hold is timed truly on a busy page only if the game has the focus, which it takes when it
  opens or is clicked.
- If one release casts two humps, the bubble speaks only of the second, even if the first spills.
- If holds overlap by more than about half, the wet hump's far end can leave an upright phone's picture.
- F and J go by their letters, so on some layouts the keys in their places pour nothing.
- In high-contrast mode the soup's bar is empty, and the list of holds doesn't mark the next side.

## The code

site/src/rules has the rules and the geometry, with no vars or views. Its run.stet counts humps and
soup, and trip.stet leads from a press to a hump. rush.stet strings six trips together, with lead.stet
and rush_wheels.stet. game.stet is either a trip or a rush, and says what stage that's at.

The page is in site/src, where app.stet lays it out.

| File | What it does |
|-|-|
| controls.stet | It decides which keys, clicks and touches count. |
| play.stet | It holds the game that's under way, and passes presses and frames on to its rules. |
| paver.stet | It chooses the hum and the bubble's news. |
| ride.stet | It moves the cart, changes its wheel, and says when the result appears. |
| starting.stet | It starts another game, and scrolls the picture into view. |
| saving.stet, progress.stet | The first says when a score is saved, and the second keeps the bests. |
| link.stet | It reads and writes the address. |
| sound.stet, speaker.stet | The first chooses the notes, and the second plays them. |
| scene/, workshop/ | The first draws the picture, and the second is the wheel editor. |

The other files are the panels round the picture. The page tests share helpers.tests, and the scripts
share test/devtools.py.

The page uses Stet's look, icons, dialog, toasts, tooltips, shortcuts and data_table. It leaves
extra/gestures, which pans and zooms a whole picture where the workshop drags one corner, and
widgets/tabs, whose arrow keys would throw away a trip by selecting another wheel.
