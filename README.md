# A Road for Square Wheels

A square wheel rolls smoothly if the road is made of the right humps. In this game you drive a paver
ahead of a soup cart, and pour a hump for each side of its wheel. **Hold to extend a hump, and let go
to finish it,** with Space, F, J, the pedal or the picture itself. Two thumbs can take turns. The
axle's trace and the soup that's left show how well your road fit.

There are eight deliveries, from squares through triangles to lopsided wheels whose sides all need
different holds. On later roads the chalk outline runs out, and you go by the beat or by the paver's
rising hum. In the workshop you can shape a wheel of your own, pave for it, and send it as a link.

The **lunch rush** is a daily challenge, in which the cart doesn't wait.

    stet run --watch      # serves it at http://127.0.0.1:8080
    stet test --scripts   # runs the tests, some of them in Chromium
    stet prove            # proves the claims
    stet release          # writes the site to site/dist

It's written in Stet, whose pages are experimental. It has been tried only in Chromium.

## The rules

### Proved

The proofs are about the rules in site/src/rules, and say nothing of a call that panics. What the page
draws and saves is only tested. So is how it turns keys, clicks and touches into presses, releases and
interruptions, apart from the three points at the end of this section.

On every trip, with any wheel and any series of presses:

- **Humps meet the wheel's sides in strict order, one to a side,** and each is judged against its own
  side's ideal hold. Working that hold out from the side is only tested.
- **A perfectly timed road never spills soup.** Soup is lost only to humps that the cart has reached.
  A hump spills if its hold is more than 40 ms out, and not otherwise. It spills 1 ml for each 3 ms
  past that, rounded up, so a closer hold never spills more.
- **A hold is the time from its own press to its own release,** to the nearest millisecond, up to one
  and a half times its side's ideal. Letting go of a pour within 40 ms of the ideal always casts a
  hump that spills nothing. A hold of under 150 ms casts nothing. No hold is open once the bowl is
  empty or the road is finished.
- **A second hold doesn't disturb the pour, and keeps its own times, whichever is let go first.** Until
  the first is let go, a third press changes nothing, and nor does its release.
- **An interruption ends both holds, and casts neither.** Here that means leaving the tab or the
  window, or a canceled touch of the finger that's pouring. A canceled touch of the second finger
  drops only its own hold.
- **The road is made of the humps that were judged.** Each piece of it has the same side, ideal hold
  and actual hold as its hump. Where the piece lies, and its shape, are only tested.
- The soup stays between 0 and 500 ml and never goes up. The loss that's listed for a hump is its own
  spill, or what was left in the bowl, and the losses add up to what's gone.
- Soup is delivered only when the whole road has been laid and ridden. Any soup earns a star, 350 ml
  two, and 470 ml three.
- **A trip's score is settled by its last hump,** and is the soup that the cart then delivers, with
  the spills still to come. There's none before that, or if the bowl would empty.
- **Every wheel, even one from a link, is convex and has its axle inside it.** The axle is at least 20
  units inside each side, and no corner is more than 130 from it. A shape is refused only for a fault
  that it has, though working out whether a side is too short to time is only tested.
- Recording a delivery never lowers a best score, or changes another wheel's.

Each leg of a lunch rush is a trip, so those hold for it too, until its lead runs out. These are
proved as well:

- **Each leg is three turns of its own wheel, from side 1, and only the errors of humps that were
  ridden spill soup.** The bowl is never refilled, and running out of road spills nothing itself.
- The lead stays between 0 and 3 s. While it runs, it goes down by the time that passes, to the nearest
  millisecond. A press starts it, and a leg's last hump stops it. **That it keeps running between
  holds, and what a tap costs, are only tested.**
- A pour of 150 ms or more casts its hump if it's let go by the lead's last millisecond, and not after.
  The hump adds its side's ideal hold and its leg's breather to the lead. Pressing or letting go of a
  second hold during the pour doesn't change the lead.
- **From a full lead, a pause of up to the breather and then an ideal hold cast an ideal hump, and
  leave the lead full again.** Each leg starts with a full lead. That 75 such humps deliver 500 ml is
  tested, on generated dates. That ideal holds do so when they overlap is tested on one date.
- **An interruption costs no soup and no lead.** It stops the lead, and gives back the time of the
  hold that it cuts off, up to a lead of 3 s. It counts from when the page hears of it, and can't save
  a lead that has run out by then. A canceled touch of the second finger leaves the lead running.
- If the lead runs out, but the humps that were cast are enough to empty the bowl, the rush ends with
  an empty bowl instead. How many humps count once the lead has run out is only tested.
- The wheels that are drawn for a date are the Square, the Triangle, and wheels of 3, 4, 5 and 6 sides
  whose holds are from 500 to 1,400 ms and at least 50 apart. Shapes are drawn until one fits. That
  one is found, and that they change daily, is tested on samples, and was tried once on every date
  from year 0 to 9999. That a rush uses its date's wheels, the same for everyone, is only tested.
- **A rush's score is settled by its last hump, by the hump that will empty the bowl, or by the lead's
  running out,** and not before. One that a hump has settled is the score that the rush ends with,
  however many more humps are cast.
- Recording a rush keeps the better score, by humps and then soup, and changes no other date's.

Three things are proved about the page itself:

- **Only the key and pointer handlers open a hold or cast its hump,** and each uses the time of the
  event that it's given. That those are the player's own events, with their true times, is only tested.
- **A hold is interrupted only by the code for leaving, or the code for a canceled touch.** That the
  second runs only for a canceled touch is only tested. So is the rule that only starting again or
  picking a wheel gives up a trip.
- The code for leaving listens both for the window losing the focus and for the tab being hidden. That
  it then interrupts the hold is only tested.

### Only tested

- **The ideal hump comes from the side's length and its place by the axle.** For a side whose line is
  *d* from the axle, it's a piece of the catenary *y = −d cosh(x / d)*. A test that knows nothing of
  catenaries rolls the eight wheels, and generated ones, along their ideal roads. It checks that the
  side meets the road without slipping, and that the axle stays level.
- **Every error jolts the cart.** Even a millisecond moves the axle and tilts the bowl.
- **The hum climbs an octave a second for as long as the next side can be held,** and stops however
  the pour ends. Page tests listen in the speaker's place. test/sound_and_stalls.py plays the built site in
  Chromium, and measures the real hum's pitch, that of one that takes over, and the silence after the
  window loses the focus. Nothing checks that the sounds are pleasant.
- **Whoever lets go before pressing again gets what they got before there were two holds.** The claims
  above say the same of a lone hold as they did, and the one-thumb model of a rush is unchanged. No
  proof compares the two versions.
- **A busy page doesn't lengthen a hold.** test/late_events.py gives Chromium keys, clicks and touches
  that are already old, alone and in turns, and test/sound_and_stalls.py sends a release after later frames.
  A key needs the focus to be in the game for that, and the game takes it when it opens or is clicked.
- **Nor does a release that's heard late cost lead.** If it was in time, it counts even after a frame
  has shown the cart out of road. test/sound_and_stalls.py sends one, and test/late_events.py plays into a
  second leg.
- The cart is never past the hump that it has to stop on, or in a rush past the finished road. Every
  page test checks that at each frame.
- In a rush the cart keeps rolling and never goes backward, and the next wheel comes within five
  seconds. Random rushes are compared with a plain model, at two frame rates, to each of the endings.
  So are rushes with overlapping holds, at one frame rate.
- On legs 1 and 6 the wheel, the bowl, the wet hump, the lead and the pedal are in view together, at
  three sizes of window. The trace passes under the cook's chin there, and with all eight wheels.
- The wheel's numbers are painted over the trace and the handle, and keep to their slices through a
  turn of the Square, the Potato and a leg 6, at two sizes of window. No test reads their pixels.
- **The soup on the table is the soup that the result says was delivered.** Both show the same figure
  from the rules. Every page test checks that the bowl leaves only a cart that has delivered, and that
  it has landed before the result appears.
- **A settled score is saved however soon the player leaves, and no other is.** Generated trips and
  rushes are left at random times, by starting again, starting something else, reloading and closing
  the tab. The plain models check that the release that settles a score saves it.
- **The result stays until the player chooses to leave it.** A press that began before it appeared
  never presses one of its buttons, and one that begins on a button works at once. Fingers are tried
  on every button, and test/early_presses.py sends keys, clicks and touches that are heard late.
- **Every notice is whole on the screen, with its ×, and clear of the pedal and of the buttons at each
  dialog's foot.** test/notices.py refuses the clipboard, selects the link that's shown instead, and
  tries six sizes of window, down to 320x256.
- **The workshop's wheel is reshaped only by a player who takes hold of it,** by a press on it or
  within 24 units of a corner, or by the arrow keys. From anywhere else a swipe scrolls, and a drag of
  the mouse does nothing. Drags from random points are compared with a plain model.
- **Starting a trip brings the picture into view, and the pedal too if there's room for both.** That's
  tried at 48 sizes of window. At 568x320 both fit without scrolling.
- Each dialog opens at its top at six sizes of window, and nothing covers the speech bubble at 78.
- When the chalk runs out, and the advice after a trip.
- All else that the page does: keys, mouse and touch, saving, links, and the figures and drawings that
  it shows. Perfect trips are played on every lopsided wheel, and on one whose first side is very
  short. On that one, random keys, clicks and interruptions are also compared with a plain model.

### Checked as it runs

Indexes and sums that the compiler hasn't proved safe keep their guards, and a few places panic if
the code is wrong, such as a cart with no hump to ride. No claim rules those panics out.

## Taking turns

- A press by another key, finger or the mouse, while a hump is being poured, is the hold for the
  following hump. It doesn't disturb that pour, is timed from its own press to its own release, and is
  judged as any hold is. Its wet hump and its hum take over when the one before is finished, as far
  along as it has been held.
- Two holds can be open at once. A third press does nothing, then or later. No dialog opens while
  either is held, and leaving the tab or the window cuts off both. The lead runs down at its usual rate.
- Whoever lets go before pressing again gets the same humps, soup and lead as with one thumb.
- F and J pour wherever Space does, with or without Caps Lock, and never press a button.

These were decided where the ticket was silent:

- A second hold that's let go before the first keeps its length, and its hump is cast just after the
  first's. Until then another press is a third, and does nothing. If the first is cut off, or the lead
  runs out, neither is cast.
- A tap takes no side. If the first hold is a tap, the second pours that side's hump. If the second is
  a tap, it's forgotten at once, and the bubble doesn't mention it.
- A second hold is dropped if the first finishes the road or the leg, or if the bowl empties.
- A canceled touch cuts off the hold after its own too, which would otherwise be judged against the
  wrong side. It leaves the hold before its own alone, and then the lead runs on.
- If a hold is cut off after it has taken over, the lead goes back to what it was at that hold's
  press, plus what the hump before it has earned since, up to 3 s.
- The cart follows as it always has. So if holds overlap by more than about half, the far end of the
  wet hump can leave the picture on an upright phone.

## The lunch rush

- One bowl, never refilled, travels six legs of three turns each: 75 humps. The first two turns of
  each leg are chalked, and every leg starts on side 1. Humps are judged and spill as on any trip.
- The wheels are the Square, the Triangle, and four with 3, 4, 5 and 6 sides that depend only on the
  date. Their holds are from 500 to 1,400 ms, and no two on a wheel are closer than 50 ms.
- **The lead** is how long the cart can roll before it runs out of road. It's 3 s at a leg's first
  press, and then runs down in real time. Each finished hump adds its side's ideal hold and a
  breather, up to 3 s. The breather is 600 ms on leg 1, and 100 less on each later leg.
- When the lead runs out, the rush ends "Out of road", and an unfinished hump isn't cast. A release at
  that very millisecond is in time. If the humps that were cast empty the bowl, that's the ending
  instead, and later humps don't count.
- A leg's last hump stops the lead. Presses do nothing until the cart has its next wheel, and then
  the rush waits for one. After leg 6 the soup is served, with the usual stars.
- An interruption or a dialog stops the lead until the next press. If a hold was cut off, the lead
  goes back to what it was at that press, and a hump that was finished since keeps what it earned.
- Each date has a best: most humps, then most soup. All three endings count, and a rush that's given
  up before its score is settled doesn't. The rack's stars are untouched.
- `?rush=2027-01-09` opens that date's rush, and wins over a wheel in the same link. Starting again
  keeps the date, and the Lunch rush button always starts today's, by the player's own calendar.

## What was decided where the brief is silent

- The paver pours at one speed, so a hold is in proportion to its hump's width. Ideal holds are
  rounded to the 10 ms that the page shows.
- On an ordinary trip the cart waits between humps, so only the length of a hold counts. A trip ends
  early if the bowl empties.
- A delivered trip's cart rides the whole of its last hump. Then the bowl goes onto the diner's table,
  and then the result appears. A cart whose bowl has emptied stops on the middle of that hump, even if
  it's the last, and serves nothing.
- The axle's trace is drawn over the cart and the cook's body, so it shows all the way to the axle.
  He's tall enough for a level trace to pass under his chin, and one that's thrown higher goes behind
  his head. The wheel's numbers are drawn over the trace and the handle, each with a margin of its
  slice's color.
- A short window that's from 528 to 575 pixels wide is laid out as a phone on its side, without the
  title. A narrower one is laid out as an upright phone, and scrolls. The page itself opens at its top.
- The speech bubble is whole or isn't shown. The picture slides aside to make room for the result,
  except on an upright phone, where the result goes over it. In a window that's up to 1,248 pixels
  wide, the hint goes as the picture slides, and the bubble goes when the result comes.
- In a rush the cart moves only while the lead runs, at the speed that would reach the road's end as
  that runs out. So a hump that's still ahead of a paused cart spills nothing until play goes on.
- A tap starts the lead as any press does. Before a leg's first press, and between legs, there's
  nothing to pause. The lead is shown to the nearest tenth of a second.
- A score counts from the release that settles it, so the rack's stars can change before the cart has
  made its last spills. Those, the serving and the result wait for the cart. A rush that's out of
  road counts even if the player leaves before its result appears.
- The Lunch rush button is the last on the rack, and works during a hold, as picking a wheel does.
  The strip under the picture shows just the leg that's under way.
- A date in a link is written as 2027-01-09, and may be in the future. One that's impossible leaves
  the address as any other does, and a wheel beside it still opens.
- An error of up to 40 ms is forgiven, and a press of under 150 ms pours nothing. A hump stops growing
  at one and a half times its hold, and is finished when it's let go.
- Leaving the tab or the window, or a touch that the browser cancels, pours nothing however long the
  hold was. A real interruption never costs soup. Tabbing out to the browser's own bar is leaving.
- While a hold is open, W, ? and the Workshop and How to play buttons do nothing, then or later.
  Muting, starting again and picking another wheel still work.
- A mistimed hump is too wide and steep, or too narrow and flat. The side skids across it, so that the
  next side still starts on the next hump.
- A side touches only its own hump, so a sharp corner may pass behind a neighboring one. The triangles
  and the Shard do that even on the ideal road, and any wheel does next to a very short hump.
- A link is just its wheel's corners, with nothing to check them by. So one that's cut short and is
  still a wheel opens that wheel, without a warning. A link never replaces the workshop's wheel.
- A link's wheel or date leaves the address, even if it's no good, once the player starts a trip from
  the rack, the workshop or the result's Next button. The rest of the address stays, and the history
  gains no step. Starting the same trip again keeps the link.
- The workshop keeps one wheel, and asks before it replaces one that was shaped by hand. The arrow
  keys move a corner by four units, or by one with Shift.
- Notices are at the top, and in a small window they cover the rack until they go. The one that says
  whether a link was copied replaces any others, a bad link's warnings included.
- Every dialog opens at its top. Its buttons stay in view at its foot, and one of them has the focus.
- Any soup delivered earns a star, 350 ml two, and 470 ml three. Every wheel is open from the start,
  and the page opens at the first that hasn't been delivered.

## Known limits

REVIEWS.md has an input for each of these.

- R starts again without asking, even during a hold, and it's just above F. A Space that's pressed in
  rhythm after the result has appeared presses its first button.
- A double tap on a dialog's Close, or a double click on Try again, can start a rush's lead.
- A slow double tap on a number of sides can land on "Discard my wheel".
- Leaving a page that has stalled can cost a rush, since the page hears of it only after the stall.
- If one release casts two humps, the bubble speaks only of the second, even if the first spills.
- F and J go by their letters, so on some layouts the keys in their places pour nothing.
- In high-contrast mode the soup's bar is empty, and the list of holds doesn't mark the next side.

## The code

site/src/rules has the rules and the geometry, with no vars or views, and its trip.stet leads from a
press to a hump. Its rush.stet strings six trips together, with lead.stet and rush_wheels.stet.
play.stet plays the trip that's under way, scene/ draws it, and workshop/ is the wheel editor.
link.stet reads and writes the address. sound.stet chooses the notes, and speaker.stet plays them.
The other files are the panels round the picture.

It uses Stet's look, icons, dialog, toasts, tooltips, shortcuts and data_table. It leaves
extra/gestures, which pans and zooms a whole picture where the workshop drags one corner, and
widgets/tabs, whose arrow keys would throw away a trip by selecting another wheel.
