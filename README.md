# A Road for Square Wheels

A square wheel rolls smoothly if the road is made of the right humps. In this game you drive a paver
ahead of a soup cart, and pour a hump for each side of its wheel. **Hold to extend a hump, and let go
to finish it,** with Space, the pedal or the picture itself. The axle's trace and the soup that's left
show how well your road fit.

There are eight deliveries, from squares through triangles to lopsided wheels whose sides all need
different holds. On later roads the chalk outline runs out, and you go by the beat or by the paver's
rising hum. In the workshop you can shape a wheel of your own, pave for it, and send it as a link.

    stet run --watch    # serves it at http://127.0.0.1:8080
    stet test           # runs the tests, some of them in Chromium
    stet prove          # proves the claims
    stet release        # writes the site to site/dist

It's written in Stet, whose pages are experimental. It has been tried only in Chromium.

## The rules

These are proved, for every wheel and every series of holds.

- **Humps meet the wheel's sides in strict order, one to a side,** and each is judged against its own
  side's hold.
- **A perfectly timed road never spills soup.** Soup is lost only to humps that the cart has reached.
  A hump spills if its hold is more than 40 ms out, and not otherwise, and a closer hold never spills
  more.
- The soup stays between 0 and 500 ml and never goes up, and the losses that are listed for the humps
  add up to what's gone.
- Every wheel, even one from a link, is convex and has its axle inside it. That's checked each time
  one is made, and the proof is that no wheel gets past the check. The check itself is only tested.
- Recording a delivery never lowers a best score, or changes another wheel's.

These are only tested.

- **The ideal hump comes from the side's length and its place by the axle.** For a side whose line is
  *d* from the axle, it's a piece of the catenary *y = −d cosh(x / d)*. A test that knows nothing of
  catenaries rolls the eight wheels, and generated ones, along their ideal roads. It checks that the
  side meets the road without slipping, and that the axle stays level.
- **Every error jolts the cart.** Even a millisecond moves the axle and tilts the bowl.
- How much a hump spills, which is 1 ml for every 3 ms past the 40.
- All that the page does: timing a hold, keys, mouse and touch, interrupted holds, saving, links, and
  the figures and drawings that it shows. A trip is played with the sound on, but nothing checks how
  it sounds.

## What was decided where the brief is silent

- The paver pours at one speed, so a hold is in proportion to its hump's width. Ideal holds are
  rounded to the 10 ms that the page shows.
- The cart waits between humps, so only the length of a hold counts. A trip ends early if the bowl
  empties.
- A press of under 150 ms pours nothing, and nor does one that's interrupted, as by leaving the tab.
  The paver ends a hump by itself at one and a half times its hold.
- A mistimed hump is too wide and steep, or too narrow and flat. The side skids across it, so that the
  next side still starts on the next hump.
- A side touches only its own hump. A real triangle's corner would clip the next hump even on the
  ideal road, so here it passes behind it, as any wheel does after a very short hump.
- Any soup delivered earns a star, 350 ml two, and 470 ml three. Every wheel is open from the start,
  and the page opens at the first that hasn't been delivered.

## The code

site/src/rules has the rules and the geometry, with no vars or views. play.stet is the trip that's
under way, scene/ draws it, and workshop/ is the wheel editor. The other files are the panels round
the picture.

It uses Stet's look, icons, dialog, toasts, tooltips, shortcuts and data_table. It leaves
extra/gestures, which pans and zooms a whole picture where the workshop drags one corner, and
widgets/tabs, whose arrow keys would throw away a trip by selecting another wheel.
