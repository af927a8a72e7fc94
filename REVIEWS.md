# Reviews

## 9 January 2027, of "Two thumbs on the pedal" (1698bbb)

### What was tried

All of it was on the built site in Chromium. Touch was Chromium's emulation, and not a real phone.

- Real keys, clicks and touches: the ticket's holds in cases 1 to 4 and 6, three fingers, a stray
  thumb, canceled touches, a change of tab, muting or starting again with two holds open, and keys
  in each dialog. Case 7 was played on a scripted clock, and case 8 was looked at in pictures of the
  Potato, leg 6 and some other wheels, down to the thinnest and smallest homemade ones.
- 271 random trips and rushes with three keys, overlaps, taps and interruptions, at three frame rates,
  against a model written for this review. The lead, the ending and Hump by hump agreed every time.
- Fifteen odd links, thirteen time zones, two tabs saving at once, full storage, leaving just after
  running out of road, and dragging in the workshop at five sizes of window.

### Bugs

**1. Lifting a finger from the picture can press a button of the result, which is then gone.**

- Input: at 360x640 with touch, open `?rush=2027-01-09`. Hold the picture at (128, 333), just under
  the wheel, for 1,000 ms six times, with pauses of 1,000 ms. The lead runs out at 8,800 ms, and the
  result appears at about 10,300, during the sixth hold.
- Right answer: "Out of road", with 4 of 75 humps, stays until the player presses one of its buttons.
  That finger went down on the picture, to pour. The result does stay if a hold like it is made with
  Space or the mouse.
- What it did: lifting the finger at 11,000 pressed Try again, and a new rush was waiting at 0 of 75.
  The best was saved, but that rush's result, advice and Hump by hump can't be brought back.
- A touch of 350 ms does the same, also at 1280x800. So does an ordinary trip: after a perfect
  Square, a finger that was at (129, 306) as the result appeared pressed "Next: Crouton".

### For the owner to decide

README.md names the first three as decisions or gaps.

1. **A canceled second touch doesn't pause a rush,** though the rush's ticket says that a real
   interruption never costs lead. Hold F from 0 to 1,000, and touch at 950 with a finger that the
   browser cancels at 980. That hold is lost without a word, and the lead is down to 2.0 s a second
   after F is let go. If two fingers are canceled together, the rush does pause.
2. **A press can be thrown away while only one thumb is down.** On the Wedge, hold F from 0 to 1,060,
   and J from 100 to 990 and from 1,020 to 1,730. All three are ideal, but only two humps are cast.
3. **A link that's cut short can open another wheel, with no warning.** Without its last digit,
   `?wheel=-92.-66_72.-82_104.-18_30.96_-58.52` asks for 0.43 s on side 5, in place of 0.86 s.
4. **Leaving a busy page can cost a rush.** The page was stalled by a script for 2 s with 1.2 s of lead
   left, and the tab was changed 0.2 s into that. On return it was "Out of road", and not paused.
   Chromium stamps the leaving only after the stall, so the page isn't told the true time.
5. **A notice covers the pedal on an upright phone,** for five seconds or more. At 360x640, press Copy
   link on a rush's result and then Try again, or open a bad link. Holding the pedal pours nothing.
6. **The bubble can praise a release that spills.** On the Wedge, hold F from 0 to 1,500 and J from
   500 to 1,390. It says only "Spot on", of the second hump, while the first spills 134 ml.
7. **F and J go by their letters,** so on a Russian layout the key in F's place pours nothing.

README.md also says that the wet hump can leave an upright phone's picture. With ideal holds on the
Square, the Triangle and leg 1 it stayed in view at 390x844, even when two began almost together.

## 9 January 2027, a second review of the same code (0bdd657)

### What was tried

It looked where the review above didn't, whose bug is still open. All of it was on the built site in
Chromium, with emulated touch. Long games were played on a scripted clock.

- The geometry as it's drawn: perfect trips on 40 homemade wheels of 3 to 8 sides. Each hold was within
  5 ms of one that was worked out without catenaries, the axle stayed level, each side met its hump,
  and 500 ml arrived. With one thumb the flag stayed in view at 360x640, there and in three whole rushes.
- 5,000 random steps over the whole page, among them dialogs, the workshop and changes of wheel, with
  frames of up to 5 s. Nothing panicked, no figure was NaN, and no wheel's best went down.
- Six locales with other calendars or number formats, blocked and damaged storage, a refused clipboard,
  plain HTTP, dark and high-contrast modes, and windows down to 320x256.
- Double clicks, held keys, Back in the middle of a hold, a dialog that's open as the result appears,
  sorting all 75 rows of Hump by hump, and a perfect Potato on a processor slowed six times.

### Bugs

**1. If the browser won't copy a wheel's link, the notice hides the link's end and can't be closed.**

- Input: at 360x640 with touch, and the site's clipboard permission denied, open the workshop. Start
  from 8 sides, and press Copy link.
- Right answer: the notice is there to give the link in place of the clipboard, so all of the link can
  be read. It never goes by itself, so it can be closed.
- What it did: the link ran off the screen after about five of its eight corners, and the × was at
  x = 517, off the screen too. The notice covered the workshop's buttons, so Pave its road did nothing.
  Once a tap outside had closed the workshop, it covered the pedal, and a hold there poured nothing.
  It was still there after a swipe, 30 s and a change of wheel. The picture does still pour.
- The × is also off the screen with 6 sides at 360x640 and 390x844, and with 8 at 1280x800. There a
  second Copy link adds a second notice.

### For the owner to decide

README.md names the first as a decision.

1. **A finished rush can go unrecorded.** At `?rush=2027-01-09`, cast all 75 humps ideally, and press R
   or reload 0.5 s after the last. No best is saved, since the cart has ridden only 74. At 1.5 s it is.
2. **A swipe that's meant to scroll the workshop reshapes its wheel, with no undo.** At 360x640 the
   holds are below the fold. Swipe up from (295, 325), which is blank and outside the ring. Nothing
   scrolls, and the wheel slides 30 units off its axle and is saved over the only copy.
3. **A slow double tap can discard the workshop's wheel.** At 393x727, "Discard my wheel" appears just
   where "6 sides" was. With a shaped wheel, two taps 0.4 s apart lose it. At 0.25 s it's kept.
4. **A double tap can spend a rush's lead.** At 360x640, pause with How to play, and double-tap Close.
   The second tap lands on the pedal, and the rush runs out unless play goes on at once. A double click
   on Try again starts the lead too.
5. **One stray key loses a rush or its result.** R is just above F, and starts again without asking,
   even during a hold. And Space, pressed in rhythm once the result has appeared, presses Try again:
   hold it for 1,000 ms seven times, with pauses of 1,000 ms.
6. **In a short window that's under 576 pixels wide, starting a trip scrolls the picture away.** At
   568x320, a small phone on its side, pick the Triangle. The pedal is in view, but the wheel, the bowl
   and the flag aren't. Scrolling back lasts only until the next start. It's fine at 576x320.
7. **In high-contrast mode the soup's bar is always empty, and the list of holds doesn't mark the next
   side.** The figure in ml is still right.
