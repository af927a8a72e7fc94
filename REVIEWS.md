# Reviews

## 9 January 2027, of "Two thumbs on the pedal" (1698bbb)

### What was tried

All of it was on the built site in Chromium. Touch was Chromium's emulation, and not a real phone.

- Real keys, clicks and touches: the ticket's holds in cases 1 to 4 and 6, three fingers, a stray
  thumb, canceled touches, a change of tab, muting or starting again with two holds open, and keys
  in each dialog. Case 7 was played on a scripted clock, and case 8 was looked at in pictures of the
  Potato, leg 6 and some other wheels, down to the thinnest and smallest homemade ones.
- 271 random trips and rushes with three keys, overlaps, taps and interruptions, at three frame rates,
  against a model written for this review. The lead, the ending and Hump by hump agreed every time.
- Fifteen odd links, thirteen time zones, two tabs saving at once, full storage, leaving just after
  running out of road, and dragging in the workshop at five sizes of window.

### Bugs

**1. Lifting a finger from the picture can press a button of the result, which is then gone.**

- Input: at 360x640 with touch, open `?rush=2027-01-09`. Hold the picture at (128, 333), just under
  the wheel, for 1,000 ms six times, with pauses of 1,000 ms. The lead runs out at 8,800 ms, and the
  result appears at about 10,300, during the sixth hold.
- Right answer: "Out of road", with 4 of 75 humps, stays until the player presses one of its buttons.
  That finger went down on the picture, to pour. The result does stay if a hold like it is made with
  Space or the mouse.
- What it did: lifting the finger at 11,000 pressed Try again, and a new rush was waiting at 0 of 75.
  The best was saved, but that rush's result, advice and Hump by hump can't be brought back.
- A touch of 350 ms does the same, also at 1280x800. So does an ordinary trip: after a perfect
  Square, a finger that was at (129, 306) as the result appeared pressed "Next: Crouton".

### For the owner to decide

README.md names the first three as decisions or gaps.

1. **A canceled second touch doesn't pause a rush,** though the rush's ticket says that a real
   interruption never costs lead. Hold F from 0 to 1,000, and touch at 950 with a finger that the
   browser cancels at 980. That hold is lost without a word, and the lead is down to 2.0 s a second
   after F is let go. If two fingers are canceled together, the rush does pause.
2. **A press can be thrown away while only one thumb is down.** On the Wedge, hold F from 0 to 1,060,
   and J from 100 to 990 and from 1,020 to 1,730. All three are ideal, but only two humps are cast.
3. **A link that's cut short can open another wheel, with no warning.** Without its last digit,
   `?wheel=-92.-66_72.-82_104.-18_30.96_-58.52` asks for 0.43 s on side 5, in place of 0.86 s.
4. **Leaving a busy page can cost a rush.** The page was stalled by a script for 2 s with 1.2 s of lead
   left, and the tab was changed 0.2 s into that. On return it was "Out of road", and not paused.
   Chromium stamps the leaving only after the stall, so the page isn't told the true time.
5. **A notice covers the pedal on an upright phone,** for five seconds or more. At 360x640, press Copy
   link on a rush's result and then Try again, or open a bad link. Holding the pedal pours nothing.
6. **The bubble can praise a release that spills.** On the Wedge, hold F from 0 to 1,500 and J from
   500 to 1,390. It says only "Spot on", of the second hump, while the first spills 134 ml.
7. **F and J go by their letters,** so on a Russian layout the key in F's place pours nothing.

README.md also says that the wet hump can leave an upright phone's picture. With ideal holds on the
Square, the Triangle and leg 1 it stayed in view at 390x844, even when two began almost together.
