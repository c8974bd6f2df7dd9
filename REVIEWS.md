# Reviews

## 2027-01-08, after "Get it"

One small bug, in the layout. None was found in the rules, the saves or "Get it".

### Bug: a small phone on its side doesn't show the piles

- **Input.** Open `/?yard=7&dog=pepper&fetch=1` at 568 by 320, which is a 320-pixel phone on its side.
- **Right answer.** README.md says that a phone on its side shows the fence, the whole piles, their
  eyes, your mouth and the tools without scrolling.
- **What it did.** The screen ends partway down the holes. Their lowest cards, their eyes, the prompt,
  your mouth and the tools are all below it. On Wednesday's dusk in the ticket's case 5, the yard ends
  400 pixels down and the tools 637, so you can't see a tool and the fence at once.

It's the same at 592 by 336 and 639 by 360. It fits at 640 by 360, 667 by 375 and 915 by 412, and at
844 by 390, which is the only such size that the tickets name.

### For the owner to decide

These are known gaps. Each was seen, and none is counted as a bug. The first three start at the link
above.

1. **Should "Get it" do more for a covered card?** Bury the bone and then the sock at Poppy. The bone's
   line has a button, which only says that it's covered. This is README.md's open question.
2. **Should a line say "on top" when its button is refused?** Go on to bury the ball at Iris, pretend
   at Tulip, and at midnight pick Poppy to lift the sock. The line says "in Poppy, on top", your mouth
   has room and two moves are left, but the press is refused. "How to play" doesn't give this exception.
3. **Should a refusal be shown by the button too?** At 844 by 390, scroll down 200 pixels and press the
   covered bone's button. The reason is above the top of the screen, so the press seems to do nothing.
4. **Is it all right that two tabs can lose a move?** With a dig in each at the same moment, only one
   was kept, in 6 tries of 6. At 10 ms apart that was 5 of 6, and at 50 ms none. The tabs agreed
   afterward, and one person could hardly be so quick.

### What was tried

All of it was on the built site, in Chromium.

- 88 random fetch weeks, about 8,700 steps, by keys and clicks, against all three dogs and at three
  sizes. They had "Get it", F, undo, reloads and keys during a raid. A separate model took only the
  finds and the eyes from the page. It agreed at each step on the piles, mouth, score, raids, tags and
  buttons, and at the end on both maps' figures.
- Double clicks and taps on "Get it", double clicks on "Go to sleep" and "Wake up", a held Enter, a
  capital F, Ctrl+F, and F behind the help.
- Two tabs, a frozen tab, going back to a page that the browser had kept, a link over a week that's
  under way and the way back, and retrying a finished week.
- Storage that's full, which warns, or cleared, and a save that's cut short, which starts a new week
  without a word.
- Yards 0, -1, 2^53 + 1, both ends of 64 bits, and some that aren't whole numbers or don't fit.

No screen reader, real phone or other browser was tried, and the sounds weren't listened to.

## 2027-01-08, a second look at the same code

Two bugs, both on small screens. The first can cost a player the week. The code hasn't changed since
the review above, so its bug and its questions still stand.

### Bug: "New week" can open with its warning out of sight

- **Input.** On a touch screen of 320 by 568, open `/?yard=7` and tap Poppy. Tap "New week", and then
  Pepper.
- **Right answer.** "This ends the week that you're playing" is in view when the dialog opens.
  README.md says that there's a warning before a week is ended, and that the page fits widths from 320
  pixels up.
- **What it did.** The dialog opened already scrolled to its end, showing the three dogs and Cancel.
  Its heading, the warning and the "Play fetch" switch were above its top edge. The tap on Pepper
  replaced the saved week, and neither Undo nor a reload brought it back.

The warning is also wholly hidden at 360 by 560, 568 by 320, 640 by 360 and 802 by 293, and with a
mouse at 640 by 325, which is a laptop's window at 200% zoom. With a best score on show, it's hidden at
750 by 340 and 667 by 331 too. It's in view at 360 by 640, 390 by 664 and 844 by 390.

### Bug: on a short screen, the holes' names run over the lowest cards

- **Input.** Play the ticket's case 5 up to F, on a touch screen of 802 by 293. That's about what a
  phone on its side has left under the browser's bars.
- **Right answer.** The piles and the names can both be read, as at 844 by 390. README.md says that a
  phone on its side shows the whole piles and the tools without scrolling.
- **What it did.** Each name was printed across the lower half of its hole's bottom card, cream on a
  pale card, so four of the five were hard to read. The tools ended 311 pixels down, so their last 18
  pixels were off the screen, though they could still be tapped.

Unlike the first review's bug, this is in the layout that has the yard and the tools side by side.

### For the owner to decide

Each was seen, and neither is counted as a bug.

1. **Should the eyes be readable in high contrast?** With forced colors and a light theme, open
   `/?yard=7&dog=baron&fetch=1`. The eyes for the day's later digs are thin black lines on dark brown
   soil, and can hardly be seen. The eye for the next dig is clear.
2. **Should a link's dog be read in any case?** `/?yard=7&dog=Baron`, spelled as the page spells him,
   gives Biscuit without a word. "Share it" writes the name in lower case, so only a typed link is hit.

### What was tried

All of it was on the built site, in Chromium, and nothing else went wrong.

- 45 random plain weeks, about 2,700 steps, against all three dogs. 157 moves were refused at a full
  hole, and three of the weeks played each raid in full. A separate model agreed on the piles, mouth,
  score and raids, and at the end on the deck, the rank, the best scores, and each night's figures and
  reason. In another week a hunch of eight was shown as README.md says.
- "New week" at about 30 sizes. Double taps on it, on a dog, and on "Play again", "Retry this yard",
  "Go back to it", "Let's dig" and "See what he was thinking".
- A whole week by Tab, Enter and Space, the number pad, digits that need Shift, keys behind "New week",
  and keys at the week's end.
- The help, a new week and another tab's moves during a raid. Best scores from two tabs, one of which
  had been frozen. Refused moves in a link's tab, and another tab's muting and reloading beside it.
- Storage that the browser blocks, which warns and plays on. Damaged best scores, an unknown dog or
  impossible moves in a save, and links with extra or repeated parts.
- Pictures in dark mode and high contrast, and turning the phone at the week's end.
- The notes that are played, as sent to the browser. A pretence has the same as a burial that adds no
  points, a raid's result waits for its picture, and muting lasts through a reload.
- 31 weeks without a reload. The page's elements and listeners didn't grow, and its heap stayed under
  6 MB.

No screen reader, real phone or other browser was tried, and the sounds weren't listened to.
