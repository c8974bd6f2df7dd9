# Reviews

## 2027-01-08, after "Get it"

One small bug, in the layout. None was found in the rules, the saves or "Get it".

### Bug: a small phone on its side doesn't show the piles

- **Input.** Open `/?yard=7&dog=pepper&fetch=1` at 568 by 320, which is a 320-pixel phone on its side.
- **Right answer.** README.md says that a phone on its side shows the fence, the whole piles, their
  eyes, your mouth and the tools without scrolling.
- **What it did.** The screen ends partway down the holes. Their lowest cards, their eyes, the prompt,
  your mouth and the tools are all below it. On Wednesday's dusk in the ticket's case 5, the yard ends
  400 pixels down and the tools 637, so you can't see a tool and the fence at once.

It's the same at 592 by 336 and 639 by 360. It fits at 640 by 360, 667 by 375 and 915 by 412, and at
844 by 390, which is the only such size that the tickets name.

### For the owner to decide

These are known gaps. Each was seen, and none is counted as a bug. The first three start at the link
above.

1. **Should "Get it" do more for a covered card?** Bury the bone and then the sock at Poppy. The bone's
   line has a button, which only says that it's covered. This is README.md's open question.
2. **Should a line say "on top" when its button is refused?** Go on to bury the ball at Iris, pretend
   at Tulip, and at midnight pick Poppy to lift the sock. The line says "in Poppy, on top", your mouth
   has room and two moves are left, but the press is refused. "How to play" doesn't give this exception.
3. **Should a refusal be shown by the button too?** At 844 by 390, scroll down 200 pixels and press the
   covered bone's button. The reason is above the top of the screen, so the press seems to do nothing.
4. **Is it all right that two tabs can lose a move?** With a dig in each at the same moment, only one
   was kept, in 6 tries of 6. At 10 ms apart that was 5 of 6, and at 50 ms none. The tabs agreed
   afterward, and one person could hardly be so quick.

### What was tried

All of it was on the built site, in Chromium.

- 88 random fetch weeks, about 8,700 steps, by keys and clicks, against all three dogs and at three
  sizes. They had "Get it", F, undo, reloads and keys during a raid. A separate model took only the
  finds and the eyes from the page. It agreed at each step on the piles, mouth, score, raids, tags and
  buttons, and at the end on both maps' figures.
- Double clicks and taps on "Get it", double clicks on "Go to sleep" and "Wake up", a held Enter, a
  capital F, Ctrl+F, and F behind the help.
- Two tabs, a frozen tab, going back to a page that the browser had kept, a link over a week that's
  under way and the way back, and retrying a finished week.
- Storage that's full, which warns, or cleared, and a save that's cut short, which starts a new week
  without a word.
- Yards 0, -1, 2^53 + 1, both ends of 64 bits, and some that aren't whole numbers or don't fit.

No screen reader, real phone or other browser was tried, and the sounds weren't listened to.
