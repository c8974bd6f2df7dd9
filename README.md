# Bury It Again

You're a dog who can carry two cards. You gather sets of socks, bones and balls in five holes, while
the dog next door watches through the fence and raids one hole each night. Pretend digs and midnight
moves can mislead him. After seven days, you see his mental map beside the truth.

The game is a web page that draws on a 2D canvas, and it's written in Stet. Stet's pages are
experimental, and this one has only been tried in Chromium.

## Start it

You need Stet, and Node 22.15 or later. Run this in the project's folder, and open the address that it
prints.

    stet run --watch

## A first day and night

Open <http://127.0.0.1:8080/?yard=7>. If you've played before, use a private window, since the browser
keeps your week.

It's Monday's dawn, and your neighbor is Biscuit. You have a bone and a sock in your mouth, and a ball
is waiting. The holes are Poppy, Daisy, Clover, Tulip and Iris. The *prompt*, which is the line above
your cards, says "Pick a hole to bury the bone."

1. Press **Tulip**. It's in the shade, so he doesn't see the bone go in. The prompt says "Pick a hole
   to bury the sock."
2. Press **Daisy**. He has moved along the fence, so Daisy is now in the shade. The prompt says "Pick
   a hole to bury the ball."
3. Press **Clover**. It's lit, so he sees this dig. Your mouth is empty, and the prompt says "Pick a
   hole to pretend at. Let him see you!"
4. Press **Poppy**. He sees that too, and takes it for a burial. It's now midnight, and the prompt says
   "He can't see you now. Pick a hole to move its top card, or go to sleep."
5. Press **Clover** to lift the ball. The prompt says "Where should the ball go? Pick Clover again to
   put it back."
6. Press **Iris**. The ball is now where he has never seen you dig, and the heading says "Midnight 1
   move left".
7. Press **Go to sleep**. For three seconds, unless your device reduces motion, the prompt says
   "Something is squeezing through the fence." Then the heading says "Fooled him!" and the prompt says
   "Biscuit raided Poppy and found nothing."
8. Press **Wake up**. The heading says "Tuesday dawn dig 1 of 4", and the prompt says "Pick a hole to
   bury the sock."

## The rules

### The basics

A week has seven days. Each has four digs, then up to two midnight moves, and then one raid. There are
seven socks, seven bones and seven balls, and one of each kind is golden.

- **Your mouth** holds two cards. Each day brings three finds, and you pick up the next one whenever
  there's room. Finds that are still waiting at nightfall, just after the fourth dig, are tidied away
  and lost.
- **A hole** holds seven cards. The newest is on top, and only the top one can come out.
- **To dig,** choose a card to bury, Pretend or Dig up, and then pick a hole. He sees the digs on the
  lit lawn, and can't tell one kind from another. The four eyes under a hole show when he'll see it
  today.
- **At midnight** you can move two top cards unseen, if your mouth has room. Pick a hole to lift its
  card, and then another to put it in. Picking the same hole puts it back at no cost.
- **Then he raids** the hole that he thinks is fullest. He takes its top two cards, or as many as
  there are, and remembers how many he left.
- **At the week's end,** three to seven of a kind that lie together in a hole are a set, and score 6,
  10, 15, 21 or 28 points. A golden card doubles its set. Cards in your mouth are in no set. The ranks
  start at 0, 30, 60, 90 and 130 points.

Undo takes back a dig or a midnight move, as far back as dawn, but never a raid. "How to play", at the
top of the page, lists the keys.

### How the neighbor thinks

He goes only by *clues*. A clue is either the hole where he saw a dig, or how many cards one of his own
raids found and left. From his clues he forms a *hunch* of how many cards each hole holds, and the five
hunches are his *map*. There are three neighbors to choose from in "New week".

- **Pepper** keeps a simple count, in which each dig that he sees is one more card.
- **Biscuit** halves his hunches overnight, rounding down to a quarter of a card, apart from what he
  has just seen in his raid.
- **Baron** halves the worth of digs at a hole each time it holds less than he expected, down to a
  quarter of a card.

A tie goes to the hole with the latest clue. With no hunch at all, a dog tries the hole that he has
ignored for longest, starting from the left. So he may raid a hole that he never saw dug.

He doesn't know that a hole holds only seven cards, and can believe in eight or more. His map then
gives the figure, and draws seven.

### Play fetch

In a *fetch week*, your person wants certain cards back. Choose one by the "Play fetch" switch in "New
week", or by a link. Any other week is a *plain week*, which is what you get on a first visit, or from
a save that's older than fetch.

- **Tags.** The first find of Monday, Tuesday, Wednesday and Thursday each wears a tag. Each tag names
  a different day, at least two days after its find. A tagged card is otherwise ordinary, and its tag
  tells the neighbor nothing.
- **Fetching.** If that very card is in your mouth at its day's nightfall, it's fetched, for 25 points
  at once. Otherwise it's missed, which costs nothing. Another card of its kind won't do, and nor will
  another day or a midnight move. Undoing the fourth dig takes back the fetch or the miss.
- **Afterward** you keep a fetched card, and keep its points even if it's stolen. Sunday's counts too,
  though that card is then in no set. A fetch can cost you more in sets than it earns, so choose which
  to try.
- **The week's end** gives the points for sets and for fetches apart, and each tag's fate. The ranks
  start at 0, 40, 80, 130 and 180 points.

The page helps you keep track. A card shows its tag until its day's nightfall. From the dawn of its
find, a list gives its day and where it is. Once it's settled, the list says fetched, missed, stolen or
tidied away, whichever came first. The diary records a fetch or a miss at each tag's nightfall, even
for a card that had already gone. On a card's day, the prompt reminds you of it for as long as the digs
that are left could still fetch it.

Each line of the list that says its card is in a hole has a **"Get it"** button, whatever day the tag
names. There are none from "Go to sleep" until dawn, or at the week's end. The key F presses the button
of the card that's due today, and does nothing if there's no such button.

- By day, a press is a Dig up at that hole, whichever tool is chosen.
- At midnight, it lifts the card, and you pick where it goes. Any other card that's lifted goes back at
  no cost.
- A press gets that very card, or is refused. You may have no midnight moves left, your mouth may be
  full, or another card may lie on it. A card that's lifted from the same hole would go back on top, so
  it's in the way too, even when the list says "on top". It stays lifted.

The rule for tags allows 16 schedules. They're sorted by Monday's tag, then Tuesday's and so on, and
numbered from 0. The yard's number modulo 16 picks one, so yard -1 gets number 15.

### Saves, links and tabs

The browser keeps one week, which its tabs share. It also keeps your best score for each neighbor and
kind of week. If a tab has missed another's moves, your next move, undo or new week there only brings
it up to date.

A link such as `/?yard=7&dog=baron&fetch=1` deals the same week to everyone.

- `yard` is the number of the deal. Without it, `dog` and `fetch` do nothing.
- `dog` is `biscuit`, `pepper` or `baron`, in lower case. Any other name, or none, gives Biscuit.
- `fetch=1` makes a fetch week, and anything else a plain one.

A link to the saved week's own yard, dog and kind carries on with that week. Any other link to a yard
replaces the saved week once you make a move in it. If the saved week is under way, the page warns you,
and offers to go back to it. A move in another tab takes the link's tab back to the saved week too.

### What's in view

Sizes are in pixels, width by height. The page fits any width from 320 up.

- **A move** takes effect at once, and the picture follows. For about a second after a dig, the lawn
  has no light or shade, while the eyes already show the next dig's.
- **A refused move or press** changes nothing in the game, and the prompt says why. If the prompt is
  out of view, the page scrolls just far enough to show it, and the focus stays where it was.
- **"New week"** opens with its heading, the "Play fetch" switch and any warning that it ends your week
  in view, on any screen of at least 320 by 290. You may have to scroll to a dog, and Enter at once
  calls it off. If another tab changes the week meanwhile, the dialog goes back to its top. A new week
  starts at the top of the page.
- **A phone on its side,** or any screen that's at least 568 wide and 290 to 430 high, shows the fence,
  the whole piles, their eyes, the prompt, your mouth and the tools at once, without scrolling. At
  night that goes for "Go to sleep" and "Wake up" too. The tagged cards and the diary may need
  scrolling. So may the tools while a link's warning shows, on a screen under 390 high.
- **A hole's name and eyes** lie below its cards, and never over them.
- **In high contrast,** light or dark, the eyes lie on a strip of the theme's own background. The next
  dig's has its colors reversed, and those that are past are faint.
- **A screen reader** gets each hole's cards, their tags, and its eyes for the rest of the day.

### Known limits

- Picking a hole during or after a raid, or pressing S at the week's end, does nothing and gives no
  reason.
- Two tabs that save at almost the same moment can lose a move, since browsers don't lock this storage.
  In Chromium, one was lost at 10 ms apart, and none at 50 ms.
- A save that can't be read gives a new week without a word. If the browser's storage is full or
  blocked, the page warns you and plays on.

## What's proved, and what's only tested

What's proved holds for every game and every move, and what's tested has only been tried on examples.
No rule is left to a check at run time. The names in parentheses are the files that have the claims,
which are in site/src/rules unless a path is given.

### The three rules of SPEC.md

1. **Cards leave a hole in exactly the reverse of the order they entered.** This is proved, whether
   they leave by a dig, a midnight move or a raid (hole, stash, game). That the page draws them in that
   order is only tested.
2. **The neighbor chooses his raid only from digs within his line of sight and his earlier raids.**
   It's proved that those give him his only clues, so a hidden dig or a midnight move gives none. It's
   also proved that with the same clues, the same dog raids the same hole, whatever the holes hold
   (game, yard, secrecy).
3. **A pretend dig looks identical to a real one.** It's proved to give him just the same clue
   (secrecy). It's also proved that at every instant of a dig, the gap that he's in, his height in it,
   his "!" and the place that he looks at are the same for a pretence, a burial and a digging up. The
   "!" comes for just the digs that he sees (picture/reaction). Playing and painting those instants is
   only tested, by comparing three of his pixels through each kind of dig, in the light and the shade.

### Also proved

About the days and the moves:

- A week has seven days. Each has exactly four digs, then at most two midnight moves, and then one
  raid, which takes the top two cards, or as many as there are (game, fairness).
- A dig by day is refused only for want of a card or of room, and so is each of a night's two moves
  from one hole to another. A refused move changes nothing, and there's always a move until the week is
  over (fairness, game).
- Making a move never crashes (game). That isn't proved of the other code, such as the score, undo and
  the picture.
- Undo takes back exactly the last dig or midnight move, and the game is then as it was before that
  move. It never takes back going to sleep or waking, and so never a raid (playthrough).

About the cards and the score:

- Your mouth never holds more than two cards, or a hole more than seven (stash, hole).
- No card vanishes or is copied. Each is waiting, in your mouth, buried, stolen or tidied away (game).
- A dug-up card goes to your mouth, a moved one to the other hole, and a raid's cards to the thief. You
  pick up finds in order, and lose only those still waiting at nightfall (game).
- The score counts every set in every hole once, at the points given above, and 25 points for each
  fetch. It counts nothing else (scoring, stash, game).

About the neighbor:

- He raids a hole that's fullest on his map. In a tie it's the one that the map marks with the latest
  clue, or if he has no hunch at all, the oldest (neighbor).
- If he has seen a dig since his last raid, he has a hunch. While he has one, he never raids a hole
  that he has neither seen dug nor raided. Just after a raid, he knows how many cards he left
  (neighbor, fairness).

About fetch:

- A tag earns 25 points exactly when its card is in your mouth at its day's nightfall, and never twice.
  No later move takes them away (game, tag_proofs).
- Only the first finds of Monday to Thursday are tagged. Each tag names a different day, at least two
  days after its find, so no other card can stand in for it (week, tag_proofs).
- Tags tell him nothing, and move no card. The same yard, dog and moves give the same finds, mouth,
  piles, clues, raids and refusals, with fetch or without (tag_proofs).

About the record of the week:

- The diary has a true entry for each dig and midnight move, and says "seen" just when he got a clue
  (game, secrecy). Its lines on fetches and misses are only tested.
- Each night is recorded with its diary, the map that he really used, the holes as they really were and
  the cards that he really took. The record never changes, and the week's end takes that night's map
  and holes from it (secrecy, game, week_end).

### Proved in part

**The shade shows what he can't see.** It's proved that whenever the picture has shade, it's cast from
a gap in the fence that sees just the holes where the next dig would give him a clue. By day, the
picture always has shade between moves (picture/reaction). Painting it from that gap is only tested.
The lawn at each hole and the eyes below it are compared with a table made by hand, for all six ways
that the things on the lawn can stand, from all four gaps and at two widths.

**"Get it" gets that very card, or changes nothing.** By day, it's proved that the dig that a press
chooses puts that card in your mouth, and gives him the same clue as a pretence there. At midnight,
it's proved that a press never digs. It chooses a hole with that card on top, and the card can go
unseen to any other hole with room (get_it_button). It's only tested that the page makes that dig or
lift and no other move, that a refusal changes only the prompt, and that the key F does the same.

**"Get it" isn't refused without cause.** It's proved that until its nightfall, a tagged card on top of
its hole is never refused, if your mouth has room and you have a dig or a move left. That leaves out a
card under one that you've lifted (get_it_button). Which lines show a button, and the reason that's
given for a refusal, are only tested.

**One tab doesn't save over moves that it has missed in another.** It's proved that the page never
saves the week until it has checked for another tab's moves, and found none (site/src/app.stet). That
rests on Stet's experimental model of pages. It's only tested that the check, `saves.catch_up`, notices
a missed save.

### Only tested

- The deal is tested, and so is which schedule of tags a yard gets.
- A week is tested to have the yard and the dog that you chose, and tags just if it's a fetch week.
- How each neighbor turns his clues into his map, including which clue it marks as the latest, is
  compared with a simple model. Where the list says that a tagged card is, and its fate, are compared
  with another.
- Whether today's card is still in reach is compared with a search of the day's digs.
- Saving a week, the warning before one is ended, the ranks and the best scores are tested.
- Which move a click or a key makes is tested, and so is all else that the page shows. The tests read
  back its words and figures, and play the example above.
- What's in view is measured by finger and by mouse, at the least sizes and at a choice of larger ones,
  with the browser's usual size of text. The script test/high_contrast.py reads the eyes from pictures
  that are taken in high contrast.
- The canvases' pixels are read for the cards, which of them have tags, the praise for a fetch, his
  place at the fence and both maps at the end. The canvases are tested to follow another tab's saves.

The lettering on a buried card's tag and the rest of the artwork have only been looked at. The sounds
haven't been listened to, and the words for a screen reader haven't been tried in one.

## The code

    stet test           # runs the tests, and those of the page need Chromium
    stet test --scripts # also checks high contrast, and needs Python 3.10 or later
    stet prove          # proves the claims
    stet release        # writes the site to site/dist

The program is in site/src, and each file begins by saying what it's for.

- rules/ is the game, with no vars or views. Start with game.stet, whose `Game.play` makes every move.
  The files fairness, secrecy and tag_proofs hold only proofs.
- picture/ works out what the yard looks like at each instant, and paints it.
- session.stet holds what the player is doing, and words.stet what the page says about it.
- saves.stet keeps the week, best_scores.stet keeps the best scores, and links.stet reads and writes a
  link.
- app.stet and views/ have the markup. A view's styles are beside it, and site/style.css has the shared
  ones. site/layouts.css names the page's three layouts, and has what differs between them.

A file's tests are beside it, in a .tests file of the same name. screens.tests has what fits a screen,
and example.tests the example above. The tests share driver.tests, for steps on a page, and
rules/helpers.tests, for weeks and moves.

The page uses Stet's standard styles, icons, dialog, tabs, toasts and shortcuts. It leaves out two of
Stet's parts.

- It has no extra/data_table, since the only figures in rows are the five under each map, which have to
  line up with the holes that are drawn, and the five scores in the help. The tagged cards are a list
  of at most four, with nothing to sort or filter.
- It has no widgets/tooltips, since the pointer rests on a hole while you think, and a quick popup
  would cover its cards. The eyes and Undo have an ordinary `title`.
