# Bury It Again

You're a dog who can carry two cards. Gather sets of socks, bones and balls in five holes, while the
dog next door watches through the fence and raids one hole each night. After seven days, you see his
mental map beside the truth.

It's a web page that draws on a 2D canvas, written in Stet. Stet's pages are experimental, and this
one has only been tried in Chromium.

    stet run --watch    # serves the page, and needs Node 22.15 or later
    stet test           # the page tests need Chromium
    stet test --scripts # also checks high contrast, and needs Python 3.10 or later
    stet prove
    stet release        # writes the site to site/dist

## How to play

- **By day** you get three finds and four digs. Choose a card, Pretend or Dig up, and then a hole.
  He sees the digs on the lit lawn. The four eyes under a hole show when he'll see it today. Your
  mouth picks up the next find when there's room, and finds still waiting at nightfall are lost.
- **At midnight** you can move two top cards unseen, if your mouth has room.
- **Then he raids** the hole that he thinks is fullest, takes its top two cards, and remembers how
  many he left.
- **At the week's end,** three to seven of a kind that lie together in a hole score 6, 10, 15, 21 or
  28 points. A golden card doubles its set. Cards in your mouth are in no set.

There are three neighbors. Biscuit halves his hunches overnight, rounding down to a quarter of a card,
apart from what he has just seen in his raid. Pepper keeps a plain count. Baron halves the worth of
digs at a hole each time it holds less than he expected, down to a quarter. A tie goes to the hole
with the latest clue. With no hunch at all, a dog tries the hole that he has ignored for longest,
starting from the left. So he may raid a hole that he never saw dug. He doesn't know that a hole holds
only seven cards, and can believe in eight or more. His map then gives the figure, and draws seven.

Undo goes back as far as dawn, and "How to play" lists the keys. The browser keeps one week, which
its tabs share. A link such as `/?yard=7&dog=baron` deals the same week to everyone, and replaces the
saved week once you make a move in it. If that week is under way, the page warns you, and offers to
go back to it. A move in another tab takes the link's tab back to the saved week too. If a tab has
missed another's moves, your next move, undo or new week there only brings it up to date. A link's
dog is in lower case, and any other name gives Biscuit.

Picking a hole during or after a raid, or pressing S at the week's end, does nothing and gives no
reason. A save that can't be read gives a new week without a word. If the browser's storage is full or
blocked, the page warns you and plays on.

A move takes effect at once, and the picture follows. For about a second after a dig, the lawn has no
light or shade, while the eyes already show the next dig's.

### What's in view

Sizes are in pixels, width by height.

- **"New week"** opens with its heading, any warning and the "Play fetch" switch in view, on any
  screen of at least 320 by 290. You may have to scroll to a dog, and Enter at once calls it off. If
  another tab changes the week meanwhile, the dialog goes back to its top.
- **A phone on its side,** or any screen that's at least 568 wide and 290 to 430 high, shows the
  fence, the whole piles, their eyes, the prompt, your mouth and the tools at once, without
  scrolling. At night that goes for "Go to sleep" and "Wake up" too. The tagged cards and the diary
  may need scrolling. So may the tools while a link's warning shows, on a screen under 390 high. A
  new week starts at the top of the page.
- **A hole's name and eyes** lie below its cards, and never over them.
- **A refused move or press** changes nothing in the game, and the prompt says why. If the prompt is
  out of view, the page scrolls just far enough to show it, and the focus stays where it was.
- **In high contrast,** light or dark, the eyes lie on a strip of the theme's own background. The next
  dig's has its colors reversed, and those that are past are faint.
- **A screen reader** gets each hole's cards, their tags, and its eyes for the rest of the day.

### Play fetch

In a fetch week, your person wants certain cards back. Choose one by the "Play fetch" switch in "New
week", or by `fetch=1` in a link to a yard, as in `/?yard=7&dog=baron&fetch=1`. Any other link, an
older save and a first visit give a plain week. A link that differs from the saved week only in kind
is another week. Like `dog`, `fetch` does nothing without `yard`.

- **Tags.** The first find of Monday, Tuesday, Wednesday and Thursday each wears a tag. Each tag names
  a different day, at least two days after its find. That allows 16 schedules, which are sorted by
  Monday's tag, then Tuesday's and so on, and numbered from 0. The yard's number modulo 16 picks one
  (15 for yard -1). A tagged card is otherwise ordinary, and its tag tells the neighbor nothing.
- **Fetching.** If that very card is in your mouth just after the fourth dig of its day, it's fetched,
  for 25 points at once. Otherwise it's missed, which costs nothing. Another card of its kind won't
  do, and nor will another day or a midnight move. Undoing that dig takes back the fetch or the miss.
  You keep a fetched card, and keep its points even if it's stolen later. Sunday's counts too, though
  that card is then in no set. A fetch can cost you more in sets than it earns, so choose which to try.
- **Keeping track.** A card shows its tag until its day's nightfall. From the dawn of its find, a list
  gives its day and where it is. Once it's settled, the list says fetched, missed, stolen or tidied
  away, whichever came first. The diary records a fetch or a miss at each tag's nightfall, even for a
  card that had already gone. On a card's day, the prompt reminds you of it for as long as the digs
  that are left could still fetch it.
- **Get it.** Each line of the list that says its card is in a hole has a "Get it" button, whatever
  day the tag names. There are none from "Go to sleep" until dawn, or at the week's end. The key F
  presses the button of the card that's due today, and does nothing if there's no such button.
  - By day, a press is a Dig up at that hole, whichever tool is chosen.
  - At midnight, it lifts the card, and you pick where it goes. Any other card that's lifted goes
    back at no cost.
  - A press gets that very card, or changes nothing, and then the prompt says why. You may have no
    midnight moves left, your mouth may be full, or another card may lie on it. A card that's lifted
    from the same hole would go back on top, so it's in the way too, and stays lifted.
- **The week's end** gives the points for sets and for fetches apart, and each tag's fate. The ranks
  start at 0, 40, 80, 130 and 180 points, and in a plain week at 0, 30, 60, 90 and 130. Best scores
  are kept for each neighbor and kind of week.

## The rules that it keeps

These are proved for every game and move. Making a move is also proved never to crash. That isn't
proved of the other code, such as the score, undo and the picture.

| Rule | In site/src/rules |
|-|-|
| Cards leave a hole in exactly the reverse of the order they entered, whether by a dig, a midnight move or a raid. | hole, stash, game |
| A dug-up card goes to your mouth, a moved one to the other hole, and a raid's cards to the thief. You pick up finds in order, and lose only those still waiting after the day's last dig. | game |
| No card vanishes or is copied. Each is waiting, in your mouth, buried, stolen or tidied away. | game |
| He learns only where the digs in his line of sight were, and how many cards his own raids found and left. | game, yard |
| He chooses his raid from those clues alone. With the same clues, the same dog raids the same hole, whatever the holes hold. | game, secrecy |
| A pretend dig gives him just the same clue as a real one. A hidden dig or a midnight move gives none. | secrecy |
| He raids a hole that's fullest on his map. In a tie it's the one that the map marks with the latest clue, or if he has no hunch at all, the oldest. | neighbor |
| If he has seen a dig since his last raid, he has a hunch. While he has one, he never raids a hole that he has neither seen dug nor raided. Just after a raid, he knows how many cards he left. | neighbor, fairness |
| A week has seven days. Each has exactly four digs, then at most two midnight moves, and then one raid, which takes the top two cards, or as many as there are. | game, fairness |
| Your mouth never holds more than two cards, or a hole more than seven. | stash, hole |
| A dig by day is refused only for want of a card or of room. So is each of a night's two moves from one hole to another. A refused move changes nothing, and there's always a move until the week is over. | fairness, game |
| The score counts every set in every hole once, at the points given above, and 25 points for each fetch. It counts nothing else. | scoring, stash, game |
| A tag earns 25 points exactly when its card is in your mouth at its day's nightfall, and never twice. No later move takes them away. | game, tag_proofs |
| Only the first finds of Monday to Thursday are tagged. Each tag names a different day, at least two days after its find, so no other card can stand in for it. | week, tag_proofs |
| Tags tell him nothing, and move no card. The same yard, dog and moves give the same finds, mouth, piles, clues, raids and refusals, with fetch or without. | tag_proofs |
| The diary has a true entry for each dig and midnight move, and says "seen" just when he got a clue. Its lines on fetches and misses are only tested. | game, secrecy |
| Each night is recorded with its diary, the map that he really used, the holes as they really were and the cards that he really took. The record never changes, and the week's end takes that night's two maps from it. | secrecy, game, week_end |
| Undo takes back exactly the last dig or midnight move, and the game is then as it was before that move. It never takes back going to sleep or waking, and so never a raid. | playthrough |

These rules of the page are proved only in part.

| Rule | Proved | Only tested |
|-|-|-|
| He reacts alike to a pretence, a burial and a digging up. | On every frame of a dig, his gap, his height in it, his "!" and the place that he looks at are the same for all three. The "!" comes for just the digs that he sees (picture/reaction.stet). | Playing and painting those frames. Three of his pixels are compared through each kind of dig, in the light and in the shade. |
| The shade shows what he can't see. | On every frame that has shade, it's cast from a gap that sees just the holes where the next dig would give him a clue. By day, the frame between moves always has it (picture/reaction.stet). | Painting the shade from that gap. The lawn at each hole and the eyes below it are compared with a table made by hand, in all six layouts, from all four gaps and at two widths. |
| "Get it" gets that very card, or changes nothing. He learns from it what he would from a pretend dig, and nothing at midnight. | By day, the dig that a press chooses puts that card in your mouth, and gives him the same clue as a pretence there. At midnight a press never digs. It chooses a hole with that card on top, and the card can go unseen to any other hole with room (rules/get_it_button.stet). | That the page makes that dig or lift and no other move, and that a refusal changes only the prompt. The key F. |
| "Get it" isn't refused without cause. | Until its nightfall, a tagged card on top of its hole is never refused, if your mouth has room and you have a dig or a move left. That leaves out a card under one that you've lifted, which is refused though the list says "on top" (rules/get_it_button.stet). | Which lines show a button, and the reason that's given for a refusal. |
| One tab doesn't save over moves that it has missed in another. | The page never saves the week until it has looked for another tab's moves, and found none (app.stet). This rests on Stet's experimental model of pages. | That the look (`saves.catch_up`) notices a missed save. Two tabs that save at almost the same moment can still lose a move, since browsers don't lock this storage. In Chromium, one was lost at 10 ms apart, and none at 50 ms. |

These are only tested too:

- The deal, and which schedule of tags a yard gets.
- That a week has the yard and the dog that you chose, and has tags just if it's a fetch week.
- How each neighbor turns his clues into his map, including which clue it marks as the latest. This is
  compared with a plain model.
- Where the list says that a tagged card is, and its fate, which are compared with another model.
- Whether today's card is still in reach, which is compared with a search of the day's digs.
- Saving a week, the warning before one is ended, the ranks and the best scores.
- Which move a click or a key makes, and all else that the page shows.

What's in view is only tested. The page tests measure it by finger and by mouse, at the least sizes
and at a choice of larger ones, with the browser's usual size of text. The script
test/high_contrast.py reads the eyes from pictures that are taken with forced colors.

The page tests also read back its words and figures, and check that it fits widths from 320 pixels up.
They read the canvases' pixels for the cards, which of them have tags, the praise for a fetch, his
place at the fence and both maps at the end, and check that the canvases follow another tab's saves.
The lettering on a buried card's tag and the rest of the artwork have only been looked at. The sounds
haven't been listened to, and the words for a screen reader haven't been tried in one. No rule is left
to a check at run time.

## The code

In site/src, rules/ is the game, with no vars or views. picture/ turns a game into frames and paints
them. session.stet holds what the player is doing, saves.stet what's stored, and views/ the markup.

The page uses Stet's look, icons, dialog, tabs, toasts and shortcuts. It leaves out two parts:

- extra/data_table, since the only figures in rows are the five under each map, which have to line up
  with the holes that are drawn, and the five scores in the help. The tagged cards are a list of at
  most four, with nothing to sort or filter.
- widgets/tooltips, since the pointer rests on a hole while you think, and a quick popup would cover
  its cards. The eyes and Undo have a plain `title`.
