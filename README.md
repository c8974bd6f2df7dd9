# Bury It Again

You're a dog who can carry two cards. Gather sets of socks, bones and balls in five holes, while the
dog next door watches through the fence and raids one hole each night. After seven days, you see his
mental map beside the truth.

It's a web page that draws on a 2D canvas, written in Stet. Stet's pages are experimental, and this
one has only been tried in Chromium.

    stet run --watch    # serves the page, and needs Node 22.15 or later
    stet test           # the page tests need Chromium
    stet prove
    stet release        # writes the site to site/dist

## How to play

- **By day** you get three finds and four digs. Choose a card, Pretend or Dig up, and then a hole.
  He sees the digs on the lit lawn. The four eyes under a hole show when he'll see it today. Your
  mouth picks up the next find when there's room, and finds still waiting at nightfall are lost.
- **At midnight** you can move two top cards unseen, if your mouth has room.
- **Then he raids** the hole that he thinks is fullest, takes its top two cards, and remembers how
  many he left.
- **At the week's end,** three to seven of a kind that lie together in a hole score 6, 10, 15, 21 or
  28 points. A golden card doubles its set. Cards in your mouth score nothing.

There are three neighbors. Biscuit halves his hunches overnight, apart from what he has just seen in
his raid. Pepper keeps a plain count. Baron halves the worth of digs at a hole each time it holds
less than he expected, down to a quarter. A tie goes to the hole with the latest clue. With no hunch
at all, a dog tries the hole that he has ignored for longest.

Undo goes back as far as dawn, and "How to play" lists the keys. The browser keeps one week, which
its tabs share. A link such as `/?yard=7&dog=baron` deals the same week to everyone, and replaces the
saved week once you make a move in it.

## The rules that it keeps

These are proved for every game and move. The proofs cover calls that return, and don't rule out a
panic.

| Rule | In site/src/rules |
|-|-|
| Cards leave a hole in exactly the reverse of the order they entered, whether by a dig, a midnight move or a raid. | hole, stash, game |
| He learns only where the digs in his line of sight were, and how many cards his own raids found and left. | game, yard |
| He chooses his raid from those clues alone. With the same clues, the same dog raids the same hole, whatever the holes hold. | game, secrecy |
| A pretend dig gives him just the same clue as a real one. A hidden dig or a midnight move gives none. | secrecy |
| He raids a hole that he thinks is fullest. While he has any hunch, that's never one that he has no clue about. | neighbor, fairness |
| There's one raid a night, which takes at most two cards. Your mouth never holds more than two, or a hole more than seven. | game, stash, hole |
| No card vanishes or is copied. Each is waiting, in your mouth, buried, stolen or tidied away. | game |
| A dig by day is refused only for want of a card or of room, and a refused move changes nothing. There's always a move until the week is over. | fairness, game |
| Each night is recorded with the map that he really used and the holes as they really were. | secrecy |
| Undo never takes back going to sleep, and so never a raid. | playthrough |

These are only tested: the scoring, the deal, how each neighbor weighs his clues and breaks ties, the
number of digs and midnight moves, saving, and all that the page shows. The page tests read back its
words and figures. They also read the canvases' pixels for the cards, the shade, his place at the
fence and both maps at the end. The rest of the artwork has only been looked at, and the sounds
haven't been listened to.

## The code

In site/src, rules/ is the game, with no vars or views. picture/ turns a game into frames and paints
them. session.stet holds what the player is doing, saves.stet what's stored, and views/ the markup.

The page uses Stet's look, icons, dialog, tabs, toasts and shortcuts. It leaves out two parts:

- extra/data_table, since the only figures in rows are the five under each map, which have to line up
  with the holes that are drawn, and the five scores in the help.
- widgets/tooltips, since the pointer rests on a hole while you think, and a quick popup would cover
  its cards. The eyes and Undo have a plain `title`.
