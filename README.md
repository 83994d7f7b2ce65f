# After the Fridge Party

This is a memory game. The groceries dance whenever the fridge's door shuts, and you put them back in as few moves as you can. Some dances keep each group of groceries together and others break the groups up, so the game can show whether you remember actual places, or just that the sauces were somewhere together.

There are seven nights, from 12 groceries to 24, and an encore that practices your weakest memory. Each deals a new fridge every time.

## Play a round

The page is HTML and SVG, written in Stet. You need Stet, and Node 22.15 or later. Stet's pages are experimental, and this one has only been tried in Chromium.

    stet run

Open <http://127.0.0.1:8080/?party=monday-1>, study the fridge, and press "Close the door". When it reopens, these seven moves put it right:

1. Drag the milk onto the butter. That's two moves, since the butter steps down to the counter first.
2. Drag the butter into the gap.
3. Drag the cheese onto the mustard, which is two more.
4. Drag the mustard into the gap in the door.
5. Tap the carrot, and press "Turn".

Press "That's how it was", and you have three stars. The results show the original, a verdict on your memory, and two films: a fridge cam of the party, and a shortest way back.

To publish the game, run `stet release`. It writes a static site to site/dist, which works in any folder.

## The rules

### Moves

- Drag something to a spot, or tap it and then an empty one. Each carry is a move, and so is turning a lopsided thing, such as the milk. Undo takes back one move.
- The fridge is full, so things rest on the counter, which holds three. A swap takes three moves, and a ring of three takes four.
- Drag something from anywhere onto a taken spot in the fridge or its door, and what stood there steps down to the counter's leftmost empty spot. Then yours goes in, which makes two moves. The spot lights up while you're over it, and afterward the note says where both things are.
- If the counter is full, even when yours comes from there, a taken spot stays dark, a drop on it moves nothing, and the note says why.
- Choosing a taken spot by a tap or a key picks that thing up instead.
- A drop anywhere below the fridge's frame means the counter, and finds its nearest empty spot. For a thing that's on the counter already, it may find the thing's own spot instead.
- A drop on a thing's own spot is no move, and nor is one outside the picture, even where the worktop is drawn on across the window.
- On a keyboard, the arrows go from spot to spot, Enter picks up and puts down, T turns, Escape lets go and Ctrl+Z undoes.
- Before and after the tidying, pointing at a grocery or reaching it by the arrows names it. The name goes away if its spot changes, as in a film.
- For one second after "How to play" or the notebook closes, a tap or click on "Close the door" or "That's how it was" does nothing, since it may have been meant for the sheet. This hold follows only those two sheets, covers only those two buttons, and never stops a key.

### Stars

You can finish once the counter is clear. An exact fridge earns two stars, or three within the stated number of moves plus any spare ones. Clearing half of the mess earns one.

Identical things in each other's places are never a mistake, though the carries spent on swapping them count. You have one spare move for each pair of them that both stand, when the door reopens, on spots meant for something else, so it doesn't matter which goes where. Nothing shows a spare move while you tidy, but the results say if one saved your third star.

### Marks and the verdict

Each thing is marked as exactly right, facing the wrong way, with its group or in the wrong company. It's with its group if its shelf, whichever that is, has at most one thing of another group. The door's racks are judged a shelf's worth at a time.

There are three kinds of memory, and a bar for each shows how many of its dances you caught. Every party tries the first two, and the third's bar is left out while nothing has turned.

- **Places** is for dances that keep the groups whole, such as two sauces swapping or two shelves trading. One is caught when its things are back in their places, whatever stands beside them.
- **Groups** is for dances that break them, such as the ketchup moving in with the dairy. One is caught in the same way, or when you've *mended* the groups. For that, each of its things, and any twin, has to be with its group, on a shelf that holds the whole group, or more of it than any one shelf held when the door reopened.
- **Turns** is for things that turn around. One is caught when the thing faces its old way, wherever it stands.

Catching more than half of a kind counts as remembering it. It's a game's verdict, and not a clinical one.

A spot is *spoiled* if it held the right kind of thing when the door reopened and doesn't at the end, and *put right* if it's the other way round. Facing doesn't matter to either. If you spoil at least as many as you put right, that round gets no credit for places in its bar, its verdict or the notebook, though the fridge cam still shows what you undid. Where that takes a catch away, the sentence under the verdict gives both numbers.

### The encore

"Encore" is an eighth choice beside the nights, and is always open. Sunday's results lead on to it, and an encore's to another. It's played as a night is, but has a level, and is aimed at one kind of memory.

| Level | 1 | 2 | 3 | 4 | 5 | 6 | 7 | 8 |
|-|-|-|-|-|-|-|-|-|
| Groceries | 12 | 12 | 16 | 16 | 20 | 20 | 24 | 24 |
| Dances of the aimed kind | 2 | 3 | 3 | 4 | 4 | 5 | 5 | 6 |
| Dances of each other kind | 1 | 1 | 1 | 1 | 2 | 2 | 2 | 2 |

- The dances vary from deal to deal, with at most one line dance, in which two shelves trade. Once an encore is dealt, nothing that happens to your record changes it.
- You start at level 1. When an encore of the level that you then have is counted, two or three stars take you up one, none takes you down one, and one leaves you there, always within 1 to 8. Every encore's results say what your level is now.
- Your next encore aims at the bar in the notebook's "Lately" with the smallest share caught. A bar with nothing to catch is passed over, and ties go to places, then groups. With no recent parties, it's places.

### Your record

- The browser keeps your stars and tallies, as they were judged at the time. A party only counts the first time that you finish it.
- Each night keeps its best stars. An encore adds to your tallies, but not to the week's 21 stars.
- "Lately" has your last ten counted parties, newest first, and the bars summed over them. A new visit opens an encore if the newest was one, and otherwise a night.
- "Start afresh" asks first, and then forgets your stars, tallies, level and Lately.
- A record from before there were encores opens at level 1, with Lately empty.
- If the record can't be saved, the page warns you. If it can't be read, you start with an empty one, and aren't told.

### Links, reloading and leaving

- The share button copies a link such as `?party=monday-17`, or `?party=encore-3-turns-17` with a level, an aim and a number. It opens the same party for everyone. A link that names no party, even an empty `?party=`, says so, and then counts as no link.
- An unfinished round survives a reload of its tab, or opening the page there with no link. While you're studying, you get the same fridge. Once you've pressed "Close the door", you come back after the party, with all of your moves, Undo back to the start and nothing in your hand. The original isn't shown.
- A finished round isn't kept. Choosing a night or an encore, or opening a link to another party, replaces the kept round.
- Once you've made a move, the page asks before you choose a night or an encore, reload or leave.
- If what was kept can't be read, or has a move that isn't allowed, all of it is dropped, and the page starts as a new visit. If the round can't be saved, play goes on, and a reload is a new visit too.

### Known limits

- Turning every lopsided thing fills the bar for turns.
- Luck can earn credit for places. Someone who keeps each group on its shelf, in a random order, gets it about one time in 40 on Monday, one in 18 on Tuesday, and under one in 200 on later nights. The worst for an encore is about 18 in 100, over 1,000 deals of level 2 aimed at groups.
- Scrolling during a drag leaves the aim behind until the pointer moves.
- Two tabs that finish at the same moment can lose one round from the record.
- Each tab has its own round, and closing the tab may lose it. So a second tab can show a link's original, and so can opening the link again once its round has been replaced.

## The checks

Besides Stet and Node, the checks need Python 3 and Chromium, which is found on PATH or by CHROME_PATH. They take about ten minutes.

    stet prove --thorough
    stet test --thorough --scripts

### Proved, for every party and any moves

**The party**

- The same items are there before the party, after it and after each move. The party starts and ends with the fridge full and the counter clear.
- There's a way back in exactly the stated number of moves, all of them allowed, and it earns three stars.
- Every party has a dance that's listed under places, and one under groups. An encore has just the groceries, and the dances listed under each kind, that the table gives.
- A round's party follows from its code alone, and a code reads back as that party and no other.
- A spot holds one item at most. In all four fridges, no two spots overlap, and each is inside the picture.

**The round**

- An attempt starts from its party's scramble. Nothing moves before the door reopens or after the round ends, and in between it can be ended just when the counter is clear.
- Anything can be carried to any empty spot, and anything lopsided can be turned. That counts as one move, and changes nothing else. Any other move changes nothing.
- A drop on another thing's spot in the fridge is the two carries that "Moves" gives, and moves or turns nothing else. With the counter full, it changes nothing.
- A point outside the picture aims at no spot. One inside it, under the fridge, aims at the counter whenever that has room.
- Undo gives back exactly one move, and the kitchen as it was before it, all the way to the start.
- An unfinished round reads back with the same party and moves, for studying if the door had never been closed and otherwise for tidying. A finished one isn't kept. Even damaged text never gives a finished round, a move that isn't allowed, or a party other than your link's.

**The stars, marks and verdict**

- Given the number of spare moves, the stars are as "Stars" says, where the mess is the number of wrong spots. Putting more spots right, or taking fewer moves, never costs a star.
- The marks, catches, tallies and verdict are as "Marks and the verdict" says. Every spot has one mark, and all are exactly right just when the fridge earns two stars or more.
- An exact fridge is always told that it remembers actual places, and one that has each group together is always credited with groups. Places are never credited unless a dance that kept the groups was undone, and more spots were put right than spoiled.
- You're never told that you mended a group that was split when the door reopened, unless some shelf now has more of it than any had then.
- Nothing that stands alone among strangers is said to be with its group, or mended. One stranger never puts the rest of a shelf in the wrong company.
- If two identical items trade places, the marks, tallies and verdict are the same, and so are the stars for the same number of moves.

**The record**

- Only a round that has ended is counted, and only once. Its night keeps the better stars, no other night changes, and each tally grows by the round's. It goes first in Lately, ahead of the nine newest, and Lately's bars are their sums.
- Your level and your next encore are as "The encore" says. The level never goes up without two stars, or down with any, and the aim is never a bar with no misses while another has some. The record's choice for a new visit is that encore just when Lately's newest party is an encore.
- The page only changes the record when you finish a round, or say yes to a question after choosing "Start afresh".

### Checked on every deal

A deal is thrown again unless a quick count of the work that it left, and a marking of its untouched scramble, show these things. It's proved that they hold for any party that passes, and that a round never has another.

- The party really moves something, so leaving it untouched earns no stars, and an exact fridge has put a spot right.
- The stated number of moves is the fewest possible, even with the help of twins or the whole counter.
- An untouched scramble catches nothing, on any bar or on the fridge cam.

An encore's dances can move most of a group to one shelf, where it looks together. So a deal is also thrown again if a dance that broke the groups leaves none of its things, or their twins, in the wrong company.

### Only tested

The proofs are about the rules' files, and about calls that return. They take the table of groceries as given, and don't cover what a press calls, what's drawn, or what the browser keeps. Tests check the following.

- Dealing ends. The checks above refuse none of 2,100 throws of the nights, and for every level and aim at least one throw in five can be dealt. A plain search finds no shorter way back, on three parties for each night and one for each aim of the first three levels.
- Each dance really keeps or breaks the groups as it's listed, each change can be seen, and an encore's dances vary.
- Links go on dealing the same parties, by a checksum of 300 deals for each night, level and aim. The record is saved as the same text, and old records open whole.
- The spare moves are counted correctly, and are enough. On generated deals of every night, level and aim, wasting no move earns three stars whichever twin goes where.
- A drag finds the pointer and the nearest spot, and displaces what's there, while a tap or a key doesn't.
- The page goes on with the same round when the record changes. "Start afresh" asks the right question, and leaves an empty record at level 1.
- Clicks, drags, touch, keys, the films, links, two tabs, the notebook, the second's hold, reloading and leaving work as the rules say, and the page shows the right figures. Generated rounds are compared with a plain model, from the scramble to what's saved.
- In all four fridges, the keys reach every spot and tooltip, all through a round. During a film, a tooltip names what's on its spot or goes away.
- Identical groceries are drawn alike, and different or turned ones aren't, judging by shape and not color.
- In six windows from 320 to 2,560 pixels wide, each grocery at rest is drawn inside its spot, the note holds all that it says, and the Turn button leaves the middle of every spot free. A carried grocery passes in front of others, one that's awake sways, and a mistake's bubble covers a corner of its spot.
- From 320 pixels wide, the eight choices hold their words and don't overlap, and the notebook opens at its top with its buttons in view. On three phones on their sides, the largest fridge and its counter show without scrolling.
- With the browser's text at up to 24 pixels, from 360 wide, every button fits across the window and holds its words. A page test can't enlarge the text, so test/large_text.py checks the built site.

That a round is kept again when Back brings its page out of the browser's cache was only tried by hand.

## The code

It's in site/src, where each file's tests and styles sit beside it. The first five rows are the rules, which have no vars or views.

| Job | Files |
|-|-|
| What's in a fridge | `groceries`, `kitchen` (moves), `fridges` (stocking) |
| Making a party | `nights`, `encores`, `occasions` (either of those), `links`, `dealing`, `dancers`, `party` (a scramble and its way back), `fewest` (why there's no shortcut) |
| Playing and judging | `round`, `attempt` (undo and stars), `judging` (marks and catches), `recall` (the three kinds of memory, and their tallies) |
| What's saved | `record`, `lately`, `keeping` (a round across a reload) |
| Positions and wording | `layout`, `aiming`, `words`, `remarks` (what the note says while you tidy) |
| The longer proofs | `proofs/` |
| The state | `game`, `hand`, `replay` |
| The picture | `scene`, `appliance`, `festivities`, `spots`, `art/` |
| The rest of the page | `app`, `panel`, `results`, `films`, `memory`, `stars`, `week`, `extras` (the corner's buttons and sheets), `second_tap` (the second's hold), `tips` (tooltips) |
| The tests' helpers | `rule_helpers.tests`, `page_helpers.tests` |

The encore's page tests are in `practicing.tests`, and the layout for enlarged text is in site/style.css.

The page uses Stet's look, icons, dialog, tabs, toasts, tooltips, shortcuts, and the dragging helper of extra/sortable. It leaves these parts:

- extra/sortable's lists close up round a drop, where a fridge has fixed spots and gaps.
- extra/undo's history is private, so no claim can say what's in it. An attempt keeps its own list of moves instead.
- `storage.slot` holds the record but not the kept round, which has to be removed when it ends or a save fails.
- extra/data_table isn't needed, since the bars and Lately have nothing to sort or filter.
