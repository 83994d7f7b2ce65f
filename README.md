# After the Fridge Party

The groceries dance whenever the door shuts. Study a full fridge, close the door, and then put everything back from memory in as few moves as you can. Afterward you see the original, a fridge cam of what they got up to, and whether you remember actual places or just that the sauces were somewhere together.

There are seven nights, from 12 groceries to 24, and an encore that practices your weakest memory. Each deals a new fridge every time. The share button copies a link to the very same fridge and party.

    stet run            # serves it at http://127.0.0.1:8080
    stet release        # writes a static site to site/dist, which works in any folder
    stet prove --thorough && stet test --thorough --scripts

It's HTML and SVG, written in Stet. Stet's pages are experimental, and this one has only been tried in Chromium.

## How to play

- Drag something to a spot, or tap it and then an empty one. The fridge is full, so things rest on the counter, which holds three. A swap takes three moves, and a ring of three takes four.
- Drag something onto a taken spot on a shelf or in the door, and what stood there steps down to the leftmost empty spot of the counter. Then yours goes in, from a shelf, the door or the counter. That's two ordinary moves, so Undo takes back one at a time. The spot lights up while you're over it, and afterward the note says where both things are.
- If the counter is full, nothing can step down, even when yours comes from there. A taken spot then doesn't light up, a drop on it moves nothing, and the note says why.
- Choosing a taken spot by a tap or the keyboard picks that thing up instead. A drop on a taken part of the counter finds the nearest empty part, or the thing's own spot if it's on the counter already and that's nearer. A drop on a thing's own spot is no move.
- Inside the picture, a drop anywhere below the fridge's frame means the counter. A drop outside it, such as on the title or the note, is no move, even where the worktop is drawn on across the window. Scrolling during a drag leaves the aim behind until the pointer moves.
- Lopsided things, such as the milk, can also be turned around, which is one move. Undo gives a move back.
- Identical things in each other's places are never a mistake. But every carry is a move, so swapping them can cost the third star.
- On a keyboard, the arrows go from spot to spot, Enter picks up and puts down, T turns, Escape lets go and Ctrl+Z undoes. Before and after the tidying, the arrows name each grocery, as pointing at it does. A name goes away if its spot changes, as in a film.
- Once the counter is clear, press "That's how it was". An exact fridge earns two stars, or three within the stated number of moves plus any spare ones. Clearing half of the mess earns one.
- You have one spare move for each pair of identical things that both stand, when the door reopens, on spots meant for something else. So it doesn't matter which of them goes where. The stated number is still the fewest possible, and nothing shows a spare move while you tidy. If one saves your third star, the results say so.
- For one second after "How to play" or the notebook closes, a tap or click on "Close the door" or "That's how it was" does nothing, since it may have been meant for the sheet. The hold follows only those two sheets, covers only those two buttons, and never stops a key.

Afterward each thing is marked as exactly right, facing the wrong way, with its group or in the wrong company. It's with its group if its shelf, whichever that is, has at most one thing of another group. The door's racks are judged a shelf's worth at a time.

Every party has dances that keep the groups whole, such as two sauces swapping or two shelves trading, and dances that break them, such as the ketchup moving in with the dairy. Either kind counts as caught when its items are back in their places, whatever stands beside them, and the second also when you've *mended* the groups. For that, each of its items, and any twin, has to be with its group, on a shelf that holds the whole group, or more of it than any one shelf held when the door reopened. A turn is caught when the thing faces its old way, wherever it stands, so turning every lopsided thing fills the bar for turns. Catching more than half of a kind counts as remembering it. It's a game's verdict, and not a clinical one.

A spot is *spoiled* if it held the right kind of thing when the door reopened, and doesn't at the end. It's *put right* if it didn't then, and does at the end. Facing doesn't matter to either. If you spoil at least as many spots as you put right, no dance that kept the groups counts as caught in that round's bar, its verdict or the notebook, though the fridge cam still shows that you undid it. Where that takes a catch away, the sentence under the verdict gives both numbers. Luck can still get past this: someone who keeps each group on its shelf, in a random order, is credited with places about one time in 40 on Monday, one in 18 on Tuesday, and under one in 200 on later nights. The worst for an encore is about 18 in 100, measured over 1,000 deals of level 2 aimed at groups.

Stars and tallies are kept in the browser as they were judged at the time, and a party that you've played before isn't counted again. Two tabs that finish at the same moment can lose one round from the record. Once you've made a move, the page asks before you choose another night or an encore, reload or leave.

An unfinished round survives a reload of its tab, whether or not it came from a link.

- While you're studying, you get the same fridge. Once you've pressed "Close the door", you come back to the open door after the party, with all of your moves, Undo back to the start and nothing in your hand. The original isn't shown.
- A finished round isn't kept. Choosing a night or an encore, or opening a link to another party, replaces the kept round. Opening the page in that tab with no link, or a damaged one, goes on with it.
- Each tab has its own round, and closing the tab may lose it. So a second tab can still show a link's original, and so can opening the link again once its round has been replaced.
- If what was kept can't be read as a round, or has a move that isn't allowed, all of it is dropped, and the page starts as a new visit would. If the round can't be saved, play goes on, and a reload is then a new visit too.

### The encore

"Encore" is an eighth choice beside the nights, and is always open. Sunday's results lead on to it, and an encore's to another. A new visit opens one if your last counted party was one.

An encore has a level and an aim: *places* (dances that keep groups), *groups* (dances that break them) or *turns*.

| Level | 1 | 2 | 3 | 4 | 5 | 6 | 7 | 8 |
|-|-|-|-|-|-|-|-|-|
| Groceries | 12 | 12 | 16 | 16 | 20 | 20 | 24 | 24 |
| Dances of the aimed kind | 2 | 3 | 3 | 4 | 4 | 5 | 5 | 6 |
| Dances of each other kind | 1 | 1 | 1 | 1 | 2 | 2 | 2 | 2 |

- Which dances they are varies from deal to deal, with one line dance at most. Otherwise an encore is played, judged, filmed and kept as a night is. It's counted once, and adds to your tallies, but not to the week's 21 stars.
- You start at level 1. When an encore is counted, two or three stars take you up one, none takes you down one, and one leaves you there, always within 1 to 8. Only an encore of the level that you have when you finish it does this. Every encore's results say what your level is now.
- The notebook's "Lately" has your last ten counted parties, newest first, and the bars summed over them. As everywhere, the bar for turns is left out while nothing has turned.
- Your next encore aims at the Lately bar with the smallest share caught. A bar with nothing to catch is passed over, and ties go to places, then groups. With no recent parties, it's places.
- "Start afresh" also resets your level and Lately. A record from before there were encores opens at level 1, with Lately empty.
- Once an encore is dealt, nothing that happens to your record changes its party.

### Links

A night's link is like `?party=monday-17`, and an encore's is like `?party=encore-3-turns-17`: level, aim, number. Either opens the same party for everyone, whatever their record. A link that names no party, even an empty `?party=`, says so in a short message, and then the page opens as it would with no link.

## The rules that it keeps

### Proved, for every party and any moves

The party, whether it's a night's or an encore's (`party`, `dealing`, `links`, `encores`, `fridges`, `layout`):

- The same items are there before the party, after it, and after each of the player's moves. The fridge is stocked full, and the party leaves it full and the counter clear.
- There's a way back that takes exactly the stated number of moves, all of them moves that the player may make, and it earns three stars.
- Every party has a dance that's listed as keeping the groups, and one that's listed as breaking them. That they really do is only tested.
- An encore has just the number of groceries, and of dances listed under each kind, that the table above gives for its level and aim.
- A round's party follows from its code alone, so nothing that happens to the record can change it. That the page goes on with the same round is only tested.
- A spot holds one item at most. In all four fridges, no two spots overlap, and each is inside the picture.
- A party's code, which is what a link and the record hold, reads back as that party and no other.

The round (`kitchen`, `attempt`, `round`, `aiming`):

- An attempt starts from this party's scramble. Nothing moves until the door has reopened, or after the round has ended.
- Anything can be carried to any empty spot, and anything lopsided can be turned. That counts as one move, and changes nothing else. Any other move is refused, and changes nothing.
- A drop on another thing's spot in the fridge is two such carries, whenever the counter has room. What stood there goes to the counter's leftmost empty spot, and then yours goes in. It moves those two things and no others, and turns neither. With the counter full, it changes nothing. That a drag does this, and that a tap or a key doesn't, is only tested.
- A drop at a point outside the picture aims at no spot. One inside it, under the fridge, aims at the counter whenever that has room. Finding where the pointer is, and which spot is nearest to it, is only tested.
- Undo gives back exactly one move, and the kitchen as it was before it, all the way to the start.
- A round that's under way can be ended whenever the counter is clear, and never while it isn't.

The kept round (`keeping`):

- An unfinished round reads back as the same party, with just the same moves. If the door had never been closed, you come back to study it, and otherwise to tidy it. A finished round isn't kept.
- Even if what was kept is damaged, it never gives you a finished round, a move that isn't allowed, or a party other than your link's.

The stars, marks and verdict (`attempt`, `judging`, `recall`):

- A fridge earns two stars or more just when every spot has the right kind of thing, facing the right way, and three just when that took no more than the stated moves plus the spare ones. Any other earns one just when it has at most half as many wrong spots as the scramble had. Putting more spots right, or taking fewer moves, never costs a star. Counting the spare moves is only tested.
- The marks, which dances count as caught, the tallies and the verdict are as "How to play" says. Every spot has one mark, and all are exactly right just when the fridge earns two stars or more.
- An exact fridge is always told that it remembers actual places. One that has each group together is always credited with groups. Places are never credited unless a dance that kept the groups was undone, and never in a round that spoiled as many spots as it put right, or more.
- You're never told that you mended a group that was split when the door reopened, unless some shelf now has more of it than any had then. A dance whose things are all back in their places counts as put right, whatever stands beside them.
- Nothing that stands alone among strangers is said to be with its group, or to have been regrouped. One stranger never puts the rest of a shelf in the wrong company.
- If two identical items end up in each other's places, the marks, tallies and verdict are the same, and so are the stars for the same number of moves. That the spare moves are enough to get there is only tested.

The record (`record`, `lately`, `round`):

- Only a round that has ended is counted. Its night then has the better of its old stars and this round's, each tally grows by this round's, and the other nights are left alone. An encore leaves all seven alone. Finishing the same party again changes nothing.
- A counted round only moves your level if it's an encore of that level, and then by one step, as "The encore" says. It never goes up without two stars, or down with any.
- The round goes first in Lately, with its stars and tallies, ahead of the nine newest that were there. Lately's bars are their sums.
- The next encore has your level, and aims at the weakest of those bars, as "The encore" says. It never aims at a bar with no misses while another has some. A new visit with no link opens it if Lately's newest party is an encore, and otherwise opens a night.
- The page only changes your stars, tallies, level and Lately when you finish a round, or choose "Start afresh" in the notebook. Keeping an unfinished round never touches them.
- "Start afresh" only forgets the record once the player has said yes to a question. The question's words, and that it leaves an empty record at level 1, are only tested.

### Checked on every deal

- The party really moves something, so leaving it untouched earns no stars, and an exact fridge has put a spot right.
- The stated number is the fewest possible, even with the help of twins or the whole counter.
- An untouched scramble catches nothing, on any bar or on the fridge cam.

Each deal ends with a quick count of the work that it left (`fewest`) and a marking of its untouched scramble, and is thrown again if either falls short. It's proved that these rules hold for any party that passes, and that a round never has another. That the dances are chosen well enough to pass is only tested.

An encore's dances can move most of a group to one shelf, where it looks together. So a deal is also thrown again if a dance that broke the groups leaves none of its things, or their twins, in the wrong company.

### Where the proofs stop

They're about the rules' files, and about calls that return, so they don't say that dealing ever ends. They cover the `Round` that the page holds, but not which of its functions a press calls, when it's saved and read back, or anything that's drawn. They take the table of groceries as given, with its groups and what's lopsided.

Nor do they say that the browser keeps your record. If it can't be saved, the page warns you. If it can't be read, you start with an empty one, and aren't told.

### Only tested

- Dealing succeeds. In 2,100 throws of the nights the checks above refuse none, and for every level and aim at least one throw in five can be dealt. A plain search finds no shorter way back, on three parties for each night and one for each aim of the first three levels.
- Moving only what's out of place, and wasting no move, earns three stars whichever twin goes where. That's played on generated deals of every night, level and aim, with each free choice made at random.
- Links go on dealing the same parties, by a checksum of 300 deals for each night, level and aim. An encore's dances vary from deal to deal. A record from before there were encores opens whole.
- Each of a party's changes can be seen, and each dance keeps or breaks the groups as it says.
- Each grocery's picture stays inside its spot, in the fridge and on the counter, and facing either way. That's measured in Chromium, in six windows from 320 to 2,560 pixels wide. It's for things at rest: one that's being carried passes in front of the others, those that are awake sway, and the bubbles that mark mistakes cover a corner of a spot.
- In the same windows, the note holds all that it says, and the Turn button leaves the middle of every spot free.
- From 320 pixels wide, the eight choices hold their words and don't overlap, and the notebook opens at its top with its buttons in view. On three phones on their sides, 844 by 390 among them, the largest fridge and its counter show without scrolling.
- With the browser's text at up to 24 pixels, from 360 wide, every button fits across the window and holds its words, all through a round and in both sheets. A page test can't enlarge the text, so test/large_text.py checks the built site, with Python and Chromium.
- In all four fridges, the keys reach every spot and every tooltip, before, during and after the tidying.
- A tooltip names what's on its spot or goes away, all through both films, for the mouse and the keyboard.
- Identical groceries are drawn alike, and different ones aren't, nor is a lopsided one once it has turned. That's judged by where a picture's parts are, and not by its colors.
- The page itself: clicks, drags, which taken spot lights up, touch, keys, the two films, links, encores in one tab and in two, the notebook, a second tap as a sheet closes, saving, reloading at any point of a round, the questions before starting afresh or leaving a round, and the figures that it shows. Generated rounds are played on it by keyboard and by dragging, with reloads, and compared with a plain model from the scramble to what's saved.

That a round is kept again when Back brings its page out of the browser's cache was only tried by hand.

## The code

It's all in site/src.

| | |
|-|-|
| The rules, with no vars or views | `groceries`, `kitchen` (moves), `fridges` (stocking), `party` (a scramble and its way back), `nights`, `encores` (levels and aims), `occasions` (either of those), `links`, `dealing`, `dancers`, `fewest` (why there's no shortcut), `attempt` (moves, undo and stars), `judging` (marks and catches), `recall` (tallies), `record`, `lately` (the last ten parties), `round`, `keeping` (a round across a reload), `layout`, `aiming`, `words`, `remarks` |
| Their longer proofs | `proofs/` |
| The state | `game`, `hand`, `replay` |
| The picture | `scene`, `appliance`, `festivities`, `spots`, `art/` |
| The rest of the page | `app`, `panel`, `results`, `films`, `memory`, `stars`, `week`, `extras`, `second_tap`, `tips` |

It uses Stet's look, icons, dialog, tabs, toasts, tooltips, shortcuts, and the dragging helper of extra/sortable. It leaves these parts:

- extra/sortable's lists, which close up round a drop, where a fridge has fixed spots and gaps.
- extra/undo, whose history is private, so that no claim can say what's in it. An attempt keeps its own list of moves instead.
- `storage.slot` for the kept round, since a save that fails has to remove the earlier one, and a finished round is removed too. The record does use a slot.
- extra/data_table, since the tally bars and Lately's ten lines have nothing to sort or filter.
