# After the Fridge Party

The groceries dance whenever the door shuts. Study a full fridge, close the door, and then put everything back from memory in as few moves as you can. Afterward you see the original, a fridge cam of what they got up to, and whether you remember actual places or just that the sauces were somewhere together.

There are seven nights, from 12 groceries to 24, and each deals a new fridge every time. The share button copies a link to the very same fridge and party.

    stet run            # serves it at http://127.0.0.1:8080
    stet release        # writes a static site to site/dist, which works in any folder
    stet prove --thorough && stet test --thorough --scripts

It's HTML and SVG, written in Stet. Stet's pages are experimental, and this one has only been tried in Chromium.

## How to play

- Drag something to an empty spot, or tap it and then the spot. The fridge is full, so rest things on the counter, which holds three. A swap takes three moves, and a ring of three takes four.
- Lopsided things, such as the milk, can also be turned around, which is one move. Undo gives a move back.
- On a keyboard, the arrows go from spot to spot, Enter picks up and puts down, T turns, Escape lets go and Ctrl+Z undoes.
- Once the counter is clear, press "That's how it was". An exact fridge earns two stars, or three within the stated number of moves. Clearing half of the mess earns one.

Every party has dances that keep the groups whole, such as two sauces swapping or two shelves trading, and dances that break them, such as the ketchup moving in with the dairy. The first kind counts as caught when its items are back in their places, and the second when they're back with their groups. Catching more than half of a kind counts as remembering it. It's a game's verdict, and not a clinical one.

Stars and tallies are kept in the browser, and a party that you've played before isn't counted again. A round that's under way isn't kept after a reload.

## The rules that it keeps

**Proved,** for every party and any moves:

- The same items are there before the party, after it, and after each of the player's moves. The party leaves the fridge full and the counter clear.
- There's a way back that takes exactly the stated number of moves, all of them moves that the player may make, and it earns three stars.
- An allowed move counts as one, and a refused move changes nothing.
- Two stars or more mean that every spot has the right kind of thing, facing the right way. Three mean that it also took no more than the stated moves. Leaving a scrambled fridge untouched earns none.
- If two identical items end up in each other's places, the stars are the same. Moves that were spent on carrying them still count.
- A spot holds one item at most. In all four fridges, no two spots overlap, and each is inside the picture.
- Finishing a round never lowers a night's stars, and finishing the same party again changes nothing in the record.

The proofs are about the rules' files, and about calls that return. They don't cover what's drawn.

**Only tested:**

- Dealing a party always succeeds, each of its changes can be seen, and each dance keeps or breaks the groups as it says.
- The stated number is the fewest possible. A plain search finds nothing shorter, on three parties for each night.
- Each grocery's picture stays inside its spot, as measured in Chromium. That's for things at rest: one that's being carried passes in front of the others, and the bubbles that mark mistakes cover a corner of a spot.
- The marks on mistakes, the one-star rule, the tallies and the verdict on your memory.
- The page itself: clicks, drags, touch, keys, undo, the two films, links, saving, and the figures that it shows.

## The code

It's all in site/src.

| | |
|-|-|
| The rules, with no vars or views | `groceries`, `kitchen` (moves), `fridges` (stocking), `party` (a scramble and its way back), `nights` (choosing the dances), `attempt` (stars), `recall`, `record`, `layout`, `aiming`, `words` |
| The state | `game`, `hand`, `replay` |
| The picture | `scene`, `appliance`, `festivities`, `spots`, `art/` |
| The rest of the page | `app`, `panel`, `results`, `films`, `memory`, `stars`, `week`, `extras` |

It uses Stet's look, icons, dialog, tabs, toasts, tooltips, shortcuts, and the dragging helper of extra/sortable. It leaves these parts:

- extra/sortable's lists, which close up round a drop, where a fridge has fixed spots and gaps.
- extra/undo, whose history is private, so that no claim can say what's in it. An attempt keeps its own list of moves instead.
- extra/data_table, since the three tally bars have nothing to sort or filter.
