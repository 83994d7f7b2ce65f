# Reviews

## 2027-01-09, at 571c7b4

I played the built page in Chromium by mouse, finger and keyboard, in windows from 320 to 1,366 pixels wide. I tried drops on taken spots, a full counter, keys and a second finger during a drag, double presses, reloads, Back and Forward, odd links, switching films, and storage that's blocked, full or damaged. I also put 1,000 deals of each night, level and aim through the rules, with a player who has a perfect memory, one who shuffles each shelf, and one who turns everything. I found one bug, and didn't run the gate.

### Bug: choosing one twin and not the other costs the third star

**Input.** Open `?party=thursday-1` and close the door. Both noodle boxes belong on shelf 1, and both are now on shelf 2, in spots 1 and 4. Make these ten drags, each of which takes a misplaced thing straight to a spot that's right for it:

1. The noodle box on shelf 2, **spot 4** onto the pickle jar.
2. Into the gap each time: the olive jar, the fish, the honey, the cake, and the pickle jar from the counter.
3. The other noodle box onto the jam, and the jam into the gap.
4. The milk onto the chili sauce, and the chili sauce into the gap. Press "That's how it was".

**The right answer** is three stars, since SPEC.md says "Identical items may trade places without penalty". Begin with the box on **spot 1**, and play the same way: the jam, the other box, the olive jar, the fish, the honey, the cake and the pickle jar each go into the gap, and then comes step 4. Those ten drags take 12 moves and earn three stars. The two fridges differ only in which box is where.

**What it did.** "Right, the long way round", two stars, and "16 of 16 exactly right, in 13 moves. It could be done in 12."

README.md warns that swapping twins can cost a star, since every carry is a move, and the owner has accepted that. But here she spends no carry on swapping them. Both boxes have to move, and she carries each just once. With the boxes ending that way round, 12 moves can't be enough.

It's common. The player with a perfect memory, who always took the first twin that was out of place, missed the third star on 226 of 1,000 Thursdays, 275 Saturdays and 222 Sundays, and on up to 87 of 1,000 encores (level 8, aimed at turns). Every one of those deals had both twins in its line dance.

### For the owner to decide

- **Turning everything fills the bar for turns.** On `?party=monday-1`, turn the milk, the carrot and the cheese, of which only the carrot had turned. The bar says "1 of 1". It worked on every deal that has a turn, and a full bar steers her encores away from turns. Spoiled spots take away a lucky "places", but wrong turns take away nothing here.
- **Luck still earns "places"** for someone who only knows each group's shelf: 181 times in 1,000 at level 2 aimed at groups, and 130 at level 1. That agrees with README.md.
- **A record that can't be read is dropped without a word.** With the saved text cut short, the page showed no stars and level 1. The next finished round replaced it, and the old text went to the key `fridge-party.unread`. A save that fails does get a warning.
- **A second tap can end the round.** At 390 by 844 and 844 by 390, "Back to the fridge" in "How to play" lies over "That's how it was". A quick double tap is ignored, but a second tap about half a second later ended an untouched round with no stars, and there's no way back into it.
- **From the counter, a drop on a taken spot can do nothing.** With the counter full it's refused, as README.md says, though the ticket says that hers may come from the counter. And dragging the milk from counter spot 2 onto the butter on counter spot 1 is no move, where README.md says that it "finds the nearest empty part".

## 2027-01-09, at 014222b

I looked where the review above didn't, on the released page in Chromium. I played 500 random nights and encores on it against a model of my own, comparing the fewest moves, stars, marks and level, the saved totals, and every frame of both films. They all agreed. The tests of dealing, judging and the record also pass as JavaScript. I also tried every single swap on five small fridges, 147 window sizes at two text sizes, high contrast, pinch zoom, scrolling and resizing during a drag, keys under a dialog, a held Enter, a tab hidden during the party, finishing after Back, a folder with a space in its name, and a record of 50,000 parties. I found three bugs, of which the last two are small, and didn't run the gate. The twins' bug above is still open.

### Bug: "You mended the groups", when she mended neither

**Input.** Open `?party=monday-1` and close the door. The mustard is among the dairy, and the cheese is among the sauces. Leave both there. Drag the butter onto the ketchup, drag the ketchup from the counter into the gap, and press "That's how it was". The top shelf now has ketchup, milk and mustard, and the door has butter, soy sauce and cheese.

**The right answer** is that she missed the change that broke the groups. SPEC.md wants to show whether she remembers "that the sauces were somewhere together", and they aren't. Both groups are as split as she found them. She touched neither stray, put no spot right, and spoiled one.

**What it did.** The verdict is "You remember groups, more than places. You noticed things in the wrong company", with "1 of 1" on that bar, and the catch is saved to her notebook and Lately. The fridge cam says of the mustard and the cheese, "You mended the groups, but not the order."

Of the 66 single swaps on this fridge, five earn that verdict, and only one of the five mends the groups. On `monday-2` and `tuesday-2` it's also one of five, and on `tuesday-1` and `encore-1-places-1` it's one of three. Honest, partial play meets it too. On `?party=encore-1-groups-429776027`, swap the ketchup and the yogurt, which undoes part of the conga. The cam says that she mended the groups, with the lemonade still in the door and the ketchup beside the champagne.

This does follow README.md's rule that a thing is with its group if its shelf has at most one stranger, so the claims hold. I count it because what she's told is untrue of the fridge that she left. A cure may change what old links deal, since dealing uses the same rule.

### Bug: a drop just under the bottom shelf knocks a thing off it

**Input.** On `?party=monday-1`, in a window of 1,280 by 800, close the door. Drag the milk toward the counter, and let go under the middle of the bottom shelf, 10 to 30 pixels below its glass.

**The right answer** is the milk on the counter, in one move. README.md says that "a drop anywhere under the fridge's shelves means the counter".

**What it did.** The milk went to shelf 3, spot 2, and the watermelon to the counter, in two moves. At 40 pixels it goes to the counter. The watermelon's spot does light up first, and two Undos mend it, so the owner may prefer to change the sentence.

### Bug: a tooltip names the wrong grocery during a film

**Input.** Finish `?party=monday-1`, choose "Fridge cam", and at once rest the mouse on shelf 1, spot 3. Let the film play.

**The right answer** is "mustard", or no tooltip, once the mustard has taken the cheese's place. README.md says that pointing at a grocery names it.

**What it did.** The tooltip went on saying "cheese" under the mustard, to the end of the film.

### For the owner to decide

- **Large text cuts off the main button on a phone.** With the browser's text at 24 pixels, at 360 wide, "That's how it was" runs off the right edge, though it can still be pressed. The nights' names spill out of their buttons too. At the usual 16 pixels, no button overlapped or was cut off in any window.
- **Scrolling during a drag leaves the aim behind.** On `?party=sunday-1` at 600 by 420, drag a thing over shelf 2, turn the wheel until the pointer is over shelf 3, and let go without moving the mouse. It lands on shelf 2, which had stayed lit.
- **Two tabs that finish together can lose one round from the record,** with no warning. I only saw it when a script kept both tabs busy until they finished. Idle tabs that finished one straight after the other were both counted, so I doubt that a player can meet it.
