# Reviews

## 2027-01-09, at 571c7b4

I played the built page in Chromium by mouse, finger and keyboard, in windows from 320 to 1,366 pixels wide. I tried drops on taken spots, a full counter, keys and a second finger during a drag, double presses, reloads, Back and Forward, odd links, switching films, and storage that's blocked, full or damaged. I also put 1,000 deals of each night, level and aim through the rules, with a player who has a perfect memory, one who shuffles each shelf, and one who turns everything. I found one bug, and didn't run the gate.

### Bug: choosing one twin and not the other costs the third star

**Input.** Open `?party=thursday-1` and close the door. Both noodle boxes belong on shelf 1, and both are now on shelf 2, in spots 1 and 4. Make these ten drags, each of which takes a misplaced thing straight to a spot that's right for it:

1. The noodle box on shelf 2, **spot 4** onto the pickle jar.
2. Into the gap each time: the olive jar, the fish, the honey, the cake, and the pickle jar from the counter.
3. The other noodle box onto the jam, and the jam into the gap.
4. The milk onto the chili sauce, and the chili sauce into the gap. Press "That's how it was".

**The right answer** is three stars, since SPEC.md says "Identical items may trade places without penalty". Begin with the box on **spot 1**, and play the same way: the jam, the other box, the olive jar, the fish, the honey, the cake and the pickle jar each go into the gap, and then comes step 4. Those ten drags take 12 moves and earn three stars. The two fridges differ only in which box is where.

**What it did.** "Right, the long way round", two stars, and "16 of 16 exactly right, in 13 moves. It could be done in 12."

README.md warns that swapping twins can cost a star, since every carry is a move, and the owner has accepted that. But here she spends no carry on swapping them. Both boxes have to move, and she carries each just once. With the boxes ending that way round, 12 moves can't be enough.

It's common. The player with a perfect memory, who always took the first twin that was out of place, missed the third star on 226 of 1,000 Thursdays, 275 Saturdays and 222 Sundays, and on up to 87 of 1,000 encores (level 8, aimed at turns). Every one of those deals had both twins in its line dance.

### For the owner to decide

- **Turning everything fills the bar for turns.** On `?party=monday-1`, turn the milk, the carrot and the cheese, of which only the carrot had turned. The bar says "1 of 1". It worked on every deal that has a turn, and a full bar steers her encores away from turns. Spoiled spots take away a lucky "places", but wrong turns take away nothing here.
- **Luck still earns "places"** for someone who only knows each group's shelf: 181 times in 1,000 at level 2 aimed at groups, and 130 at level 1. That agrees with README.md.
- **A record that can't be read is dropped without a word.** With the saved text cut short, the page showed no stars and level 1. The next finished round replaced it, and the old text went to the key `fridge-party.unread`. A save that fails does get a warning.
- **A second tap can end the round.** At 390 by 844 and 844 by 390, "Back to the fridge" in "How to play" lies over "That's how it was". A quick double tap is ignored, but a second tap about half a second later ended an untouched round with no stars, and there's no way back into it.
- **From the counter, a drop on a taken spot can do nothing.** With the counter full it's refused, as README.md says, though the ticket says that hers may come from the counter. And dragging the milk from counter spot 2 onto the butter on counter spot 1 is no move, where README.md says that it "finds the nearest empty part".
