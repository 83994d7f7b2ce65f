// What the fridge shows once the round is over.
import ./game
import ./kitchen { Kitchen }

pub table Showing | label: Str {
  original | "Original"
  answer | "Yours"
}

pub var showing = Showing.original

// The kitchen that's in the picture, at any point in the round.
pub live shown = if game.phase == :reviewing and @showing == :original {
  game.party.original()
} else {
  game.kitchen
}

// What the picture is being compared with, if anything.
pub live compared: Kitchen? = match (game.phase, @showing) {
  (:reviewing, :original) => game.kitchen
  (:reviewing, :answer) => game.party.original()
  else => none
}

pub fn show(choice: Showing) { @showing = choice }
