// What the fridge shows once the round is over. Two of the choices are films, which play by
// themselves or a frame at a time.
import ./game
import ./kitchen { Kitchen }

pub table Showing | label: Str   | frame_time: Duration {
  original        | "Original"   | 0s
  answer          | "Yours"      | 0s
  party           | "Fridge cam" | 2400ms
  way_back        | "Way back"   | 1200ms
}

pub var showing = Showing.original
pub var frame = 0
pub var is_playing = false

live frames: List<Kitchen> = match @showing {
  :original => [game.party.original()]
  :answer => [game.attempt.kitchen]
  :party => [game.party.original()] + game.party.acts.map(act => act.outcome)
  :way_back => game.party.scrambled().through(game.party.way_back())
}

pub live last_frame = @frames.size - 1

// The kitchen that's in the picture, at any point in the round.
pub live shown = if game.phase == :reviewing { @frames[@frame] } else { game.kitchen }

// What the picture is being compared with, if anything.
pub live compared: Kitchen? = match (game.phase, @showing) {
  (:reviewing, :original) => game.kitchen
  (:reviewing, :answer) => game.party.original()
  else => none
}

// The dance or the move that led to this frame.
pub live dance = if @showing == :party { game.party.acts.get(@frame - 1)?.dance } else { none }
pub live move = if @showing == :way_back { game.party.way_back().get(@frame - 1) } else { none }

pub fn show(choice: Showing) {
  (@showing, @frame) = (choice, 0)
  @is_playing = @last_frame > 0
}

pub fn step(by: Int) {
  @is_playing = false
  @frame = (@frame + by).clamp(0, @last_frame)
}

pub fn play_or_pause() {
  if @frame == @last_frame { @frame = 0 }
  @is_playing = not @is_playing
}

task run_film {
  run while @is_playing
  restart on @showing

  while @frame < @last_frame {
    await sleep(@showing.frame_time)
    @frame += 1
  }

  @is_playing = false
}
