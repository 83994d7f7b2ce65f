// What the player has picked up, and what happens when she puts it down.
import widgets/shortcuts { Command }
import ./aiming { Point }
import ./game
import ./words

const instructions = "Drag a thing to any spot, and what's there goes to the counter. Or tap it, then a gap. Each carry or turn is a move."

// The spot of the item that's picked up. It stays there until it's put somewhere else.
pub var held: Int? = none
pub var latest_id: Int? = none
pub var remark: Text = instructions

// Where the item is in the picture while it's being dragged, and where it would land.
pub var pointer: Point? = none

pub live target = if @held is some(from) and @pointer is some(point) {
  aiming.target(game.fridge, game.kitchen, from, point)
} else {
  none
}

// Whether a drop just now would send what's at the target down to the counter.
pub live would_displace =
  @held is some(from) and @target is some(to) and game.kitchen.resting_spot(from, to) is not none

// The spot that the keyboard is on.
pub var cursor = 0

pub type Shortcut = turn | let_go | undo

// As a const, its `Keys` would hold up the proof of app's claim about starting afresh.
pub live shortcut_list: List<Command<Shortcut>> = [
  Command { id: :turn, label: "Turn something around", keys: "t" },
  Command { id: :let_go, label: "Let go", keys: "escape" },
  Command { id: :undo, label: "Undo", keys: "mod+z" },
]

pub fn run(shortcut: Shortcut) {
  if game.phase != :restoring { return }
  match shortcut {
    :turn => turn(@held else @cursor)
    :let_go => let_go()
    :undo => undo()
  }
}

pub fn point_at(spot: Int) { @cursor = spot }

pub fn press(spot: Int) {
  if @pointer is not none { return }  // The hand is busy with a drag.
  from = @held else return pick_up(spot)
  if from == spot { return let_go() }
  if game.kitchen.is_free(spot) { return put_down(spot) }
  pick_up(spot)
  @remark = "That spot's taken, so now you have the {words.label_at(game.kitchen, spot)}. To swap two things, rest one on the counter."
}

pub fn pick_up(spot: Int) {
  if game.phase != :restoring { return }
  item = game.kitchen.at(spot) else {
    @remark = "That spot is empty. Pick something up first."
    return
  }

  (@held, @latest_id) = (spot, item.id)
  option = if item.kind.is_lopsided { ", or turn it around" } else { "" }
  @remark = "You have the {item.kind.label}. Choose an empty spot{option}."
}

// Unlike something that's been tapped, something that's dragged can go to a taken spot.
pub fn start_drag(spot: Int) {
  pick_up(spot)
  if @held != spot { return }
  @remark = "You have the {words.label_at(game.kitchen, spot)}. Drop it on an empty spot, or on a taken one if the counter has room for what's there."
}

pub fn drag_to(point: Point) {
  if @held is not none { @pointer = point }
}

// A drag that ends where it began is followed by a click, so a shaky click still picks things up.
pub fn drop() {
  if @target is some(to) and to != @held { put_down(to) } else { let_go() }
}

fn put_down(to: Int) {
  from = @held else return
  let_go()
  @remark = if game.make(:carry(from, to)) {
    "The {words.label_at(game.kitchen, to)} is now on {words.place_name(game.fridge, to)}."
  } else if game.displace(from, to) is some(resting) {
    words.displacement(game.kitchen, game.fridge, to, resting)
  } else {
    "That spot's taken, and the counter is full. Put something from the counter in an empty spot first."
  }
}

pub fn let_go() {
  (@held, @pointer) = (none, none)
  @remark = instructions
}

pub fn reset() {
  let_go()
  (@latest_id, @cursor) = (none, 0)
}

pub fn turn(spot: Int) {
  item = game.kitchen.at(spot) else return
  if game.make(:turn(spot)) {
    let_go()
    @remark = "The {item.kind.label} now faces {words.facing(item.turned())}."
  } else {
    @remark = "There's no need to turn the {item.kind.label}. It looks the same from both sides."
  }
}

pub fn undo() {
  if not game.can_undo { return }
  game.take_back()
  let_go()
  @remark = "You took that move back."
}

pub fn finish() {
  let_go()
  if not game.finish() {
    @remark = "Everything on the counter has to go back in first."
  }
}
