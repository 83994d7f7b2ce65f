// What the player has picked up, and what happens when she puts it down.
import widgets/shortcuts { Command }
import ./aiming { Point }
import ./game
import ./remarks { Grip }

// The spot of the item that's picked up. It stays there until it's put somewhere else.
pub var held: Int? = none
pub var latest_id: Int? = none
pub var remark: Text = remarks.instructions

// Where the item is in the picture while it's being dragged, and where it would land.
pub var pointer: Point? = none

pub live target = if @held is some(from) and @pointer is some(point) {
  aiming.target(game.fridge, game.kitchen, from, point)
} else {
  none
}

// Whether a drop just now would send what's at the target down to the counter.
pub live would_displace =
  @held is some(from) and @target is some(to) and game.kitchen.resting_spot(from, to) is not none

// The spot that the keyboard is on.
pub var cursor = 0

pub type Shortcut = turn | let_go | undo

// As a const, its `Keys` would hold up the proof of app's claim about starting afresh.
pub live shortcut_list: List<Command<Shortcut>> = [
  Command { id: :turn, label: "Turn something around", keys: "t" },
  Command { id: :let_go, label: "Let go", keys: "escape" },
  Command { id: :undo, label: "Undo", keys: "mod+z" },
]

pub fn run(shortcut: Shortcut) {
  if game.phase != :restoring { return }
  match shortcut {
    :turn => turn(@held else @cursor)
    :let_go => let_go()
    :undo => undo()
  }
}

pub fn point_at(spot: Int) { @cursor = spot }

pub fn press(spot: Int) {
  if @pointer is not none { return }  // The hand is busy with a drag.
  from = @held else return pick_up(spot, :tapped)
  if from == spot { return let_go() }
  if game.kitchen.is_free(spot) { put_down(spot) } else { pick_up(spot, :instead) }
}

pub fn start_drag(spot: Int) { pick_up(spot, :dragged) }

fn pick_up(spot: Int, grip: Grip) {
  if game.phase != :restoring { return }
  item = game.kitchen.at(spot) else {
    @remark = remarks.nothing_there
    return
  }

  (@held, @latest_id) = (spot, item.id)
  @remark = remarks.picked_up(item, grip)
}

pub fn drag_to(point: Point) {
  if @held is not none { @pointer = point }
}

// A drag that ends where it began is followed by a click, so a shaky click still picks things up.
pub fn drop() {
  if @target is some(to) and to != @held { put_down(to) } else { let_go() }
}

fn put_down(to: Int) {
  from = @held else return
  let_go()
  was_carried = game.make(:carry(from, to))
  resting = if was_carried { none } else { game.displace(from, to) }

  @remark = match resting {
    some(spot) => remarks.displaced(game.kitchen, game.fridge, to, spot)
    none if was_carried => remarks.carried(game.kitchen, game.fridge, to)
    none => remarks.counter_full
  }
}

pub fn let_go() {
  (@held, @pointer) = (none, none)
  @remark = remarks.instructions
}

pub fn reset() {
  let_go()
  (@latest_id, @cursor) = (none, 0)
}

pub fn turn(spot: Int) {
  item = game.kitchen.at(spot) else return
  if game.make(:turn(spot)) {
    let_go()
    @remark = remarks.turned(item.turned())
  } else {
    @remark = remarks.no_need_to_turn(item)
  }
}

pub fn undo() {
  if not game.can_undo { return }
  game.take_back()
  let_go()
  @remark = remarks.taken_back
}

pub fn finish() {
  let_go()
  if not game.finish() { @remark = remarks.counter_not_clear }
}
