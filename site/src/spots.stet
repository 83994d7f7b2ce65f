// A layer over the picture with one element for each spot, which is what a pointer, a keyboard or a
// screen reader deals with.
import icons { Icon }
import page
import extra/sortable/dragging
import ./aiming { Point }
import ./art/grocery { Grocery }
import ./game
import ./hand
import ./layout
import ./replay
import ./tips { KeepFresh }
import ./words

live drag = dragging.drag<Int>(
  on.lift: lift(value),
  on.follow: follow(),
  on.drop: hand.drop(),
  on.cancel: hand.let_go(),
)

fn lift(spot: Int) {
  hand.start_drag(spot)
  follow()
}

fn follow() {
  box = page.rect(".spots") else return
  scale = F64(layout.scene(game.fridge).width) / box.width
  hand.drag_to(Point {
    x: ((@drag.pointer.x - box.x) * scale).floor().to_int_clamped(-9999, 9999),
    y: ((@drag.pointer.y - box.y) * scale).floor().to_int_clamped(-9999, 9999),
  })
}

fn step(across: Int, down: Int) {
  if aiming.neighbor(game.fridge, hand.cursor, across, down) is some(next) {
    Window.focus("spot-{next}")
  }
}

pub view Spots() {
  <div
    class="spots"
    role="group"
    aria-label="The fridge and the counter"
    class.holding={hand.held is not none}
    on.keydown.left.prevent={step(-1, 0)}
    on.keydown.right.prevent={step(1, 0)}
    on.keydown.up.prevent={step(0, -1)}
    on.keydown.down.prevent={step(0, 1)}
  >
    for spot in game.kitchen.all_spots() {
      <Frame spot={spot}>
        if game.phase == :restoring { <SpotButton spot={spot}/> } else { <Still spot={spot}/> }
      </Frame>
    }
  </div>
}

fn describe(spot: Int) -> Text {
  "{words.place_name(game.fridge, spot)}: {words.item_name(replay.shown.at(spot))}"
}

fn percent(part: Int, whole: Int) -> F64 { 100.0 * F64(part) / F64(whole) }

view Frame(spot: Int, children: view()) {
  (area, scene) = (layout.area_of(game.fridge, spot), layout.scene(game.fridge))

  <div
    class="frame"
    style.left="{percent(area.x, scene.width)}%"
    style.top="{percent(area.y, scene.height)}%"
    style.width="{percent(area.width, scene.width)}%"
    style.height="{percent(area.height, scene.height)}%"
  >
    children()
  </div>
}

// A spot that can only be looked at. A mistake there gets a bubble with the other side's item.
view Still(spot: Int) {
  name = replay.shown.at(spot)?.kind.label
  mark = game.review.mark(spot)
  instead = if mark == :exact { none } else { replay.compared?.at(spot) }
  remark = if instead is none { "" } else { ", instead of {words.item_name(instead)}" }

  <div
    id="spot-{spot}"
    class="spot"
    class.mistake={instead is not none}
    role="img"
    aria-label="{describe(spot)}{remark}"
    data-tip={name}
    data-mark={instead.map(_ => mark.name)}
    tabindex={if hand.cursor == spot { 0 } else { -1 }}
    on.focus={hand.point_at(spot)}
  >
    if instead is some(other) {
      <svg viewBox="-62 -108 124 124" class.mirrored={other.is_turned}>
        <Grocery kind={other.kind}/>
      </svg>
    }
  </div>
  <KeepFresh tip={name} id="spot-{spot}"/>
}

view SpotButton(spot: Int) {
  fn turn() {
    hand.turn(spot)
    Window.focus("spot-{spot}")
  }

  <button
    id="spot-{spot}"
    class="spot plain"
    class.free={game.kitchen.is_free(spot)}
    class.aimed={hand.target == spot}
    class.yielding={hand.target == spot and hand.would_displace}
    class.on-counter={spot >= game.fridge.size()}
    aria-label={describe(spot)}
    aria-pressed={hand.held == spot}
    autofocus={spot == 0}
    tabindex={if hand.cursor == spot { 0 } else { -1 }}
    on.focus={hand.point_at(spot)}
    on.click={hand.press(spot)}
    on.pointerdown={
      if not game.kitchen.is_free(spot) { @drag.begin(spot, event.handle, on_handle: true) }
    }
  ></button>
  if hand.held == spot and hand.pointer is none and game.kitchen.allows(:turn(spot)) {
    <button class="turn" on.click={turn()}><Icon name={icons.arrow_left_right}/>"Turn"</button>
  }
}
