// The picture: the fridge, the counter and everything that stands in or on them.
import ./appliance { Cabinet, Counter, DoorFront, DoorLining, Ledges }
import ./art/face { Face }
import ./art/grocery { Grocery }
import ./festivities { Confetti, Disco }
import ./game
import ./groceries { Item }
import ./hand
import ./layout
import ./replay
import ./spots { Spots }

data Standing { spot: Int, item: Item }

// Whatever was picked up last is drawn last, so that it travels in front of the rest.
live standing = replay.shown.all_spots()
  .filter_map(spot => replay.shown.at(spot).map(item => Standing { spot, item }))
  .sorted_by(each => (each.item.id == hand.latest_id, each.item.id))

live is_on_camera = game.phase == :reviewing and replay.showing == :party

// The groceries also celebrate when they've all been put back.
live are_awake = @is_on_camera or (game.stars >= 2 and replay.compared is not none)

live has_confetti = match game.phase {
  :studying | :closing => false
  :reviewing => replay.showing != :original
  else => true
}

pub view Scene() {
  frame = layout.scene(game.fridge)

  <div class="stage" style.--ratio={F64(frame.width) / F64(frame.height)}>
    <svg
      class={game.phase.name}
      viewBox="0 0 {frame.width} {frame.height}"
      style.--hinge="{layout.door(game.fridge).x}px"
      aria-hidden="true"
      key={game.ticket.code()}
    >
      <Cabinet fridge={game.fridge}/>
      <Counter fridge={game.fridge}/>
      if game.phase == :reviewing { <Plaque/> }
      if game.phase != :shut { <Contents/> }
      if game.phase is :closing | :shut | :opening { <DoorFront fridge={game.fridge}/> }
    </svg>
    if game.phase is not :closing | :shut | :opening { <Spots/> }
  </div>
}

view Contents() {
  <DoorLining fridge={game.fridge}/>
  if @is_on_camera { <Disco fridge={game.fridge}/> }
  <Ledges fridge={game.fridge}/>
  if @has_confetti { <Confetti fridge={game.fridge} seed={game.ticket.seed}/> }
  for each in @standing key each.item.id { <Piece spot={each.spot} item={each.item}/> }
}

// A label on the counter's edge, so that there's no doubt which fridge this is.
view Plaque() {
  frame = layout.scene(game.fridge)

  <g class="plaque" transform="translate({frame.middle()} {frame.bottom() - 18})">
    <rect x="-90" y="-16" width="180" height="32" rx="16"/>
    <text y="7">{replay.showing.label}</text>
  </g>
}

view Piece(spot: Int, item: Item) {
  area = layout.area_of(game.fridge, spot)
  pointer = if hand.held == spot { hand.pointer } else { none }
  (x, y) = match pointer {
    some(point) => (point.x, point.y + area.height / 3)
    none => (area.middle(), area.bottom() - 3)
  }

  <g class.swings={game.fridge.place_of(spot) is :rack(_, _)}>
    <g
      class="piece"
      data-spot={spot}
      class.dragged={pointer is not none}
      style.translate="{x}px {y}px"
    >
      <g
        class="pose"
        class.lifted={hand.held == spot}
        class.dancing={@are_awake}
        class.featured={replay.dance?.spots.has(spot) == true}
        style.--beat={item.id % 2}
      >
        <g class="facing" class.turned={item.is_turned}>
          <Grocery kind={item.kind}/>
          if @are_awake { <Face kind={item.kind}/> }
        </g>
      </g>
    </g>
  </g>
}
