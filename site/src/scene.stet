// The picture: the fridge, the counter and everything that stands in or on them.
import ./appliance { Cabinet, Counter, DoorFront, DoorLining }
import ./art/grocery { Grocery }
import ./game
import ./groceries { Item }
import ./hand
import ./layout
import ./replay
import ./spots { Spots }

data Standing { spot: Int, item: Item }

// Whatever was picked up last is drawn last, so that it travels in front of the rest.
live standing = replay.shown.all_spots()
  .filter_map(spot => replay.shown.at(spot).map(item => Standing { spot, item }))
  .sorted_by(each => (each.item.id == hand.latest_id, each.item.id))

pub view Scene() {
  frame = layout.scene(game.fridge)

  <div class="stage" style.--ratio={F64(frame.width) / F64(frame.height)}>
    <svg
      class={game.phase.name}
      viewBox="0 0 {frame.width} {frame.height}"
      style.--hinge="{layout.door(game.fridge).x}px"
      aria-hidden="true"
      key={game.ticket.code()}
    >
      <Cabinet fridge={game.fridge}/>
      if game.phase != :shut { <DoorLining fridge={game.fridge}/> }
      <Counter fridge={game.fridge}/>
      if game.phase != :shut {
        for each in @standing key each.item.id { <Piece spot={each.spot} item={each.item}/> }
      }
      if game.phase is :closing | :shut | :opening { <DoorFront fridge={game.fridge}/> }
    </svg>
    if game.phase is not :closing | :shut | :opening { <Spots/> }
  </div>
}

view Piece(spot: Int, item: Item) {
  area = layout.area_of(game.fridge, spot)
  pointer = if hand.held == spot { hand.pointer } else { none }
  (x, y) = match pointer {
    some(point) => (point.x, point.y + area.height / 3)
    none => (area.middle(), area.bottom() - 3)
  }

  <g class.swings={game.fridge.place_of(spot) is :rack(_, _)}>
    <g class="piece" data-spot={spot} class.dragged={pointer is not none} style.translate="{x}px {y}px">
      <g class="pose" class.lifted={hand.held == spot}>
        <g class="facing" class.turned={item.is_turned}><Grocery kind={item.kind}/></g>
      </g>
    </g>
  </g>
}
