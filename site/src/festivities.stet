// The party's lights, and the mess that it leaves.
import random
import ./fridges { Fridge }
import ./layout

const colors: List<Literal> = ["#ff5e9c", "#ffc530", "#3db4ff", "#9b6bff", "#35c27a"]

data Fleck { x: Int, y: Int, angle: Int }

// It falls on every spot alike, so it gives no clue to what has moved.
fn scatter(fridge: Fridge, seed: u32) -> List<Fleck> {
  var rng = random.new(seed), flecks = List<Fleck>()
  for spot in 0..fridge.shelves * fridge.per_shelf {
    area = layout.area_of(fridge, spot)
    for _ in 0..4 {
      x = area.x + rng.below(area.width)
      flecks.push(Fleck { x, y: area.bottom() + rng.between(-6, 4), angle: rng.below(180) })
    }
  }

  flecks
}

pub view Confetti(fridge: Fridge, seed: u32) {
  <g class="confetti">
    for i, fleck in scatter(fridge, seed) key i {
      <rect
        x="-4"
        y="-2"
        width="8"
        height="4"
        fill={colors[i % colors.size]}
        transform="translate({fleck.x} {fleck.y}) rotate({fleck.angle})"
      />
    }
  </g>
}

pub view Disco(fridge: Fridge) {
  rooms = [layout.cabinet(fridge).inset(24), layout.door(fridge).inset(24)]

  <clipPath id="dance-floor">
    for i, room in rooms key i {
      <rect x={room.x} y={room.y} width={room.width} height={room.height} rx="12"/>
    }
  </clipPath>
  <g class="disco" clip-path="url(#dance-floor)">
    <rect width="1000" height="1000" fill="#2b1663" opacity="0.88"/>
    <g transform="translate({rooms[0].middle()} {rooms[0].y + 10})">
      <g class="beams">
        for i in 0..10 {
          <path d="M0 0L-110 900H110Z" fill={colors[i % colors.size]} transform="rotate({36 * i})"/>
        }
      </g>
      <circle r="22" fill="#dfe6f5"/>
      <path class="facets" d="M-22 0H22M-19 11H19M0-22V22M-4-22Q-22 0-4 22M4-22Q22 0 4 22"/>
    </g>
  </g>
}
