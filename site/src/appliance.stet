// The fridge itself and the counter, without the groceries.
import ./fridges { Fridge }
import ./kitchen
import ./layout { Area }

view Block(area: Area, radius: Int, ...rect) {
  <rect x={area.x} y={area.y} width={area.width} height={area.height} rx={radius} .../>
}

// A shelf or a rack that runs across the frame, under the given spot.
fn ledge(frame: Area, spot: Area, height: Int) -> Area {
  Area { x: frame.x + 24, y: spot.bottom() - 6, width: frame.width - 48, height }
}

pub view Cabinet(fridge: Fridge) {
  frame = layout.cabinet(fridge)
  inside = frame.inset(24)
  drawer = Area { ..frame, y: frame.bottom() + 6, height: 120 }

  <defs>
    <radialGradient id="lamp" cx="0.5" cy="0" r="1.1">
      <stop offset="0" stop-color="#fffdf0"/>
      <stop offset="0.55" stop-color="#eaf6f2"/>
      <stop offset="1" stop-color="#c9e4e4"/>
    </radialGradient>
  </defs>
  <Block class="enamel" area={drawer} radius={16}/>
  <Block
    class="chrome"
    area={Area { x: frame.x + 40, y: drawer.y + 16, width: frame.width - 80, height: 12 }}
    radius={6}
  />
  <Block class="enamel glowing" area={frame} radius={30}/>
  <Block class="seal" area={frame.inset(12)} radius={22}/>
  <Block area={inside} radius={12} fill="url(#lamp)"/>
  <path class="bulb" d="M{frame.middle() - 30} {inside.y}q0 9 12 9h36q12 0 12-9z"/>
}

pub view DoorLining(fridge: Fridge) {
  frame = layout.door(fridge)

  <g class="swings">
    <Block class="enamel" area={frame} radius={30}/>
    <Block class="seal" area={frame.inset(12)} radius={22}/>
    <Block class="lining" area={frame.inset(24)} radius={12}/>
    if fridge.racks < fridge.shelves {
      hatch = Area { x: frame.x + 38, y: frame.y + 54, width: frame.width - 76, height: 78 }
      <Block class="glass" area={hatch} radius={14}/>
      <text class="stamp" x={hatch.middle()} y={hatch.y + 46}>"Frostmaster"</text>
    }
  </g>
  for y in [frame.y + 50, frame.bottom() - 90] {
    <Block class="chrome" area={Area { x: frame.x - 6, y, width: 12, height: 40 }} radius={5}/>
  }
}

pub view Ledges(fridge: Fridge) {
  for row in 0..fridge.shelves {
    first = layout.area_of(fridge, row * fridge.per_shelf)
    <Block class="glass" area={ledge(layout.cabinet(fridge), first, 14)} radius={3}/>
  }
  <g class="swings">
    for rack in 0..fridge.racks {
      first = layout.area_of(fridge, fridge.shelves * fridge.per_shelf + rack * fridge.per_rack)
      <Block class="rack" area={ledge(layout.door(fridge), first, 18)} radius={6}/>
    }
  </g>
}

pub view DoorFront(fridge: Fridge) {
  frame = layout.cabinet(fridge)

  <g class="door-front">
    <Block class="leak" area={frame.inset(-2)} radius={30}/>
    <Block class="enamel" area={frame} radius={30}/>
    <path class="gleam" d="M{frame.right() - 26} {frame.y + 120}v-64q0-30-30-30h-40"/>
    <Block
      class="chrome"
      area={Area { x: frame.x + 22, y: frame.bottom() - 200, width: 16, height: 160 }}
      radius={8}
    />
    <g transform="translate({frame.middle()} {frame.y + 110})">
      <Magnets word="NOTHING" y={0}/>
      <Magnets word="TO SEE" y={56}/>
      <Magnets word="HERE" y={112}/>
      <g class="memo" transform="translate(40 160) rotate(5)">
        <rect x="-62" width="124" height="96" rx="3"/>
        <circle r="9"/>
        <text y="42">"Just chilling."</text>
        <text y="70">"— the milk"</text>
      </g>
    </g>
  </g>
}

view Magnets(word: Str, y: Int) {
  for i, letter in word.bytes key i {
    <g transform="translate({38 * i - 19 * (word.size - 1)} {y})">
      <text class="magnet color-{(i + y) % 5}">"{Char(letter)}"</text>
    </g>
  }
}

// It runs far past the picture's edges, so that it crosses the whole window.
pub view Counter(fridge: Fridge) {
  top = layout.area_of(fridge, fridge.size()).bottom() - 34

  <g transform="translate(-4000 {top})">
    <rect class="cupboards" y="70" width="9000" height="4000"/>
    <rect class="worktop" width="9000" height="62"/>
    <rect class="worktop-edge" y="62" width="9000" height="22"/>
    <rect class="worktop-shadow" y="84" width="9000" height="12"/>
  </g>
  for spot in fridge.size()..fridge.size() + kitchen.counter_size {
    area = layout.area_of(fridge, spot)
    <ellipse class="coaster" cx={area.middle()} cy={area.bottom() - 5} rx="52" ry="14"/>
  }
}
