// Where each spot is in the picture, in the units of its viewBox.
import ./fridges { Fridge }
import ./kitchen { counter_size }

// Every grocery is drawn inside a box of this size, standing on the middle of its bottom edge.
pub const spot_width = 96
pub const spot_height = 108

const column_width = 100
const row_height = 124
const counter_pitch = 124

pub data Area { x: Int, y: Int, width: Int, height: Int }

pub fn Area.right(self) -> Int { @x + @width }
pub fn Area.bottom(self) -> Int { @y + @height }
pub fn Area.middle(self) -> Int { @x + @width / 2 }

pub fn Area.holds(self, x: Int, y: Int) -> Bool { @x <= x < @right() and @y <= y < @bottom() }

pub fn Area.inset(self, by: Int) -> Area {
  Area { x: @x + by, y: @y + by, width: @width - 2 * by, height: @height - 2 * by }
}

pub fn cabinet(fridge: Fridge) -> Area {
  width = fridge.per_shelf * column_width + 64
  Area { x: 20, y: 20, width, height: fridge.shelves * row_height + 60 }
}

// The door as it looks when it's open, hinged on the cabinet's right.
pub fn door(fridge: Fridge) -> Area {
  beside = cabinet(fridge)
  Area { ..beside, x: beside.right(), width: fridge.per_rack * column_width + 64 }
}

pub fn scene(fridge: Fridge) -> Area {
  Area { x: 0, y: 0, width: door(fridge).right() + 20, height: cabinet(fridge).bottom() + 176 }
}

pub fn area_of(fridge: Fridge, spot: Int) -> Area {
  (x, y) = match fridge.place_of(spot) {
    :shelf(row, column) => cell_in(cabinet(fridge), row, column)
    :rack(row, column) => cell_in(door(fridge), row + fridge.shelves - fridge.racks, column)
    :counter(column) => {
      left = (scene(fridge).width - spot_width) / 2 + (column - 1) * counter_pitch
      (left, cabinet(fridge).bottom() + 12)
    }
  }

  Area { x, y, width: spot_width, height: spot_height }
}

fn cell_in(frame: Area, row: Int, column: Int) -> (Int, Int) {
  (frame.x + 34 + column * column_width, frame.y + 36 + row * row_height)
}

pub proof fn spots_never_overlap(fridge: Fridge, a: Int, b: Int) {
  require 0 <= a < b < fridge.size() + counter_size

  spec one = area_of(fridge, a)
  spec other = area_of(fridge, b)
  claim one.x + one.width <= other.x
    or other.x + other.width <= one.x
    or one.y + one.height <= other.y
    or other.y + other.height <= one.y
}

pub proof fn spots_are_in_view(fridge: Fridge, spot: Int) {
  require 0 <= spot < fridge.size() + counter_size

  spec area = area_of(fridge, spot)
  claim area.x >= 0 and area.x + area.width <= scene(fridge).width
  claim area.y >= 0 and area.y + area.height <= scene(fridge).height
}
