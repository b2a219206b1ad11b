// The slow circling of the air, which rises where it's warm and sinks where it's cool.
import json { Json }
import shading { Vec2, vec2 }
import ./grid { Cell, cell_count, columns }
import ./ground { Ground }

// In each step, this much of a cell's air is traded with each neighbor even when there's no wind.
pub const mixing: F32 = 0.1

// In cells a step. Any faster, and a cell could be asked for more air than it has.
const top_speed: F32 = 0.3
const buoyancy: F32 = 0.1

// `stream` has a height for the top left corner of each cell, and the air flows along its contours.
// It's zero wherever there's glass or ground, so the air goes round and never piles up.
pub type Wind { stream: List<F32> where it.size == cell_count + columns + 1 }

pub Wind is Json

// The stream is zero at the glass, and its slope is limited.
pub fn Wind.is_sound(self) -> Bool { @stream.all(height => height.abs() <= top_speed * columns) }

pub fn Wind.new() -> Wind {
  Wind { stream: List.filled(cell_count + columns + 1, F32(0)) }
}

pub fn Wind.step(edit self, ground: Ground, degrees: [F32]) {
  for cell in columns + 1..cell_count - columns {
    above = cell - columns
    is_open = ground.fills[cell] == :air
      and ground.fills[cell - 1] == :air
      and ground.fills[above] == :air
      and ground.fills[above - 1] == :air
    if not is_open {
      @stream[cell] = 0
      continue
    }

    around = [@stream[cell - 1], @stream[cell + 1], @stream[above], @stream[cell + columns]]
    warmer_on_left = (degrees[cell - 1] + degrees[above - 1] - degrees[cell] - degrees[above]) / 2
    @stream[cell] = within_top_speed(around.sum() * 0.249 + warmer_on_left * buoyancy, around)
  }
}

// The slope of the stream is what's limited. Cutting the speed at one edge of a cell would let more
// air in than out.
fn within_top_speed(height: F32, around: [F32; 4]) -> F32 {
  least = max(max(around[0], around[1]), max(around[2], around[3])) - top_speed
  most = min(min(around[0], around[1]), min(around[2], around[3])) + top_speed

  // Beside ground that has just landed, no height suits every neighbor, so it sinks toward zero.
  if least <= most { height.clamp(least, most) } else { F32(0).clamp(most, least) }
}

// The wind across a cell's right edge. The limit only matters just after the ground has changed.
pub fn Wind.rightward(self, cell: Cell) -> F32 {
  (@stream[cell + columns + 1] - @stream[cell + 1]).clamp(-top_speed, top_speed)
}

// The wind across a cell's bottom edge.
pub fn Wind.downward(self, cell: Cell) -> F32 {
  (@stream[cell + columns] - @stream[cell + columns + 1]).clamp(-top_speed, top_speed)
}

pub fn Wind.at(self, cell: Cell) -> Vec2 { vec2(@rightward(cell), @downward(cell)) }
