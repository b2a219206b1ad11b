// Glowing lines that help the hand: the vessel that's being drawn, and the places to put a jar
// down.
import shading { Quad, Rgba, Vec2, rgb, smoothstep, vec2 }
import ../rules/room { Perch }
import ../world { World }
import ./figures { line_distance }

const molten = rgb(3.5, 1.2, 0.25)

// Its places are in the room.
pub data Guide { from: Vec2, to: Vec2, radius: F32, strength: F32 = 1 }

pub fn in_world(world: World) -> List<Guide> {
  var found = List<Guide>()
  sketch = world.sketch.map(point => world.carriage().stance().to_room(point))
  for k in 1..sketch.size {
    found.push(Guide { from: sketch[k - 1], to: sketch[k], radius: 0.7 })
  }

  if not world.carriage().is_held() { return found }
  for perch in Perch.all {
    strength: F32 = if perch == world.carriage().landing().perch { 0.8 } else { 0.12 }
    found.push(Guide {
      from: vec2(perch.left, perch.top),
      to: vec2(perch.right, perch.top),
      radius: 2.5,
      strength,
    })
  }

  found
}

pub fn Guide.quad(self) -> Quad { Quad.stroke(@from, @to, @radius) }

pub fn Guide.color_at(self, at: Vec2) -> Rgba {
  molten.opaque() * (smoothstep(@radius, 0, line_distance(at, @from, @to)).powi(2) * @strength)
}
