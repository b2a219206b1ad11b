// What's in the room, from back to front.
import shading { random }
import ../rules/room { Perch, floor_y, lamp_at, stove_at }
import ./props { Prop, block }

const oak = 0x8a5c36
const walnut = 0x5e3b26
const iron = 0x33343a
const brass = 0xb98d3e
const clay = 0xa85a3a
const cream = 0xcfc4a6
const bindings: [u32; _] = [0x8c3b32, 0x35566e, 0xb08a45, 0x4a6b4a, 0x6b4466, 0xb5a888]

pub const all: List<Prop> = sill() + desk() + lamp() + shelf() + chest() + stove() + cat()

fn top_of(perch: Perch, color: u32) -> Prop {
  block(middle(perch), perch.top + 5, perch.right - perch.left, 5, color, finish: :wood)
}

fn middle(perch: Perch) -> F32 { (perch.left + perch.right) / 2 }

fn bracket(x: F32, under: Perch) -> Prop { block(x, under.top + 18, 4, 14, walnut, taper: -0.4) }

fn sill() -> List<Prop> {
  [
    block(82, 28, 146, 2, brass),
    bracket(30, :sill),
    bracket(112, :sill),
    bracket(198, :sill),
    top_of(:sill, oak),
    block(104, floor_y + 4, 3, 24, 0x7d9496, lean: 0.8),
    block(70, floor_y - 1, 10, 14, 0x55696b, rounding: 5),
    block(84, floor_y + 6, 24, 26, 0x7d9496, rounding: 2, taper: 0.08),
    block(44, floor_y + 5, 17, 16, clay, taper: -0.18),
    block(44, floor_y - 9, 23, 5, clay),
  ]
}

fn desk() -> List<Prop> {
  (x, top) = (middle(:desk), Perch.desk.top)
  [
    block(x, floor_y + 24, 190, 18, 0x7c3430, rounding: 6, taper: 0.1),
    block(x, floor_y + 20, 160, 10, 0xa8703f, rounding: 4, taper: 0.06),
    block(x - 38, floor_y + 4, 4, floor_y - top, walnut, taper: -0.3),
    block(x + 38, floor_y + 4, 4, floor_y - top, walnut, taper: -0.3),
    block(x, top + 17, 82, 13, walnut, finish: :wood),
    block(x, top + 12.5, 3, 3, brass, rounding: 1.5),
    top_of(:desk, oak),
    // A picture of the moon over a hill.
    block(200, 88, 32, 40, brass),
    block(200, 86, 28, 36, cream),
    block(200, 82, 20, 28, 0x35566e),
    block(204, 64, 6, 6, cream, rounding: 3),
    block(200, 82, 13, 11, 0x4a6b4a, taper: 0.55),
  ]
}

fn lamp() -> List<Prop> {
  (x, y) = (lamp_at.x, lamp_at.y)
  [
    block(x, y - 14, 0.8, 700, iron, rounding: 0),
    block(x, y + 4, 9, 9, cream, finish: :bulb, rounding: 4.5),
    block(x, y - 12, 5, 7, brass),
    block(x, y, 22, 14, brass, rounding: 1.5, taper: 0.55),
  ]
}

fn shelf() -> List<Prop> {
  var props: List<Prop> = [bracket(354, :shelf), bracket(424, :shelf), top_of(:shelf, walnut)]

  // The books have a shelf of their own, below the jar's.
  var x: F32 = 360
  for k in 0..11 {
    (width, height) = (3.5 + random(k) * 3, 17 + random(k + 40) * 9)
    props.push(block(x + width / 2, 134, width, height, bindings[k * 5 % bindings.size]))
    props.push(block(x + width / 2, 139 - height, width - 1.5, 1.2, brass))
    x += width + 0.3
  }

  props + [block(middle(:shelf), 138, 86, 4, walnut, finish: :wood)]
}

fn chest() -> List<Prop> {
  (x, height) = (middle(:chest), floor_y - Perch.chest.top)
  [
    block(x, floor_y + 4, 82, height, walnut, finish: :wood),
    block(x - 28, floor_y + 4, 4, height, iron),
    block(x + 28, floor_y + 4, 4, height, iron),
    top_of(:chest, oak),
    block(x, Perch.chest.top + 12, 6, 9, brass, rounding: 2),
  ]
}

fn stove() -> List<Prop> {
  (x, y) = (stove_at.x, stove_at.y)
  [
    block(x, floor_y + 9, 76, 7, 0x6f6259),
    block(x + 8, y - 20, 11, 800, iron),
    block(x + 8, y - 80, 13, 3, iron),
    block(x - 19, floor_y + 3, 4, 18, iron, lean: 0.15),
    block(x + 19, floor_y + 3, 4, 18, iron, lean: -0.15),
    block(x, y + 30, 50, 58, iron, rounding: 6),
    block(x, y - 25, 57, 4, iron),
    block(x, y + 18, 38, 36, 0x1d1d20, rounding: 7),
    block(x, y + 14, 30, 28, cream, finish: :fire, rounding: 5),
    // A kettle.
    block(x - 22, y - 32, 2, 10, clay, lean: -0.7),
    block(x - 13, y - 40, 4, 4, iron, rounding: 2),
    block(x - 13, y - 29, 16, 12, clay, rounding: 4, taper: 0.15),
  ]
}

// She sleeps on the rug, as near the stove as she can.
fn cat() -> List<Prop> {
  (x, y, ginger) = (F32(335), floor_y + 15, u32(0xc98545))
  [
    block(x, y, 32, 16, ginger, finish: :wood, rounding: 8),
    block(x + 10.5, y - 10, 3, 6, ginger, lean: -0.2, taper: 0.9),
    block(x + 18, y - 9.5, 3, 6, ginger, lean: 0.4, taper: 0.9),
    block(x + 14, y, 14, 12, ginger, rounding: 6),
    block(x + 11.5, y - 5.5, 2.6, 0.7, walnut, rounding: 0.3),
    block(x + 17, y - 5.3, 2.6, 0.7, walnut, rounding: 0.3),
    block(x - 3, y + 1.5, 26, 4.5, 0xd9a570, rounding: 2.2),
  ]
}
