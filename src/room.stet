// The dining room. Lengths are in mm, from its southwest corner.
//
// A main aisle runs east from the kitchen, with three tables on each side of it, and a side aisle
// passes the west edge of each.
import ./motion { Position, millimeter }

pub const width = 7200
pub const depth = 4500
pub const main_aisle = 2250

// How near a robot's center may be steered to a wall or a table.
const clearance = 300

// How near it has to be to serve.
const reach = 450

// Nothing in the room is longer than it's wide.
pub type Length = Int where -width <= it <= width

pub data Point { east: Int, north: Int }
pub data Area { west: Length, south: Length, east: Length, north: Length }

pub const kitchen = Point { east: 450, north: main_aisle }

pub type Table = Int where 1 <= it <= 6

pub const tables: [Table; 6] = [1, 2, 3, 4, 5, 6]

// Tables 1 to 3 are north of the main aisle.
pub fn top_of(number: Table) -> Area {
  west = 1500 + (number - 1) % 3 * 2100
  south = if number <= 3 { 3000 } else { 600 }
  Area { west, south, east: west + 1050, north: south + 900 }
}

// The place in the side aisle from which a generated trip serves this table.
pub fn spot_for(number: Table) -> Point {
  top = top_of(number)
  Point { east: top.west - reach, north: (top.south + top.north) / 2 }
}

pub fn Point.position(self) -> Position {
  Position { east: @east * millimeter, north: @north * millimeter }
}

// Whether the position is in the area, once that's grown by `margin` on each side.
fn Area.holds(self, position: Position, margin: Length) -> Bool {
  (@west - margin) * millimeter <= position.east <= (@east + margin) * millimeter
    and (@south - margin) * millimeter <= position.north <= (@north + margin) * millimeter
}

// Whether the position is over `margin` from every table, and at least that from the walls.
pub fn is_clear(position: Position, margin: Length = clearance) -> Bool {
  floor = Area { west: 0, south: 0, east: width, north: depth }
  floor.holds(position, -margin)
    and not tables.any(number => top_of(number).holds(position, margin))
}

pub fn can_serve(number: Table, position: Position) -> Bool {
  top_of(number).holds(position, reach)
}
