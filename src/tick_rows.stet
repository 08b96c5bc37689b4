// Writes a row of CSV for each tick. Velocities are in mm/s, waves in mm, and the soup lost so far
// in microliters.
import ./motion { Velocity, fine }
import ./page { Page, Piece, fixed_units }
import ./trip { Robot, Trip }

pub const header = "trip,tick,raw_east,raw_north,raw_wave,raw_lost,"
  + "shaped_east,shaped_north,shaped_wave,shaped_lost\n"

// This is more than any row takes, with what's scribbled after it.
const max_row_size = 256

// One robot's columns. Its velocity seldom changes, so that text is kept from row to row.
type Columns { velocity: Velocity = Velocity {}, text: Piece<48> = Piece(",0,0,") }

inline fn Columns.write(edit self, edit page: Page, robot: Robot) {
  if robot.velocity != @velocity { self = columns_for(robot.velocity) }
  page.put_piece(@text)
  page.put_decimal(fixed_units(robot.soup.crest(), 3), 3)
  page.put_byte(',')
  page.put_number(robot.soup.lost)
}

// A Velocity's unit is a power of two, so these floats hold it exactly.
fn columns_for(velocity: Velocity) -> Columns {
  (east, north) = (F64(velocity.east) / F64(fine), F64(velocity.north) / F64(fine))
  Columns { velocity, text: Piece(",{east},{north},") }
}

// Writes the rows of one trip.
pub type TickRows { start: Piece<32>, raw: Columns = Columns {}, shaped: Columns = Columns {} }

pub fn TickRows.new(trip_number: Int) -> TickRows { TickRows { start: Piece("{trip_number},") } }

// Call this after each tick.
pub inline fn TickRows.write(edit self, edit page: Page, trip: Trip) {
  page.make_room(max_row_size)
  page.put_piece(@start)
  page.put_number(trip.ticks)
  @raw.write(edit page, trip.raw)
  @shaped.write(edit page, trip.shaped)
  page.put_byte('\n')
}
