// Writes a row of CSV for each tick. Velocities are in mm/s, waves in mm, and the soup lost so far
// in microliters.
//
// A tick only notes its figures. They're written a run at a time, for as long as neither robot's
// velocity changes, since one loop that did both would run out of registers.
import ./digits { Piece, fixed_units, put_number, put_piece, put_thousandths_field }
import ./motion { Velocity, fine }
import ./page { Page }
import ./trip { Robot, Trip }

pub const header = "trip,tick,raw_east,raw_north,raw_wave,raw_lost,"
  + "shaped_east,shaped_north,shaped_wave,shaped_lost\n"

// This is more than any row takes, with what's scribbled after it.
const max_row_size = 224

const max_run = 64

// One robot's columns in a run of rows.
type Columns {
  velocity: Velocity = Velocity {},
  velocity_text: Piece<48> = Piece(",0,0,"),
  crests_squared: [F64; max_run] = [0.0; max_run],
  lost: [Size; max_run] = [0; max_run],
}

inline fn Columns.note(edit self, row: Int, robot: Robot) {
  (@crests_squared[row], @lost[row]) = (robot.soup.crest_squared(), robot.soup.lost)
}

fn Columns.set_velocity(edit self, velocity: Velocity, edit scratch: Text) {
  if velocity == @velocity { return }
  scratch.clear()
  for part in [velocity.east, velocity.north] {
    // A Velocity's unit is a power of two, so a float holds it exactly.
    scratch.push(',')
    if part % fine == 0 {
      scratch.add_int(part / fine)
    } else {
      scratch.add_f64(F64(part) / F64(fine))
    }
  }

  scratch.push(',')
  (@velocity, @velocity_text) = (velocity, Piece(scratch))
}

// Returns the crests in thousandths of a mm.
inline fn Columns.waves(self, count: Size) -> [u32; max_run] {
  var waves = [u32(0); max_run], ties: u8 = 0
  for first in 0..count by 8 {
    var scaled = [0.0; 8], nearest = [0.0; 8]
    for k in 0..8 {
      scaled[k] = @crests_squared[first + k].sqrt() * 1000.0
      nearest[k] = scaled[k].round_half_even()
    }

    for k in 0..8 {
      ties |= if (scaled[k] - nearest[k]).abs() == 0.5 { u8(1) << k } else { 0 }
    }

    for k in 0..8 {
      waves[first + k] = u32(nearest[k].to_int_clamped(0, i32.max_value()))
    }
  }

  // The product's own rounding can only mislead if it lands on a tie.
  if ties != 0 {
    for row in 0..count {
      waves[row] = u32(fixed_units(@crests_squared[row].sqrt(), 3))
    }
  }

  waves
}

inline fn Columns.put(self, edit line: [u8], start: Size, row: Int, wave: u32) -> Size {
  after_velocity = put_piece(edit line, start, @velocity_text)
  after_wave = put_thousandths_field(edit line, after_velocity, wave)
  put_number(edit line, after_wave, @lost[row])
}

// Writes the rows of one trip.
pub type TickRows {
  raw: Columns = Columns {},
  shaped: Columns = Columns {},
  start: Piece<24>,
  written: Size = 0,
  noted: Int where 0 <= it <= max_run = 0,
  scratch: Text = "",
}

pub fn TickRows.new(trip_number: Int) -> TickRows { TickRows { start: Piece("{trip_number},") } }

// Call this after each tick, and `flush` after the last.
pub inline fn TickRows.watch(edit self, edit page: Page, trip: Trip) {
  if @noted == max_run
      or trip.raw.velocity != @raw.velocity
      or trip.shaped.velocity != @shaped.velocity {
    @flush(edit page)
    @raw.set_velocity(trip.raw.velocity, edit @scratch)
    @shaped.set_velocity(trip.shaped.velocity, edit @scratch)
  }

  @raw.note(@noted, trip.raw)
  @shaped.note(@noted, trip.shaped)
  @noted += 1
}

pub simd fn TickRows.flush(edit self, edit page: Page) {
  (raw_waves, shaped_waves) = (@raw.waves(@noted), @shaped.waves(@noted))
  page.write_into(@noted * max_row_size, (edit room) => {
    var size: Size = 0
    for row in 0..@noted {
      edit line = room[size..size + max_row_size]
      var at = put_piece(edit line, 0, @start)
      at = put_number(edit line, at, @written + row + 1)
      at = @raw.put(edit line, at, row, raw_waves[row])
      at = @shaped.put(edit line, at, row, shaped_waves[row])
      line[at] = '\n'
      size += at + 1
    }

    size
  })

  (@written, @noted) = (@written + @noted, 0)
}
