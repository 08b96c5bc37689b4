// Plays a trip's moves in each lane, as the changes of command in each stretch of time.
import masks
import ./batch { Batch }
import ./motion { Command, Move, Position, fine }
import ./soups { Change, Changes, Lane, Narrow, Ticks, each_lane, lanes }

// A lane counts ticks in an i32, so a longer trip has to run by itself.
pub const max_ticks = 1 << 30
pub const never_due = i32.max_value()

// What can be told about a trip from its moves alone.
pub data Plan {
  // Its place in the batch.
  trip: Size,
  // How long the moves take, and when the raw robot last stops. That's 0 if it never sets off.
  ticks: Size,
  last_stop: Size,
  position: Position,
}

pub simd fn Plan.new(batch: Batch, trip: Size) -> Plan {
  moves = batch.moves_of(trip)
  var ticks: Size = 0, east = 0, north = 0
  for part in moves.chunks(4096) {
    // These can't overflow in so few moves.
    var part_ticks = 0, part_east = 0, part_north = 0
    for move in part.first_items(4096) {
      part_ticks += move.ticks
      part_east += Int(move.ticks) * move.command.east
      part_north += Int(move.ticks) * move.command.north
    }

    (ticks, east, north) = (ticks + part_ticks, east + part_east, north + part_north)
  }

  var last_stop = ticks
  for move in reverse moves {
    if move.ticks > 0 and move.command != motion.stop { break }
    last_stop -= move.ticks
  }

  Plan { trip, ticks, last_stop, position: Position { east: east * fine, north: north * fine } }
}

// Where a lane has got to in the batch's moves.
type Cursor { next: Size = 0, end: Size = 0, command: Command = motion.stop }

// Returns the next move that takes any time.
inline fn Cursor.next_move(edit self, moves: [Move]) -> Move? {
  while @next < @end {
    moves.prefetch(@next + 8)
    move = moves[@next]
    @next += 1
    if move.ticks > 0 { return move }
  }

  none
}

pub type Joysticks {
  // When each lane's move ends.
  due: [i32; lanes] = [never_due; lanes],
  // How many changes each lane has had, less what `fade_stir` has taken away.
  pub readonly stir: Narrow = [0.0; lanes],
  cursors: [Cursor; lanes] = [Cursor {}; lanes],
}

pub fn Joysticks.new(batch: Batch, plans: [Plan]) -> Joysticks {
  var joysticks = Joysticks {}
  for lane, plan in plans {
    (next, end) = batch.bounds_of(plan.trip)
    (joysticks.cursors[lane], joysticks.due[lane]) = (Cursor { next, end }, 0)
  }

  joysticks
}

// Replaces `changes` with those of the stretch that begins at `now`.
pub simd fn Joysticks.read(
  edit self,
  moves: [Move],
  now: Size,
  ticks: Ticks,
  edit changes: Changes,
) {
  changes.clear()
  end = i32(now + ticks)

  // If the lanes take turns, the processor needn't guess how many moves each one has.
  loop {
    waiting = masks.bitmask_x32(k => @due[k] < end)
    if waiting == 0 { return }
    for k in 0..lanes {
      @stir[k] += if @due[k] < end { 1.0 } else { 0.0 }
    }

    each_lane(waiting, lane => changes.push(@change(lane, moves, now)))
  }
}

inline fn Joysticks.change(edit self, lane: Lane, moves: [Move], now: Size) -> Change {
  edit cursor = @cursors[lane]
  (tick, from) = (@due[lane], cursor.command)
  var to = motion.stop, until = never_due
  if cursor.next_move(moves) is some(move) {
    (to, until) = (move.command, i32(Int(tick) + move.ticks))
  }

  (cursor.command, @due[lane]) = (to, until)
  Change(tick - now, lane, F64(to.east - from.east), F64(to.north - from.north))
}

pub inline fn Joysticks.fade_stir(edit self, kept: F32) {
  for k in 0..lanes { @stir[k] *= kept }
}
