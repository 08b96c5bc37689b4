// Plays a trip's moves in each lane, as the changes of command in each stretch of time.
import masks
import ./batch { Batch }
import ./motion { Command, Move, Position, fine }
import ./soups { Lane, Narrow, Ticks, each_lane, lanes }

// A lane counts ticks in an i32, so a longer trip has to run by itself.
pub const max_ticks = 1 << 30
pub const never_due = i32.max_value()

// What can be told about a trip from its moves alone.
pub data Plan {
  // Its place in the batch.
  trip: Size,
  // How long the moves take, and when the raw robot last stops. That's 0 if it never sets off.
  ticks: Size,
  last_stop: Size,
  position: Position,
}

pub fn Plan.new(batch: Batch, trip: Size) -> Plan {
  var ticks: Size = 0, last_stop: Size = 0, east = 0, north = 0
  for move in batch.moves_of(trip) {
    ticks += move.ticks
    east += Int(move.ticks) * move.command.east
    north += Int(move.ticks) * move.command.north
    if (move.ticks > 0) & (move.command != motion.stop) { last_stop = ticks }
  }

  Plan { trip, ticks, last_stop, position: Position { east: east * fine, north: north * fine } }
}

// A change of one lane's command, in mm/s, at some tick of a stretch.
pub data Change { tick: u8, lane: u8 where it < lanes, east: F32, north: F32 }

// Where a lane has got to in the batch's moves.
type Cursor { next: Size = 0, end: Size = 0, command: Command = motion.stop }

// Returns the next move that takes any time.
inline fn Cursor.next_move(edit self, moves: [Move]) -> Move? {
  while @next < @end {
    move = moves[@next]
    @next += 1
    if move.ticks > 0 { return move }
  }

  none
}

pub type Joysticks {
  // When each lane's move ends.
  due: [i32; lanes] = [never_due; lanes],
  // How many changes each lane has had, less what `fade_stir` has taken away.
  pub readonly stir: Narrow = [0.0; lanes],
  cursors: [Cursor; lanes] = [Cursor {}; lanes],
}

pub fn Joysticks.new(batch: Batch, plans: [Plan]) -> Joysticks {
  var joysticks = Joysticks {}
  for lane, plan in plans {
    (next, end) = batch.bounds_of(plan.trip)
    (joysticks.cursors[lane], joysticks.due[lane]) = (Cursor { next, end }, 0)
  }

  joysticks
}

// Replaces `changes` with those of the stretch that begins at `now`.
pub inline fn Joysticks.read(
  edit self,
  batch: Batch,
  now: Size,
  ticks: Ticks,
  edit changes: List<Change>,
) {
  changes.clear()
  end = i32(now + ticks)

  // If the lanes take turns, the processor needn't guess how many moves each one has.
  var waiting = masks.bitmask_x32(k => @due[k] < end)
  while waiting != 0 {
    each_lane(replace(edit waiting, 0), lane => {
      changes.push(@change(lane, batch.all_moves(), now))
      waiting |= u32(@due[lane] < end) << lane
    })
  }
}

inline fn Joysticks.change(edit self, lane: Lane, moves: [Move], now: Size) -> Change {
  edit cursor = @cursors[lane]
  (tick, from) = (@due[lane], cursor.command)
  if cursor.next_move(moves) is some(move) {
    (cursor.command, @due[lane]) = (move.command, i32(Int(tick) + move.ticks))
  } else {
    (cursor.command, @due[lane]) = (motion.stop, never_due)
  }

  @stir[lane] += 1.0
  Change {
    tick: u8(tick - now),
    lane: u8(lane),
    east: F32(cursor.command.east - from.east),
    north: F32(cursor.command.north - from.north),
  }
}

pub inline fn Joysticks.fade_stir(edit self, kept: F32) {
  for k in 0..lanes { @stir[k] *= kept }
}
