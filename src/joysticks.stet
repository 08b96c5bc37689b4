// Plays a trip's moves in each lane, as the changes of command in each stretch of time.
part joysticks_spec

import masks
import ./batch { Batch }
import ./course { command_at, duration, nudge }
import ./motion { Command, Move, Position, fine }
import ./soups { Change, Changes, Lane, Narrow, Ticks, amounts, come_to, lanes, slot_of }

// A lane counts ticks in an i32, so a longer trip has to run by itself.
pub const max_ticks = 1 << 30
pub const never_due = i32.max_value()

// What can be told about a trip from its moves alone.
pub data Plan {
  // Its place in the batch.
  trip: Size,
  // How long the moves take, and when the raw robot last stops. That's 0 if it never sets off.
  ticks: Size,
  last_stop: Size,
  position: Position,
}

pub simd fn Plan.new(batch: Batch, trip: Size) -> Plan {
  claim result.trip == trip and result.fits(batch)

  moves = batch.moves_of(trip)
  var ticks: Size = 0, east = 0, north = 0
  spec var done = 0
  for part in moves.chunks(4096) {
    invariant 0 <= done <= moves.size
      and _rest.remaining() == moves[done..].chunks(4096).remaining()
    invariant ticks == duration(moves[..done])
    invariant fine * east == course.destination(moves[..done], :east)
    invariant fine * north == course.destination(moves[..done], :north)

    // These can't overflow in so few moves.
    var part_ticks = 0, part_east = 0, part_north = 0
    for index, move in part.first_items(4096) {
      invariant part_ticks == duration(moves[..done + index]) - ticks
      invariant fine * (east + part_east) == course.destination(moves[..done + index], :east)
      invariant fine * (north + part_north) == course.destination(moves[..done + index], :north)

      part_ticks += move.ticks
      part_east += Int(move.ticks) * move.command.east
      part_north += Int(move.ticks) * move.command.north
    }

    (ticks, east, north) = (ticks + part_ticks, east + part_east, north + part_north)
    spec done += part.size
  }

  var last_stop = ticks
  spec var count = moves.size
  for index, move in reverse moves {
    invariant count == index and last_stop == duration(moves[..count])

    if move.ticks > 0 and move.command != motion.stop { break }
    last_stop -= move.ticks
    spec count -= 1
  }

  proof course.raw_stops_after(moves, count)

  Plan { trip, ticks, last_stop, position: Position { east: east * fine, north: north * fine } }
}

// Where a lane has got to in the batch's moves.
type Cursor { next: Size = 0, end: Size = 0, command: Command = motion.stop }

// Returns the next move that takes any time.
inline fn Cursor.next_move(edit self, moves: [Move]) -> Move? {
  proved require @next <= @end <= moves.size
  claim @next <= @end and @end == old @end
  claim if result is some(move) {
    move.ticks > 0 and is_same_course([move] + moves[@next..@end], moves[old @next..@end])
  } else {
    is_same_course([], moves[old @next..@end]) and @next == @end
  }

  while @next < @end {
    moves.prefetch(@next + 8)
    move = moves[@next]
    @next += 1
    if move.ticks > 0 { return move }
  }

  none
}

pub type Joysticks {
  // When each lane's move ends.
  due: [i32; lanes] = [never_due; lanes],
  // How many changes each lane has had, less what `fade_stir` has taken away.
  pub readonly stir: Narrow = [0.0; lanes],
  cursors: [Cursor; lanes] = [Cursor {}; lanes],
}

pub fn Joysticks.new(batch: Batch, plans: [Plan]) -> Joysticks {
  proved require every plan in plans { plan.trip < batch.trips() }
  claim result.are_at(batch, plans, 0)

  var joysticks = Joysticks {}
  for lane, plan in plans {
    (next, end) = batch.bounds_of(plan.trip)
    (joysticks.cursors[lane], joysticks.due[lane]) = (Cursor { next, end }, 0)
  }

  joysticks
}

// Replaces `changes` with those of the stretch that begins at `now`.
pub simd fn Joysticks.read(
  edit self,
  batch: Batch,
  plans: ProofOnly<List<Plan>>,
  now: Size,
  ticks: Ticks,
  edit changes: Changes,
) {
  proved require @are_at(batch, plans, now)
  claim @are_at(batch, plans, now + ticks)
  claim are_the_changes(changes.all(), batch, plans, now, ticks)

  changes.clear()
  (moves, end) = (batch.all_moves(), i32(now + ticks))

  // If the lanes take turns, the processor needn't guess how many moves each one has.
  loop {
    invariant every k in 0..lanes {
      @has_read(batch, moves_in(batch, plans, k), k, now, ticks, changes.all())
    }

    var waiting = masks.bitmask_x32(k => @due[k] < end)
    if waiting == 0 { return }
    for k in 0..lanes {
      @stir[k] += if @due[k] < end { 1.0 } else { 0.0 }
    }

    while waiting != 0 {
      invariant every k in 0..lanes {
        if has_bit32(waiting, k) { @due[k] < end }
      }

      lane = waiting.trailing_zeros()
      spec earlier = self
      spec listed = changes.all()
      change = @change(lane, moves, now)
      changes.push(change)
      prove every k in 0..lanes {
        @has_read(batch, moves_in(batch, plans, k), k, now, ticks, changes.all())
      } by {
        reads_on(
          earlier,
          self,
          batch,
          moves_in(batch, plans, k),
          k,
          now,
          ticks,
          listed,
          lane,
          change,
        )
      }

      waiting &= waiting - 1
    }
  }
}

inline fn Joysticks.change(edit self, lane: Lane, moves: [Move], now: Size) -> Change {
  proved require @cursors[lane].next <= @cursors[lane].end <= moves.size and @due[lane] >= 0
  claim @has_changed(old self, lane, moves, now, result)

  edit cursor = @cursors[lane]
  (tick, from) = (@due[lane], cursor.command)
  var to = motion.stop, until = never_due
  if cursor.next_move(moves) is some(move) {
    (to, until) = (move.command, i32(Int(tick) + move.ticks))
  }

  (cursor.command, @due[lane]) = (to, until)
  Change(tick - now, lane, F64(to.east - from.east), F64(to.north - from.north))
}

pub inline fn Joysticks.fade_stir(edit self, kept: F32) {
  claim identical(self, Joysticks { ..old self, stir: @stir })

  for k in 0..lanes { @stir[k] *= kept }
}
