// Some consecutive trips, with their moves in one list. It's the work that a core is given.
import ./long_move
import ./motion { Command, Move }
import ./tour { Route }

// One huge trip doesn't make the next batch set aside room for more moves than this.
const max_reserved = 1 << 17

pub type Batch {
  // How many trips came before these.
  pub readonly earlier: Size = 0,
  // The moves of the finished trips, and then those of the one that's being added.
  moves: List<Move> = [],
  // Where each finished trip's moves end.
  ends: List<Size> = [],
  // This is empty if the trips were typed.
  routes: List<Route> = [],
  // How long the moves of the finished trips take.
  pub readonly ticks: Int = 0,
}
  claim every end in @ends { end <= @moves.size }
  claim every trip in 1..@ends.size { @ends[trip - 1] <= @ends[trip] }

pub fn Batch.new() -> Batch { Batch {} }

pub inline fn Batch.trips(self) -> Size { @ends.size }

pub inline fn Batch.move_count(self) -> Size { @moves.size }

inline fn Batch.start_of(self, trip: Size) -> Size {
  if trip == 0 { 0 } else { @ends[trip - 1] }
}

pub inline fn Batch.moves_of(self, trip: Size) -> [Move] { @moves[@start_of(trip)..@ends[trip]] }

// The moves of the trip that's being added.
pub inline fn Batch.unfinished(self) -> [Move] { @moves[@start_of(@trips())..] }

pub inline fn Batch.all_moves(self) -> [Move] { @moves }

// Where a trip's moves begin and end in `all_moves`.
pub inline fn Batch.bounds_of(self, trip: Size) -> (Size, Size) { (@start_of(trip), @ends[trip]) }

pub inline fn Batch.route_of(self, trip: Size) -> Route? { @routes.get(trip) }

pub inline fn Batch.add_move(edit self, move: Move) { @moves.push(move) }

pub inline fn Batch.add_long_move(edit self, command: Command, ticks: Size) {
  long_move.push(edit @moves, command, ticks)
}

pub inline fn Batch.add_moves(edit self, moves: [Move]) { @moves.extend(moves) }

// Makes a trip of the moves since the last one, unless there are none.
pub fn Batch.end_trip(edit self, route: Route? = none) {
  start = @start_of(@trips())
  if start == @moves.size { return }
  @ticks += motion.ticks_in(@moves[start..])
  @ends.push(@moves.size)
  if route is some(known) { @routes.push(known) }
}

// The same finished trips, each with the moves that `rewrite` makes of its own. A trip that's left
// with no moves still counts. If each lasts as long as before, `keeps_time` saves adding them up.
pub fn Batch.rewritten(self, keeps_time: Bool, rewrite: fn([Move]) -> List<Move>) -> Batch {
  claim result.earlier == @earlier and result.trips() == @trips()
  claim every trip in 0..@trips() {
    result.moves_of(trip) == rewrite(@moves_of(trip)) and result.route_of(trip) == @route_of(trip)
  }

  var made = Batch { earlier: @earlier, routes: @routes }
  made.moves.reserve_exact(@moves.size)
  for trip in 0..@trips() {
    invariant made.ends.size == trip and made.start_of(trip) == made.moves.size

    made.moves.extend(rewrite(@moves_of(trip)))
    made.ends.push(made.moves.size)
  }

  made.ticks = if keeps_time { @ticks } else { motion.ticks_in(made.moves) }
  made
}

// Takes out the finished trips, if there are any.
pub fn Batch.take_trips(edit self) -> Batch? {
  finished = try @ends.last()
  var rest = Batch { earlier: @earlier + @trips() }

  // The next batch is likely to be as large, and growing by steps would leave freed memory behind.
  rest.moves.reserve_exact(min(finished + finished / 8, max_reserved))
  rest.moves.extend(@moves[finished..])
  @moves.truncate(finished)
  replace(edit self, rest)
}
