// Charts each lane's waves, as a `chart.Strip` does for one bowl.
import masks
import ./chart { Bars, Scale, max_bars }
import ./soups { Lane, Narrow, Physics, Stretch, Ticks, each_lane, lanes, max_stretch }

const never_ends = i32.max_value()

// Where each lane's bars end. The lanes' trips differ in length, so their bars do too.
pub type Ruler {
  // The last tick of the bar that's being made, counting from 0.
  last_ticks: [i32; lanes] = [never_ends; lanes],
  ticks_per_bar: [i32; lanes] = [0; lanes],
  bars_made: [i32; lanes] = [0; lanes],
  bar_counts: [i32; lanes] = [0; lanes],
}

pub fn Ruler.new() -> Ruler { Ruler {} }

pub inline fn Ruler.begin(edit self, lane: Lane, scale: Scale) {
  (@ticks_per_bar[lane], @bar_counts[lane]) = (i32(scale.ticks_per_bar), i32(scale.bar_count))
  @last_ticks[lane] = i32(scale.ticks_per_bar - 1)
}

pub inline fn Ruler.is_done(self) -> Bool {
  masks.bitmask_x32(k => @last_ticks[k] != never_ends) == 0
}

// Moves past the stretch that begins at `now`. For each bar that ends in it, this calls `visit`
// with the lane, the bar's number and its last tick within the stretch.
pub simd fn Ruler.each_ended_bar(edit self, now: Size, ticks: Ticks, visit: fn(Lane, Int, Int)) {
  end = i32(now + ticks)
  loop {
    ended = masks.bitmask_x32(k => @last_ticks[k] < end)
    if ended == 0 { return }
    each_lane(ended, lane => visit(lane, @bars_made[lane], @last_ticks[lane] - now))
    for k in 0..lanes {
      has_ended = @last_ticks[k] < end
      @bars_made[k] += if has_ended { 1 } else { 0 }
      next = @last_ticks[k] + (if has_ended { @ticks_per_bar[k] } else { 0 })
      @last_ticks[k] = if @bars_made[k] == @bar_counts[k] { never_ends } else { next }
    }
  }
}

// A row of bars, rounded up to whole vectors.
const row_size = 80

// The F32s' roundings can move a bar's height by this many eighths.
const rounding_error = 2e-6

// A peak is the square of a bar's highest crest, or infinity if the soup spilled.
pub type Strips {
  // Each lane's peak so far in its bar, after each tick of the latest stretch.
  running: [Narrow; max_stretch] = [[0.0; lanes]; max_stretch],
  // What the next stretch starts from.
  carried: Narrow = [0.0; lanes],
  peaks: [[F32; row_size]; lanes] = [[0.0; row_size]; lanes],
}

pub fn Strips.new() -> Strips { Strips {} }

pub inline fn Strips.clear(edit self) { @carried = [0.0; lanes] }

// Call this after each stretch, and then `end_bar` for the bars that ended in it.
pub simd fn Strips.watch(edit self, stretch: Stretch, ruler: Ruler, now: Size) {
  // The ticks are counted down in F32s, which hold any bar's length and need no overflow check.
  var peak = [F32(0); lanes], left = [F32(0); lanes], full = [F32(0); lanes]
  for k in 0..lanes {
    (peak[k], left[k]) = (@carried[k], F32(ruler.last_ticks[k] - i32(now)))
    full[k] = F32(ruler.ticks_per_bar[k]) - 1.0
  }

  for tick in 0..stretch.ticks {
    spills = stretch.spills[tick]
    for k in 0..lanes {
      crest = F32(stretch.crests_squared[tick][k])
      height = if (spills >> k) & 1 == 1 { F32.infinity() } else { crest }
      peak[k] = if peak[k] > height { peak[k] } else { height }
    }

    @running[tick] = peak
    for k in 0..lanes {
      peak[k] = if left[k] == 0.0 { 0.0 } else { peak[k] }
      left[k] = if left[k] == 0.0 { full[k] } else { left[k] - 1.0 }
    }
  }

  for k in 0..lanes { @carried[k] = peak[k] }
}

pub inline fn Strips.end_bar(edit self, lane: Lane, bar: Int, tick: Int) {
  @peaks[lane][bar] = @running[tick][lane]
}

// Turns a lane's peaks into bars, and returns false if one is too close to call. `emptied_in` is
// the tick in which its bowl lost the last drop, counting from 1.
pub simd fn Strips.draw(
  self,
  edit bars: Bars,
  lane: Lane,
  scale: Scale,
  physics: Physics,
  emptied_in: Size?,
) -> Bool {
  // The waves stop being watched once a bowl is empty, which may be partway through a bar.
  count = scale.bar_count
  with_soup = if emptied_in is some(tick) {
    min((tick - 1) / scale.ticks_per_bar, count)
  } else {
    count
  }

  eighth = F32(8.0 / physics.rim)
  limit = F32(0.5 - rounding_error - 8.0 * physics.max_error() / physics.rim)
  var row = [u8(0); row_size], doubts: u16 = 0
  for first in 0..row_size by 16 {
    var miss = [F32(0); 16], bar = [F32(0); 16]
    for k in 0..16 {
      height = @peaks[lane][first + k].sqrt() * eighth
      capped = if height < 8.0 { height } else { 8.0 }
      nearest = capped.round_half_even()
      wave = if height == F32.infinity() { F32(chart.spill_mark) } else { nearest }
      rest = if F32(first + k) < F32(count) { F32(chart.empty_mark) } else { 0.0 }
      has_soup = F32(first + k) < F32(with_soup)
      bar[k] = if has_soup { wave } else { rest }
      miss[k] = if has_soup { (capped - nearest).abs() } else { 0.0 }
    }

    doubts |= masks.bitmask_x16(k => miss[k] > limit)
    for k in 0..16 {
      row[first + k] = u8(bar[k].to_int_clamped(0, chart.empty_mark))
    }
  }

  for k in 0..max_bars { bars.all[k] = row[k] }
  if with_soup < count { bars.all[with_soup] = chart.spill_mark }
  bars.size = u8(count)
  doubts == 0
}
