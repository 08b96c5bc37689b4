// Draws the height of each robot's waves over time, as a row of bars.
import ./bowl { Bowl, Soup }
import ./motion { Move, ticks_per_second }
import ./shaper { Impulses }
import ./trip { Setup, Trip }

// A bar is a wave's height in eighths of a fresh bowl's rim, or one of the two marks.
pub type Bar = u8 where it <= empty_mark

pub const spill_mark = 9
pub const empty_mark = 10

// From empty to full, in eighths.
pub const blocks: [Char; 9] = [' ', '▁', '▂', '▃', '▄', '▅', '▆', '▇', '█']

pub fn symbol(bar: Bar) -> Char {
  if bar == spill_mark { '!' } else if bar == empty_mark { '·' } else { blocks[bar] }
}

pub fn legend(dish: Bowl) -> Text {
  "In the charts, █ is a wave near or over {dish.rim} mm, ! a spill and · an empty bowl.\n"
}

pub const max_bars = 68

// A finished row of bars. Those past `size` are 0.
pub data Bars { all: [Bar; max_bars] = [0; max_bars], size: u8 = 0 }

// One robot's bars, and what its soup has done since the last of them.
pub type Strip { pub readonly bars: List<Bar> = [], peak: F64 = 0.0, lost_before: Int = 0 }

pub fn Strip.new() -> Strip { Strip {} }

pub inline fn Strip.watch(edit self, soup: Soup) {
  crest = soup.crest()
  if crest > @peak { @peak = crest }
}

// A full bar is a wave that would reach the rim of a fresh bowl.
pub fn Strip.end_bar(edit self, soup: Soup) {
  eighths = (8.0 * @peak / soup.bowl.rim).round().to_int_clamped(0, 8)
  bar = if soup.is_gone() { empty_mark } else { u8(eighths) }
  @bars.push(if soup.lost > @lost_before { spill_mark } else { bar })
  (@peak, @lost_before) = (0.0, soup.lost)
}

// Ends a bar, and drops the oldest if the strip is full.
pub fn Strip.scroll(edit self, soup: Soup) {
  @end_bar(soup)
  if @bars.size > max_bars { _ = @bars.remove(0) }
}

fn Strip.finish(self) -> Bars {
  var bars = Bars { size: u8(@bars.size) }
  bars.all[..@bars.size].copy_from(@bars)
  bars
}

pub data Scale { ticks_per_bar: Int, bar_count: Int }

// Covers a trip's moves, the shaper's delay and a second more, to show what's left of the slosh.
pub fn Scale.new(impulses: Impulses, move_ticks: Int) -> Scale {
  ticks = move_ticks + impulses.span() + ticks_per_second
  ticks_per_bar = ticks.ceil_div(max_bars)
  Scale { ticks_per_bar, bar_count: ticks.ceil_div(ticks_per_bar) }
}

pub type Chart { raw: Strip = Strip {}, shaped: Strip = Strip {}, scale: Scale }

// It's drawn as if the moves took at least `min_ticks`.
pub fn Chart.new(setup: Setup, moves: [Move], min_ticks: Int = 0) -> Chart {
  Chart { scale: Scale(setup.impulses(), max(motion.ticks_in(moves), min_ticks)) }
}

// Call this after each tick.
pub inline fn Chart.watch(edit self, trip: Trip) {
  @raw.watch(trip.raw.soup)
  @shaped.watch(trip.shaped.soup)
  if trip.ticks == (@raw.bars.size + 1) * @scale.ticks_per_bar and not @is_full() {
    @raw.end_bar(trip.raw.soup)
    @shaped.end_bar(trip.shaped.soup)
  }
}

fn Chart.is_full(self) -> Bool { @raw.bars.size == @scale.bar_count }

// A calm trip is over before its chart is full, so this watches a copy of it stand still. It
// returns the raw robot's bars, and then the shaped one's.
pub fn Chart.finish(edit self, trip: Trip) -> (Bars, Bars) {
  var later = copy trip
  while not @is_full() {
    later.tick(motion.stop)
    @watch(later)
  }

  (@raw.finish(), @shaped.finish())
}
