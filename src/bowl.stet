// The dishes, and how soup sloshes and spills in them. Lengths are in mm, and volumes in
// microliters, which are cubic mm.
import math { pi }
import ./motion { ticks_per_second }

// Each is an upright cylinder. `rim` is how far the rim is above the soup as it's served.
pub table Bowl | radius: F64 | depth: F64 | rim: F64 {
  cup          | 45.0        | 50.0       | 15.0
  bowl         | 90.0        | 40.0       | 20.0
  tureen       | 130.0       | 70.0       | 30.0
}

const gravity = 9810.0
const damping_ratio = 0.03

// A cylinder's slowest wave has this wavenumber times its radius. It's the first peak of the Bessel
// function J1.
const first_mode = 1.8412

// The flow over a weir, in microliters a second, is this times its width times its head to the 1.5.
const weir_coefficient = 54.0

// A wave below this height is set to zero. Left to fade, it would become a subnormal float, and
// arithmetic on those is many times slower.
pub const calm = 1e-9

pub fn Bowl.area(self) -> F64 { pi * @radius * @radius }

// The rim acts as a weir that's as wide as the bowl's radius.
pub inline fn Bowl.weir(self) -> F64 { weir_coefficient * @radius }

pub fn Bowl.serving(self) -> Size {
  claim never panics

  (@area() * @depth).round().to_int(0, 1 << 32) else panic("the bowl is impossibly large")
}

// In radians a second, if there were no damping.
fn Bowl.natural_frequency(self) -> F64 {
  wavenumber = first_mode / @radius
  (gravity * wavenumber * (wavenumber * @depth).tanh()).sqrt()
}

fn Bowl.frequency(self) -> F64 {
  @natural_frequency() * (1.0 - damping_ratio * damping_ratio).sqrt()
}

// The seconds that a wave takes to swing there and back.
pub fn Bowl.period(self) -> F64 { 2.0 * pi / @frequency() }

// The fraction of its height that a wave keeps over this time.
pub fn Bowl.fade(self, seconds: F64) -> F64 {
  (-damping_ratio * @natural_frequency() * seconds).exp()
}

// The size of the wave that a sudden change of 1 mm/s raises.
pub fn Bowl.sensitivity(self) -> F64 {
  tilt = 2.0 / (first_mode * first_mode - 1.0) * @radius / gravity
  tilt * @natural_frequency().powi(2) / @frequency()
}

// The oscillator along one axis, as a point that spirals in to the origin. `height` is the soup's
// rise at the east or north wall, and `swing` is what the height is heading for in a quarter
// period.
pub type Wave { pub readonly height: F64 = 0.0, swing: F64 = 0.0 }

// One tick's turn of that spiral. It solves the oscillator exactly, so no error builds up.
pub data Turn { cos: F64, sin: F64 }

pub fn Bowl.turn(self) -> Turn {
  tick = 1.0 / F64(ticks_per_second)
  (angle, fade) = (@frequency() * tick, @fade(tick))
  Turn { cos: fade * angle.cos(), sin: fade * angle.sin() }
}

inline fn Wave.advance(edit self, turn: Turn) {
  (@height, @swing) =
    (turn.cos * @height + turn.sin * @swing, turn.cos * @swing - turn.sin * @height)
  if @size_squared() < calm * calm { self = Wave {} }
}

// A jolt changes where the height is heading, and not the height.
spec fn Wave.after_jolt(self, sensitivity: F64, change: F64) -> Wave {
  Wave { height: @height, swing: @swing - sensitivity * change }
}

inline fn Wave.size_squared(self) -> F64 { @height * @height + @swing * @swing }

pub type Soup {
  pub readonly bowl: Bowl,
  pub readonly east: Wave = Wave {},
  pub readonly north: Wave = Wave {},
  pub readonly served: Size,
  pub readonly lost: Size = 0,
  // How far the rim is above the level of still soup. It grows as soup is lost.
  pub readonly headroom: F64,
  turn: Turn,
  sensitivity: F64,
}
  claim @lost <= @served
  claim @served == @bowl.serving()
  claim @headroom == @bowl.rim + F64(@lost) / @bowl.area()

pub fn Soup.new(bowl: Bowl) -> Soup {
  Soup {
    bowl,
    served: bowl.serving(),
    headroom: bowl.rim,
    turn: bowl.turn(),
    sensitivity: bowl.sensitivity(),
  }
}

// Changes the bowl's velocity by this many mm/s. The soup piles up at the back.
pub inline fn Soup.jolt(edit self, east: F64, north: F64) {
  claim identical(self, Soup { ..old self, east: @east, north: @north })
  claim identical(@east, (old @east).after_jolt(@sensitivity, east))
  claim identical(@north, (old @north).after_jolt(@sensitivity, north))

  @east.swing -= @sensitivity * east
  @north.swing -= @sensitivity * north
}

// How far the rim is above this many microliters of still soup.
spec fn Bowl.clearance(self, volume: Int) -> F64 {
  @depth + @rim - F64(volume) / (pi * @radius * @radius)
}

proof fn headroom_is_clearance(bowl: Bowl, lost: Size) {
  require lost <= bowl.serving()

  spec headroom = bowl.rim + F64(lost) / bowl.area()
  spec clearance = bowl.clearance(bowl.serving() - lost)
  claim headroom * headroom <= (clearance + 0.001) * (clearance + 0.001)
  claim headroom * headroom >= (clearance - 0.001) * (clearance - 0.001)

  match bowl {
    :cup => {
      prove bowl.serving() == 318_086
      prove (headroom - clearance).abs() < 0.0005
    }
    :bowl => {
      prove bowl.serving() == 1_017_876
      prove (headroom - clearance).abs() < 0.0005
    }
    :tureen => {
      prove bowl.serving() == 3_716_504
      prove (headroom - clearance).abs() < 0.0005
    }
  }

  prove 15.0 <= headroom <= 101.0
}

// Whether the soup is more than this far above its still level, anywhere on the wall.
spec fn Soup.rises_over(self, height: F64) -> Bool {
  @east.height * @east.height + @north.height * @north.height > height * height
}

// Lets one tick pass.
pub inline fn Soup.advance(edit self) {
  // Soup spills whenever its crest is over the rim, if there's any left, and never otherwise.
  claim (@lost > old @lost) == (@rises_over(old @headroom) and old @lost < @served)
  claim @lost >= old @lost and @bowl == old @bowl

  // The same, measured up from the bottom of the dish. A serving is rounded to a microliter, which
  // moves its level by under a thousandth of a mm.
  spec left = old @served - old @lost
  spec clearance = (old @bowl).clearance(left)
  claim if @rises_over(clearance + 0.001) and left > 0 { @lost > old @lost }
  claim if not @rises_over(clearance - 0.001) { @lost == old @lost }

  proof headroom_is_clearance(@bowl, @lost)
  @east.advance(@turn)
  @north.advance(@turn)
  if @tops_rim() { @spill() }
}

// The surface is a tilted plane, so its highest point on a round wall combines the two axes.
pub inline fn Soup.crest_squared(self) -> F64 {
  @east.height * @east.height + @north.height * @north.height
}

// How high the soup reaches now, above its still level.
pub fn Soup.crest(self) -> F64 { @crest_squared().sqrt() }

inline fn Soup.tops_rim(self) -> Bool { @crest_squared() > @headroom * @headroom }

fn Soup.spill(edit self) {
  head = @crest() - @headroom
  flow = @bowl.weir() * head * head.sqrt() / F64(ticks_per_second)

  // At least a drop goes over, and at most what's left.
  @lost = min(@lost + flow.to_int_clamped(1, 1 << 32), @served)
  @headroom = @bowl.rim + F64(@lost) / @bowl.area()
}

// The size of the slosh. Until the next jolt, no crest will be higher.
pub fn Soup.slosh(self) -> F64 { (@east.size_squared() + @north.size_squared()).sqrt() }

// Whether any more could spill without another jolt.
pub fn Soup.may_spill(self) -> Bool { @slosh() > @headroom and not @is_gone() }

// The oscillator runs on in an empty bowl, but there's no wave to show.
pub fn Soup.is_gone(self) -> Bool { @lost == @served }
