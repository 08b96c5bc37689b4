import math
import random
import ./bowl { Soup, calm }
import ./plain

// The higher lanes get harder jolts, from none at all to those that soon empty a bowl.
test "each lane's soup is a Soup's" (bowl: Bowl, seed: Int, ticks: Ticks) {
  physics = Physics(bowl)
  var rng = random.new(seed), stretch = Stretch(ticks), soups = Soups()
  var plain = List.filled(lanes, Soup(bowl)), emptied = List<Size?>.filled(lanes, none)
  for start in 0..300 by ticks {
    for lane, edit soup in plain {
      for tick in 0..ticks {
        if rng.below(20) == 0 {
          (east, north) = (F64(30 * rng.between(-lane, lane)), 20.0 * F64(lane) * rng.float())
          stretch.jolt(Change(tick, lane, east, north), physics.kick)
          soup.jolt(east, north)
        }

        soup.advance()
        if soup.is_gone() and emptied[lane] is none { emptied[lane] = start + tick + 1 }
      }
    }

    soups.run(physics, edit stretch, _ => 30.0)
    for lane, soup in plain {
      // The true error is far below its bound.
      expect (soups.slosh(physics, lane) / physics.millimeter - soup.slosh()).abs()
        < base_error / 10.0
      if (soups.doubtful >> lane) & 1 == 1 { continue }
      expect soups.lost_in(physics, lane) == soup.lost and soups.emptied_in(lane) == emptied[lane]
    }
  }

  expect soups.doubtful.count_ones() <= 4
}

// Raises a crest whose flow in the first tick is this many microliters.
fn after_flow(flow: F64) -> Soups {
  physics = Physics(:bowl)
  var stretch = Stretch(1), soups = Soups()
  stretch.jolt(Change(0, 5, physics.rim + flow.powi(2).cbrt(), 0.0), 1.0)
  soups.run(physics, edit stretch, _ => 1.0)
  soups
}

test "a flow that an F32 can't call is worked out again" {
  (flow, lost) = each((2999.9999, 2999), (3000.0001, 3000), (1e-6, 1))
  soups = after_flow(flow)
  expect soups.doubtful == 0 and soups.lost_in(Physics(:bowl), 5) == lost
}

test "a flow that's too close to a whole number is doubtful" {
  expect after_flow(each(0.0, 2.0, 2999.999_999, 3000.0, 3000.000_001)).doubtful == 1 << 5
}

test "the bounds on the errors suit every bowl" {
  bowl = each(Bowl.all)
  physics = Physics(bowl)
  expect 1.0 / (1.0 - (-physics.decay).exp()) <= 326.0
  expect base_error + 326.0 * calm_error < max_error
  expect drops_over((1600.0 - bowl.rim - bowl.depth) * physics.millimeter) > F64(physics.served)
  expect 2 * physics.served < 1 << 24

  // The F32's own roundings come to under five.
  expect base_error + 326.0 * calm_error < bowl.rim * F64(narrow_error) / 6.0
}

test "a wave fades to exactly zero" {
  physics = Physics(each(Bowl.all))
  var stretch = Stretch(50), soups = Soups()
  stretch.jolt(Change(0, 0, 100.0, -1.0), physics.kick)
  for _ in 0..250 { soups.run(physics, edit stretch, _ => 1.0) }
  expect soups.slosh(physics, 0) == 0.0
}

// These count every rounding at its worst. The errors that real trips show are a hundred times
// less.
test "the bounds cover the worst that rounding and calming can do" {
  bowl = each(Bowl.all)
  physics = Physics(bowl)
  (rounding, crest) = (F64.epsilon() / 2.0, 1600.0)
  ticks = 1.0 / (1.0 - bowl.fade(0.01))

  // A lane rounds twice, and `drag` was rounded too. An error in one height is a wave of 1 / sin
  // times its size. A Soup rounds three times, and its swing may be twice the highest crest.
  in_a_lane = 3.2 * rounding * crest / bowl.turn().sin
  in_a_soup = 3.0 * rounding * 2.0 * crest
  one_calming = calm.hypot(calm)
  for stir in [0.0, 1.0, ticks] {
    worst = ticks * (in_a_lane + in_a_soup) + one_calming * (1.0 + stir)
    expect worst <= physics.error(stir) / physics.millimeter and worst <= plain.worst_error
  }

  expect plain.worst_error <= physics.max_error() / physics.millimeter
}

test "the F32's margin covers the worst that its roundings can do" {
  // As shares of the crest: 1.5 roundings in its root, 2 in the head and 2 in the flow, which is
  // the head to the 1.5. No crest that spills is below the rim.
  roundings = (1.5 + 2.0 + 2.0 / 1.5) / F64(1 << 24)
  expect roundings + plain.worst_error / each(Bowl.all).rim <= F64(narrow_error)
}

// A Soup and a lane that get the same jolts, a tick at a time.
type Twins { soup: Soup, physics: Physics, soups: Soups = Soups(), stir: F64 = 0.0 }

// The jolt is toward the northeast.
fn Twins.tick(edit self, edit stretch: Stretch, jolt: F64) {
  @stir = @stir * @soup.bowl.fade(0.01) + if jolt == 0.0 { 0.0 } else { 1.0 }
  @soup.jolt(jolt, jolt)
  @soup.advance()
  stretch.jolt(Change(0, 0, jolt, jolt), @physics.kick)
  @soups.run(@physics, edit stretch, _ => @stir)
}

// Each tap is just small enough for a Soup to set to zero, while in a lane they add up. They come
// at the wave's peaks, so that each adds nearly all that a jolt's stir allows for.
fn tapped_apart(bowl: Bowl, ticks: Int) -> Twins {
  var twins = Twins { soup: Soup(bowl), physics: Physics(bowl) }, stretch = Stretch(1)
  for tick in 0..ticks {
    phase = (math.tau * F64(tick) / 100.0 / bowl.period()).cos()
    tap = if phase.abs() > 0.9 { calm / bowl.sensitivity() } else { 0.0 }
    twins.tick(edit stretch, if phase < 0.0 { -tap } else { tap })
  }

  twins
}

test "the bound holds when calming drives a lane and a Soup apart, and is nearly reached" {
  twins = tapped_apart(each(Bowl.all), 1000)
  apart = twins.soups.slosh(twins.physics, 0)
  expect twins.soup.slosh() == 0.0
  expect 0.75 * twins.physics.error(twins.stir) < apart <= twins.physics.error(twins.stir)
}

// The least jolt that makes a still Soup lose this much in its first tick.
fn jolt_that_spills(bowl: Bowl, drops: Int) -> F64 {
  var low = 0.0, high = 1e6
  for _ in 0..80 {
    var soup = Soup(bowl)
    middle = (low + high) / 2.0
    soup.jolt(middle, middle)
    soup.advance()
    if soup.lost >= drops { high = middle } else { low = middle }
  }

  high
}

test "a lane that has drifted as far as it can never calls a drop wrongly" {
  bowl = each(Bowl.all)

  // The lane's crest is then too high in one case, and too low in the other.
  half_periods = each(40.5, 41.5)
  twins = tapped_apart(bowl, Int((half_periods * 50.0 * bowl.period()).round()))
  var stretch = Stretch(1), sure = 0
  for drops in [1, 2, 3000, bowl.serving()] {
    edge = jolt_that_spills(bowl, drops)
    for offset in plain.closing_in(0.01) {
      var after = copy twins
      after.tick(edit stretch, edge + offset)
      if after.soups.doubtful != 0 { continue }
      sure += 1
      expect after.soups.lost_in(after.physics, 0) == after.soup.lost
      expect (after.soups.emptied_in(0) is not none) == after.soup.is_gone()
    }
  }

  expect sure >= 50
}

// Each crest is within a few of an F32's roundings of spilling one more drop.
test "an F32 never calls a drop wrongly" {
  physics = Physics(each(Bowl.all))
  error = plain.worst_error * physics.millimeter
  var rng = random.new(1), stretch = Stretch(1), sure = 0
  for _ in 0..3000 {
    var soups = Soups(), expected = [(0.0, 0.0); lanes]
    for lane in 0..lanes {
      lost = rng.below(physics.served / 2) >> rng.below(12)
      headroom = physics.rim + F64(lost) * physics.fall
      edge = headroom + F64(rng.below(100_000) >> rng.below(18)).powi(2).cbrt()
      crest = edge * (1.0 + (rng.float() - 0.5) * 24.0 / F64(1 << 24))
      (soups.lost[lane], stretch.crests_squared[0][lane]) = (F32(lost), crest * crest)
      (least, most) = (drops_over(crest - error - headroom), drops_over(crest + error - headroom))
      expected[lane] = (F64(lost) + least, F64(lost) + most)
    }

    var risky: u64 = 1
    (_, unsure) = soups.spill(physics, edit stretch, edit risky)
    for lane in 0..lanes {
      if (unsure >> lane) & 1 == 1 { continue }
      sure += 1
      expect expected[lane] == (F64(soups.lost[lane]), F64(soups.lost[lane]))
    }
  }

  expect sure > 30_000
}

test "a wave that's within the error of the rim hasn't settled" {
  physics = Physics(each(Bowl.all))
  (below, has_settled) = each((plain.worst_error, false), (1e-4, true))
  var soups = Soups()
  soups.before.east[7] =
    (physics.rim - below * physics.millimeter) * physics.turn.sin / physics.drag
  expect soups.have_settled(physics) == has_settled
}
