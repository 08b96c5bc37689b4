import random
import ./bowl { Soup }

// The higher lanes get harder jolts, from none at all to those that soon empty a bowl.
test "each lane's soup is a Soup's" (bowl: Bowl, seed: Int, ticks: Ticks) {
  physics = Physics(bowl)
  var rng = random.new(seed), stretch = Stretch(ticks), soups = Soups()
  var plain = List.filled(lanes, Soup(bowl)), emptied = List<Size?>.filled(lanes, none)
  for start in 0..300 by ticks {
    for lane, edit soup in plain {
      for tick in 0..ticks {
        if rng.below(20) == 0 {
          (east, north) = (F64(30 * rng.between(-lane, lane)), 20.0 * F64(lane) * rng.float())
          stretch.jolt(Change(tick, lane, east, north), physics.kick)
          soup.jolt(east, north)
        }

        soup.advance()
        if soup.is_gone() and emptied[lane] is none { emptied[lane] = start + tick + 1 }
      }
    }

    soups.run(physics, edit stretch, _ => 30.0)
    for lane, soup in plain {
      // The true error is far below its bound.
      expect (soups.slosh(physics, lane) / physics.millimeter - soup.slosh()).abs()
        < base_error / 10.0
      if (soups.doubtful >> lane) & 1 == 1 { continue }
      expect soups.lost_in(physics, lane) == soup.lost and soups.emptied_in(lane) == emptied[lane]
    }
  }

  expect soups.doubtful.count_ones() <= 4
}

// Raises a crest whose flow in the first tick is this many microliters.
fn after_flow(flow: F64) -> Soups {
  physics = Physics(:bowl)
  var stretch = Stretch(1), soups = Soups()
  stretch.jolt(Change(0, 5, physics.rim + flow.powi(2).cbrt(), 0.0), 1.0)
  soups.run(physics, edit stretch, _ => 1.0)
  soups
}

test "a flow that an F32 can't call is worked out again" {
  (flow, lost) = each((2999.9999, 2999), (3000.0001, 3000), (1e-6, 1))
  soups = after_flow(flow)
  expect soups.doubtful == 0 and soups.lost_in(Physics(:bowl), 5) == lost
}

test "a flow that's too close to a whole number is doubtful" {
  expect after_flow(each(0.0, 2.0, 2999.999_999, 3000.0, 3000.000_001)).doubtful == 1 << 5
}

test "the bounds on the errors suit every bowl" {
  bowl = each(Bowl.all)
  physics = Physics(bowl)
  expect 1.0 / (1.0 - (-physics.decay).exp()) <= 326.0
  expect base_error + 326.0 * calm_error < max_error
  expect drops_over((1600.0 - bowl.rim - bowl.depth) * physics.millimeter) > F64(physics.served)
  expect 2 * physics.served < 1 << 24

  // The F32's own roundings come to under five.
  expect base_error + 326.0 * calm_error < bowl.rim * F64(narrow_error) / 6.0
}

test "a wave fades to exactly zero" {
  physics = Physics(each(Bowl.all))
  var stretch = Stretch(50), soups = Soups()
  stretch.jolt(Change(0, 0, 100.0, -1.0), physics.kick)
  for _ in 0..250 { soups.run(physics, edit stretch, _ => 1.0) }
  expect soups.slosh(physics, 0) == 0.0
}
