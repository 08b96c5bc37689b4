data Jolt { east: motion.CommandPart, north: motion.CommandPart, ticks: u8 }

fn Soup.wait(edit self, ticks: Int) {
  for _ in 0..ticks { @advance() }
}

test "the periods and servings, worked by hand" {
  expect Bowl.all.map(bowl => bowl.period().to_fixed(2)) == ["0.32", "0.54", "0.61"]
  expect Bowl.all.map(bowl => bowl.serving() / 1000) == [318, 1017, 3716]
}

test "soup piles up at the back of a bowl that sets off" {
  var soup = Soup(:bowl)
  soup.jolt(100.0, 0.0)
  soup.wait(13)
  expect soup.east.height.to_fixed(1) == "-8.5" and soup.north.height == 0.0
}

// Integrates h'' + 2 z w h' + w^2 h = 0 in tiny steps, and knows nothing of the spiral.
test "the wave follows a damped oscillator's equation" {
  bowl = each(Bowl.all)
  omega = (1.8412 * 9810.0 / bowl.radius * (1.8412 * bowl.depth / bowl.radius).tanh()).sqrt()
  var soup = Soup(bowl), height = 0.0, rate = 0.0
  for change in [600.0, -250.0, -900.0, 550.0] {
    soup.jolt(0.0, change)
    rate -= omega * omega * 0.83681 * bowl.radius / 9810.0 * change
    for _ in 0..41 {
      soup.advance()
      for _ in 0..2000 {
        rate -= (0.06 * omega * rate + omega * omega * height) * 5e-6
        height += rate * 5e-6
      }

      expect (soup.north.height - height).abs() < 0.02
    }
  }
}

fn expect_spills_just_over_rim(bowl: Bowl, jolts: [Jolt]) {
  var soup = Soup(bowl)
  for jolt in jolts {
    soup.jolt(F64(jolt.east), F64(jolt.north))
    for _ in 0..jolt.ticks {
      had_lost = soup.lost
      level = bowl.depth - F64(had_lost) / (pi * bowl.radius * bowl.radius)
      soup.advance()
      is_over = level + soup.east.height.hypot(soup.north.height) > bowl.depth + bowl.rim
      expect (soup.lost > had_lost) == (is_over and had_lost < soup.served)
      expect had_lost <= soup.lost <= soup.served
    }
  }
}

test "soup spills just when it tops the rim" (bowl: Bowl, jolts: List<Jolt>) {
  expect_spills_just_over_rim(bowl, jolts.first_items(20))
}

// The last crest is 0.000016 mm over, which is less than rounding the serving would move its level.
test "a crest that only just tops the rim spills" {
  jolt = Jolt { east: 702, north: 202, ticks: 132 }
  expect_spills_just_over_rim(:cup, List.filled(8, jolt) + [Jolt { ..jolt, ticks: 37 }])
}

test "waves that are each below the rim can top it together" {
  var straight = Soup(:bowl), diagonal = Soup(:bowl)
  straight.jolt(200.0, 0.0)
  diagonal.jolt(200.0, 200.0)
  straight.wait(100)
  diagonal.wait(100)
  expect straight.lost == 0 and diagonal.lost > 0
}

test "shaking a bowl at its period empties it, and no more" {
  var soup = Soup(:bowl)
  for swing in 0..40 {
    soup.jolt(if swing % 2 == 0 { 2400.0 } else { -2400.0 }, 0.0)
    soup.wait(27)
  }

  expect soup.lost == soup.served
}

test "nothing spills once may_spill is false" (bowl: Bowl, jolt: Jolt) {
  var soup = Soup(bowl)
  soup.jolt(F64(jolt.east), F64(jolt.north))
  while soup.may_spill() { soup.advance() }
  lost = soup.lost
  soup.wait(500)
  expect soup.lost == lost
}

test "a wave fades to exactly zero" {
  var soup = Soup(each(Bowl.all))
  soup.jolt(1200.0, -1.0)
  soup.wait(10_000)
  expect soup.east == Wave {} and soup.north == Wave {}
}
