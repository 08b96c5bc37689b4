import ./plain
import ./samples { ShortMove }
import ./trip { Setup }

fn text_of(number: Size, route: Route?, made: Outcome) -> Text {
  plain.written((edit page) => write(edit page, number, route, made))
}

test "a report is the plain one" (
  setup: Setup,
  number: Size,
  route: Route?,
  short: List<ShortMove>,
) {
  moves = samples.moves_of(short)
  made = outcome.of_moves(setup, moves, is_charted: true)
  expect text_of(number, route, made) == plain.trip_report(setup, number, route, moves)
}

test "figures of any size are in the plain columns" (time: u32, lost: u32, slosh: u32, shift: u8) {
  ticks = (Int(time) << 5) >> (shift % 37)
  (drops, hundredths) = (lost >> (shift % 32), slosh >> (shift % 32))
  raw = Score { travel_ticks: ticks, lost: drops, slosh_left: hundredths }
  last = "{(F64(hundredths) / 100.0).to_fixed(2)} mm"
  expect text_of(1, none, Outcome { raw })
    .contains(report.row("raw", report.seconds(ticks), report.milliliters(drops), last))
}

fn displacement(to: Position) -> Text {
  plain.written((edit page) => put_displacement(edit page, to))
}

test "a displacement names its directions" {
  (far, near) = (1500 * millimeter, 250 * millimeter)
  expect displacement(Position { east: -far, north: near }) == "1.50 m west and 0.25 m north"
  expect displacement(Position { east: far, north: -near }) == "1.50 m east and 0.25 m south"
}

test "any displacement is the plain one" (to: Position) {
  expect displacement(to) == plain.displacement(to)
}
