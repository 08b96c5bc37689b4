import ./bowl { Bowl }
import ./plain
import ./samples { east }

fn rows(speed: motion.CommandPart, ticks: u32) -> List<Text> {
  moves = [east(speed, ticks)]
  var trip = Trip(Setup {}, motion.Position {}), chart = Chart(Setup {}, moves)
  trip.run(moves, now => chart.watch(now))
  (raw, shaped) = chart.finish(trip)
  plain.chart_rows(raw, shaped).lines().map(line => Text(line))
}

test "the shaped wave is two humps, and the raw one spills" {
  [raw, shaped] = rows(600, 300) else panic("there are two robots")
  expect raw.contains("!") and not shaped.contains("!")
  expect shaped.split('|').get(1)?.words().count() == 2
}

test "a still bowl draws nothing" { expect rows(0, 50)[0] == "  raw    |{" ".repeat(68)}|" }

test "a chart fits in 80 columns, however long the trip" (speed: motion.CommandPart, ticks: u16) {
  [raw, shaped] = rows(speed, ticks) else panic("there are two robots")
  expect raw.char_count() == shaped.char_count() and 50 < raw.char_count() < 80
}

// "Near" is within half of a bar's step, which is an eighth.
test "a full bar is a wave of the height in the legend, however much has spilled" (
  dish: Bowl,
  short: List<samples.ShortMove>,
) {
  stated = legend(dish).words().filter_map(word => word.to_float())
  expect stated.size == 1

  var trip = Trip(Setup { bowl: dish }, motion.Position {})
  trip.run(samples.moves_of(short), now => {
    soup = now.raw.soup
    var strip = Strip { lost_before: soup.lost }
    strip.watch(soup)
    strip.end_bar(soup)
    is_near_or_over = not soup.is_gone() and soup.crest() >= stated[0] * 15.0 / 16.0
    expect (symbol(strip.bars[0]) == '█') == is_near_or_over
  })
}
