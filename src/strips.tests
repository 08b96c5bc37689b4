import ./bowl { Bowl }
import ./plain

// The bar for a crest of this many mm, or none if it's too close to call.
fn bar_for(physics: Physics, crest: F64) -> chart.Bar? {
  var strips = Strips(), bars = Bars {}
  strips.peaks[0][0] = F32((crest * physics.millimeter).powi(2))
  is_sure = strips.draw(edit bars, 0, Scale { ticks_per_bar: 1, bar_count: 1 }, physics, none)
  if is_sure { bars.all[0] } else { none }
}

test "a crest that's within the error of another bar is too close to call" {
  bowl = each(Bowl.all)
  physics = Physics(bowl)
  for bar in 0..8 {
    edge = (F64(bar) + 0.5) / 8.0 * bowl.rim
    expect plain.closing_in(plain.worst_error)
      .all(offset => bar_for(physics, edge + offset) is none)
    for offset in plain.closing_in(1e-4) {
      if bar_for(physics, edge + offset) is some(drawn) { expect drawn == bar + Int(offset > 0.0) }
    }

    expect bar_for(physics, edge - 1e-4) == u8(bar) and bar_for(physics, edge + 1e-4) == u8(bar + 1)
  }
}
