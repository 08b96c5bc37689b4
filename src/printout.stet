// Writes the text of `drive` or `tour`: a heading, a part for each batch, and an ending.
import ./batch { Batch }
import ./chart
import ./job { Job, Results }
import ./motion { Position }
import ./page { Page }
import ./report { Totals }
import ./tick_rows { TickRows }
import ./trip { Trip }
import ./trip_report

// This is enough for most batches' text.
const page_room = 400_000

// A page of rows is full once it has this many bytes.
const page_size = 1 << 17

pub fn heading(job: Job) -> Text {
  settings = report.describe_setup(job.setup)
    + (job.limit.map(report.describe_limit) else "")
    + (job.debounce.map(report.describe_debounce) else "")
  match job.detail {
    :trips => settings + chart.legend(job.setup.bowl)
    :totals => settings
    :ticks => tick_rows.header
  }
}

// The CSV has none.
pub fn ending(job: Job, totals: Totals) -> Text? {
  if job.detail is :ticks { return none }
  totals.describe(has_ticks: not job.has_own_limits())
}

// Makes the trips of a prepared batch, and returns their totals. The CSV leaves those empty.
pub fn write_batch(job: Job, batch: Batch, edit page: Page) -> Totals {
  if job.detail is not :totals and job.detail.is_full(batch) { page.reserve(page_room) }
  if job.detail is :ticks {
    write_rows(job, batch, edit page, (edit _) => {})
    return Totals {}
  }

  write_reports(job, batch, edit page)
}

fn write_reports(job: Job, batch: Batch, edit page: Page) -> Totals {
  // Each report is true to the trip whose number it has, under any limits that it shows.
  claim before trip_report.write(_, number, _, made, shown) {
    0 < number - batch.earlier <= batch.trips()
      and job.is_true(batch.moves_of(number - batch.earlier - 1), made, shown)
  }

  var totals = Totals {}
  Results { outcomes, limits } = job.make_trips(batch)
  for trip, made in outcomes {
    totals.add(made)
    if job.detail is :trips {
      number = batch.earlier + trip + 1
      trip_report.write(edit page, number, batch.route_of(trip), made, limits.get(trip))
    }
  }

  totals
}

// Calls `on_full` after each tick that leaves the page full.
// Being `simd` gets it the newer processors' instructions.
pub simd fn write_rows<E>(job: Job, batch: Batch, edit page: Page, on_full: fn(edit Page) fails E) {
  for index in 0..batch.trips() {
    var trip = Trip(job.setup, Position {}), rows = TickRows(batch.earlier + index + 1)
    trip.run(batch.moves_of(index), now => {
      rows.watch(edit page, now)
      if page.size >= page_size { on_full(edit page) }
    })

    rows.flush(edit page)
  }
}
