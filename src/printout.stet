// Writes the text of `drive` or `tour`: a heading, a part for each batch, and an ending.
import ./batch { Batch }
import ./best { Limits }
import ./chart
import ./course
import ./fleet
import ./job { Job }
import ./motion { Position }
import ./page { Page }
import ./report { Totals }
import ./tick_rows { TickRows }
import ./trip { Trip }
import ./trip_report

// This is enough for most batches' text.
const page_room = 400_000

// A page of rows is full once it has this many bytes.
const page_size = 1 << 17

pub fn heading(job: Job) -> Text {
  settings = report.describe_setup(job.setup)
    + (job.limit.map(report.describe_limit) else "")
    + (job.debounce.map(report.describe_debounce) else "")
  match job.detail {
    :trips => settings + chart.legend(job.setup.bowl)
    :totals => settings
    :ticks => tick_rows.header
  }
}

// The CSV has none.
pub fn ending(job: Job, totals: Totals) -> Text? {
  if job.detail is :ticks { return none }
  totals.describe(has_ticks: job.limit is not some(:best))
}

// Makes the trips of a prepared batch, and returns their totals. The CSV leaves those empty.
pub fn write_batch(job: Job, batch: Batch, edit page: Page) -> Totals {
  if job.detail is not :totals and job.detail.is_full(batch) { page.reserve(page_room) }
  if job.detail is :ticks {
    write_rows(job, batch, edit page, (edit _) => {})
    return Totals {}
  }

  if job.limit is some(:best) {
    write_best_reports(job, batch, edit page)
  } else {
    write_reports(job, batch, edit page)
  }
}

fn write_reports(job: Job, batch: Batch, edit page: Page) -> Totals {
  // Each report is true to the trip whose number it has.
  claim before trip_report.write(_, number, _, made, _) {
    0 < number - batch.earlier <= batch.trips()
      and made.is_true_to(
        batch.moves_of(number - batch.earlier - 1),
        job.setup.impulses(),
        job.setup.bowl.serving(),
      )
  }

  // That includes its spot, which `work_on`'s proof needs to have stated by itself.
  claim before trip_report.write(_, number, _, made, _) {
    0 < number - batch.earlier <= batch.trips()
      and course.leads_to(batch.moves_of(number - batch.earlier - 1), made.position)
  }

  var totals = Totals {}
  for index, made in fleet.outcomes(job.setup, batch, is_charted: job.detail is :trips) {
    totals.add(made)
    if job.detail is :trips {
      trip_report.write(edit page, batch.earlier + index + 1, batch.route_of(index), made)
    }
  }

  totals
}

fn write_best_reports(job: Job, batch: Batch, edit page: Page) -> Totals {
  // Each report is true to the trip whose number it has, under the limits that it shows.
  claim before trip_report.write(_, number, _, made, shown) {
    0 < number - batch.earlier <= batch.trips()
      and shown is some(limits)
      and limits.lead_to(made, job.setup, batch.moves_of(number - batch.earlier - 1))
  }

  // That includes its spot, which `work_on`'s proof needs to have stated by itself.
  claim before trip_report.write(_, number, _, made, _) {
    0 < number - batch.earlier <= batch.trips()
      and course.leads_to(batch.moves_of(number - batch.earlier - 1), made.position)
  }

  var totals = Totals {}
  for index in 0..batch.trips() {
    moves = batch.moves_of(index)
    limits = Limits(job.setup, moves)
    made = limits.outcome(job.setup, moves, is_charted: job.detail is :trips)
    totals.add(made)
    if job.detail is :trips {
      trip_report.write(edit page, batch.earlier + index + 1, batch.route_of(index), made, limits)
    }
  }

  totals
}

// Calls `on_full` after each tick that leaves the page full.
// Being `simd` gets it the newer processors' instructions.
pub simd fn write_rows<E>(job: Job, batch: Batch, edit page: Page, on_full: fn(edit Page) fails E) {
  for index in 0..batch.trips() {
    var trip = Trip(job.setup, Position {}), rows = TickRows(batch.earlier + index + 1)
    trip.run(batch.moves_of(index), now => {
      rows.watch(edit page, now)
      if page.size >= page_size { on_full(edit page) }
    })

    rows.flush(edit page)
  }
}
