// Runs batches of trips on all cores, and prints as much about them as the user asked for.
import cores
import io
import ./batch { Batch }
import ./best { Limits }
import ./chart
import ./course
import ./debouncing { Debounce }
import ./detail { Detail }
import ./fleet
import ./motion { Move, Position }
import ./page { Page }
import ./report { Totals }
import ./slowing { Policy }
import ./spare_pages { Pages, SparePages }
import ./tick_rows { TickRows }
import ./trip { Setup, Trip }
import ./trip_report

// Rows that aren't held are printed once there are this many bytes of them.
const page_size = 1 << 17

// This is enough for most batches' text.
const page_room = 400_000

pub data Shift { setup: Setup, detail: Detail, limit: Policy? = none, debounce: Debounce? = none }

// The CSV has no totals, so its work leaves them empty.
type Work = done(Page, Totals) | too_long_to_hold(Batch)

// Prints the heading, which comes before any input is read.
pub fn Shift.begin(self) {
  heading = report.describe_setup(@setup)
    + (@limit.map(report.describe_limit) else "")
    + (@debounce.map(report.describe_debounce) else "")
  print(match @detail {
    :trips => heading + chart.legend(@setup.bowl)
    :totals => heading
    :ticks => tick_rows.header
  })
}

// A source of batches, and one that has been taken from it already.
type Feed<S> { source: S, first: Batch? = none }

// Runs the batches that `next` takes from `source`. If that fails, the earlier ones are printed.
pub inline fn Shift.run<S: Owned, E: Copy>(
  self,
  take source: S,
  next: concurrent fn(edit S) -> Batch? fails E | io.Error,
) {
  var feed = Feed { source }, totals = Totals {}
  with Pages = SparePages() {
    // Starting the other cores takes longer than a small batch does.
    while next(edit feed.source) is some(batch) {
      if @detail.is_full(batch) {
        feed.first = batch
        break
      }

      totals.add_all(@deliver(@work_on(batch)))
    }

    if feed.first is not none {
      totals = cores.fold_stream(
        feed,
        (edit rest) => rest.first.take() else next(edit rest.source),
        :in_order,
        totals,
        (take batch) => @work_on(batch),
        (edit so_far, take work) => so_far.add_all(@deliver(work)),
      ).0
    }
  }

  if @detail is not :ticks { print(totals.describe(has_ticks: @limit is not some(:best))) }
}

spec fn Shift.leads_to(self, moves: [Move], spot: Position) -> Bool {
  seconds = @debounce else return course.leads_to(moves, spot)
  course.leads_to(debouncing.clean(moves, seconds.units), spot)
}

fn Shift.work_on(self, take given: Batch) -> Work {
  // Under any limit, the reported spot is where the moves lead with none. With a debounce,
  // those are the cleaned moves.
  claim before trip_report.write(_, number, _, made, _) {
    0 < number - (old given).earlier <= (old given).trips()
      and @leads_to((old given).moves_of(number - (old given).earlier - 1), made.position)
  }

  // Cleaning comes first, since slowing stretches a twitch, and can end a leg with a single tick.
  cleaned = if @debounce is some(seconds) { given.cleaned(seconds.units) } else { take given }
  batch = if @limit is some(:fixed(limit)) { cleaned.slowed(limit) } else { take cleaned }
  if @detail.is_too_long_to_hold(batch) { return :too_long_to_hold(batch) }
  var page = Pages.lend()
  if @detail is not :totals and @detail.is_full(batch) { page.reserve(page_room) }
  if @detail is :ticks {
    @write_rows(batch, edit page, (edit _) => {})
    return :done(page, Totals {})
  }

  totals = if @limit is some(:best) {
    @write_best_reports(batch, edit page)
  } else {
    @write_reports(batch, edit page)
  }

  :done(page, totals)
}

fn Shift.deliver(self, take work: Work) -> Totals {
  match take work {
    :done(page, totals) => {
      print(page.text())
      Pages.give_back(page)
      totals
    }
    :too_long_to_hold(batch) => {
      var page = Page()
      @write_rows(batch, edit page, print_page)
      print_page(edit page)
      Totals {}
    }
  }
}

fn Shift.write_reports(self, batch: Batch, edit page: Page) -> Totals {
  // Each report is true to the trip whose number it has.
  claim before trip_report.write(_, number, _, made, _) {
    0 < number - batch.earlier <= batch.trips()
      and made.is_true_to(
        batch.moves_of(number - batch.earlier - 1),
        @setup.impulses(),
        @setup.bowl.serving(),
      )
  }

  // That includes its spot, which `work_on`'s proof needs to have stated by itself.
  claim before trip_report.write(_, number, _, made, _) {
    0 < number - batch.earlier <= batch.trips()
      and course.leads_to(batch.moves_of(number - batch.earlier - 1), made.position)
  }

  var totals = Totals {}
  for index, made in fleet.outcomes(@setup, batch, is_charted: @detail is :trips) {
    totals.add(made)
    if @detail is :trips {
      trip_report.write(edit page, batch.earlier + index + 1, batch.route_of(index), made)
    }
  }

  totals
}

fn Shift.write_best_reports(self, batch: Batch, edit page: Page) -> Totals {
  // Each report is true to the trip whose number it has, under the limits that it shows.
  claim before trip_report.write(_, number, _, made, shown) {
    0 < number - batch.earlier <= batch.trips()
      and shown is some(limits)
      and limits.lead_to(made, @setup, batch.moves_of(number - batch.earlier - 1))
  }

  // That includes its spot, which `work_on`'s proof needs to have stated by itself.
  claim before trip_report.write(_, number, _, made, _) {
    0 < number - batch.earlier <= batch.trips()
      and course.leads_to(batch.moves_of(number - batch.earlier - 1), made.position)
  }

  var totals = Totals {}
  for index in 0..batch.trips() {
    moves = batch.moves_of(index)
    limits = Limits(@setup, moves)
    made = limits.outcome(@setup, moves, is_charted: @detail is :trips)
    totals.add(made)
    if @detail is :trips {
      trip_report.write(edit page, batch.earlier + index + 1, batch.route_of(index), made, limits)
    }
  }

  totals
}

// Calls `on_full` after each tick that leaves the page full.
// Being `simd` gets it the newer processors' instructions.
simd fn Shift.write_rows<E>(self, batch: Batch, edit page: Page, on_full: fn(edit Page) fails E) {
  for index in 0..batch.trips() {
    var trip = Trip(@setup, Position {}), rows = TickRows(batch.earlier + index + 1)
    trip.run(batch.moves_of(index), now => {
      rows.watch(edit page, now)
      if page.size >= page_size { on_full(edit page) }
    })

    rows.flush(edit page)
  }
}

fn print_page(edit page: Page) {
  print(page.text())
  page.clear()
}

fn print(text: [u8]) { io.with_stdout(add => add(text)) }
