// Runs a job's batches of trips on all cores, and prints them in order.
import cores
import io
import ./batch { Batch }
import ./course
import ./job { Job }
import ./page { Page }
import ./printout
import ./report { Totals }
import ./spare_pages { Pages, SparePages }
import ./trip_report

type Work = done(Page, Totals) | too_long_to_hold(Batch)

// A source of batches, and one that has been taken from it already.
type Feed<S> { source: S, first: Batch? = none }

// Runs the batches that `next` takes from `source`. If that fails, the earlier ones are printed.
pub inline fn run<S: Owned, E: Copy>(
  job: Job,
  take source: S,
  next: concurrent fn(edit S) -> Batch? fails E | io.Error,
) {
  print(printout.heading(job))

  var feed = Feed { source }, totals = Totals {}
  with Pages = SparePages() {
    // Starting the other cores takes longer than a small batch does.
    while next(edit feed.source) is some(batch) {
      if job.detail.is_full(batch) {
        feed.first = batch
        break
      }

      totals.add_all(deliver(job, work_on(job, batch)))
    }

    if feed.first is not none {
      totals = cores.fold_stream(
        feed,
        (edit rest) => rest.first.take() else next(edit rest.source),
        :in_order,
        totals,
        (take batch) => work_on(job, batch),
        (edit so_far, take work) => so_far.add_all(deliver(job, work)),
      ).0
    }
  }

  if printout.ending(job, totals) is some(text) { print(text) }
}

fn work_on(job: Job, take given: Batch) -> Work {
  // Under any limit, the reported spot is where the moves lead with none. With a debounce,
  // those are the cleaned moves.
  claim before trip_report.write(_, number, _, made, _) {
    0 < number - (old given).earlier <= (old given).trips()
      and course.leads_to(
        job.cleaned((old given).moves_of(number - (old given).earlier - 1)),
        made.position,
      )
  }

  batch = job.prepare(given)
  if job.detail.is_too_long_to_hold(batch) { return :too_long_to_hold(batch) }
  var page = Pages.lend()
  totals = printout.write_batch(job, batch, edit page)
  :done(page, totals)
}

fn deliver(job: Job, take work: Work) -> Totals {
  match take work {
    :done(page, totals) => {
      print(page.text())
      Pages.give_back(page)
      totals
    }
    :too_long_to_hold(batch) => {
      var page = Page()
      printout.write_rows(job, batch, edit page, print_page)
      print_page(edit page)
      Totals {}
    }
  }
}

fn print_page(edit page: Page) {
  print(page.text())
  page.clear()
}

fn print(text: [u8]) { io.with_stdout(add => add(text)) }
