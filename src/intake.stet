// Reads typed moves from a file or standard input, in batches of whole trips.
import io
import tasks
import ./batch { Batch }
import ./debouncing { Debounce, Wavering }
import ./detail { Detail }
import ./failure { Failure }
import ./script

// How long finished trips wait for more to come down a pipe, to fill their batch.
const patience = 5ms

const byte_order_mark = "\u{feff}"

pub type Intake {
  input: io.Reader,
  // What `input` reads, unless that's a standard input that can only be read in order.
  file: io.File?,
  detail: Detail,
  reader: script.Reader,
  // How much of the buffered input is known to have no line's end in it.
  searched: Size = 0,
  has_ended: Bool = false,
  // A failure waits here until the trips before it have been handed out.
  failure: Failure? = none,
}

// Reads standard input if there's no path.
pub fn Intake.new(path: Path?, detail: Detail, debounce: Debounce? = none) -> Intake {
  file = if path is some(named) { some(io.open(named)) } else { io.open_stdin() }
  input = file?.reader() else io.stdin()
  Intake { input, file, detail, reader: script.Reader(debounce) }
}

// Returns none at the end of the input.
pub fn Intake.next(edit self) -> Batch? {
  // Input that's cut short never passes for the whole of it.
  claim if succeeds and result is none { @has_ended }

  if @failure is none { @fill_batch() }
  if @reader.take_trips() is some(batch) { return batch }
  if @failure is some(failure) { fail failure }
  none
}

// Everything that can be wrong with a log gets its message and its exit code here.
fn Intake.fill_batch(edit self) {
  claim @reader.batch.trips() > 0 or @has_ended or @failure is not none

  {
    @read_until(batch => batch.trips() > 0)
    if @input.size() is none { @wait_for_more() } else { @read_until_full() }
  } catch e {
    @failure = match e {
      script.Problem(problem) => Failure.refused("line {@reader.lines + 1}: {problem.message}")
      Wavering(trip) => Failure.refused(trip.message())
      // A Reader gives the same reason for a file that has shrunk as for a slow disk.
      io.Error(error) if error.reason is :busy and @has_shrunk() =>
        Failure.unusable("{quoted_line(error.path)}: it got shorter while it was being read")
      io.Error(error) => Failure.unusable("{error}")
    }
  }
}

// A pipe or a terminal only gets a moment to fill the batch.
fn Intake.wait_for_more(edit self) {
  tasks.limit_waits(patience, () => @read_until_full()) catch io.Error(error) {
    // These are how the wait runs out. If the input itself is busy, the next read will say so.
    if error.reason is not :busy | :canceled { fail error }
  }
}

fn Intake.read_until_full(edit self) {
  claim @reader.batch.trips() >= old @reader.batch.trips()

  detail = @detail
  @read_until(batch => detail.is_full(batch))
}

inline fn Intake.read_until(edit self, is_enough: fn(Batch) -> Bool) {
  while not @has_ended and not is_enough(@reader.batch) { @read_some(is_enough) }
}

// If the file can't even be measured, its failed read is the thing to report.
fn Intake.has_shrunk(self) -> Bool {
  size = @file?.size() catch _ { return false }
  size is some(now) and @input.size() is some(at_first) and now < at_first
}

// Reads the buffered lines until the batch has enough, or else buffers more.
fn Intake.read_some(edit self, is_enough: fn(Batch) -> Bool) {
  if @input.buffered()[@searched..].has('\n') {
    @skip_byte_order_mark()
    @input.skip(@reader.add_lines(@input.buffered(), is_enough))
    @searched = 0
    return
  }

  @searched = @input.buffered().size
  if @input.fill(@searched + 1) > @searched { return }
  @skip_byte_order_mark()
  @reader.finish(@input.buffered())
  @has_ended = true
}

fn Intake.skip_byte_order_mark(edit self) {
  if @input.position() == 0 and @input.buffered().starts_with(byte_order_mark) {
    @input.skip(byte_order_mark.size)
  }
}
