import system { FsError }
import tasks

// What comes down a pipe in one read, after a pause.
data Arrival { pause: Duration, bytes: List<u8> }

// After its arrivals it closes, or else every read fails.
type FakePipe { arrivals: List<Arrival>, failure: FsError? }

FakePipe is Stdin {
  fn read_into(edit self, edit into: [u8]) -> Stdin.read_into {
    if @arrivals.is_empty() {
      return if @failure is some(reason) { :failed(reason) } else { :closed }
    }

    if tasks.sleep(replace(edit @arrivals[0].pause, 0s)) is not :woke { return :timed_out }
    bytes = @arrivals.remove(0).bytes
    into[..bytes.size].copy_from(bytes)
    :ok(bytes.size)
  }

  fn read(self, _max_bytes: Int) -> Stdin.read { panic("a Reader calls read_into") }
  fn open_file(self) -> Stdin.open_file { :stream }
  fn stat_file(self) -> Stdin.stat_file { :stream }
}

fn failed_read(reason: FsError) -> Failure {
  Failure { exit_code: 2, message: "{io.error("standard input", reason)}" }
}

test "a busy pipe isn't taken for one that has ended" {
  arrivals = [Arrival { pause: 0s, bytes: copy "east 1\nserve\n".bytes }].list()
  with Stdin = FakePipe { arrivals, failure: :busy } {
    var intake = Intake(none, :trips)
    expect intake.next()?.trips() == 1
    expect intake.next() fails failed_read(:busy)
  }
}

data Piece { size: Int where 1 <= it <= 20, pause_ms: Int where 0 <= it <= 8 }

// The pauses are on both sides of the intake's patience, and the failure can come inside a line.
test "a pipe gives each trip that it finished, and then its end or its failure" (
  pieces: List<Piece>,
  reason: FsError,
) {
  failure = each(none, some(reason), some(FsError.busy), some(FsError.canceled))
  lines = List.filled_by(40, trip => "wait {trip + 1}\nserve\n").join("")
  var arrivals = List<Arrival>(), sent = 0
  for piece in pieces.first_items(20) {
    bytes = copy lines.bytes[sent..sent + piece.size]
    arrivals.push(Arrival { pause: Duration.from_ms(piece.pause_ms), bytes })
    sent += piece.size
  }

  if failure is none {
    arrivals.push(Arrival { pause: 0s, bytes: copy lines.bytes[sent..] })
  }

  finished = if failure is none { 40 } else { lines[..sent].count("serve\n") }

  var ticks = List<Int>(), reported: Failure? = none
  with Stdin = FakePipe { arrivals, failure } {
    var intake = Intake(none, :trips)
    {
      while intake.next() is some(batch) {
        ticks.extend(batch.all_moves().map(move => Int(move.ticks)))
      }
    } catch e {
      reported = e
    }
  }

  expect ticks == List.filled_by(finished, trip => 100 * (trip + 1))
  expect reported == failure.map(failed_read)
}
