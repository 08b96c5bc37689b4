import system { FsError }
import tasks

// What comes down a pipe in one read, after a pause.
data Arrival { pause: Duration, bytes: List<u8> }

// After its arrivals it closes, or else every read fails.
type FakePipe { arrivals: List<Arrival>, failure: FsError? }

FakePipe is Stdin {
  fn read_into(edit self, edit into: [u8]) -> Stdin.read_into {
    if @arrivals.is_empty() {
      return if @failure is some(reason) { :failed(reason) } else { :closed }
    }

    if tasks.sleep(replace(edit @arrivals[0].pause, 0s)) is not :woke { return :timed_out }
    bytes = @arrivals.remove(0).bytes
    into[..bytes.size].copy_from(bytes)
    :ok(bytes.size)
  }

  fn read(self, _max_bytes: Int) -> Stdin.read { panic("a Reader calls read_into") }
  fn open_file(self) -> Stdin.open_file { :stream }
  fn stat_file(self) -> Stdin.stat_file { :stream }
}

test "a busy pipe isn't taken for one that has ended" {
  arrivals = [Arrival { pause: 0s, bytes: copy "east 1\nserve\n".bytes }].list()
  with Stdin = FakePipe { arrivals, failure: :busy } {
    var intake = Intake(io.stdin(), :trips)
    expect intake.next()?.trips() == 1
    expect intake.next() fails io.Error { reason: :busy, .. }
  }
}
