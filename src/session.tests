import sim
import sockets { FakeSignals, Signals }
import system { FakeStdin, Stdout }
import ./drive { Drive, Tag }
import ./fake_drive { empty_drive }
import ./layout { Layout }
import ./shutdown { watching_signals }

with Signals = FakeSignals.new()

// Keeps track of the longest time for which nobody asked for the drive's notices.
type WatchedDrive { listened_at: MonotonicTime, longest_gap: Duration = 0s }

WatchedDrive is Drive {
  forward read, write, flush

  fn notices(edit self, wait: Bool) -> List<Tag> {
    now = Clock.monotonic()
    @longest_gap = max(@longest_gap, now - @listened_at)
    @listened_at = now
    Drive.notices(wait)
  }
}

type Pause = none_at_all | brief | long

table duration(pause: Pause) -> Duration {
  :none_at_all => 0s
  :brief       => 200ms
  :long        => 3s
}

// Pauses before it takes each reply.
shared type SlowReader { pauses: List<Pause>, replies: Int = 0 }

SlowReader is Stdout {
  fn write(self, _data: [u8]) { panic("replies are never buffered") }
  fn flush(self) -> Stdout.flush { :done }

  fn write_unbuffered(edit self, _data: [u8], _more_ms: Int) -> Stdout.write_unbuffered {
    if @pauses.pop() is some(pause) { Sim.delay(duration(pause).ms()) }
    @replies += 1
    :done
  }
}

// A request that has one reply.
table Ask        | line: Str {
  get            | "get 0"
  commit         | "commit"
  commit_durable | "commit durable"
  add            | "add a\nabort"
  append         | "append a\nabort"
  read           | "read 0"
  records        | "records"
  sync           | "sync"
  status         | "status"
}

data Exchange { ask: Ask, before_request: Pause, before_reply: Pause }

test "however slow its input and its reader are, a session keeps listening to the drive" (
  exchanges: [Exchange; 8],
) {
  var input = FakeStdin.new("add a\ncommit\n"), arrival = 0s
  for exchange in exchanges {
    arrival += duration(exchange.before_request)
    input.after(arrival, "{exchange.ask.line}\n")
  }

  reader = SlowReader { pauses: exchanges.map(exchange => exchange.before_reply) }
  fake = empty_drive(Layout { pages: 2, log_blocks: 16, record_bytes: 9 })
  with Stdin = take input, Stdout = take reader, Drive = take fake {
    with Drive = WatchedDrive { listened_at: Clock.monotonic() } {
      var engine = Engine.open()
      expect watching_signals((edit shutdown) => run(edit engine, edit shutdown)) == :closed
      expect Stdout.replies == exchanges.size + 3
      expect Drive.longest_gap < 500ms
    }
  }
}
