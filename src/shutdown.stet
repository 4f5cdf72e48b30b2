// Notices when the operator asks a run to stop. The signal interrupts nothing by itself.
import sockets { SignalQueue }
import unix { SignalKind }

pub type Shutdown { queue: read SignalQueue, received: SignalKind? = none }

// While the work runs, SIGTERM and SIGINT don't end the program.
pub fn watching_signals<R: Owned, E>(work: fn(edit Shutdown) -> R fails E) -> R {
  sockets.receive_signals([:term, :int], queue => {
    var shutdown = Shutdown { queue }
    work(edit shutdown)
  })
}

// The first signal that has been sent by now, if any.
pub fn Shutdown.signal(edit self) -> SignalKind? {
  if @received is none { @received = @queue.next(wait: 0s) }
  @received
}

pub fn Shutdown.is_asked_for(edit self) -> Bool { @signal() is not none }
