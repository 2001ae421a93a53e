// A signal mustn't leave the frames torn, since other programs read them without rolling back.
import sockets { Signals }
import unix { SignalKind }

// Runs the work to its end, and returns any signal to stop that came meanwhile. The caller then has
// to finish soon, and the program ends by that signal.
pub fn hold<E>(work: fn() fails E) -> SignalKind? {
  sockets.receive_signals([:int, :term, :hup], queue => {
    work()
    received = queue.next(wait: 0s)
    if received is some(signal) { Signals.exit_with_signal(signal) }
    received
  })
}
