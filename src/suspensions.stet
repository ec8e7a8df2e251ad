// Notices that the coach was suspended, as by Ctrl-Z. The kernel keeps the events meanwhile, but
// new folders go unwatched and separate commands run together, so they can't be trusted.

import sockets { SignalQueue }

// A shorter suspension is overlooked.
const min_time = 2s

// A suspension is timed from the last call of `has_just_ended`, so call that this often.
pub const check_interval = 100ms

// The clock alone would take a busy coach for a suspended one. `continues` has to receive :cont.
pub type Suspensions { continues: read SignalQueue, last_checked: MonotonicTime }

pub fn Suspensions.new(continues: SignalQueue) -> Suspensions {
  Suspensions { continues, last_checked: Clock.monotonic() }
}

pub fn Suspensions.has_just_ended(edit self) -> Bool {
  // The clock is read on both sides of the queue, since a suspension can come between them.
  since = replace(edit @last_checked, Clock.monotonic())
  @continues.next(wait: 0s) is not none and Clock.monotonic() - since >= min_time
}
