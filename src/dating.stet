// Decides what time a report is about.
import error
import ./edits { Stamp }
import ./reports { Reading }

// How far ahead a report may be dated, since a lead's clock may be a little fast.
const max_clock_skew = 2s

// Who sent a report, and when it came in. `now` is the server's exact time. The stamp has the time
// that the log will show, which the store has rounded down to the millisecond.
pub type Arrival { pub readonly stamp: Stamp, pub readonly now: Moment }
  claim @stamp.at <= @now

// The store's time stands still while a clock that was set back catches up, and is then the later.
pub fn Arrival.new(take stamp: Stamp, clock: Moment) -> Arrival {
  now = max(clock, stamp.at)
  Arrival { stamp, now }
}

// `sent` is the lead's `as_of`, and `current` is the milestone's present progress.
pub fn Arrival.date(self, sent: Moment?, current: Reading?) -> Moment {
  as_of = sent else return @default_date(current)

  // A report dated ahead supersedes every true one until that date.
  if as_of > @now + max_clock_skew {
    fail error.with_field(error.bad_request("is in the future"), "as_of")
  }

  as_of
}

// An undated report normally has the log's time. With the exact time it would differ from its entry
// in the log, and would beat a correction that's dated by a clock with only milliseconds. It takes
// the exact time only where rounding down would make it lose to progress whose time has passed.
fn Arrival.default_date(self, current: Reading?) -> Moment {
  if current is some(held) and @stamp.at < held.as_of <= @now { @now } else { @stamp.at }
}
