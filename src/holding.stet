// Which schedules a valve has, and which others it would take.
import ./schedule { Label, Start, Version }

// Names a valve's schedules.
pub data Holding { running: Label, waiting: Label? = none }

// Returns what it has become by then, if the valve has taken nothing new.
pub fn Holding.at(self, now: Duration) -> Holding {
  if @waiting is some(next) and next.start <= now { Holding { running: next } } else { self }
}

pub fn Holding.has(self, label: Label) -> Bool { label == @running or @waiting == label }

// Returns the schedule that one with that start has to beat.
pub fn Holding.to_beat(self, start: Start, now: Duration) -> Label {
  if start <= now { @at(now).running } else { @waiting else @running }
}

pub fn Holding.would_take(self, label: Label, now: Duration) -> Bool {
  label.is_newer_than(@to_beat(label.start, now))
}

// A load needs a higher number. Only the radio settles a tie by the digest.
pub fn Holding.would_load(self, version: Version, start: Start, now: Duration) -> Bool {
  version > @to_beat(start, now).version
}

// One for later replaces the waiting one. One that has started runs, and drops a lower waiting one.
pub spec fn Holding.after_taking(self, label: Label, now: Duration) -> Holding {
  if label.start > now { return Holding { running: @running, waiting: label } }
  stays = @waiting is some(next) and next.is_newer_than(label)
  Holding { running: label, waiting: if stays { @waiting } else { none } }
}

// It runs nothing older than `earlier` did, and still has the waiting schedule or a newer one.
pub spec fn Holding.is_no_older_than(self, earlier: Holding) -> Bool {
  not earlier.running.is_newer_than(@running)
    and if earlier.waiting is some(next) { not next.is_newer_than(@waiting else @running) }
}

// Returns what two valves have once each has taken what it would from the other.
pub fn Holding.merged(self, other: Holding) -> Holding {
  running = if other.running.is_newer_than(@running) { other.running } else { @running }
  var newest = running
  if @waiting is some(label) and label.is_newer_than(newest) { newest = label }
  if other.waiting is some(label) and label.is_newer_than(newest) { newest = label }
  Holding { running, waiting: if newest == running { none } else { newest } }
}
