// The schedule that a valve waters by, and the one that waits for its start.
//
// Each is in a store of its own, on its own flash chip. At a start the two stores change roles, and
// nothing is written. No record says which is which: the newest schedule that has started runs, and
// the other waits if it's newer. So a start needs neither the radio nor power.
import ./flash { Flash }
import ./schedule { Label, Piece, Schedule, Start }
import ./store { Store }

// All that a valve keeps through a crash.
pub data Saved { chips: [Flash; 2] = [Flash {}, Flash {}] }

// Names a valve's schedules.
pub data Holding { running: Label, waiting: Label? = none }

// Returns what it has become by then, if the valve has taken nothing new.
pub fn Holding.at(self, now: Duration) -> Holding {
  if @waiting is some(next) and next.start <= now { Holding { running: next } } else { self }
}

pub fn Holding.has(self, label: Label) -> Bool { label == @running or @waiting == label }

// Returns the schedule that one with that start has to beat.
pub fn Holding.rival(self, start: Start, now: Duration) -> Label {
  if start <= now { @at(now).running } else { @waiting else @running }
}

pub fn Holding.would_take(self, label: Label, now: Duration) -> Bool {
  label.is_newer_than(@rival(label.start, now))
}

// Returns what two valves have once each has taken what it would from the other.
pub fn Holding.merged(self, other: Holding) -> Holding {
  running = if other.running.is_newer_than(@running) { other.running } else { @running }
  var newest = running
  if @waiting is some(label) and label.is_newer_than(newest) { newest = label }
  if other.waiting is some(label) and label.is_newer_than(newest) { newest = label }
  Holding { running, waiting: if newest == running { none } else { newest } }
}

type Side = Int where 0 <= it <= 1

pub type Agenda {
  pub readonly holding: Holding,  // Every message needs this, so it isn't looked up each time.
  pub readonly now: Duration,     // This is the latest time that it has been told.
  active: Side,
  stores: [Store; 2],
}
  claim @holding == holding_of(@stores, @active)

// Starts from whatever the flash holds, even if the power failed in a write or a start has passed.
pub fn Agenda.open(take saved: Saved, now: Duration) -> Agenda {
  first = Store.open(replace(edit saved.chips[0], Flash {}))
  stores = [first, Store.open(replace(edit saved.chips[1], Flash {}))]
  side = if stores[0].held.label.start <= now { 0 } else { 1 }
  if stores[side].held.label.start > now { panic("one store has the schedule that was running") }
  active = side_to_run(stores, side, now)
  Agenda { holding: holding_of(stores, active), now, active, stores }
}

// The other store takes over if its schedule is newer and has started.
fn side_to_run(stores: [Store; 2], active: Side, now: Duration) -> Side {
  other = stores[1 - active].held.label
  if other.start <= now and stores[active].wants(other) { 1 - active } else { active }
}

// A schedule in the other store that isn't newer has had its day, or was dropped.
fn holding_of(stores: [Store; 2], active: Side) -> Holding {
  (running, other) = (stores[active].held.label, stores[1 - active].held.label)
  Holding { running, waiting: if other.is_newer_than(running) { other } else { none } }
}

pub fn Agenda.saved(self) -> Saved { Saved { chips: [@stores[0].flash, @stores[1].flash] } }

pub fn Agenda.running(self) -> read Schedule { @stores[@active].held }

pub fn Agenda.waiting(self) -> read Schedule? {
  if @holding.waiting is none { none } else { @stores[1 - @active].held }
}

// Returns the running or the waiting schedule, whichever has that label.
pub fn Agenda.find(self, label: Label) -> read Schedule? {
  if label == @holding.running { return @running() }
  if @holding.waiting == label { @waiting() } else { none }
}

// Lets time pass. The waiting schedule runs if its start has come.
pub fn Agenda.advance(edit self, now: Duration) {
  @now = max(@now, now)
  if @holding.waiting is some(next) and next.start <= now {
    @holding = Holding { running: next }
    @active = 1 - @active
  }
}

pub fn Agenda.wants(self, label: Label) -> Bool { @holding.would_take(label, @now) }

// Returns the store that a wanted schedule is saved in. One that has started replaces the running
// schedule, unless it was partly saved in the other store and can be finished there.
fn Agenda.side_for(self, label: Label) -> Side {
  other = 1 - @active
  if label.start > @now or @stores[other].has_begun(label) { other } else { @active }
}

// Returns whether that piece of a wanted schedule has been saved.
pub fn Agenda.has(self, label: Label, index: Int) -> Bool {
  @stores[@side_for(label)].has(label, index)
}

pub proof fn a_piece_is_missing(agenda: Agenda, label: Label) {
  require agenda.wants(label)

  claim any index in 0..label.piece_count { not agenda.has(label, index) }

  store.a_piece_is_missing(agenda.stores[agenda.side_for(label)], label)
}

// The schedule is wanted, and no wrong piece has been saved under its label.
pub spec fn Agenda.is_ready_for(self, next: Schedule) -> Bool {
  @wants(next.label) and @stores[@side_for(next.label)].is_ready_for(next)
}

// This is `before` with one more piece of `next`, unless that piece made it whole.
pub spec fn Agenda.has_gained(self, before: Agenda, next: Schedule, piece: Piece) -> Bool {
  @find(next.label) == next
    or (@holding == before.holding
      and @is_ready_for(next)
      and @has(next.label, piece.index)
      and every index in 0..next.label.piece_count {
        if before.has(next.label, index) { @has(next.label, index) }
      })
}

// Only the time differs.
pub spec fn Agenda.is_saved_like(self, other: Agenda) -> Bool { identical(@stores, other.stores) }

// Returns the indexes of the first few pieces that haven't been saved yet.
pub fn Agenda.missing(self, label: Label, at_most: Size) -> List<Size> {
  @stores[@side_for(label)].missing(label, at_most)
}

// Saves a piece of a wanted schedule, which runs or waits if it's now whole. Returns false if the
// piece was of no use.
pub fn Agenda.add(edit self, piece: Piece) -> Bool {
  if not @wants(piece.label) { return false }
  side = @side_for(piece.label)
  is_saved = @stores[side].add(piece)
  @active = side_to_run(@stores, @active, @now)
  @holding = holding_of(@stores, @active)
  is_saved
}

// Saves a whole schedule, which then runs or waits. Returns false unless it's wanted.
pub fn Agenda.install(edit self, schedule: Schedule) -> Bool {
  if not @wants(schedule.label) { return false }
  side = @side_for(schedule.label)
  is_saved = @stores[side].install(schedule)
  @active = side_to_run(@stores, @active, @now)
  @holding = holding_of(@stores, @active)
  is_saved
}
