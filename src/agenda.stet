// The schedule that a valve waters by, and the one that waits for its start.
//
// Each is in a store of its own, on its own flash chip. At a start the two stores change roles, and
// nothing is written. No record says which is which: the newest schedule that has started runs, and
// the other waits if it's newer. So a start needs neither the radio nor power.
part agenda_pieces, agenda_proofs

import ./flash { Flash, Page }
import ./holding { Holding }
import ./schedule { Label, Piece, Schedule }
import ./store { Store }

// The schedules and pieces that a valve keeps through a crash.
pub data Saved { chips: [Flash; 2] = [Flash {}, Flash {}] }

// An index into the two flash chips, and so into their stores.
type Chip = Int where 0 <= it <= 1

pub type Agenda {
  // Every message needs this, so it isn't looked up each time.
  pub readonly holding: Holding,
  pub readonly now: Duration,  // This is the latest time that it has been told.
  running_chip: Chip,
  stores: [Store; 2],
}
  claim @holding == holding_of(@stores, @running_chip)

  // No schedule runs before its start, and none is still waiting at it.
  claim @stores[@running_chip].held.label.start <= @now
  claim if @holding.waiting is some(next) { @now < next.start }

  // The running schedule never goes back, and no call writes to the bank that either one was in.
  claim every method {
    not (old @holding).running.is_newer_than(@holding.running)
      and every chip in 0..2 { (old @stores)[chip].is_intact_in(@stores[chip].flash) }
  }

// Starts from whatever the flash holds, even if the power failed in a write or a start has passed.
pub fn Agenda.open(take saved: Saved, now: Duration) -> Agenda {
  claim result.now == now
  claim result.stores[0].held.label == Store.open((old saved).chips[0]).held.label
  claim result.stores[1].held.label == Store.open((old saved).chips[1]).held.label

  first = Store.open(replace(edit saved.chips[0], Flash {}))
  stores = [first, Store.open(replace(edit saved.chips[1], Flash {}))]
  chip = if stores[0].held.label.start <= now { 0 } else { 1 }
  if stores[chip].held.label.start > now { panic("one store has the schedule that was running") }
  (running_chip, holding) = assign_roles(stores, chip, now)
  Agenda { holding, now, running_chip, stores }
}

// Returns the chip that runs from now on, and what the valve then holds. The other chip takes over
// from this one if its schedule is newer and has started.
fn assign_roles(stores: [Store; 2], chip: Chip, now: Duration) -> (Chip, Holding) {
  other = stores[1 - chip].held.label
  running_chip = if other.start <= now and stores[chip].wants(other) { 1 - chip } else { chip }
  (running_chip, holding_of(stores, running_chip))
}

// A schedule in the other store that isn't newer has had its day, or was dropped.
fn holding_of(stores: [Store; 2], running_chip: Chip) -> Holding {
  (running, other) = (stores[running_chip].held.label, stores[1 - running_chip].held.label)
  Holding { running, waiting: if other.is_newer_than(running) { other } else { none } }
}

// The waiting schedule is on this chip, if there is one.
fn Agenda.waiting_chip(self) -> Chip { 1 - @running_chip }

pub fn Agenda.saved(self) -> Saved { Saved { chips: [@stores[0].flash, @stores[1].flash] } }

pub fn Agenda.running(self) -> read Schedule {
  claim result.label == @holding.running and result.label.start <= @now

  @stores[@running_chip].held
}

pub fn Agenda.waiting(self) -> read Schedule? {
  if @holding.waiting is none { none } else { @stores[@waiting_chip()].held }
}

// Returns the running or the waiting schedule, whichever has that label.
pub fn Agenda.find(self, label: Label) -> read Schedule? {
  if label == @holding.running { return @running() }
  if @holding.waiting == label { @waiting() } else { none }
}

// Lets time pass. The waiting schedule runs if its start has come.
pub fn Agenda.advance(edit self, now: Duration) {
  claim @holding == (old @holding).at(now) and @now == max(old @now, now)
  claim @is_saved_like(old self)

  @now = max(@now, now)
  if @holding.waiting is some(next) and next.start <= now {
    @holding = Holding { running: next }
    @running_chip = 1 - @running_chip
  }
}

pub fn Agenda.wants(self, label: Label) -> Bool { @holding.would_take(label, @now) }

// Returns whether that piece of a wanted schedule has been saved.
pub fn Agenda.has(self, label: Label, index: Int) -> Bool {
  @stores[@chip_for(label)].has(label, index)
}

// Returns the indexes of the first few pieces that haven't been saved yet.
pub fn Agenda.missing(self, label: Label, at_most: Size) -> List<Size> {
  claim every index in result { index < label.piece_count and not @has(label, index) }
  claim if @wants(label) and at_most > 0 { result.size > 0 }

  @stores[@chip_for(label)].missing(label, at_most)
}

// Saves a piece of a wanted schedule, which runs or waits if it's now whole. Returns false if the
// piece was of no use. Call `make_room_for` first, or it may overwrite pieces that should survive.
pub fn Agenda.save(edit self, piece: Piece) -> Bool {
  claim @now == old @now
  claim result == (old @wants(piece.label) and not old @has(piece.label, piece.index))
  claim if not result { identical(self, old self) }
  claim @holding == old @holding
    or (old @wants(piece.label) and @holding == (old @holding).after_taking(piece.label, @now))
  claim every next: Schedule {
    if old @is_ready_for(next) and next.has(piece) { @has_gained(old self, next, piece) }
  }

  if not @wants(piece.label) { return false }
  chip = @chip_for(piece.label)
  is_saved = @stores[chip].add(piece, is_early: piece.label.start > @now)
  (@running_chip, @holding) = assign_roles(@stores, @running_chip, @now)
  is_saved
}

// Saves a whole schedule, which then runs or waits. Returns false unless it's wanted.
pub fn Agenda.install(edit self, schedule: Schedule) -> Bool {
  claim @now == old @now and result == old @wants(schedule.label)
  claim if result {
    @find(schedule.label) == schedule
      and @holding == (old @holding).after_taking(schedule.label, @now)
  } else {
    identical(self, old self)
  }

  if not @wants(schedule.label) { return false }
  chip = @chip_for(schedule.label)
  is_saved = @stores[chip].install(schedule)
  (@running_chip, @holding) = assign_roles(@stores, @running_chip, @now)
  is_saved
}
