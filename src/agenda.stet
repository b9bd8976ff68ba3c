// The schedule that a valve waters by, and the one that waits for its start.
//
// Each is in a store of its own, on its own flash chip. At a start the two stores change roles, and
// nothing is written. No record says which is which: the newest schedule that has started runs, and
// the other waits if it's newer. So a start needs neither the radio nor power.
//
// A start can leave the pieces of an urgent schedule in the store that takes schedules for later.
// They're moved across when one of those needs the room.
import ./flash { Flash, Page }
import ./schedule { Label, Piece, Schedule, Start }
import ./store { Store }
import ./holding { Holding }

// The schedules and pieces that a valve keeps through a crash.
pub data Saved { chips: [Flash; 2] = [Flash {}, Flash {}] }

type Side = Int where 0 <= it <= 1

pub type Agenda {
  // Every message needs this, so it isn't looked up each time.
  pub readonly holding: Holding,
  pub readonly now: Duration,  // This is the latest time that it has been told.
  active: Side,
  stores: [Store; 2],
}
  claim @holding == holding_of(@stores, @active)

  // No schedule runs before its start, and none is still waiting at it.
  claim @stores[@active].held.label.start <= @now
  claim if @holding.waiting is some(next) { @now < next.start }

  // The running schedule never goes back, and no call writes to the bank that either one was in.
  claim every method {
    not (old @holding).running.is_newer_than(@holding.running)
      and every side in 0..2 { (old @stores)[side].is_intact_in(@stores[side].flash) }
  }

// With the claims above, these two cover a power cut at any point in any write, and of any length.
// Here the spare banks may hold anything but a whole newer schedule, and nothing is lost or gained.
pub proof fn a_crash_costs_neither_schedule(agenda: Agenda, torn: Saved, later: Duration) {
  require later >= agenda.now
  require every side in 0..2 { agenda.stores[side].is_intact_in(torn.chips[side]) }
  require every side in 0..2 { agenda.stores[side].has_nothing_newer_in(torn.chips[side]) }

  claim if Agenda.open(torn, later) returns restarted {
    restarted.holding == agenda.holding.at(later)
  }

  store.a_crash_changes_nothing(agenda.stores[0], torn.chips[0])

  // The same goes for the second chip, though the prover can find that by itself.
  store.a_crash_changes_nothing(agenda.stores[1], torn.chips[1])
}

// Here a spare may be whole too, as when the last piece was saved just in time. On the running
// schedule's chip it has to have started, since no other kind is written there.
pub proof fn a_crash_never_goes_back(agenda: Agenda, torn: Saved, later: Duration) {
  require later >= agenda.now
  require every side in 0..2 { agenda.stores[side].is_intact_in(torn.chips[side]) }
  require Store.open(torn.chips[agenda.active]).held.label.start <= later

  claim if Agenda.open(torn, later) returns restarted {
    restarted.holding.is_no_older_than(agenda.holding)
  }

  store.a_crash_never_goes_back(agenda.stores[0], torn.chips[0])
  store.a_crash_never_goes_back(agenda.stores[1], torn.chips[1])
}

// Starts from whatever the flash holds, even if the power failed in a write or a start has passed.
pub fn Agenda.open(take saved: Saved, now: Duration) -> Agenda {
  claim result.now == now
  claim result.stores[0].held.label == Store.open((old saved).chips[0]).held.label
  claim result.stores[1].held.label == Store.open((old saved).chips[1]).held.label

  first = Store.open(replace(edit saved.chips[0], Flash {}))
  stores = [first, Store.open(replace(edit saved.chips[1], Flash {}))]
  side = if stores[0].held.label.start <= now { 0 } else { 1 }
  if stores[side].held.label.start > now { panic("one store has the schedule that was running") }
  active = side_to_run(stores, side, now)
  Agenda { holding: holding_of(stores, active), now, active, stores }
}

// The other store takes over if its schedule is newer and has started.
fn side_to_run(stores: [Store; 2], active: Side, now: Duration) -> Side {
  other = stores[1 - active].held.label
  if other.start <= now and stores[active].wants(other) { 1 - active } else { active }
}

// A schedule in the other store that isn't newer has had its day, or was dropped.
fn holding_of(stores: [Store; 2], active: Side) -> Holding {
  (running, other) = (stores[active].held.label, stores[1 - active].held.label)
  Holding { running, waiting: if other.is_newer_than(running) { other } else { none } }
}

pub fn Agenda.saved(self) -> Saved { Saved { chips: [@stores[0].flash, @stores[1].flash] } }

pub fn Agenda.running(self) -> read Schedule {
  claim result.label == @holding.running and result.label.start <= @now

  @stores[@active].held
}

pub fn Agenda.waiting(self) -> read Schedule? {
  if @holding.waiting is none { none } else { @stores[1 - @active].held }
}

// Returns the running or the waiting schedule, whichever has that label.
pub fn Agenda.find(self, label: Label) -> read Schedule? {
  if label == @holding.running { return @running() }
  if @holding.waiting == label { @waiting() } else { none }
}

// Lets time pass. The waiting schedule runs if its start has come.
pub fn Agenda.advance(edit self, now: Duration) {
  claim @holding == (old @holding).at(now) and @now == max(old @now, now)
  claim @is_saved_like(old self)

  @now = max(@now, now)
  if @holding.waiting is some(next) and next.start <= now {
    @holding = Holding { running: next }
    @active = 1 - @active
  }
}

pub fn Agenda.wants(self, label: Label) -> Bool { @holding.would_take(label, @now) }

// Returns the store that a wanted schedule is saved in. One that has started replaces the running
// schedule, unless more of it was saved in the other store, where it can be finished.
fn Agenda.side_for(self, label: Label) -> Side {
  other = 1 - @active
  is_there = label.start > @now or @stores[other].has_more_of(label, @stores[@active])
  if is_there { other } else { @active }
}

// Keeps a schedule that has started and one for later from overwriting each other.
pub fn Agenda.make_room_for(edit self, piece: Piece) {
  claim @holding == old @holding and @now == old @now
  claim @keeps_pieces_of(piece.label, old self)
  claim if old @has(piece.label, piece.index) { identical(self, old self) }

  label = piece.label
  displaced = @stores[1 - @active].spare_bank().displaced_by(piece)
  if displaced.is_empty() or not @wants(label) or @has(label, piece.index) { return }
  for lost in displaced {
    invariant @holding == old @holding and @now == old @now and @keeps_pieces_of(label, old self)

    if not @wants(lost) { continue }
    if label.start <= @now < lost.start { @move_across(label) }
    if lost.start <= @now < label.start and not @gives_way(lost) { @move_across(lost) }
  }
}

// It has the same pieces of that schedule as `before` did, in one store or the other.
spec fn Agenda.keeps_pieces_of(self, label: Label, before: Agenda) -> Bool {
  bank = @stores[@side_for(label)].spare_bank()
  was = before.stores[before.side_for(label)].spare_bank()
  every index: Int {
    bank.has(label, index) == was.has(label, index)
      and if bank.has(label, index) { bank.pages[index] == was.pages[index] }
  }
}

// Moves a started schedule's pieces to the running store. They're all copied before any is erased,
// so a power cut leaves one store or the other with all of them.
fn Agenda.move_across(edit self, label: Label) {
  proved require label.start <= @now
  claim @holding == old @holding and @now == old @now
  claim @keeps_pieces_of(label, old self)
  claim every later: Label {
    if later.start > @now { @keeps_pieces_of(later, old self) }
  }

  (from, to) = (1 - @active, @active)
  if not @stores[from].has_more_of(label, @stores[to]) { return }
  @stores.edit_two(from, to, (source, target) => {
    target.copy_pieces_of(label, source)
    source.drop_pieces_of(label)
  })
}

// Returns whether moving that schedule would overwrite a started one that has more right to stay.
fn Agenda.gives_way(self, label: Label) -> Bool {
  in_the_way = @stores[@active].spare_bank()
  @stores[1 - @active].spare_bank().pages.any((index, page) => {
    page.piece.label == label
      and in_the_way.pages.get(index) is some(rival)
      and @outranks(rival, page)
  })
}

// A piece that came early gives way to one that didn't. Otherwise the older does.
fn Agenda.outranks(self, rival: Page, page: Page) -> Bool {
  label = rival.piece.label
  if label == page.piece.label or label.start > @now or not @wants(label) { return false }
  if rival.is_early != page.is_early { return page.is_early }
  label.is_newer_than(page.piece.label)
}

// Returns whether that piece of a wanted schedule has been saved.
pub fn Agenda.has(self, label: Label, index: Int) -> Bool {
  @stores[@side_for(label)].has(label, index)
}

pub proof fn a_piece_is_missing(agenda: Agenda, label: Label) {
  require agenda.wants(label)

  claim any index in 0..label.piece_count { not agenda.has(label, index) }

  store.a_piece_is_missing(agenda.stores[agenda.side_for(label)], label)
}

// The schedule is wanted, and no wrong piece has been saved under its label.
pub spec fn Agenda.is_ready_for(self, next: Schedule) -> Bool {
  @wants(next.label) and @stores[@side_for(next.label)].is_ready_for(next)
}

// This is `before` with one more piece of `next`, unless that piece made it whole.
pub spec fn Agenda.has_gained(self, before: Agenda, next: Schedule, piece: Piece) -> Bool {
  @find(next.label) == next
    or (@holding == before.holding
      and @is_ready_for(next)
      and @has(next.label, piece.index)
      and every index in 0..next.label.piece_count {
        if before.has(next.label, index) { @has(next.label, index) }
      })
}

pub spec fn Agenda.has_same_pieces(self, other: Agenda, label: Label) -> Bool {
  @is_saved_like(other) and @side_for(label) == other.side_for(label)
}

// Only the time differs.
pub spec fn Agenda.is_saved_like(self, other: Agenda) -> Bool { identical(@stores, other.stores) }

// Returns the indexes of the first few pieces that haven't been saved yet.
pub fn Agenda.missing(self, label: Label, at_most: Size) -> List<Size> {
  claim every index in result { index < label.piece_count and not @has(label, index) }
  claim if @wants(label) and at_most > 0 { result.size > 0 }

  @stores[@side_for(label)].missing(label, at_most)
}

// Saves a piece of a wanted schedule, which runs or waits if it's now whole. Returns false if the
// piece was of no use.
pub fn Agenda.add(edit self, piece: Piece) -> Bool {
  claim @now == old @now
  claim if not result { identical(self, old self) }
  claim @holding == old @holding
    or (old @wants(piece.label) and @holding == (old @holding).after_taking(piece.label, @now))
  claim every next: Schedule {
    if old @is_ready_for(next) and next.has(piece) { @has_gained(old self, next, piece) }
  }

  if not @wants(piece.label) { return false }
  @make_room_for(piece)
  @save(piece)
}

fn Agenda.save(edit self, piece: Piece) -> Bool {
  proved require @wants(piece.label)
  claim @now == old @now
  claim result == not old @has(piece.label, piece.index)
  claim if not result { identical(self, old self) }
  claim @holding == old @holding or @holding == (old @holding).after_taking(piece.label, @now)
  claim every next: Schedule {
    if old @is_ready_for(next) and next.has(piece) { @has_gained(old self, next, piece) }
  }

  side = @side_for(piece.label)
  is_saved = @stores[side].add(piece, is_early: piece.label.start > @now)
  @active = side_to_run(@stores, @active, @now)
  @holding = holding_of(@stores, @active)
  is_saved
}

// Saves a whole schedule, which then runs or waits. Returns false unless it's wanted.
pub fn Agenda.install(edit self, schedule: Schedule) -> Bool {
  claim @now == old @now and result == old @wants(schedule.label)
  claim if result {
    @find(schedule.label) == schedule
      and @holding == (old @holding).after_taking(schedule.label, @now)
  } else {
    identical(self, old self)
  }

  if not @wants(schedule.label) { return false }
  side = @side_for(schedule.label)
  is_saved = @stores[side].install(schedule)
  @active = side_to_run(@stores, @active, @now)
  @holding = holding_of(@stores, @active)
  is_saved
}
