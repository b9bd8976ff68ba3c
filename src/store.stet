// One whole schedule on one flash chip, and the pieces that have come of a newer one.
//
// The held schedule stays in one bank of the flash while pieces are written to the other, the
// spare. No record says which is which: after a crash, the newest bank that passes the check wins.
// So there's no moment at which a power cut could leave a valve without a schedule.
import ./flash { Bank, Flash }
import ./schedule { Label, Piece, Schedule }

type BankIndex = Int where 0 <= it <= 1

pub type Store { pub readonly held: Schedule, pub readonly flash: Flash, active: BankIndex }
  // A schedule is saved, and passes the check, before it's held.
  claim @flash.banks[@active].schedule() == @held or @held == Schedule.blank()

  claim not Schedule.blank().label.is_newer_than(@held.label)

  // No newer schedule is left lying whole in the flash, so there's always a piece to ask for.
  claim every bank in 0..2 { not @flash.banks[bank].is_full_of_newer_than(@held.label) }

  // The held schedule never goes back, and no call writes to the bank that it was in.
  claim every method {
    not (old @held.label).is_newer_than(@held.label)
      and identical(@flash.banks[old @active], (old @flash).banks[old @active])
  }

// The bank with the held schedule is unchanged in that flash.
pub spec fn Store.is_intact_in(self, torn: Flash) -> Bool {
  identical(torn.banks[@active], @flash.banks[@active])
}

// With the claims above, this covers a power cut at any point in any write, since it lets the spare
// bank hold anything at all.
pub proof fn a_crash_never_goes_back(store: Store, torn: Flash) {
  require store.is_intact_in(torn)

  claim not store.held.label.is_newer_than(Store.open(torn).held.label)
  claim Store.open(torn).held.label.version >= store.held.label.version
}

pub spec fn Store.has_nothing_newer_in(self, torn: Flash) -> Bool {
  every bank in 0..2 {
    if torn.banks[bank].schedule() is some(whole) { not @wants(whole.label) }
  }
}

// Unless the spare bank is left with a whole newer schedule, it restarts with the same one.
pub proof fn a_crash_changes_nothing(store: Store, torn: Flash) {
  require store.is_intact_in(torn) and store.has_nothing_newer_in(torn)

  claim Store.open(torn).held.label == store.held.label

  a_crash_never_goes_back(store, torn)
}

// Starts from whatever the flash holds, even if the power failed in the middle of a write.
pub fn Store.open(take flash: Flash) -> Store {
  claim every bank in 0..2 {
    if (old flash).banks[bank].schedule() is some(saved) { not result.wants(saved.label) }
  }

  (held, active) = newest_in(flash)
  tidy(edit flash.banks[1 - active], held.label)

  // If neither bank passed the check, this one may be full of bad pieces too.
  if flash.banks[active].is_full_of_newer_than(held.label) { flash.banks[active] = Bank {} }
  Store { held, flash, active }
}

fn newest_in(flash: Flash) -> (Schedule, BankIndex) {
  claim not Schedule.blank().label.is_newer_than(result.0.label)
  claim flash.banks[result.1].schedule() == result.0 or result.0 == Schedule.blank()
  claim every bank in 0..2 {
    if flash.banks[bank].schedule() is some(saved) { not saved.label.is_newer_than(result.0.label) }
  }

  var held = Schedule.blank(), active: BankIndex = 0
  for bank in 0..2 {
    if flash.banks[bank].schedule() is some(found) and found.label.is_newer_than(held.label) {
      held = found
      active = bank
    }
  }

  (held, active)
}

// Keeps only the good pieces of newer schedules, so that later restarts have less to check.
fn tidy(edit spare: Bank, held: Label) {
  claim not spare.is_full_of_newer_than(held)

  spare.keep_pages_newer_than(held)
  spare.drop_spoiled_pages()
  if spare.is_full_of_newer_than(held) { spare = Bank {} }
}

fn Store.spare(self) -> BankIndex { 1 - @active }

pub fn Store.spare_bank(self) -> read Bank { @flash.banks[@spare()] }

pub fn Store.wants(self, label: Label) -> Bool { label.is_newer_than(@held.label) }

// Returns whether that piece of a newer schedule has been saved.
pub fn Store.has(self, label: Label, index: Int) -> Bool {
  @flash.banks[@spare()].has(label, index)
}

// Returns whether that's a newer schedule, of which it has more pieces than the other store.
pub fn Store.has_more_of(self, label: Label, other: Store) -> Bool {
  (own, others) = (@spare_bank(), other.spare_bank())
  @wants(label)
    and own.has_any(label)
    and (not others.has_any(label) or own.count_of(label) > others.count_of(label))
}

// Copies the pieces that another store has of a schedule that's newer than the one it holds.
pub fn Store.copy_pieces_of(edit self, label: Label, other: Store) {
  proved require other.wants(label)
  claim @held == old @held

  spec was = @spare_bank()
  @flash.banks[@spare()].copy_pages_of(label, other.spare_bank())

  // It can only be full of what one of the two banks was full of.
  spec now = @flash.banks[1 - @active]
  prove if now.full_label() is some(full) {
    if full == label { other.spare_bank().has_all(full) } else { was.has_all(full) }
  }
}

pub fn Store.drop_pieces_of(edit self, label: Label) {
  claim @held == old @held

  spec was = @spare_bank()
  @flash.banks[@spare()].drop_pages_of(label)
  prove if @flash.banks[1 - @active].full_label() is some(full) { was.has_all(full) }
}

pub proof fn a_piece_is_missing(store: Store, label: Label) {
  require store.wants(label)

  claim any index in 0..label.piece_count { not store.has(label, index) }

  prove not store.flash.banks[store.spare()].has_all(label)
}

// The schedule is newer than the held one, and no wrong piece has been saved under its label.
pub spec fn Store.is_ready_for(self, next: Schedule) -> Bool {
  @wants(next.label) and @flash.banks[@spare()].agrees_with(next)
}

// This is `before` with one more piece of `next`, unless that piece made it switch.
pub spec fn Store.has_gained(self, before: Store, next: Schedule, piece: Piece) -> Bool {
  @held == next
    or (@held == before.held
      and @is_ready_for(next)
      and @spare_bank().has_any(next.label)
      and @spare_bank().count_of(next.label) >= before.spare_bank().count_of(next.label)
      and @has(next.label, piece.index)
      and every index in 0..next.label.piece_count {
        if before.has(next.label, index) { @has(next.label, index) }
      })
}

// Saves a piece of a newer schedule, and switches to that schedule if it's now whole. Returns false
// if the piece was of no use.
pub fn Store.add(edit self, piece: Piece, is_early: Bool = false) -> Bool {
  claim if not result { identical(self, old self) }
  claim @held == old @held or @held.label == piece.label
  claim every next: Schedule {
    if old @is_ready_for(next) and next.has(piece) { @has_gained(old self, next, piece) }
  }

  if not @wants(piece.label) or @has(piece.label, piece.index) { return false }
  @flash.banks[@spare()].write(piece, is_early)

  // A true piece leaves the bank in agreement with its schedule, which passes the check once full.
  spec written = @flash.banks[@spare()]
  prove every next: Schedule {
    if old @is_ready_for(next) and next.has(piece) { written.agrees_with(next) }
  }

  check_spare(edit @flash, edit @held, edit @active)
  true
}

// Saves a whole schedule and switches to it. Returns false unless it's newer than the held one.
pub fn Store.install(edit self, schedule: Schedule) -> Bool {
  claim result == old @wants(schedule.label)
  claim if result { @held == schedule } else { identical(self, old self) }

  if not @wants(schedule.label) { return false }
  @flash.banks[@spare()].write_all(schedule)
  check_spare(edit @flash, edit @held, edit @active)
  true
}

// A spare that's full of a newer schedule is either switched to or erased. If it were left, a bad
// piece in it would never be asked for again. One that's still full of an older schedule mustn't be
// erased, since it may have pieces of a longer, newer one on its later pages.
fn check_spare(edit flash: Flash, edit held: Schedule, edit active: BankIndex) {
  proved require not flash.banks[active].is_full_of_newer_than(held.label)
  claim every bank in 0..2 { not flash.banks[bank].is_full_of_newer_than(held.label) }
  claim if (old flash).banks[1 - old active].is_full_of_newer_than((old held).label) {
    if (old flash).banks[1 - old active].schedule() is some(found) { held == found }
  } else {
    identical(flash, old flash) and held == old held and active == old active
  }

  spare = 1 - active
  if not flash.banks[spare].is_full_of_newer_than(held.label) { return }
  if flash.banks[spare].schedule() is some(found) {
    held = found
    active = spare
  } else {
    flash.banks[spare] = Bank {}
  }
}

// Returns the indexes of the first few pieces that haven't been saved yet.
pub fn Store.missing(self, label: Label, at_most: Size) -> List<Size> {
  claim result.size <= at_most
  claim every index in result { index < label.piece_count and not @has(label, index) }
  claim if @wants(label) and at_most > 0 { result.size > 0 }

  var indexes = List<Size>()
  for index in 0..label.piece_count {
    invariant indexes.size > 0 or every earlier in 0..index { @has(label, earlier) }

    if indexes.size == at_most { break }
    if not @has(label, index) { indexes.push(index) }
  }

  prove if @wants(label) { not @flash.banks[@spare()].has_all(label) }
  indexes
}
