// The terms that the agenda's claims use, and its lemmas. The program never runs any of this.
part of agenda

// The schedule is wanted, and no wrong piece has been saved under its label.
pub spec fn Agenda.is_ready_for(self, next: Schedule) -> Bool {
  @wants(next.label) and @stores[@chip_for(next.label)].is_ready_for(next)
}

// This is `before` with one more piece of `next`, unless that piece made it whole.
pub spec fn Agenda.has_gained(self, before: Agenda, next: Schedule, piece: Piece) -> Bool {
  @find(next.label) == next
    or (@holding == before.holding
      and @is_ready_for(next)
      and @has(next.label, piece.index)
      and every index in 0..next.label.piece_count {
        if before.has(next.label, index) { @has(next.label, index) }
      })
}

pub spec fn Agenda.has_same_pieces(self, other: Agenda, label: Label) -> Bool {
  @is_saved_like(other) and @chip_for(label) == other.chip_for(label)
}

// Only the time differs.
pub spec fn Agenda.is_saved_like(self, other: Agenda) -> Bool { identical(@stores, other.stores) }

// It has the same pieces of that schedule as `before` did, in one store or the other.
spec fn Agenda.keeps_pieces_of(self, label: Label, before: Agenda) -> Bool {
  bank = @stores[@chip_for(label)].spare_bank()
  was = before.stores[before.chip_for(label)].spare_bank()
  every index: Int {
    bank.has(label, index) == was.has(label, index)
      and if bank.has(label, index) { bank.pages[index] == was.pages[index] }
  }
}

pub proof fn a_piece_is_missing(agenda: Agenda, label: Label) {
  require agenda.wants(label)

  claim any index in 0..label.piece_count { not agenda.has(label, index) }

  store.a_piece_is_missing(agenda.stores[agenda.chip_for(label)], label)
}

// With Agenda's claims, these two cover a power cut at any point in any write, and of any length.
// Here the spare banks may hold anything but a whole newer schedule, and nothing is lost or gained.
pub proof fn a_crash_costs_neither_schedule(agenda: Agenda, torn: Saved, later: Duration) {
  require later >= agenda.now
  require every chip in 0..2 { agenda.stores[chip].is_intact_in(torn.chips[chip]) }
  require every chip in 0..2 { agenda.stores[chip].has_nothing_newer_in(torn.chips[chip]) }

  claim if Agenda.open(torn, later) returns restarted {
    restarted.holding == agenda.holding.at(later)
  }

  store.a_crash_changes_nothing(agenda.stores[0], torn.chips[0])

  // The same goes for the second chip, though the prover can find that by itself.
  store.a_crash_changes_nothing(agenda.stores[1], torn.chips[1])
}

// Here a spare may be whole too, as when the last piece was saved just in time. On the running
// schedule's chip it has to have started, since no other kind is written there.
pub proof fn a_crash_never_goes_back(agenda: Agenda, torn: Saved, later: Duration) {
  require later >= agenda.now
  require every chip in 0..2 { agenda.stores[chip].is_intact_in(torn.chips[chip]) }
  require Store.open(torn.chips[agenda.running_chip]).held.label.start <= later

  claim if Agenda.open(torn, later) returns restarted {
    restarted.holding.is_no_older_than(agenda.holding)
  }

  store.a_crash_never_goes_back(agenda.stores[0], torn.chips[0])
  store.a_crash_never_goes_back(agenda.stores[1], torn.chips[1])
}
