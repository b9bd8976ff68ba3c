// Where the pieces of an unfinished schedule are saved, and which of them survive.
//
// Each chip has one spare bank, in which schedules overwrite each other. A schedule that has
// started and one for later are kept apart like this:
// 1. One that has started is saved on the running chip, and one for later on the waiting chip.
// 2. A start can strand a started schedule's pieces on the waiting chip, because the chips have
//    changed roles or because its own start has come. It goes on being saved there.
// 3. If it's about to overwrite one for later there, or be overwritten by one, it first moves to
//    the running chip.
// 4. That move may overwrite a second started schedule. So if it's the one for later that needs the
//    room, the stranded one stays, and loses pieces, when the second outranks it.
part of agenda

// Returns the chip that a wanted schedule is saved on (steps 1 and 2).
fn Agenda.chip_for(self, label: Label) -> Chip {
  if not @has_started(label) or @is_stranded(label) { @waiting_chip() } else { @running_chip }
}

fn Agenda.has_started(self, label: Label) -> Bool { label.start <= @now }

// Returns whether a started schedule has more pieces on the waiting chip than on the running one,
// and can be finished there.
fn Agenda.is_stranded(self, label: Label) -> Bool {
  @stores[@waiting_chip()].has_more_of(label, @stores[@running_chip])
}

// Makes any move that's needed before that piece is saved (steps 3 and 4).
pub fn Agenda.make_room_for(edit self, piece: Piece) {
  claim @holding == old @holding and @now == old @now
  claim @keeps_pieces_of(piece.label, old self)
  claim if not old @wants(piece.label) or old @has(piece.label, piece.index) {
    identical(self, old self)
  }

  arriving = piece.label
  displaced = @stores[@waiting_chip()].spare_bank().displaced_by(piece)
  if displaced.is_empty() or not @wants(arriving) or @has(arriving, piece.index) { return }
  for at_risk in displaced {
    invariant @holding == old @holding and @now == old @now and @keeps_pieces_of(arriving, old self)

    if not @wants(at_risk) or @has_started(at_risk) == @has_started(arriving) { continue }
    if @has_started(arriving) {
      // It mustn't overwrite one for later, and has to be saved somewhere. So it always moves.
      @move_if_stranded(arriving)
    } else if not @is_outranked(at_risk) {
      // One for later can only be saved on this chip, so it's the started one that has to leave.
      @move_if_stranded(at_risk)
    }
  }
}

// Returns whether moving a stranded schedule would overwrite a page that has more right to stay.
fn Agenda.is_outranked(self, stranded: Label) -> Bool {
  target = @stores[@running_chip].spare_bank()
  @stores[@waiting_chip()].spare_bank().pages.any((index, page) => {
    page.piece.label == stranded
      and target.pages.get(index) is some(occupant)
      and occupant.piece.label != stranded
      and @has_started(occupant.piece.label)
      and @wants(occupant.piece.label)
      and outranks(occupant, page)
  })
}

// A piece that came before its start gives way to one that didn't. Otherwise the older does.
fn outranks(page: Page, other: Page) -> Bool {
  if page.is_early != other.is_early { return other.is_early }
  page.piece.label.is_newer_than(other.piece.label)
}

// Moves a started schedule's pieces to the running chip. They're all copied before any is erased,
// so a power cut leaves one chip or the other with all of them.
fn Agenda.move_if_stranded(edit self, label: Label) {
  proved require label.start <= @now
  claim @holding == old @holding and @now == old @now
  claim @keeps_pieces_of(label, old self)
  claim every later: Label {
    if later.start > @now { @keeps_pieces_of(later, old self) }
  }

  if not @is_stranded(label) { return }
  (from, to) = (@waiting_chip(), @running_chip)
  @stores.edit_two(from, to, (source, target) => {
    target.copy_pieces_of(label, source)
    source.drop_pieces_of(label)
  })
}
