// What a valve keeps through a crash: two banks of pages, with one piece on each page.
import crc
import ./schedule { Label, Piece, Schedule }

// The checksum shows that a power cut has spoiled this page, so that only it is fetched again.
pub data Page {
  piece: Piece,
  is_early: Bool,  // The piece came before its schedule's start.
  checksum: u32,
}

// A page is kept under the index of its piece.
pub data Bank { pages: Map<Int, Page> = Map() }

pub data Flash { banks: [Bank; 2] = [Bank {}, Bank {}] }

fn checksum_of(piece: Piece, is_early: Bool) -> u32 {
  label = piece.label
  contents = schedule.digest_of(label.version, label.start, piece.waterings)
  crc.crc32(0, concat([
    contents.be_bytes(),
    label.digest.be_bytes(),
    u64(label.piece_count).be_bytes(),
    u64(piece.index).be_bytes(),
    u64(if is_early { 1 } else { 0 }).be_bytes(),
  ]))
}

pub fn Bank.write(edit self, piece: Piece, is_early: Bool = false) {
  claim @pages.get(piece.index) is some(page) and page.piece == piece
  claim every index: Int {
    index == piece.index or @pages.get(index) == (old @pages).get(index)
  }

  claim @has_any(piece.label) and @count_of(piece.label) >= (old self).count_of(piece.label)

  // It can't fill the bank with some other schedule.
  claim if @full_label() is some(full) { full == piece.label or (old self).has_all(full) }

  @pages[piece.index] = Page { piece, is_early, checksum: checksum_of(piece, is_early) }
}

pub fn Bank.write_all(edit self, whole: Schedule) {
  claim @has_all(whole.label) and @agrees_with(whole)

  for at, piece in whole.pieces {
    invariant every index in 0..at {
      @pages.get(index) is some(page) and page.piece == whole.pieces[index]
    }

    @write(piece)
  }
}

pub fn Bank.drop_spoiled_pages(edit self) {
  @pages.retain((_, page) => page.checksum == checksum_of(page.piece, page.is_early))
}

pub fn Bank.keep_pages_newer_than(edit self, label: Label) {
  @pages.retain((_, page) => page.piece.label.is_newer_than(label))
}

// Copies that schedule's pages from the other bank, in place of any that it had.
pub fn Bank.copy_pages_of(edit self, label: Label, other: Bank) {
  claim every index: Int {
    @pages.get(index)
      == if other.has(label, index) {
        other.pages.get(index)
      } else if (old self).has(label, index) {
        none
      } else {
        (old @pages).get(index)
      }
  }

  @drop_pages_of(label)
  for index, page in other.pages {
    if page.piece.label == label { @pages[index] = page }
  }
}

pub fn Bank.drop_pages_of(edit self, label: Label) {
  claim every index: Int {
    @pages.get(index) == if (old self).has(label, index) { none } else { (old @pages).get(index) }
  }

  @pages.retain((_, page) => page.piece.label != label)
}

pub fn Bank.has(self, label: Label, index: Int) -> Bool {
  @pages.get(index) is some(page) and page.piece.label == label
}

pub fn Bank.has_any(self, label: Label) -> Bool {
  @pages.any((_, page) => page.piece.label == label)
}

pub fn Bank.count_of(self, label: Label) -> Int {
  @pages.count((_, page) => page.piece.label == label)
}

// Returns the other schedules that would lose pieces to this one. A piece takes the place of one
// page, but a schedule's last piece takes the whole bank.
pub fn Bank.displaced_by(self, piece: Piece) -> List<Label> {
  if @lacks_only(piece) {
    labels = Set.of(@pages.map((_, page) => page.piece.label)).keys()
    return labels.filter(label => label != piece.label)
  }

  page = @pages.get(piece.index) else return []
  if page.piece.label == piece.label { [] } else { [page.piece.label] }
}

fn Bank.lacks_only(self, piece: Piece) -> Bool {
  for index in reverse 0..piece.label.piece_count {
    if index != piece.index and not @has(piece.label, index) { return false }
  }

  true
}

// Returns the label if the bank has a page for each of its pieces.
pub fn Bank.full_label(self) -> Label? {
  claim if result is some(full) { @has_all(full) }
  claim every full: Label {
    if @has_all(full) { result == full }
  }

  label = (try @pages.get(0)).piece.label

  // The last pieces usually arrive last, so a gap is found soonest from that end.
  for index in reverse 0..label.piece_count {
    if not @has(label, index) { return none }
  }

  label
}

pub fn Bank.is_full_of_newer_than(self, label: Label) -> Bool {
  @full_label() is some(full) and full.is_newer_than(label)
}

// Every page that carries this schedule's label has the right piece on it.
pub spec fn Bank.agrees_with(self, whole: Schedule) -> Bool {
  every index, piece in whole.pieces {
    if @has(whole.label, index) { @pages[index].piece == piece }
  }
}

pub spec fn Bank.has_all(self, label: Label) -> Bool {
  every index in 0..label.piece_count { @has(label, index) }
}

// Returns the schedule on these pages, if they pass its check.
pub fn Bank.schedule(self) -> Schedule? {
  // Each of its pieces comes from a page.
  claim if result is some(found) {
    every index, piece in found.pieces { @pages.get(index) is some(page) and page.piece == piece }
  }

  claim if result is some(found) { @full_label() == found.label }

  // A schedule whose pieces are all there is always found.
  claim every whole: Schedule {
    if @has_all(whole.label) and @agrees_with(whole) { result == whole }
  }

  label = try @full_label()
  Schedule.checked(label, List.filled_by(label.piece_count, index => @pages[index].piece))
}
