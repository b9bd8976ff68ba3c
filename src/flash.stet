// What a valve keeps through a crash: two banks of pages, with one piece on each page.
import crc
import ./schedule { Label, Piece, Schedule }

// The checksum shows that a power cut has spoiled this page, so that only it is fetched again.
pub data Page { piece: Piece, checksum: u32 }

// A page is kept under the index of its piece.
pub data Bank { pages: Map<Int, Page> = Map() }

pub data Flash { banks: [Bank; 2] = [Bank {}, Bank {}] }

fn checksum_of(piece: Piece) -> u32 {
  label = piece.label
  contents = schedule.digest_of(label.version, piece.waterings)
  crc.crc32(0, concat([
    contents.be_bytes(),
    label.digest.be_bytes(),
    u64(label.piece_count).be_bytes(),
    u64(piece.index).be_bytes(),
  ]))
}

pub fn Bank.write(edit self, piece: Piece) {
  @pages[piece.index] = Page { piece, checksum: checksum_of(piece) }
}

pub fn Bank.drop_spoiled_pages(edit self) {
  @pages.retain((_, page) => page.checksum == checksum_of(page.piece))
}

pub fn Bank.keep_pages_newer_than(edit self, label: Label) {
  @pages.retain((_, page) => page.piece.label.is_newer_than(label))
}

pub fn Bank.has(self, label: Label, index: Int) -> Bool {
  @pages.get(index) is some(page) and page.piece.label == label
}

// Returns the label if the bank has a page for each of its pieces.
pub fn Bank.full_label(self) -> Label? {
  label = (try @pages.get(0)).piece.label

  // The last pieces usually arrive last, so a gap is found soonest from that end.
  for index in reverse 0..label.piece_count {
    if not @has(label, index) { return none }
  }

  label
}

// Returns the schedule on these pages, if they pass its check.
pub fn Bank.schedule(self) -> Schedule? {
  // Each of its pieces comes from a page.
  claim if result is some(found) {
    every index, piece in found.pieces { @pages.get(index) is some(page) and page.piece == piece }
  }

  label = try @full_label()
  Schedule.checked(label, List.filled_by(label.piece_count, index => @pages[index].piece))
}
