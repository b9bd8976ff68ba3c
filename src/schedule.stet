// A numbered watering schedule, the pieces that it travels in, and the check that makes a schedule
// out of pieces again. Other modules can only get a Schedule from `new` or from that check.
import sha256

pub const minutes_per_day = 24 * 60

// A watering is 8 bytes, so a piece and its label fit in one 127-byte radio frame.
pub const waterings_per_piece = 8

pub type ValveId = Int where 1 <= it <= 0xffff_ffff

// Version 0 is the blank schedule that a valve leaves the factory with.
pub type Version = Int where it >= 0
pub type MinuteOfDay = Int where 0 <= it < minutes_per_day
pub type Minutes = Int where 1 <= it <= minutes_per_day

// When a schedule takes over, counted from day 1 00:00.
pub type Start = Duration where it >= 0s

// Opens one valve at the same time every day. It may run past midnight.
pub data Watering { valve: ValveId, start: MinuteOfDay, minutes: Minutes }

// Names a schedule. The digest tells apart two schedules that were given the same number.
pub data Label { version: Version, digest: u64, piece_count: PieceCount, start: Start }
pub type PieceCount = Int where it >= 1

pub data Piece { label: Label, index: Size, waterings: List<Watering> }

pub type Schedule { pub readonly label: Label, pub readonly pieces: List<Piece> }
  // Every piece is there, in its place, and they all belong to the same version.
  claim @pieces.size == @label.piece_count
  claim every index, piece in @pieces { piece.label == @label and piece.index == index }

  // Its waterings fit in a list and match its digest, so a valve that gets every piece can run it.
  claim joined(@pieces).size <= 1 << 48
  claim digest_of(@label.version, @label.start, joined(@pieces)) == @label.digest

// Any two different labels are ordered, so neighbors always agree on which of them is behind.
pub fn Label.is_newer_than(self, other: Label) -> Bool {
  claim if @version != other.version { result == (@version > other.version) }

  (@version, @digest, @piece_count, @start)
    > (other.version, other.digest, other.piece_count, other.start)
}

pub proof fn one_of_two_labels_is_newer(a: Label, b: Label) {
  claim (a != b) == (a.is_newer_than(b) or b.is_newer_than(a))
  claim not (a.is_newer_than(b) and b.is_newer_than(a))
}

pub fn digest_of(version: Version, start: Start, waterings: [Watering]) -> u64 {
  var hash = sha256.Sha256.new()
  hash.add(u64(version).be_bytes())
  hash.add(u64(start.micros()).be_bytes())
  for watering in waterings {
    hash.add(u32(watering.valve).be_bytes())
    hash.add(u16(watering.start).be_bytes())
    hash.add(u16(watering.minutes).be_bytes())
  }

  hash.digest().be64(0) else panic("a SHA-256 has 32 bytes")
}

// Cuts the waterings into pieces. A schedule with no waterings has one empty piece.
pub fn Schedule.new(version: Version, waterings: [Watering], start: Start = 0s) -> Schedule {
  claim result.label.version == version and result.waterings() == waterings
  claim result.label.start == start

  piece_count = max(waterings.size.ceil_div(waterings_per_piece), 1)
  label = Label { version, digest: digest_of(version, start, waterings), piece_count, start }
  pieces = List.filled_by(piece_count, index => Piece {
    label,
    index,
    waterings: waterings[index * waterings_per_piece..].first_items(waterings_per_piece),
  })

  proof pieces_join_up(pieces, waterings, piece_count)
  Schedule { label, pieces }
}

proof fn pieces_join_up(pieces: [Piece], waterings: [Watering], count: Int) {
  require 0 <= count <= pieces.size
  require every index, piece in pieces {
    index * waterings_per_piece <= waterings.size
      and piece.waterings
        == waterings[
          index * waterings_per_piece..min((index + 1) * waterings_per_piece, waterings.size)
        ]
  }

  claim joined(pieces[..count]) == waterings[..min(count * waterings_per_piece, waterings.size)]

  if count > 0 { pieces_join_up(pieces, waterings, count - 1) }
}

pub fn Schedule.blank() -> Schedule { Schedule.new(0, []) }

// Returns none unless these are all the pieces that the label names, in order and undamaged.
pub fn Schedule.checked(label: Label, take pieces: List<Piece>) -> Schedule? {
  claim if result is some(schedule) { schedule.label == label and schedule.pieces == old pieces }

  // It accepts the pieces of any schedule.
  claim every whole: Schedule {
    if whole.label == label and whole.pieces == old pieces { result == whole }
  }

  if pieces.size != label.piece_count { return none }
  for index, piece in pieces {
    if piece.label != label or piece.index != index { return none }
  }

  if digest_of(label.version, label.start, waterings_in(pieces)) != label.digest { return none }
  Schedule { label, pieces }
}

spec fn joined(pieces: [Piece]) -> [Watering] { pieces.flat_map(piece => piece.waterings) }

fn waterings_in(pieces: [Piece]) -> List<Watering> {
  claim result == joined(pieces)

  pieces.flat_map(piece => piece.waterings)
}

pub fn Schedule.waterings(self) -> List<Watering> { waterings_in(@pieces) }

pub spec fn Schedule.has(self, piece: Piece) -> Bool { @pieces.get(piece.index) == piece }

pub fn Schedule.opens(self, valve: ValveId, minute: MinuteOfDay) -> Bool {
  @waterings().any(watering => watering.valve == valve and watering.covers(minute))
}

fn Watering.covers(self, minute: MinuteOfDay) -> Bool {
  (minute - @start).floor_mod(minutes_per_day) < @minutes
}
