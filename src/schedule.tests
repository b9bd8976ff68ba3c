import ./samples { sample }

test "a schedule's own pieces pass the check" (
  version: Version,
  waterings: List<Watering>,
  start: Start,
) {
  schedule = Schedule.new(version, waterings, start)
  expect schedule.waterings() == waterings
  expect schedule.pieces.all(piece => piece.waterings.size <= 8)
  expect Schedule.checked(schedule.label, schedule.pieces) == schedule
}

fn piece_count_for(waterings: Size) -> Int {
  Schedule.new(1, List.filled(waterings, Watering { valve: 1, start: 0, minutes: 1 })).pieces.size
}

test piece_count_for {
  0  => 1
  1  => 1
  8  => 1
  9  => 2
  17 => 3
}

type Damage = missing | repeated | swapped | other_version | other_contents | relabeled | garbled

test "the check refuses pieces that aren't exactly the schedule's" {
  schedule = sample(2, 3)
  at = each(0..3)
  next = (at + 1) % 3
  var pieces = copy schedule.pieces
  match each(Damage.all) {
    :missing => { pieces.remove(at) }
    :repeated => pieces[at] = pieces[next]
    :swapped => pieces.swap(at, next)
    :other_version => pieces[at] = sample(1, 3).pieces[at]
    :other_contents => pieces[at] = sample(2, 3, flavor: 1).pieces[at]
    :relabeled => pieces[at] = Piece { ..sample(1, 3).pieces[at], label: schedule.label }
    :garbled => pieces[at].waterings[7].minutes += 1
  }

  expect Schedule.checked(schedule.label, pieces) is none
}

test "an old schedule can't pass under a higher number" {
  piece = sample(1, 1).pieces[0]
  label = Label { ..piece.label, version: 9 }
  expect Schedule.checked(label, [Piece { ..piece, label }]) is none
}

test "a schedule can't pass under another start" {
  piece = sample(1, 1, start: 24h).pieces[0]
  label = Label { ..piece.label, start: each(0s, 24h - 1m, 48h) }
  expect Schedule.checked(label, [Piece { ..piece, label }]) is none
}

fn is_open_at(valve: ValveId, minute: MinuteOfDay) -> Bool {
  morning = Watering { valve: 1, start: 360, minutes: 30 }
  overnight = Watering { valve: 2, start: 1430, minutes: 20 }
  Schedule.new(1, [morning, overnight]).opens(valve, minute)
}

test is_open_at {
  1, 359  => false
  1, 360  => true
  1, 389  => true
  1, 390  => false
  2, 360  => false
  2, 1429 => false
  2, 1439 => true
  2, 9    => true
  2, 10   => false
}

fn digest_with(valve: ValveId, start: MinuteOfDay, minutes: Minutes) -> u64 {
  digest_of(1, 0s, [Watering { valve, start, minutes }])
}

test "the digest depends on every byte of a watering" {
  other = each(
    (2, 1, 1),
    (0x101, 1, 1),
    (0x1_0001, 1, 1),
    (0x100_0001, 1, 1),
    (1, 2, 1),
    (1, 0x101, 1),
    (1, 1, 2),
    (1, 1, 0x101),
  )
  expect digest_with(other.0, other.1, other.2) != digest_with(1, 1, 1)
}
