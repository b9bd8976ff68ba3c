import random
import ./power_cut
import ./samples { sample }

fn agenda_with(schedules: [Schedule]) -> Agenda {
  var agenda = Agenda.open(Saved {}, 0s)
  for schedule in schedules { expect agenda.install(schedule) }
  agenda
}

// Makes room for a piece and saves it, as a valve does.
fn Agenda.add(edit self, piece: Piece) -> Bool {
  @make_room_for(piece)
  @save(piece)
}

fn Agenda.numbers(self) -> (Int, Int?) { (@running().label.version, @waiting()?.label.version) }

test "a waiting schedule takes over exactly at its start, with power or without" {
  var agenda = agenda_with([sample(1, 1), sample(2, 2, start: 1h)])
  saved = agenda.saved()
  agenda.advance(1h - 1us)
  expect agenda.numbers() == (1, 2) and Agenda.open(saved, 1h - 1us).numbers() == (1, 2)
  agenda.advance(1h)
  expect agenda.numbers() == (2, none) and Agenda.open(saved, 1h).numbers() == (2, none)
  expect agenda.saved() == saved
}

test "a replaced schedule doesn't start, even after a crash, but can be taken once it has" {
  replaced = sample(2, 1, start: 1h)
  var agenda = agenda_with([sample(1, 1), replaced, sample(4, 1, start: 3h)])
  agenda = Agenda.open(agenda.saved(), 2h)
  expect agenda.numbers() == (1, 4)
  expect agenda.add(replaced.pieces[0]) and agenda.numbers() == (2, 4)
}

test "the waiting schedule starts while its replacement is only partly there" {
  next = sample(3, 2, start: 2h)
  var agenda = agenda_with([sample(1, 1), sample(2, 2, start: 1h)])
  expect agenda.add(next.pieces[0])
  agenda.advance(1h)
  expect agenda.running() == sample(2, 2, start: 1h)
  for index in agenda.missing(next.label, 16) { expect agenda.add(next.pieces[index]) }
  expect agenda.numbers() == (2, 3)
}

test "a schedule that has started keeps its saved pieces, whichever start comes meanwhile" {
  next = sample(3, 3, start: each(0s, 30m, 1h))
  var agenda = agenda_with([sample(1, 1), sample(2, 1, start: each(1h, 5h))])
  expect agenda.add(next.pieces[1])
  agenda.advance(1h)
  if each(false, true) { agenda = Agenda.open(agenda.saved(), 1h) }
  expect agenda.add(next.pieces[2]) and agenda.missing(next.label, 16) == [0]
  expect agenda.add(next.pieces[0]) and agenda.numbers() == (3, none)
}

test "pieces of a schedule for now and of one for later don't overwrite each other" {
  (urgent, later) = (sample(5, 2), sample(10, 2, start: 1h))
  var agenda = agenda_with([sample(1, 1), sample(7, 1, start: 1h)])
  expect agenda.add(urgent.pieces[0]) and agenda.add(later.pieces[0])
  expect agenda.add(urgent.pieces[1]) and agenda.numbers() == (5, 7)
  expect agenda.add(later.pieces[1]) and agenda.numbers() == (5, 10)
}

test "a replacement that was fetched afresh keeps its new pieces through a second start" {
  next = sample(5, 3, start: 2h)
  var agenda = agenda_with([sample(1, 1, start: 1h)])
  expect agenda.add(next.pieces[2])
  agenda.advance(1h)
  expect agenda.install(sample(4, 1, start: 3h))
  expect agenda.add(next.pieces[0]) and agenda.add(next.pieces[1])
  agenda.advance(3h)
  expect agenda.missing(next.label, 16) == [2]
}

test "a schedule whose own start has come stops overwriting one for later, and keeps its pieces" {
  (soon, later) = (sample(5, 3, start: 1h), sample(10, 3, start: 9h))
  var agenda = agenda_with([])
  if each(false, true) { expect agenda.add(sample(1, 3).pieces[1]) }
  expect agenda.add(soon.pieces[1]) and agenda.add(later.pieces[0])
  agenda.advance(1h)
  expect agenda.add(soon.pieces[0]) and agenda.add(soon.pieces[2]) and agenda.running() == soon
  expect agenda.missing(later.label, 16) == [1, 2]
}

test "of two started schedules, the one that came early gives way to one for later" {
  (urgent, early) = (sample(5, 2), sample(each(4, 7), 2, start: 30m))
  var agenda = agenda_with([sample(1, 1, start: each(1h, 5h))])
  expect agenda.add(urgent.pieces[0]) and agenda.add(early.pieces[0])
  agenda.advance(1h)
  expect agenda.missing(early.label, 16) == [1]
  expect agenda.add(sample(10, 2, start: 9h).pieces[0])
  expect agenda.missing(urgent.label, 16) == [1]
}

test "of two started schedules, the older gives way to one for later if neither came early" {
  (older, newer) = (sample(4, 2), sample(7, 2))
  (first, second) = each((older, newer), (newer, older))
  var agenda = agenda_with([sample(1, 1, start: 1h)])

  // The start between them puts the two on different chips.
  expect agenda.add(first.pieces[0])
  agenda.advance(1h)
  expect agenda.add(second.pieces[0])
  expect agenda.missing(older.label, 16) == [1] and agenda.missing(newer.label, 16) == [1]

  expect agenda.add(sample(10, 2, start: 9h).pieces[0])
  expect agenda.missing(older.label, 16) == [0, 1] and agenda.missing(newer.label, 16) == [1]
}

test "the pieces of a schedule that's no longer wanted push out no others" {
  next = sample(7, 2, start: 1h)
  var agenda = agenda_with([sample(5, 1, start: 1h)])
  expect agenda.add(next.pieces[0]) and agenda.add(sample(3, 2).pieces[0])
  agenda.advance(1h)
  expect agenda.add(sample(6, 1, start: 2h).pieces[0])
  expect agenda.missing(next.label, 16) == [1]
}

test "a power cut while pieces are being copied or erased costs none of them" (seed: u32) {
  urgent = sample(5, 9)
  var agenda = agenda_with([sample(1, 1, start: 1h)]), rng = random.new(seed)
  for piece in urgent.pieces[..8] { expect agenda.add(piece) }
  agenda.advance(1h)
  before = agenda.saved()
  agenda.make_room_for(sample(10, 2, start: 9h).pieces[0])
  after = agenda.saved()
  copied = Saved { chips: [before.chips[0], after.chips[1]] }
  expect copied != before and copied != after

  for (was, meant) in [(before, copied), (copied, after)] {
    torn = power_cut.tear_chips(was, meant, edit rng)
    expect Agenda.open(torn, 1h).missing(urgent.label, 16) == [8]
  }
}

// A slow model of the rules under "Schedules that wait" in README.md.
data Model { running: Schedule, waiting: Schedule? = none, now: Duration = 0s }

fn Model.pass(edit self, time: Duration) {
  @now += time
  if @waiting is some(next) and next.label.start <= @now {
    self = Model { running: next, now: @now }
  }
}

fn Model.after_getting(self, whole: Schedule) -> Model {
  number = whole.label.version
  if whole.label.start > @now {
    to_beat = @waiting?.label.version else @running.label.version
    return if number > to_beat { Model { ..self, waiting: whole } } else { self }
  }

  if number <= @running.label.version { return self }
  stays = @waiting is some(next) and next.label.version > number
  Model { running: whole, waiting: if stays { @waiting } else { none }, now: @now }
}

fn Agenda.is_like(self, model: Model) -> Bool {
  @running() == model.running and @waiting() == model.waiting
}

type Pick = Int where 0 <= it <= 5
type Act = add(Pick, Pick) | install(Pick) | wait_an_hour
data Step { act: Act, power_cut: u8? }

test "whatever is written or torn, a valve has what the model says, and can get the rest" (
  starts: [Pick; 6],
  steps: List<Step>,
) {
  schedules = List.filled_by(6, at => sample(at + 1, at % 3 + 1, start: starts[at] * 1h))
  var agenda = agenda_with([]), model = Model { running: Schedule.blank() }
  for step in steps {
    (before, was) = (agenda.saved(), copy model)
    match step.act {
      :add(pick, at) => {
        _ = agenda.add(schedules[pick].pieces[at % schedules[pick].pieces.size])
        if not agenda.is_like(model) { model = model.after_getting(schedules[pick]) }
      }
      :install(pick) => {
        model = model.after_getting(schedules[pick])
        expect agenda.install(schedules[pick]) == (model != was)
      }
      :wait_an_hour => {
        model.pass(1h)
        agenda.advance(model.now)
      }
    }

    expect agenda.is_like(model) and Agenda.open(agenda.saved(), model.now).is_like(model)
    if step.power_cut is some(seed) {
      var rng = random.new(seed)
      agenda = Agenda.open(power_cut.tear_chips(before, agenda.saved(), edit rng), model.now)
      if step.act is not :wait_an_hour and not agenda.is_like(model) { model = was }
      expect agenda.is_like(model)
    }
  }

  // Nothing that's left in the flash gets in the way of any schedule that it would take.
  for whole in schedules {
    for index in agenda.missing(whole.label, 16) { _ = agenda.add(whole.pieces[index]) }
    model = model.after_getting(whole)
    expect agenda.is_like(model)
  }
}

fn Agenda.count_missing(self, label: Label) -> Int { @missing(label, 16).size }

// A piece of that schedule came at that time.
data Arrival { label: Label, at: Duration }

// From "Saved pieces" in NOTES.md: whether a piece of `next` may take the place of one of `lost`.
// There's room for one schedule that has started and one that hasn't. Given more, one that came
// early gives way.
fn may_displace(next: Label, lost: Label, arrivals: [Arrival], now: Duration) -> Bool {
  if (next.start <= now) == (lost.start <= now) { return next != lost }
  if lost.start > now { return false }
  came_early = arrivals.any(came => came.label == lost and came.at < lost.start)
  arrivals.any(
    came => came.label != next
      and came.label != lost
      and came.label.start <= now
      and (came_early or came.label.start <= came.at)
  )
}

type Soon = Int where 0 <= it <= 3
type Happening = piece(Pick, Soon) | an_hour | an_hour_off | restart

test "neither a start nor a restart costs a saved piece" (
  starts: [Soon; 6],
  lengths: [Soon; 6],
  happenings: List<Happening>,
) {
  schedules = List.filled_by(6, at => sample(at + 2, lengths[at] + 1, start: starts[at] * 1h))
  var agenda = agenda_with([sample(1, 1, start: each(0s, 1h, 2h))]), arrivals = List<Arrival>()
  for happening in happenings {
    before = copy agenda
    var next: Label? = none
    match happening {
      :piece(pick, at) => {
        next = schedules[pick].label
        if agenda.add(schedules[pick].pieces[at % schedules[pick].pieces.size]) {
          arrivals.push(Arrival { label: schedules[pick].label, at: agenda.now })
        }
      }
      :an_hour => agenda.advance(agenda.now + 1h)
      :an_hour_off => agenda = Agenda.open(agenda.saved(), agenda.now + 1h)
      :restart => agenda = Agenda.open(agenda.saved(), agenda.now)
    }

    wanted = arrivals.filter(came => before.wants(came.label))
    for label in wanted.map(came => came.label).filter(label => agenda.wants(label)) {
      if agenda.count_missing(label) <= before.count_missing(label) { continue }
      if next is some(writer) {
        expect may_displace(writer, label, wanted, agenda.now)
      } else {
        // The waiting schedule has started while its replacement was arriving ahead of time.
        expect agenda.holding != before.holding and label.start > agenda.now
      }
    }
  }
}
