import random
import ./power_cut
import ./samples { sample }

fn store_holding(schedule: Schedule) -> Store {
  var store = Store.open(Flash {})
  expect store.install(schedule)
  store
}

test "a new valve has the blank schedule" { expect Store.open(Flash {}).held == Schedule.blank() }

test "the old schedule runs until the last piece is in, and a restart loses no piece" {
  previous = sample(1, 2)
  next = sample(2, 3)
  var store = store_holding(previous)
  expect store.add(next.pieces[2]) and store.add(next.pieces[0])
  expect not store.add(next.pieces[0])
  expect store.held == previous

  store = Store.open(store.flash)
  expect store.held == previous
  expect store.missing(next.label, 16) == [1]
  expect store.add(next.pieces[1])
  expect store.held == next and Store.open(store.flash).held == next
}

test "a piece that's saved beside a shorter, older schedule is kept, even across a restart" {
  next = sample(3, 2)
  var store = store_holding(sample(1, 1))
  expect store.install(sample(2, 1)) and store.add(next.pieces[1])
  expect store.missing(next.label, 16) == [0]

  store = Store.open(store.flash)
  expect store.missing(next.label, 16) == [0]
  expect store.flash.banks[store.spare()].pages.keys() == [1]
}

test "an older schedule is refused, whole or in pieces" {
  var store = store_holding(sample(5, 1))
  expect not store.add(sample(4, 1).pieces[0])
  expect not store.install(sample(4, 1)) and not store.install(sample(5, 1))
  expect store.held == sample(5, 1)
}

test "after a bad piece fails the check, the schedule is fetched again" {
  next = sample(2, 2)
  var store = store_holding(sample(1, 2))
  expect store.add(Piece { ..next.pieces[0], waterings: [] }) and store.add(next.pieces[1])
  expect store.held == sample(1, 2)
  expect store.missing(next.label, 16) == [0, 1] and store.missing(next.label, 1) == [0]
}

test "a bank that's full of bad pieces at a restart is never in the way" {
  bad = sample(5, 1)
  var flash = Flash {}
  flash.banks[each(0, 1)].write(Piece { ..bad.pieces[0], waterings: [] })
  var store = Store.open(flash)
  expect store.held == Schedule.blank() and store.missing(bad.label, 16) == [0]
  expect store.install(sample(1, 1)) and store.missing(bad.label, 16) == [0]
}

test "a page that a power cut spoiled is the only one that's fetched again" {
  next = sample(2, 3)
  var store = store_holding(sample(1, 2))
  expect store.add(next.pieces[0]) and store.add(next.pieces[1])
  var flash = copy store.flash
  flash.banks[store.spare()].pages[1].piece.waterings.clear()
  expect Store.open(flash).missing(next.label, 16) == [1, 2]

  // That's so even if every page has been written.
  flash.banks[store.spare()].write(next.pieces[2])
  expect Store.open(flash).missing(next.label, 16) == [1]
}

type Pick = Int where 0 <= it <= 3
type Write = add(Pick, Pick) | install(Pick)
data Step { write: Write, power_cut: u8? }

// Two of these share a number.
fn candidates() -> List<Schedule> {
  [sample(1, 1), sample(2, 2), sample(2, 2, flavor: 1), sample(3, 3)]
}

test "whatever is written or torn, a whole schedule runs, and never an older one" (
  steps: List<Step>,
) {
  schedules = candidates()
  var store = Store.open(Flash {})
  for step in steps {
    before = copy store
    _ = match step.write {
      :add(pick, at) => store.add(schedules[pick].pieces[at % schedules[pick].pieces.size])
      :install(pick) => store.install(schedules[pick])
    }

    if step.power_cut is some(seed) {
      var rng = random.new(seed)
      store = Store.open(power_cut.tear(before.flash, store.flash, edit rng))
    }

    expect store.held == before.held or schedules.has(store.held)
    expect store.held.label.version >= before.held.label.version
    expect Store.open(store.flash).held == store.held
  }

  // Nothing that's left in the flash gets in the way of the next schedule.
  newest = sample(4, 3)
  for index in store.missing(newest.label, 16) { expect store.add(newest.pieces[index]) }
  expect store.held == newest
}
