import random
import ./samples { sample }

type Fate = as_it_was | as_meant | blank | garbled

fn fate_of(page: Page?, was: Page?, meant: Page?) -> Fate {
  if page == was { return :as_it_was }
  if page == meant { return :as_meant }
  if page is none { :blank } else { :garbled }
}

fn flash_with_pieces(version: Int) -> Flash {
  var flash = Flash {}
  for piece in sample(version, 3).pieces {
    for edit bank in flash.banks { bank.write(piece) }
  }

  flash
}

test "two pages that were being changed meet every pair of fates, and no other page is touched" {
  bank = each(0, 1)
  before = flash_with_pieces(1)
  var after = copy before, rng = random.new(1), seen = Set<List<Fate>>()
  for piece in sample(2, 2).pieces { after.banks[bank].write(piece) }

  (was, meant) = (before.banks[bank].pages, after.banks[bank].pages)
  for _ in 0..300 {
    torn = tear(before, after, edit rng)
    pages = torn.banks[bank].pages
    expect torn.banks[1 - bank] == before.banks[1 - bank] and pages.get(2) == was.get(2)
    seen.add([0, 1].map(index => fate_of(pages.get(index), was.get(index), meant.get(index))))
  }

  expect seen.size == 4 * 4
}

test "a page that was being filled or erased can be left either way, or garbled" {
  (before, after) = each((Flash {}, flash_with_pieces(1)), (flash_with_pieces(1), Flash {}))
  (was, meant) = (before.banks[0].pages.get(0), after.banks[0].pages.get(0))
  var rng = random.new(1)
  pages = List.filled_by(100, _ => copy tear(before, after, edit rng).banks[0].pages.get(0))
  expect Set.of(pages.map(page => fate_of(page, was, meant)))
    == Set.of([Fate.as_it_was, :as_meant, :garbled])
}

test "a write to either chip can meet every fate, and the other chip isn't touched" {
  chip = each(0, 1)
  before = Saved { chips: [flash_with_pieces(1), flash_with_pieces(2)] }
  var after = copy before, rng = random.new(1), seen = Set<Fate>()
  after.chips[chip].banks[0].write(sample(3, 1).pieces[0])

  (was, meant) = (before.chips[chip].banks[0].pages, after.chips[chip].banks[0].pages)
  for _ in 0..100 {
    torn = tear_chips(before, after, edit rng)
    expect torn.chips[1 - chip] == before.chips[1 - chip]
    seen.add(fate_of(torn.chips[chip].banks[0].pages.get(0), was.get(0), meant.get(0)))
  }

  expect seen == Set.of(Fate.all)
}

test "garbling can change a page's version, its count of pieces or its waterings" {
  page = flash_with_pieces(1).banks[0].pages[0]
  var rng = random.new(1)
  pieces = List.filled_by(100, _ => garbled(page, edit rng).piece)
  expect pieces.any(piece => piece.label.version > 1)
  expect pieces.any(piece => piece.label.piece_count < 3)
  expect pieces.any(piece => piece.waterings.size < 8)
  expect pieces.any(piece => piece.waterings.size > 8)
}
