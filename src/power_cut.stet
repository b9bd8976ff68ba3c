// Simulates what a power cut in the middle of writing leaves in a valve's flash.
import random { Rng }
import ./agenda { Saved }
import ./flash { Flash, Page }
import ./schedule { Watering }

pub fn tear_chips(before: Saved, after: Saved, edit rng: Rng) -> Saved {
  first = tear(before.chips[0], after.chips[0], edit rng)
  Saved { chips: [first, tear(before.chips[1], after.chips[1], edit rng)] }
}

// Each page that was being changed ends up as it was, as it was meant to be, blank or garbled. This
// assumes nothing about the order of the writes.
pub fn tear(before: Flash, after: Flash, edit rng: Rng) -> Flash {
  var torn = copy before
  for bank_index, edit bank in torn.banks {
    was = before.banks[bank_index].pages
    meant = after.banks[bank_index].pages
    for index in Set.of(was.keys() + meant.keys()) {
      if was.get(index) == meant.get(index) { continue }
      if torn_page(was.get(index), meant.get(index), edit rng) is some(page) {
        bank.pages[index] = page
      } else {
        _ = bank.pages.swap_remove(index)
      }
    }
  }

  torn
}

fn torn_page(was: Page?, meant: Page?, edit rng: Rng) -> Page? {
  match rng.below(4) {
    0 => was
    1 => meant
    2 => none
    else => garbled(try (meant else was), edit rng)
  }
}

fn garbled(take page: Page, edit rng: Rng) -> Page {
  match rng.below(4) {
    0 => page.piece.label.version = rng.below(1_000_000)
    1 => page.piece.label.piece_count = rng.between(1, 4)
    2 => page.piece.waterings.clear()
    else => page.piece.waterings.push(Watering { valve: 1, start: 0, minutes: 1440 })
  }

  page
}
