// The text that the command prints.
import ./loader { LoadOutcome }
import ./mesh { Counts, Mesh, Receipt }
import ./schedule { ValveId, Version }

pub fn clock(now: Duration) -> Text { "{minute(now)}:{(now.seconds() % 60).zero_pad(2)}" }

fn minute(at: Duration) -> Text {
  "day {at / 24h + 1} {(at / 1h % 24).zero_pad(2)}:{(at / 1m % 60).zero_pad(2)}"
}

// Writes a length as a script would, such as 1h30m.
pub fn length(duration: Duration) -> Text {
  var text = "", left = duration
  for (unit, name) in [(24h, "d"), (1h, "h"), (1m, "m"), (1s, "s"), (1ms, "ms")] {
    if left >= unit { text.add("{left / unit}{name}") }
    left = left % unit
  }

  if text.is_empty() { "0s" } else { text }
}

pub fn load(id: ValveId, version: Version, outcome: LoadOutcome) -> Text {
  match outcome {
    :loaded(receipt) => "valve {id} loads schedule {version} {details(receipt)}"
    :refused(:switched_off) => "valve {id} is off, so it can't load schedule {version}"
    :refused(:not_newer_than(to_beat)) =>
      "valve {id} refuses schedule {version}, as it has {to_beat}"
    :number_used(first) =>
      "valve {id} refuses schedule {version}, as a different one was loaded at valve {first}"
    :no_original(original) =>
      "valve {id} can't load schedule {version}, as no schedule {original} was loaded"
  }
}

fn details(receipt: Receipt) -> Text {
  pieces = receipt.piece_count.with_noun("piece", "pieces")
  var text = if receipt.has_waterings { "({pieces})" } else { "({pieces}, no waterings)" }
  if receipt.waits_until is some(start) { text.add(", to start {minute(start)}") }
  if receipt.dropped is some(version) { text.add(", and drops waiting schedule {version}") }
  text
}

pub fn traffic(before: Counts, after: Counts) -> Text {
  var parts: List<Text> = [
    (after.announcements - before.announcements).with_noun("announcement", "announcements"),
    (after.requests - before.requests).with_noun("request", "requests"),
    (after.pieces - before.pieces).with_noun("piece", "pieces"),
  ]

  crashes = after.crashes - before.crashes
  if crashes > 0 {
    tears = after.tears - before.tears
    parts.push("{crashes.with_noun("crash", "crashes")} ({tears.with_commas()} mid-write)")
  }

  parts.join(", ")
}

// Draws the farm, a row on each line, with the numbers of each valve's running and waiting
// schedules.
pub fn map(mesh: Mesh) -> List<Text> {
  cells = List.filled_by(mesh.farm.size(), at => cell(mesh, at + 1))
  width = cells.map(text => text.size).max() else panic("a farm has a valve")
  cells.chunks(mesh.farm.columns).map(row => {
    line = row.map(text => text.pad_start(width + 1)).join("")
    copy line.trim_end()
  })
}

fn cell(mesh: Mesh, id: ValveId) -> Text {
  held = mesh.held_by(id)
  var numbers = "{held.running.version}"
  if held.waiting is some(next) { numbers.add(">{next.version}") }
  is_open = mesh.is_open(id) else return "({numbers})"
  if is_open { " {numbers}*" } else { " {numbers} " }
}

test length {
  0s           => "0s"
  90m          => "1h30m"
  49h + 1.005s => "2d1h1s5ms"
}

test "traffic is what happened between two counts" {
  before = Counts { announcements: 10, requests: 20, pieces: 30, crashes: 40, tears: 5 }
  after = Counts { announcements: 11, requests: 22, pieces: 33, crashes: 44, tears: 7 }
  expect traffic(before, after) == "1 announcement, 2 requests, 3 pieces, 4 crashes (2 mid-write)"
  expect traffic(after, after) == "0 announcements, 0 requests, 0 pieces"
}

test "every count in the traffic has commas" {
  many = Counts { announcements: 1000, requests: 2000, pieces: 3000, crashes: 5000, tears: 4000 }
  expect traffic(Counts {}, many)
    == "1,000 announcements, 2,000 requests, 3,000 pieces, 5,000 crashes (4,000 mid-write)"
}

test clock {
  0s                => "day 1 00:00:00"
  47h + 59m + 59.9s => "day 2 23:59:59"
}
