import random

// Runs one whole round, in which these neighbors agree at the start. Returns when the valve spoke.
fn Timer.run_round(edit self, agreeing: [ValveId], edit rng: Rng) -> Duration? {
  for neighbor in agreeing { @hear_same(neighbor) }
  turn_at = @due_at()
  expect not @wake(turn_at - 1ms, edit rng)
  has_spoken = @wake(turn_at, edit rng)
  expect not @wake(@due_at(), edit rng)
  if has_spoken { turn_at } else { none }
}

test "the rounds double up to the longest, with a turn in the second half of each" (seed: u32) {
  var rng = random.new(seed)
  var timer = Timer.start(0s, edit rng), start = 0s
  for seconds in [1, 2, 4, 8, 16, 32, 64, 128, 256, 512, 1024, 1024, 1024] {
    round = seconds * 1s
    expect timer.run_round([], edit rng) is some(at) and start + round / 2 <= at < start + round
    start += round
  }
}

fn speaks_after(agreeing: [ValveId]) -> Bool {
  var rng = random.new(1)
  var timer = Timer.start(0s, edit rng)
  timer.run_round(agreeing, edit rng) is not none
}

test speaks_after {
  []        => true
  [1]       => true
  [1, 1, 1] => true
  [1, 2]    => false
  [1, 2, 3] => false
}

test "a valve that's always hushed still speaks in every eighth round" {
  var rng = random.new(1)
  var timer = Timer.start(0s, edit rng)
  for round in 1..=24 {
    expect (timer.run_round([1, 2], edit rng) is not none) == (round % 8 == 0)
  }
}

test "agreement in one round doesn't hush the next" {
  var rng = random.new(1)
  var timer = Timer.start(0s, edit rng)
  expect timer.run_round([1, 2], edit rng) is none
  expect timer.run_round([3], edit rng) is not none
}

test "while it keeps hearing a different version, a valve speaks every second" (seed: u32) {
  var rng = random.new(seed)
  var timer = Timer.start(0s, edit rng), spoken = 0
  for _ in 0..12 { _ = timer.run_round([], edit rng) }

  start = 3071s
  for ms in 0..10_000 {
    now = start + ms * 1ms
    if ms % 100 == 0 { timer.hear_different(now, edit rng) }
    if timer.wake(now, edit rng) { spoken += 1 }
  }

  expect spoken == 10
}
