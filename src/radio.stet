// The simulated radio, which loses, delays and repeats messages.
import random { Rng }

pub type Percent = Int where 0 <= it <= 100
pub type Period = Duration where it >= 1ms

pub data Radio { loss: Percent = 0, repeats: Percent = 0, max_delay: Period = 10ms }

pub fn happens(chance: Percent, edit rng: Rng) -> Bool { rng.below(100) < chance }

// Returns how long each copy of a message takes to reach one neighbor. There may be none or two.
// Every delay is drawn on its own, so messages overtake each other.
pub fn Radio.delays(self, edit rng: Rng) -> List<Duration> {
  var delays = List<Duration>()
  if happens(@loss, edit rng) { return delays }
  copies = if happens(@repeats, edit rng) { 2 } else { 1 }
  for _ in 0..copies { delays.push(rng.between(1, @max_delay.ms()) * 1ms) }
  delays
}

test "the radio loses, repeats and delays as much as it's told to" {
  radio = Radio { loss: 30, repeats: 10, max_delay: 2s }
  var rng = random.new(1)
  sent = List.filled_by(10_000, _ => radio.delays(edit rng))
  expect 2800 <= sent.count(copies => copies.size == 0) <= 3200
  expect 600 <= sent.count(copies => copies.size == 2) <= 800
  expect sent.all(copies => copies.all(delay => 1ms <= delay <= 2s))
  expect sent.any(copies => copies.any(delay => delay > 1.9s))
}
