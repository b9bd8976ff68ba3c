// Decides when a valve announces its version. This is Trickle (RFC 6206): time is cut into rounds,
// and the valve has one turn to speak, at a random moment in the second half of each.
import random { Rng }
import ./schedule { ValveId }

pub const shortest_round = 1s
pub const longest_round = 1024s
pub const enough_neighbors = 2

// Plain Trickle has no such limit. Without it, two valves that are the only link between two fields
// can each be hushed by their own side in every round, and never find out that they differ.
pub const max_quiet_rounds = 7

// Sums of Durations stop growing some time after this, so claims about the future end here.
pub const end_of_time = 30_000 * 365 * 24h

pub type Timer {
  pub readonly round: Duration,
  pub readonly ends_at: Duration,
  turn_at: Duration?,            // This is none once the turn has passed.
  agreeing: List<ValveId> = [],  // These are distinct, so a repeated message counts once.
  is_disputed: Bool = false,
  quiet_rounds: Size = 0,
}
  claim 1s <= @round <= 1024s
  claim if @turn_at is some(at) { at < @ends_at or (at == @ends_at and at > end_of_time) }
  claim @agreeing.size < 2 or @agreeing[0] != @agreeing[1]

  // No valve is hushed for ever.
  claim @quiet_rounds <= 7
  claim every method except [wake] { @quiet_rounds == old @quiet_rounds }

pub fn Timer.start(now: Duration, edit rng: Rng) -> Timer {
  claim result.is_new(now)

  new_round(shortest_round, now, 0, edit rng)
}

fn new_round(round: Duration, now: Duration, quiet_rounds: Size, edit rng: Rng) -> Timer {
  require shortest_round <= round <= longest_round, quiet_rounds <= max_quiet_rounds

  turn_at = now + rng.between(round.ms() / 2, round.ms() - 1) * 1ms
  Timer { round, ends_at: now + round, turn_at, quiet_rounds }
}

spec fn Timer.is_turn_due(self, now: Duration) -> Bool { @turn_at is some(at) and at <= now }

pub spec fn Timer.has_had_turn(self) -> Bool { @turn_at is none }

// It has heard no different version in this round.
pub spec fn Timer.is_calm(self) -> Bool { not @is_disputed }

// It hasn't yet kept quiet in seven turns in a row.
pub spec fn Timer.may_keep_quiet(self) -> Bool { @quiet_rounds < 7 }

// It began a shortest round at `now`, and has its turn to come.
pub spec fn Timer.is_new(self, now: Duration) -> Bool {
  @round == shortest_round
    and @ends_at == now + shortest_round
    and @turn_at is not none
    and @agreeing.is_empty()
}

// This holds of any timer whose clock hasn't gone back.
pub spec fn Timer.has_begun_by(self, now: Duration) -> Bool { @ends_at <= now + @round }

// It has a turn by the deadline, in this round or the next, and only `ally` has agreed before that.
pub spec fn Timer.will_speak_by(self, deadline: Duration, ally: ValveId) -> Bool {
  is_in_this_round = @turn_at is some(at) and at <= deadline and @agreeing.all(id => id == ally)
  is_in_next_round = @is_disputed and @ends_at + shortest_round <= deadline
  @round == shortest_round and (is_in_this_round or is_in_next_round)
}

// Returns when `wake` should next be called.
pub fn Timer.due_at(self) -> Duration { @turn_at else @ends_at }

pub fn Timer.hear_same(edit self, neighbor: ValveId) {
  claim @round == old @round and @due_at() == old @due_at()
  claim (old @agreeing).is_prefix_of(@agreeing) and (@agreeing.has(neighbor) or @agreeing.size >= 2)

  if @agreeing.size < enough_neighbors { @agreeing.push_unique(neighbor) }
}

pub fn Timer.hear_different(edit self, now: Duration, edit rng: Rng) {
  claim @round == shortest_round

  // A round that's already the shortest isn't restarted, or a stream of such messages could put off
  // the valve's turn for ever.
  claim if old @round == shortest_round {
    @due_at() == old @due_at()
  } else {
    @due_at() <= now + shortest_round
  }

  if @round > shortest_round {
    self = new_round(shortest_round, now, @quiet_rounds, edit rng)
  }

  @is_disputed = true
}

// Takes the turn or ends the round, whichever is due. Returns true if the valve should announce.
pub fn Timer.wake(edit self, now: Duration, edit rng: Rng) -> Bool {
  // It speaks only in its turn, and then unless two neighbors have agreed.
  claim if result { old @is_turn_due(now) and @turn_at is none }
  claim if old @is_turn_due(now) and old @agreeing.size < 2 { result }
  claim if old @agreeing.size >= 2 and old @may_keep_quiet() { not result }

  // Each quiet turn counts towards the limit, and only speaking clears the count.
  claim result or @quiet_rounds >= old @quiet_rounds
  claim if old @is_turn_due(now) and not result { @quiet_rounds == old @quiet_rounds + 1 }

  if now < @due_at() { return false }
  if @turn_at is none {
    round = if @is_disputed { shortest_round } else { min(@round * 2, longest_round) }
    self = new_round(round, now, @quiet_rounds, edit rng)
    return false
  }

  @turn_at = none
  is_hushed = @agreeing.size >= enough_neighbors and @quiet_rounds < max_quiet_rounds
  @quiet_rounds = if is_hushed { @quiet_rounds + 1 } else { 0 }
  not is_hushed
}
