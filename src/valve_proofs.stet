// Rules that take a valve several calls to keep. The program never calls these functions. Each puts
// a valve in any state through any events, and claims how that ends.
part of valve

pub type Event = hear(Duration, ValveId, Message) | wake(Duration)

spec fn Event.time(self) -> Duration {
  match self {
    :hear(now, _, _) | :wake(now) => now
  }
}

// The valve wants this schedule, and has saved no wrong piece of it. Up to that time, neither it
// nor the waiting one starts, and what the valve is fetching or has paused doesn't go before it.
spec fn Valve.is_ready_for(self, next: Schedule, until: Duration) -> Bool {
  @agenda.is_ready_for(next)
    and @agenda.now <= until
    and not @agenda.now < next.label.start <= until
    and @holding().at(until) == @holding()
    and not @fetcher.is_fetching_before(next.label, until)
    and if @fetcher.paused is some(paused) { not goes_before(paused.label, next.label, until) }
}

// The message announces the valve's own schedules.
fn Valve.is_echo(self, message: Message) -> Bool {
  message is :announce(_) and message.agrees_with(@holding(), @agenda.now)
}

// The message is a true piece of `next`, or else can't take the valve on to another schedule.
spec fn leaves_room_for(message: Message, next: Schedule, own: Holding, until: Duration) -> Bool {
  match message {
    :announce(heard) => not distracts(heard.running, next, own, until)
      and if heard.waiting is some(label) { not distracts(label, next, own, until) }
    :request(_) => true
    :piece(piece) => next.has(piece) or not own.would_take(piece.label, until)
  }
}

spec fn distracts(label: Label, next: Schedule, own: Holding, until: Duration) -> Bool {
  own.would_take(label, until) and goes_before(label, next.label, until)
}

spec fn Event.brings(self, piece: Piece) -> Bool {
  self is :hear(_, _, :piece(heard)) and heard == piece
}

// Rule 4: a valve that's sent every piece that it lacks of a schedule that it would take ends up
// with it, running or waiting.
pub fn switches_once_sent_every_piece(
  take valve: Valve,
  next: Schedule,
  events: [Event],
  until: Duration,
) -> Bool {
  proved require valve.is_ready_for(next, until)
  proved require every event in events {
    event.time() <= until
      and if event is :hear(_, _, message) {
        leaves_room_for(message, next, valve.holding(), until)
      }
  }

  proved require every piece in next.pieces {
    valve.agenda.has(next.label, piece.index) or events.any(event => event.brings(piece))
  }

  claim result

  spec before = valve.holding()
  for at, event in events {
    invariant valve.is_ready_for(next, until) and valve.holding() == before
    invariant every index, piece in next.pieces {
      valve.agenda.has(next.label, index)
        or any later in at..events.size { events[later].brings(piece) }
    }

    spec was = valve.agenda
    match event {
      :hear(now, from, message) => valve.receive(now, from, message)
      :wake(now) => _ = valve.wake(now)
    }

    if valve.agenda.find(next.label) == next { return true }
    prove every index in 0..next.label.piece_count {
      if was.has(next.label, index) { valve.agenda.has(next.label, index) }
    }
  }

  proof agenda.a_piece_is_missing(valve.agenda, next.label)
  false
}

// A script's clock stops well before this, and a Duration's sums are exact up to here.
pub type Time = Duration where 0s <= it <= 20_000 * 365 * 24h
pub data Heard { at: Time, from: ValveId, message: Message }

// Rule 6: a valve that hears a different version announces its own within 2 s, whatever it hears
// next, unless two neighbors say the same for it. One of them, `ally`, isn't enough. If it switches
// schedules first, it has 1 s from then.
pub fn speaks_up_quickly(take valve: Valve, first: Heard, later: [Heard], ally: ValveId) -> Bool {
  proved require valve.timer.has_begun_by(first.at)
    and not first.message.agrees_with(valve.holding().at(first.at), max(first.at, valve.agenda.now))
  claim result

  // So a valve can't keep its deadline by being due again and again at one instant.
  claim terminates

  valve.receive(first.at, first.from, first.message)
  var deadline = first.at + 2s, done = 0
  loop {
    invariant valve.timer.will_speak_by(deadline, ally)
    invariant 0 <= done <= later.size and deadline <= trickle.end_of_time
    decreases (later.size - done, deadline.micros() - valve.due_at().micros())

    now = valve.due_at()
    if now > deadline { return false }
    if later.get(done) is some(heard) and heard.at <= now {
      own = valve.holding().at(heard.at)
      valve.receive(heard.at, heard.from, heard.message)
      if valve.is_echo(heard.message) and heard.from != ally { return true }
      if valve.holding() != own { deadline = heard.at + 1s }
      done += 1
    } else {
      own = valve.holding().at(now)
      if valve.wake(now).has(:announce(own)) { return true }
    }
  }
}

// Rule 5: a valve that has nothing to fetch or send, and hears only announcements of its own
// version, says nothing but one announcement in a round. Each round is twice as long as the last,
// up to 1,024 s. That's so while a schedule waits, and through its start.
pub fn quiets_down(take valve: Valve, events: [Event]) -> Bool {
  proved require valve.fetcher.current is none and valve.owed.is_empty() and valve.timer.is_calm()
  proved require every event in events {
    match event {
      :hear(now, _, message) =>
        message == :announce(valve.holding()) or message == :announce(valve.holding().at(now))
      :wake(now) => now <= trickle.end_of_time
    }
  }

  claim result

  spec own = valve.holding()
  var round = valve.timer.round, ends_at = valve.timer.ends_at, has_spoken = false
  for event in events {
    invariant valve.fetcher.current is none and valve.owed.is_empty() and valve.timer.is_calm()
    invariant valve.holding() == own.at(valve.agenda.now)
      and valve.timer.round == round
      and valve.timer.ends_at == ends_at
    invariant if has_spoken { valve.timer.has_had_turn() }

    match event {
      :hear(now, from, message) => valve.receive(now, from, message)
      :wake(now) => {
        said = valve.wake(now)
        if not said.is_empty() {
          if has_spoken or said != [:announce(valve.holding())] { return false }
          has_spoken = true
        }

        if (valve.timer.round, valve.timer.ends_at) != (round, ends_at) {
          if now < ends_at { return false }
          round = min(round * 2, 1024s)
          ends_at = now + round
          has_spoken = false
        }
      }
    }

    if (valve.timer.round, valve.timer.ends_at) != (round, ends_at) { return false }
  }

  true
}

// Rule 5: a valve that has just heard its own version from two different neighbors doesn't announce
// it when it's next woken, unless it has kept quiet in its last seven turns.
pub fn keeps_quiet_for_two(take valve: Valve, first: Heard, second: Heard, woken_at: Time) -> Bool {
  proved require valve.timer.may_keep_quiet() and first.from != second.from
  proved require first.message == :announce(valve.holding()) and second.message == first.message
  claim result

  valve.receive(first.at, first.from, first.message)
  valve.receive(second.at, second.from, second.message)
  not valve.wake(woken_at).any(message => message is :announce(_))
}

// Rule 12: a restart changes neither what a valve is fetching nor how much patience it has left, if
// it still wants that schedule. A request is put off only for as long as the valve has no power.
pub proof fn a_restart_keeps_the_fetch(valve: Valve, now: Duration, rng: Rng) {
  claim if Valve.boot(valve.id, valve.memory(), now, rng) returns restarted {
    if valve.fetcher.current is some(fetch) and restarted.agenda.wants(fetch.label) {
      restarted.fetcher.current == Fetch { ..fetch, ask_at: max(fetch.ask_at, now) }
        and if valve.fetcher.paused is some(paused) and restarted.agenda.wants(paused.label) {
          restarted.fetcher.paused == paused
        }
    }
  }
}
