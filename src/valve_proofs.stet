// Rules that take a valve several calls to keep. The program never calls these functions. Each puts
// a valve in any state through any events, and claims how that ends.
part of valve

pub type Event = hear(Duration, ValveId, Message) | wake(Duration)

// The valve lacks this schedule, has saved no wrong piece of it, and isn't fetching a newer one.
spec fn Valve.is_ready_for(self, next: Schedule) -> Bool {
  @store.is_ready_for(next)
    and not (@fetch is some(fetch) and fetch.label.is_newer_than(next.label))
}

// The message is a true piece of `next`, or else can't take the valve on to another schedule.
spec fn leaves_room_for(message: Message, next: Schedule, running: Label) -> Bool {
  match message {
    :announce(label) => not label.is_newer_than(next.label)
    :request(_) => true
    :piece(piece) => next.has(piece) or not piece.label.is_newer_than(running)
  }
}

spec fn Event.brings(self, piece: Piece) -> Bool {
  self is :hear(_, _, :piece(heard)) and heard == piece
}

// Rule 4: a valve that's sent every piece that it lacks of a newer schedule switches to it.
pub fn switches_once_sent_every_piece(take valve: Valve, next: Schedule, events: [Event]) -> Bool {
  proved require valve.is_ready_for(next)
  proved require every event in events {
    if event is :hear(_, _, message) { leaves_room_for(message, next, valve.label()) }
  }

  proved require every piece in next.pieces {
    valve.store.has(next.label, piece.index) or events.any(event => event.brings(piece))
  }

  claim result

  spec before = valve.label()
  for at, event in events {
    invariant valve.is_ready_for(next) and valve.label() == before
    invariant every index, piece in next.pieces {
      valve.store.has(next.label, index)
        or any later in at..events.size { events[later].brings(piece) }
    }

    match event {
      :hear(now, from, message) => valve.receive(now, from, message)
      :wake(now) => _ = valve.wake(now)
    }

    if valve.store.running == next { return true }
  }

  proof store.a_piece_is_missing(valve.store, next.label)
  false
}
