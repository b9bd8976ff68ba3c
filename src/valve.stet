// The rules that each valve follows. A valve is a plain value: its caller passes in the time and
// what the radio heard, calls `wake` at `due_at`, and broadcasts what that returns.
part valve_proofs

import random { Rng }
import ./flash { Flash }
import ./schedule { Label, MinuteOfDay, Piece, Schedule, ValveId, Version }
import ./store { Store }
import ./trickle { Timer }

const pieces_per_request = 16
const gap_between_pieces = 20ms

// The wait before a request is random, so that neighbors can overhear the pieces that one of them
// asked for. Each new piece starts the wait again.
const min_ask_wait_ms = 250
const max_ask_wait_ms = 750

// After this many requests with no word from any holder, a valve stops asking. So a schedule whose
// last holder has died causes no endless chatter, and doesn't block an older one that can be had.
const max_unanswered = 20

// Only a valve that runs a schedule announces it or sends its pieces.
pub type Message = announce(Label) | request(Request) | piece(Piece)

// Every neighbor in range hears a request, and only `to` answers it.
pub data Request { to: ValveId, label: Label, indexes: List<Size> }

pub fn Message.label(self) -> Label {
  match self {
    :announce(label) => label
    :request(request) => request.label
    :piece(piece) => piece.label
  }
}

// The newer schedule that a valve is asking for, and the neighbor that was last heard to hold it.
data Fetch { label: Label, holder: ValveId, ask_at: Duration, unanswered: Size = 0 }

pub type Valve {
  pub readonly id: ValveId,
  pub readonly store: Store,
  timer: Timer,
  rng: Rng,
  fetch: Fetch? = none,
  owed: List<Size> = [],  // Neighbors have asked for these pieces of the running schedule.
  send_at: Duration = 0s,
}
  // Whatever it hears, a valve never goes back to an older schedule.
  claim every method { not (old @store.held.label).is_newer_than(@store.held.label) }

// The flash is all that a valve has left after a crash.
pub fn Valve.boot(id: ValveId, take flash: Flash, now: Duration, take rng: Rng) -> Valve {
  claim result.store.held == Store.open(old flash).held
  claim result.timer.has_begun_by(now)
  claim every ally: ValveId { result.timer.will_speak_by(now + 1s, ally) }

  timer = Timer.start(now, edit rng)
  Valve { id, store: Store.open(flash), timer, rng }
}

pub fn Valve.label(self) -> Label { @store.held.label }

pub fn Valve.is_open(self, minute: MinuteOfDay) -> Bool { @store.held.opens(@id, minute) }

pub fn Valve.would_load(self, version: Version) -> Bool { version > @label().version }

// Takes a schedule from the farmer. Returns false unless its number is above the running one's.
pub fn Valve.load(edit self, now: Duration, schedule: Schedule) -> Bool {
  claim result == (schedule.label.version > old @label().version)
  claim if result { @store.held == schedule } else { identical(@store, old @store) }
  claim if old @timer.has_begun_by(now) { @timer.has_begun_by(now) }

  // However quiet the farm has been, the news doesn't wait for the end of a long round.
  claim every ally: ValveId {
    if result { @timer.will_speak_by(now + 1s, ally) }
  }

  if not @would_load(schedule.label.version) or not @store.install(schedule) { return false }
  @begin_new_schedule(now)
  true
}

pub fn Valve.receive(edit self, now: Duration, from: ValveId, message: Message) {
  // Each piece of a newer schedule is kept, until the last one makes it switch.
  claim every next: Schedule {
    if old @is_ready_for(next) and leaves_room_for(message, next, old @label()) {
      (@store.held == next or @is_ready_for(next))
        and if message is :piece(piece) and next.has(piece) {
          @store.has_gained(old @store, next, piece)
        } else {
          identical(@store, old @store)
        }
    }
  }

  claim if old @timer.has_begun_by(now) { @timer.has_begun_by(now) }

  // A different version or a switch sets a deadline to speak, and only agreement can put it off.
  claim every ally: ValveId {
    if message.label() != old @label() and old @timer.has_begun_by(now) {
      @timer.will_speak_by(now + 2s, ally)
    }
  }

  claim every ally: ValveId {
    if @label() != old @label() { @timer.will_speak_by(now + 1s, ally) }
  }

  claim every deadline: Duration, ally: ValveId {
    if old @timer.will_speak_by(deadline, ally)
        and @label() == old @label()
        and (message != :announce(@label()) or from == ally) {
      @timer.will_speak_by(deadline, ally)
    }
  }

  if message.label() != @label() { @timer.hear_different(now, edit @rng) }
  match message {
    :announce(label) if label == @label() => @timer.hear_same(from)
    :announce(label) => @hear_holder(now, from, label)
    :request(request) => @hear_request(now, request)
    :piece(piece) => {
      @hear_holder(now, from, piece.label)
      @hear_piece(now, piece)
    }
  }
}

fn Valve.hear_holder(edit self, now: Duration, holder: ValveId, label: Label) {
  // Any word from a holder of the newest schedule that it knows of renews the valve's patience.
  claim if @store.wants(label) and not (old self).is_fetching_newer_than(label) {
    @fetch is some(fetch)
      and fetch.label == label
      and fetch.holder == holder
      and fetch.unanswered == 0
  } else {
    @fetch == old @fetch
  }

  if not @store.wants(label) { return }
  if edit @fetch is some(fetch) and not label.is_newer_than(fetch.label) {
    if label == fetch.label { fetch = Fetch { ..fetch, holder, unanswered: 0 } }
    return
  }

  @fetch = Fetch { label, holder, ask_at: now + ask_wait(edit @rng) }
}

fn Valve.hear_piece(edit self, now: Duration, piece: Piece) {
  claim if @label() == old @label() { identical(@timer, old @timer) } else { @timer.is_new(now) }

  edit fetch = @fetch else return
  if piece.label != fetch.label or not @store.add(piece) { return }
  fetch.ask_at = now + ask_wait(edit @rng)
  if @label() == piece.label { @begin_new_schedule(now) }
}

fn Valve.hear_request(edit self, now: Duration, request: Request) {
  // It owes each piece that it's asked for, and still owes the earlier ones.
  claim (old @owed).is_prefix_of(@owed)
  claim if request.to == @id and request.label == @label() {
    every index in request.indexes { index >= request.label.piece_count or @owed.has(index) }
  }

  if request.to != @id or request.label != @label() { return }
  if @owed.is_empty() { @send_at = now + gap_between_pieces }
  for index in request.indexes {
    if index < request.label.piece_count { @owed.push_unique(index) }
  }
}

fn Valve.begin_new_schedule(edit self, now: Duration) {
  @timer = Timer.start(now, edit @rng)
  @owed.clear()
  if @fetch is some(fetch) and not @store.wants(fetch.label) { @fetch = none }
}

fn ask_wait(edit rng: Rng) -> Duration { rng.between(min_ask_wait_ms, max_ask_wait_ms) * 1ms }

// Returns when `wake` should next be called. Any other call may change it.
pub fn Valve.due_at(self) -> Duration {
  var at = @timer.due_at()
  if @fetch is some(fetch) { at = min(at, fetch.ask_at) }
  if not @owed.is_empty() { at = min(at, @send_at) }
  at
}

// Returns the messages to broadcast now.
pub fn Valve.wake(edit self, now: Duration) -> List<Message> {
  // It announces and sends only the schedule that it runs, so its pieces are true ones.
  claim every message in result {
    match message {
      :announce(label) => label == @label()
      :piece(piece) => @store.held.has(piece)
      :request(request) =>
        (old @fetch) is some(fetch) and request.label == fetch.label and request.to == fetch.holder
    }
  }

  claim identical(@store, old @store)
  claim if @fetch is some(fetch) { (old @fetch) is some(was) and fetch.label == was.label }
  claim if old @timer.has_begun_by(now) { @timer.has_begun_by(now) }

  // If it's woken on time, it keeps any deadline to speak, and isn't due again at once.
  claim if now == old @due_at() and now <= trickle.end_of_time { @due_at() > now }
  claim every deadline: Duration, ally: ValveId {
    if old @timer.will_speak_by(deadline, ally) and now <= old @due_at() {
      result.has(:announce(@label())) or @timer.will_speak_by(deadline, ally)
    }
  }

  var messages = List<Message>()
  if @timer.wake(now, edit @rng) { messages.push(:announce(@label())) }
  if @next_request(now) is some(request) { messages.push(:request(request)) }
  if @next_piece(now) is some(piece) { messages.push(:piece(piece)) }
  messages
}

fn Valve.next_request(edit self, now: Duration) -> Request? {
  edit fetch = try @fetch
  if now < fetch.ask_at { return none }
  if fetch.unanswered >= max_unanswered {
    @fetch = none
    return none
  }

  fetch.unanswered += 1
  fetch.ask_at = now + ask_wait(edit @rng)
  indexes = @store.missing(fetch.label, pieces_per_request)
  Request { to: fetch.holder, label: fetch.label, indexes }
}

fn Valve.next_piece(edit self, now: Duration) -> Piece? {
  claim if not (old @owed).is_empty() and now >= old @send_at {
    result == @store.held.pieces[(old @owed)[0]] and @owed == (old @owed)[1..]
  } else {
    result is none and @owed == old @owed
  }

  if @owed.is_empty() or now < @send_at { return none }
  @send_at = now + gap_between_pieces
  @store.held.pieces[@owed.remove(0)]
}
