// The rules that each valve follows. A valve is a plain value: its caller passes in the time and
// what the radio heard, calls `wake` at `due_at`, and broadcasts what that returns.
part valve_proofs

import random { Rng }
import ./agenda { Agenda, Saved }
import ./fetcher { Fetch, Fetcher, Request, goes_before }
import ./holding { Holding }
import ./schedule { Label, MinuteOfDay, Piece, Schedule, ValveId }
import ./trickle { Timer }

const gap_between_pieces = 20ms

// Only a valve that has all of a schedule, running or waiting, announces it or sends its pieces.
pub type Message = announce(Holding) | request(Request) | piece(Piece)

// Returns whether it gives no sign that its sender has other schedules than these. An announcement
// that was on its way at a start still agrees.
pub fn Message.agrees_with(self, own: Holding, now: Duration) -> Bool {
  match self {
    :announce(holding) => holding.at(now) == own
    :request(request) => own.has(request.label)
    :piece(piece) => own.has(piece.label)
  }
}

// All that a valve keeps through a crash. The fetches are kept so that a restart neither cuts short
// its patience nor renews it.
pub data Memory { saved: Saved = Saved {}, fetcher: Fetcher = Fetcher.new() }

pub type Valve {
  pub readonly id: ValveId,
  pub readonly agenda: Agenda,
  timer: Timer,
  rng: Rng,
  fetcher: Fetcher,
  owed: List<(Label, Size)> = [],  // Neighbors have asked for these pieces of its schedules.
  send_at: Duration = 0s,
}
  // Whatever it hears, a valve never goes back to an older schedule.
  claim every method {
    not (old @agenda.holding).running.is_newer_than(@agenda.holding.running)
  }

pub fn Valve.boot(id: ValveId, take memory: Memory, now: Duration, take rng: Rng) -> Valve {
  claim identical(result.agenda, Agenda.open((old memory).saved, now))
  claim result.timer.has_begun_by(now)
  claim every ally: ValveId { result.timer.will_speak_by(now + 1s, ally) }

  timer = Timer.start(now, edit rng)
  agenda = Agenda.open(take memory.saved, now)
  var valve = Valve { id, agenda, timer, rng, fetcher: memory.fetcher }
  valve.fetcher.restart(now)
  valve.drop_stale_work()
  valve
}

pub fn Valve.memory(self) -> Memory { Memory { saved: @agenda.saved(), fetcher: @fetcher } }

pub fn Valve.holding(self) -> Holding { @agenda.holding }

pub fn Valve.is_open(self, minute: MinuteOfDay) -> Bool { @agenda.running().opens(@id, minute) }

// Takes a schedule from the farmer. Returns false unless its number is above the one to beat.
pub fn Valve.load(edit self, now: Duration, schedule: Schedule) -> Bool {
  spec was = (old @holding()).at(now)
  claim @agenda.now == max(old @agenda.now, now)
  claim if schedule.label.start > @agenda.now and was.waiting is some(waiting) {
    result == (schedule.label.version > waiting.version)
  } else {
    result == (schedule.label.version > was.running.version)
  }

  claim if result {
    @agenda.find(schedule.label) == schedule
      and @holding() == was.after_taking(schedule.label, @agenda.now)
  } else {
    @agenda.is_saved_like(old @agenda) and @holding() == was
  }

  claim if old @timer.has_begun_by(now) { @timer.has_begun_by(now) }

  // However quiet the farm has been, the news doesn't wait for the end of a long round.
  claim every ally: ValveId {
    if result { @timer.will_speak_by(now + 1s, ally) }
  }

  @advance(now)
  label = schedule.label
  if not @holding().would_load(label.version, label.start, @agenda.now) { return false }
  if not @agenda.install(schedule) { return false }
  @begin_new_schedule(now)
  true
}

pub fn Valve.receive(edit self, now: Duration, from: ValveId, message: Message) {
  // Only a start, or a whole schedule that it would take, changes what it runs and what waits.
  spec was = (old @holding()).at(now)
  claim @agenda.now == max(old @agenda.now, now)
  claim @holding() == was
    or (message is :piece(piece)
      and was.would_take(piece.label, @agenda.now)
      and @holding() == was.after_taking(piece.label, @agenda.now))

  // Each piece of a wanted schedule is kept, until the last one makes it whole.
  claim every next: Schedule, until: Duration {
    if old @is_ready_for(next, until)
        and now <= until
        and leaves_room_for(message, next, old @holding(), until) {
      (@agenda.find(next.label) == next or (@is_ready_for(next, until) and @holding() == was))
        and if message is :piece(piece) and next.has(piece) {
          @agenda.has_gained(old @agenda, next, piece)
        } else {
          @agenda.has_same_pieces(old @agenda, next.label)
        }
    }
  }

  claim if old @timer.has_begun_by(now) { @timer.has_begun_by(now) }

  // A different version or a new schedule sets a deadline to speak, and only agreement can put it
  // off.
  claim every ally: ValveId {
    if not message.agrees_with(was, @agenda.now) and old @timer.has_begun_by(now) {
      @timer.will_speak_by(now + 2s, ally)
    }
  }

  claim every ally: ValveId {
    if @holding() != was { @timer.will_speak_by(now + 1s, ally) }
  }

  claim every deadline: Duration, ally: ValveId {
    if old @timer.will_speak_by(deadline, ally)
        and @holding() == was
        and (not @is_echo(message) or from == ally) {
      @timer.will_speak_by(deadline, ally)
    }
  }

  @advance(now)

  // If nothing starts, time alone leaves it ready. This makes the proof quicker.
  prove every next: Schedule, until: Duration {
    if old @is_ready_for(next, until) and now <= until {
      @is_ready_for(next, until)
        and @holding() == old @holding()
        and @agenda.has_same_pieces(old @agenda, next.label)
    }
  }

  agrees = message.agrees_with(@holding(), @agenda.now)
  if not agrees { @timer.hear_different(now, edit @rng) }
  match message {
    :announce(_) if agrees => @timer.hear_same(from)
    :announce(holding) => {
      @fetcher.hear_holder(from, holding.running, @agenda, edit @rng)
      if holding.waiting is some(label) { @fetcher.hear_holder(from, label, @agenda, edit @rng) }
    }
    :request(request) => @hear_request(now, request)
    :piece(piece) => {
      @prepare_to_save(from, piece)
      @save(now, piece)
    }
  }
}

// Tells the valve the time, as `load`, `receive` and `wake` do first. A start is no news, since
// every neighbor that agreed has the same one. So the timer goes on. This runs for every event, so
// it's inline, and only reads the fetcher unless there's a fetch to resume.
pub inline fn Valve.advance(edit self, now: Duration) {
  was_waiting = @holding().waiting is not none
  @agenda.advance(now)
  if was_waiting and @holding().waiting is none { @drop_stale_work() }
  if @fetcher.should_resume(@agenda.now) { @fetcher.end_current(@agenda.now, edit @rng) }
}

// Takes note of a piece's holder, and makes the writes that have to come before the piece's own.
pub fn Valve.prepare_to_save(edit self, from: ValveId, piece: Piece) {
  @fetcher.hear_holder(from, piece.label, @agenda, edit @rng)
  if @fetcher.is_fetching(piece.label) { @agenda.make_room_for(piece) }
}

fn Valve.save(edit self, now: Duration, piece: Piece) {
  claim if @holding() == old @holding() {
    identical(@timer, old @timer)
  } else {
    @timer.is_new(now)
  }

  if not @fetcher.is_fetching(piece.label) or not @agenda.save(piece) { return }
  @fetcher.put_off_request(now, edit @rng)
  if @holding().has(piece.label) { @begin_new_schedule(now) }
}

fn Valve.hear_request(edit self, now: Duration, request: Request) {
  // It owes each piece that it's asked for, and still owes the earlier ones.
  claim (old @owed).is_prefix_of(@owed)
  claim if request.to == @id and @holding().has(request.label) {
    every index in request.indexes {
      index >= request.label.piece_count or @owed.has((request.label, index))
    }
  }

  if request.to != @id or not @holding().has(request.label) { return }
  if @owed.is_empty() { @send_at = now + gap_between_pieces }
  for index in request.indexes {
    if index < request.label.piece_count { @owed.push_unique((request.label, index)) }
  }
}

fn Valve.begin_new_schedule(edit self, now: Duration) {
  @timer = Timer.start(now, edit @rng)
  @drop_stale_work()
}

fn Valve.drop_stale_work(edit self) {
  holding = @holding()
  @owed.retain(((label, _)) => holding.has(label))
  @fetcher.drop_unwanted(@agenda, edit @rng)
}

// Returns when `wake` should next be called. Any other call may change it.
pub fn Valve.due_at(self) -> Duration {
  claim if @holding().waiting is some(next) { result <= next.start }

  var at = @timer.due_at()
  if @fetcher.current is some(fetch) { at = min(at, fetch.ask_at) }
  if not @owed.is_empty() { at = min(at, @send_at) }
  if @holding().waiting is some(next) { at = min(at, next.start) }
  at
}

// Returns the messages to broadcast now.
pub fn Valve.wake(edit self, now: Duration) -> List<Message> {
  // It announces and sends only the schedules that it has whole, so its pieces are true ones.
  claim every message in result {
    match message {
      :announce(holding) => holding == @holding()
      :piece(piece) => @agenda.find(piece.label) is some(whole) and whole.has(piece)
      :request(request) => (old @fetcher).has(request.label, request.to)
    }
  }

  // The waiting schedule starts if it's time, and nothing is written.
  claim @holding() == (old @holding()).at(now) and @agenda.now == max(old @agenda.now, now)
  claim @agenda.is_saved_like(old @agenda)
  claim if @fetcher.current is some(fetch) { (old @fetcher).has(fetch.label, fetch.holder) }
  claim if @fetcher.paused is some(paused) { (old @fetcher).has(paused.label, paused.holder) }
  claim if old @timer.has_begun_by(now) { @timer.has_begun_by(now) }

  // If it's woken on time, it keeps any deadline to speak, and isn't due again at once.
  claim if now == old @due_at() and now <= trickle.end_of_time { @due_at() > now }
  claim every deadline: Duration, ally: ValveId {
    if old @timer.will_speak_by(deadline, ally) and now <= old @due_at() {
      result.has(:announce(@holding())) or @timer.will_speak_by(deadline, ally)
    }
  }

  @advance(now)
  var messages = List<Message>()
  if @timer.wake(now, edit @rng) { messages.push(:announce(@holding())) }
  if @fetcher.next_request(@agenda, edit @rng) is some(request) { messages.push(:request(request)) }
  if @next_piece(now) is some(piece) { messages.push(:piece(piece)) }
  messages
}

fn Valve.next_piece(edit self, now: Duration) -> Piece? {
  claim if not (old @owed).is_empty() and now >= old @send_at {
    @agenda.find((old @owed)[0].0) is some(whole)
      and result == whole.pieces[(old @owed)[0].1]
      and @owed == (old @owed)[1..]
  } else {
    result is none and @owed == old @owed
  }

  if @owed.is_empty() or now < @send_at { return none }
  @send_at = now + gap_between_pieces
  (label, index) = @owed.remove(0)
  whole = @agenda.find(label) else panic("a valve only owes pieces of the schedules that it has")
  whole.pieces[index]
}
