// Decides which schedule a valve asks for, from whom and when, and when it gives up.
import random { Rng }
import ./agenda { Agenda }
import ./schedule { Label, ValveId }

const pieces_per_request = 16

// The wait before a request is random, so that neighbors can overhear the pieces that one of them
// asked for. Each new piece starts the wait again.
const min_ask_wait_ms = 250
const max_ask_wait_ms = 750

// After this many requests with no word from any holder, a valve stops asking. So a schedule whose
// last holder has died causes no endless chatter, and doesn't block an older one that can be had.
const max_unanswered = 20

// Every neighbor in range hears a request, and only `to` answers it.
pub data Request { to: ValveId, label: Label, indexes: List<Size> }

// A schedule that a valve is asking for, and the neighbor that was last heard to hold it.
pub data Fetch { label: Label, holder: ValveId, ask_at: Duration, unanswered: Size = 0 }

pub type Fetcher {
  pub readonly current: Fetch? = none,

  // A schedule that has started interrupted this fetch of one for later. If it were forgotten, an
  // older schedule could overwrite its pieces as soon as the interruption was over.
  pub readonly paused: Fetch? = none,
}

pub fn Fetcher.new() -> Fetcher { Fetcher {} }

// A schedule whose start has come is fetched first, so that a long one for next week doesn't hold
// up an urgent one. Otherwise the newer one is.
pub fn goes_before(a: Label, b: Label, now: Duration) -> Bool {
  if (a.start <= now) == (b.start <= now) { a.is_newer_than(b) } else { a.start <= now }
}

pub fn Fetcher.is_fetching(self, label: Label) -> Bool {
  @current is some(fetch) and fetch.label == label
}

pub fn Fetcher.hear_holder(
  edit self,
  holder: ValveId,
  label: Label,
  agenda: Agenda,
  edit rng: Rng,
) {
  // Any word from a holder of the schedule that goes first renews the valve's patience.
  claim if agenda.wants(label) and not (old self).is_fetching_before(label, agenda.now) {
    @current is some(fetch)
      and fetch.label == label
      and fetch.holder == holder
      and fetch.unanswered == 0
  } else {
    @current == old @current
  }

  if not agenda.wants(label) { return }
  if edit @current is some(fetch) and not goes_before(label, fetch.label, agenda.now) {
    fetch.renew(holder, label)
    if edit @paused is some(paused) { paused.renew(holder, label) }
    return
  }

  if @current is some(fetch) and label.start <= agenda.now < fetch.label.start { @paused = fetch }
  @current = Fetch { label, holder, ask_at: agenda.now + ask_wait(edit rng) }
}

fn Fetch.renew(edit self, holder: ValveId, label: Label) {
  if label == @label { self = Fetch { ..self, holder, unanswered: 0 } }
}

// Returns the request to make now, if one is due and the valve hasn't run out of patience.
pub fn Fetcher.next_request(edit self, agenda: Agenda, edit rng: Rng) -> Request? {
  edit fetch = try @current
  if agenda.now < fetch.ask_at { return none }
  if fetch.unanswered >= max_unanswered {
    @end_current(agenda.now, edit rng)
    return none
  }

  fetch.unanswered += 1
  fetch.ask_at = agenda.now + ask_wait(edit rng)
  indexes = agenda.missing(fetch.label, pieces_per_request)
  Request { to: fetch.holder, label: fetch.label, indexes }
}

// Starts the wait before the next request again.
pub fn Fetcher.put_off_request(edit self, now: Duration, edit rng: Rng) {
  if edit @current is some(fetch) { fetch.ask_at = now + ask_wait(edit rng) }
}

// A request that fell due while the valve had no power goes out at once, so even a valve that's
// never up for long gets through its 20.
pub fn Fetcher.restart(edit self, now: Duration) {
  if edit @current is some(fetch) { fetch.ask_at = max(fetch.ask_at, now) }
}

// Once its own start has come, a paused schedule may go first again.
pub fn Fetcher.should_resume(self, now: Duration) -> Bool {
  @paused is some(paused)
    and @current is some(fetch)
    and goes_before(paused.label, fetch.label, now)
}

pub fn Fetcher.drop_unwanted(edit self, agenda: Agenda, edit rng: Rng) {
  if @paused is some(paused) and not agenda.wants(paused.label) { @paused = none }
  if @current is some(fetch) and not agenda.wants(fetch.label) {
    @end_current(agenda.now, edit rng)
  }
}

// Any paused fetch goes on, with the patience that it had left.
pub fn Fetcher.end_current(edit self, now: Duration, edit rng: Rng) {
  @current = @paused.take()
  @put_off_request(now, edit rng)
}

fn ask_wait(edit rng: Rng) -> Duration { rng.between(min_ask_wait_ms, max_ask_wait_ms) * 1ms }

pub spec fn Fetcher.is_fetching_before(self, label: Label, now: Duration) -> Bool {
  @current is some(fetch) and goes_before(fetch.label, label, now)
}

// It's fetching that schedule from that holder, or has paused doing so.
pub spec fn Fetcher.has(self, label: Label, holder: ValveId) -> Bool {
  (@current is some(fetch) and fetch.label == label and fetch.holder == holder)
    or (@paused is some(paused) and paused.label == label and paused.holder == holder)
}

test "the wait before a request varies from 250 to 750 ms" {
  var rng = random.new(1)
  waits = List.filled_by(5000, _ => ask_wait(edit rng))
  expect waits.min() == 250ms and waits.max() == 750ms
}
