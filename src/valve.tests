import random
import ./samples { sample }

fn valve_running(running: Schedule, waiting: Schedule? = none) -> Valve {
  var valve = Valve.boot(1, Memory {}, 0s, random.new(1))
  expect valve.load(0s, running)
  if waiting is some(next) { expect valve.load(0s, next) }
  valve
}

fn announcing(running: Schedule, waiting: Schedule? = none) -> Message {
  :announce(Holding { running: running.label, waiting: waiting?.label })
}

// Wakes the valve whenever it's due, and returns all that it says.
fn Valve.run_until(edit self, end: Duration) -> List<Message> {
  var messages = List<Message>()
  while @due_at() <= end { messages.append(@wake(@due_at())) }
  messages
}

fn requests_in(messages: [Message]) -> List<Request> {
  messages.filter_map(message => if message is :request(request) { request } else { none })
}

fn pieces_in(messages: [Message]) -> List<Piece> {
  messages.filter_map(message => if message is :piece(piece) { piece } else { none })
}

test "a valve that has gone quiet speaks within a second of hearing any other version" {
  var valve = valve_running(sample(2, 1))
  _ = valve.run_until(2h)
  other = each(sample(1, 2), sample(3, 2), sample(2, 2))
  valve.receive(
    2h,
    7,
    each(
      announcing(other),
      :piece(other.pieces[0]),
      :request(Request { to: 9, label: other.label, indexes: [0] }),
    ),
  )

  expect valve.run_until(2h + 1s).has(announcing(sample(2, 1)))
}

test "a valve that has gone quiet announces a load within a second" {
  var valve = valve_running(sample(1, 1))
  _ = valve.run_until(2h)
  expect valve.load(2h, sample(2, 1))
  expect valve.run_until(2h + 1s) == [announcing(sample(2, 1))]
}

test "two neighbors that say the same thing keep a valve quiet" {
  var valve = valve_running(sample(2, 1))
  for neighbor in [7, 8] { valve.receive(0s, neighbor, :announce(valve.holding())) }
  expect valve.run_until(1s) == []
}

test "a valve asks the holder that it heard last, for just what it lacks" {
  next = sample(2, 20)
  var valve = valve_running(sample(1, 1))
  valve.receive(0s, 7, announcing(next))
  valve.receive(0s, 8, :piece(next.pieces[1]))
  indexes: List<Size> = [0, 2, 3, 4, 5, 6, 7, 8, 9, 10, 11, 12, 13, 14, 15, 16]
  expect requests_in(valve.run_until(750ms)).first()
    == Request { to: 8, label: next.label, indexes }
}

test "it waters by the old schedule until the last piece, and then tells its neighbors" {
  next = sample(200, 2)
  var valve = valve_running(sample(100, 2))
  valve.receive(0s, 7, :piece(next.pieces[0]))
  expect valve.is_open(100) and not valve.is_open(200)
  valve.receive(0s, 7, :piece(next.pieces[1]))
  expect valve.is_open(200) and not valve.is_open(100)
  expect valve.run_until(1s) == [announcing(next)]
}

test "a valve switches on hearing each piece once, in any order, whatever it ran before" {
  var valve = valve_running(sample(1, each(1..=4)))
  expect valve.load(0s, sample(2, each(1, 3)))
  next = sample(3, 3)
  for index in each([0, 1, 2], [0, 2, 1], [1, 0, 2], [1, 2, 0], [2, 0, 1], [2, 1, 0]) {
    expect valve.holding().running.version == 2
    valve.receive(0s, 7, :piece(next.pieces[index]))
  }

  expect valve.agenda.running().label == next.label
}

type Length = Int where 1 <= it <= 5

test "crashes between the pieces don't make a valve need any of them twice" (
  seed: u32,
  lengths: [Length; 4],
) {
  var valve = Valve.boot(1, Memory {}, 0s, random.new(1)), rng = random.new(seed)
  for at, length in lengths {
    next = sample(at + 1, length)
    var pieces = copy next.pieces
    rng.shuffle(edit pieces)
    for piece in pieces {
      if rng.below(3) == 0 { valve = Valve.boot(1, valve.memory(), 0s, random.new(1)) }

      expect valve.holding().running.version == at
      valve.receive(0s, 7, :piece(piece))
    }

    expect valve.agenda.running() == next
  }
}

test "requests are merged, and only those for this valve and its schedule are answered" {
  running = sample(2, 4)
  var valve = valve_running(running)
  for request in [
    Request { to: 1, label: running.label, indexes: [2, 0] },
    Request { to: 1, label: running.label, indexes: [0, 4] },
    Request { to: 5, label: running.label, indexes: [1] },
    Request { to: 1, label: sample(1, 4).label, indexes: [3] },
  ] {
    valve.receive(0s, 7, :request(request))
  }

  expect pieces_in(valve.run_until(1m)) == [running.pieces[2], running.pieces[0]]
}

test "a stream of requests doesn't put off the pieces, which go out 20 ms apart" {
  var valve = valve_running(sample(2, 3)), sent_at = List<Int>()
  for ms in 0..=60 {
    valve.receive(ms * 1ms, 7, :request(Request {
      to: 1,
      label: valve.holding().running,
      indexes: [0, 1, 2],
    }))

    for _ in pieces_in(valve.run_until(ms * 1ms)) { sent_at.push(ms) }
  }

  expect sent_at == [20, 40, 60]
}

// Valve 7 sends this every 100 ms for 3 s. Returns how many requests the valve makes meanwhile.
fn requests_while_hearing(message_at: fn(Int) -> Message) -> Int {
  var valve = valve_running(sample(1, 1)), asked = 0
  for tenths in 0..30 {
    valve.receive(tenths * 100ms, 7, message_at(tenths))
    asked += requests_in(valve.run_until((tenths + 1) * 100ms)).size
  }

  asked
}

test "new pieces put off a request, but announcements and repeated pieces don't" {
  next = sample(2, 31)
  expect requests_while_hearing(tenths => :piece(next.pieces[tenths])) == 0
  expect requests_while_hearing(_ => :piece(next.pieces[0])) >= 4
  expect requests_while_hearing(_ => announcing(next)) >= 4
}

test "a valve that's loaded in the middle of fetching a newer schedule keeps asking for it" {
  newest = sample(3, 2)
  var valve = valve_running(sample(1, 1))
  valve.receive(0s, 7, announcing(newest))
  expect valve.load(0s, sample(2, 1))
  expect requests_in(valve.run_until(750ms)).first()
    == Request { to: 7, label: newest.label, indexes: [0, 1] }
}

test "a valve that switches schedules owes no pieces of the old one" {
  var valve = valve_running(sample(1, 4))
  valve.receive(0s, 7, :request(Request { to: 1, label: valve.holding().running, indexes: [3] }))
  expect valve.load(0s, sample(2, 1))
  expect pieces_in(valve.run_until(1m)) == []
}

test "an older schedule can't interrupt a fetch, but is taken once the holder has vanished" {
  middle = sample(2, 1)
  var valve = valve_running(sample(1, 1))
  valve.receive(0s, 7, :piece(sample(3, 2).pieces[0]))
  valve.receive(0s, 8, :piece(middle.pieces[0]))
  expect valve.holding().running.version == 1

  expect requests_in(valve.run_until(1h)).size == 20
  valve.receive(1h, 8, :piece(middle.pieces[0]))
  expect valve.agenda.running() == middle
}

test "a valve keeps asking a holder that keeps answering, and only then makes 20 more requests" {
  next = sample(2, 3)
  answer = each(announcing(next), :piece(next.pieces[0]))
  var valve = valve_running(sample(1, 1)), now = 0s
  valve.receive(now, 7, answer)

  // Each answer comes after the 20th request, when the valve is about to give up.
  for _ in 0..3 {
    var asked = 0
    while asked < 20 {
      now = valve.due_at()
      expect now < 1m
      asked += requests_in(valve.wake(now)).size
    }

    valve.receive(now, 7, answer)
  }

  expect requests_in(valve.run_until(1h)).size == 20
}

test "word of another schedule, or from a neighbor that's also asking, doesn't keep a fetch going" {
  next = sample(3, 2)
  noise = each(
    announcing(sample(2, 1)),
    announcing(sample(1, 1)),
    :request(Request { to: 7, label: next.label, indexes: [0] }),
  )

  var valve = valve_running(sample(1, 1)), asked = 0
  valve.receive(0s, 7, announcing(next))
  for second in 1..=60 {
    asked += requests_in(valve.run_until(second * 1s)).count(request => request.label == next.label)
    valve.receive(second * 1s, 8, noise)
  }

  expect asked == 20
}

test "after a restart, a valve asks the same holder, and no sooner than it would have" {
  next = sample(2, 2)
  var valve = valve_running(sample(1, 1))
  valve.receive(0s, 7, :piece(next.pieces[0]))
  valve = Valve.boot(1, valve.memory(), 0s, random.new(1))
  expect requests_in(valve.run_until(249ms)) == []
  expect requests_in(valve.run_until(750ms)).first()
    == Request { to: 7, label: next.label, indexes: [1] }
}

test "a valve doesn't go on asking for a schedule that a start passed while it was off" {
  var valve = valve_running(sample(1, 1), sample(3, 1, start: 1h))
  valve.receive(0s, 7, announcing(sample(2, 1)))
  valve = Valve.boot(1, valve.memory(), 1h, random.new(1))
  expect requests_in(valve.run_until(2h)) == []
}

test "the farmer's schedule needs a higher number" {
  var valve = valve_running(sample(2, 1))
  expect not valve.load(0s, each(sample(1, 1), sample(2, 1), sample(2, 1, each(1..5))))
  expect valve.agenda.running() == sample(2, 1)
}

test "a valve isn't upset by any messages at all" (heard: List<(ValveId, Message)>) {
  var valve = valve_running(sample(2, 3)), now = 0s
  for (from, message) in heard {
    valve.receive(now, from, message)
    now += 400ms
    _ = valve.run_until(now)
    expect valve.agenda.running() == sample(2, 3)
  }

  // With nothing more to hear, it goes back to one announcement in a longest round.
  _ = valve.run_until(now + 1h)
  expect valve.run_until(now + 1h + 10_240s).size <= 11
}

test "a valve is due at a start, and changes over then without a word" {
  start = 200 * 1m
  var valve = valve_running(sample(100, 1), sample(200, 1, start: start))
  _ = valve.run_until(start - 1us)
  expect valve.is_open(100) and not valve.is_open(200) and valve.due_at() == start
  expect valve.run_until(start + 1m) == []
  expect valve.is_open(200) and not valve.is_open(100)
}

test "a valve announces both of its schedules, and sends pieces of either" {
  (running, waiting) = (sample(2, 2), sample(3, 2, start: 1h))
  var valve = valve_running(running, waiting)
  for whole in [waiting, running] {
    valve.receive(0s, 7, :request(Request { to: 1, label: whole.label, indexes: [1] }))
  }

  expect valve.run_until(1s)
    == [:piece(waiting.pieces[1]), :piece(running.pieces[1]), announcing(running, waiting)]
}

test "a valve that has gone quiet speaks up if a neighbor has something else waiting, or nothing" {
  (running, waiting) = (sample(2, 1), sample(4, 1, start: 24h))
  var valve = valve_running(running, waiting)
  _ = valve.run_until(2h)
  valve.receive(2h, 7, each(announcing(running), announcing(running, sample(3, 1, start: 24h))))
  expect valve.run_until(2h + 1s) == [announcing(running, waiting)]
}

test "announcements that were on their way at a start still keep a valve quiet" {
  (running, waiting) = (sample(1, 1), sample(2, 1, start: 100ms))
  var valve = valve_running(running, waiting)
  for neighbor in [7, 8] { valve.receive(100ms, neighbor, announcing(running, waiting)) }
  expect valve.run_until(1s) == []
}

test "a schedule whose start has come is fetched before a higher one for later" {
  (urgent, later) = (sample(5, 1), sample(10, 2, start: 24h))
  var valve = valve_running(sample(1, 1))
  valve.receive(0s, 7, :piece(later.pieces[0]))
  valve.receive(0s, 7, announcing(urgent, later))
  expect requests_in(valve.run_until(750ms))[0].label == urgent.label

  valve.receive(750ms, 7, :piece(urgent.pieces[0]))
  valve.receive(750ms, 7, announcing(urgent, later))
  expect requests_in(valve.run_until(1500ms))[0]
    == Request { to: 7, label: later.label, indexes: [1] }
}

test "at a start, a valve stops sending and asking for lower schedules, but not the new one" {
  (running, waiting) = (sample(1, 1), sample(3, 1, start: 10ms))
  var valve = valve_running(running, waiting)
  valve.receive(0s, 7, announcing(sample(2, 1)))
  for whole in [running, waiting] {
    valve.receive(0s, 8, :request(Request { to: 1, label: whole.label, indexes: [0] }))
  }

  said = valve.run_until(1m)
  expect requests_in(said) == [] and pieces_in(said) == waiting.pieces
}

test "a start that interrupts a fetch doesn't let an older schedule overwrite its pieces" {
  (soon, older) = (sample(5, 1, start: each(1s, 24h)), sample(8, 2, start: 24h))
  newest = sample(10, 2, start: 24h)
  var valve = valve_running(sample(1, 1))
  valve.receive(0s, 7, :piece(newest.pieces[0]))
  _ = valve.run_until(1s)
  valve.receive(1s, 8, :piece(soon.pieces[0]))
  valve.receive(1s, 9, :piece(older.pieces[0]))
  expect valve.agenda.missing(newest.label, 16) == [1]
}

test "a paused fetch goes on when the other is done, or when its own start puts it first" {
  (urgent, later) = (sample(5, 2), sample(10, 2, start: 3s))
  var valve = valve_running(sample(1, 1))
  valve.receive(0s, 7, :piece(later.pieces[0]))
  valve.receive(0s, 8, :piece(urgent.pieces[0]))
  if each(false, true) { valve = Valve.boot(1, valve.memory(), 0s, random.new(1)) }
  expect requests_in(valve.run_until(2s)).all(request => request.label == urgent.label)
  if each(false, true) { valve.receive(2s, 8, :piece(urgent.pieces[1])) }
  asked = requests_in(valve.run_until(1h)).filter(request => request.label == later.label)
  expect asked == List.filled(20, Request { to: 7, label: later.label, indexes: [1] })
}

test "word from a holder renews a paused fetch, which then makes 20 more requests of that holder" {
  (urgent, later) = (sample(5, 2), sample(10, 2, start: 24h))
  var valve = valve_running(sample(1, 1))
  valve.receive(0s, 7, :piece(later.pieces[0]))
  expect requests_in(valve.run_until(3s)).size >= 4

  valve.receive(3s, 8, :piece(urgent.pieces[0]))
  valve.receive(3s, 9, each(announcing(sample(1, 1), later), :piece(later.pieces[0])))
  valve.receive(3s, 8, :piece(urgent.pieces[1]))
  expect requests_in(valve.run_until(1h))
    == List.filled(20, Request { to: 9, label: later.label, indexes: [1] })
}

type Pick = Int where 0 <= it <= 3
type Knock = newest(Pick) | other(Pick, Bool) | run(u8) | restart

test "the newest schedule's pieces go only after 20 unanswered requests, whatever comes between" (
  starts: [Pick; 4],
  knocks: List<Knock>,
) {
  newest = sample(10, 5, start: each(0s, 3s, 24h))
  others = List.filled_by(4, at => sample(at + 1, 2, start: [0s, 2s, 20s, 24h][starts[at]]))
  var valve = Valve.boot(1, Memory {}, 0s, random.new(1)), now = 0s
  var unanswered = 0, has_waited = false
  for knock in knocks {
    lacked = valve.agenda.missing(newest.label, 16).size
    match knock {
      :newest(index) => {
        valve.receive(now, 7, :piece(newest.pieces[index]))
        unanswered = 0
        if valve.agenda.missing(newest.label, 16).size < lacked { has_waited = false }
      }
      :other(pick, is_last) => {
        valve.receive(now, 8, :piece(others[pick].pieces[if is_last { 1 } else { 0 }]))
        expect has_waited or valve.agenda.missing(newest.label, 16).size <= lacked
      }
      :run(tenths) => {
        now += Int(tenths) * 100ms
        unanswered += requests_in(valve.run_until(now)).count(asked => asked.label == newest.label)
        expect unanswered <= 20
        if unanswered == 20 { has_waited = true }
      }
      :restart => valve = Valve.boot(1, valve.memory(), now, random.new(1))
    }
  }

  // It still gives up on them all in the end.
  _ = valve.run_until(now + 1m)
  expect requests_in(valve.run_until(now + 1h)) == []
}

// The last four tests show that a real valve meets the conditions of the functions that are proved
// in src/valve_proofs.stet, so those proofs aren't about nothing.
test "between the pieces, a valve may hear other things and even give up asking" {
  (running, next) = (sample(2, 1), sample(4, 2))
  expect switches_once_sent_every_piece(
    valve_running(running),
    next,
    [
      :hear(0s, 7, :piece(next.pieces[1])),
      :hear(0s, 8, announcing(sample(3, 1))),
      :hear(0s, 9, :piece(sample(1, 2).pieces[1])),
    ]
      + List.filled_by(30, second => Event.wake(second * 1s))
      + [:hear(1h, 7, :piece(next.pieces[0]))],
    until: 1h,
  )
}

test "neighbors that agreed earlier, and one that keeps agreeing, can't hush news of a dispute" {
  var valve = valve_running(sample(2, 1))
  now = each(100ms, 999ms, 2h)
  _ = valve.run_until(now)
  for neighbor in [7, 8] { valve.receive(now, neighbor, :announce(valve.holding())) }

  news = Heard { at: now, from: 9, message: announcing(each(sample(1, 1), sample(3, 1))) }
  echoes = List.filled_by(20, tenths => Heard {
    at: now + tenths * 100ms,
    from: 7,
    message: :announce(valve.holding()),
  })

  expect speaks_up_quickly(valve, news, echoes, ally: 7)
}

test "a valve that hears only its own version lengthens its rounds" {
  valve = valve_running(sample(2, 1))
  events = List.filled_by(3000, second => if second % 7 == 0 {
    Event.hear(second * 1s, 7, :announce(valve.holding()))
  } else {
    :wake(second * 1s)
  })

  expect quiets_down(valve, events)
}

test "a valve that two neighbors have spoken for lets its turn pass" {
  valve = valve_running(sample(2, 1))
  heard = Heard { at: 0s, from: 7, message: :announce(valve.holding()) }
  expect keeps_quiet_for_two(valve, heard, Heard { ..heard, from: 8 }, woken_at: 999ms)
}
