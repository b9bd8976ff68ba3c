import ./samples { sample }

const stormy = Radio { loss: 40, repeats: 20, max_delay: 3s }

fn Mesh.load_sample(
  edit self,
  id: ValveId,
  version: Version,
  pieces: Int,
  flavor: Int = 0,
  start: Start = 0s,
) {
  expect @load(id, version, sample(version, pieces, flavor).waterings(), start) is :loaded(_)
}

// Returns the running and the waiting number of each valve.
fn Mesh.numbers(self) -> List<(Int, Int?)> {
  List.filled_by(@nodes.size, at => {
    held = @held_by(at + 1)
    (held.running.version, held.waiting?.version)
  })
}

fn Mesh.all_hold(self, schedule: Schedule) -> Bool {
  @nodes.all(node => node.state is :up(valve) and valve.agenda.running() == schedule)
}

fn Mesh.labels_in_flash(self) -> List<Holding> {
  @nodes.map(node => Agenda.open(node.memory().saved, @now).holding)
}

// Gives the timers an hour to lengthen, and then counts what's said in ten longest rounds.
fn Mesh.idle_chatter(edit self) -> Int {
  @run(1h)
  before = @counts
  @run(10_240s)
  expect @counts.requests == before.requests and @counts.pieces == before.pieces
  @counts.announcements - before.announcements
}

test "on a clear radio, each piece is sent once for each hop" {
  var mesh = Mesh.new(Farm.new(6, 1), 1)
  mesh.load_sample(1, 1, 20)
  expect mesh.behind() == [2, 3, 4, 5, 6]
  expect not mesh.settle(1s)
  expect mesh.settle(30s) and mesh.all_hold(sample(1, 20))
  expect mesh.counts.pieces == 5 * 20 and mesh.counts.requests == 5 * 2
}

test "a schedule crosses a farm through a storm, and then the chatter dies down" (seed: Int) {
  var mesh = Mesh.new(Farm.new(3, 3), seed)
  mesh.radio = stormy
  mesh.load_sample(1, 1, 3)
  expect mesh.settle(3h) and mesh.all_hold(sample(1, 3))
  expect mesh.idle_chatter() <= 9 * 11
}

test "where all can hear each other, few of them speak, and they share the pieces" {
  var mesh = Mesh.new(Farm.new(6, 6, reach: 10), each(1..4))
  mesh.load_sample(1, 1, 10)
  expect mesh.settle(1m)
  expect mesh.counts.pieces <= 2 * 10

  // Without keeping quiet they'd say 360.
  expect mesh.idle_chatter() <= 90
}

test "a schedule stops at a cut link, and crosses when it's mended a week later" {
  var mesh = Mesh.new(Farm.new(4, 1), each(1..4))
  mesh.farm.cut(2, 3)
  mesh.load_sample(1, 1, 3)
  mesh.run(7 * 24h)
  expect mesh.numbers() == [(1, none), (1, none), (0, none), (0, none)] and mesh.behind() == []
  mesh.farm.link(2, 3)
  expect mesh.settle(30m) and mesh.all_hold(sample(1, 3))
}

test "schedules that race from several valves end with the newest everywhere" (seed: Int) {
  var mesh = Mesh.new(Farm.new(3, 2), seed)
  mesh.radio = stormy
  mesh.load_sample(1, 1, 2)
  mesh.load_sample(6, 3, 4)
  mesh.load_sample(3, 2, 3)
  expect mesh.settle(3h) and mesh.all_hold(sample(3, 4))
}

test "two schedules with one number end as one of them, never a mix" (seed: Int) {
  var mesh = Mesh.new(Farm.new(5, 1), seed)
  mesh.radio = stormy
  mesh.load_sample(1, 1, 3)
  mesh.load_sample(5, 1, 3, flavor: 1)
  expect mesh.settle(3h)
  expect mesh.all_hold(sample(1, 3)) or mesh.all_hold(sample(1, 3, flavor: 1))
}

test "a valve that was off for a month catches up in seconds, and passes the schedule on" {
  var mesh = Mesh.new(Farm.new(3, 1), each(1..4))
  mesh.load_sample(1, 1, 2)
  expect mesh.settle(1m)
  mesh.switch_off(2)
  expect mesh.load(2, 2, []) == :refused(:switched_off)
  expect mesh.load(1, 1, []) == :refused(:not_newer_than(1))
  mesh.load_sample(1, 2, 3)
  mesh.run(30 * 24h)
  expect mesh.numbers() == [(2, none), (1, none), (1, none)] and mesh.behind() == []
  mesh.switch_on(2)
  expect mesh.settle(15s) and mesh.all_hold(sample(2, 3))
}

test "a long schedule gets through while valves keep crashing in the middle of saving it" {
  var mesh = Mesh.new(Farm.new(3, 2), each(1..4))
  mesh.radio = stormy
  mesh.set_crashes(Crashes { uptime: 2m, downtime: 10s, tears: 25 })
  for version in 1..=3 {
    mesh.load_sample(1, version, 30)
    expect mesh.settle(6h) and mesh.numbers().all(held => held == (version, none))
  }

  expect mesh.counts.tears > 50 and mesh.counts.crashes > mesh.counts.tears + 20
}

test "a tear can leave the last piece saved, lost or garbled, and only a saved one is run" {
  (previous, next) = (sample(1, 1), sample(2, 1))
  var saved = 0, lost = 0, garbled = 0
  for seed in 0..40 {
    var mesh = Mesh.new(Farm.new(2, 1, reach: 0), seed)
    mesh.load_sample(1, 2, 1)
    mesh.load_sample(2, 1, 1)
    mesh.set_crashes(Crashes { tears: 100 })
    mesh.deliver(2, 1, :piece(next.pieces[0]))
    expect mesh.nodes[1].state is :crashed(_) and mesh.counts.tears == 1

    pieces = mesh.nodes[1].memory().saved.chips[0].banks
      .flat_map(bank => bank.pages.map((_, page) => page.piece))
    is_saved = pieces.has(next.pieces[0])
    if is_saved { saved += 1 } else if pieces == previous.pieces { lost += 1 } else { garbled += 1 }
    mesh.run(1m)
    expect mesh.numbers() == [(2, none), (if is_saved { 2 } else { 1 }, none)]
  }

  expect saved > 0 and lost > 0 and garbled > 0
}

test "a farm isn't settled while its only holder is down from saving the last piece" {
  var saved = 0
  for seed in 0..20 {
    var mesh = Mesh.new(Farm.new(3, 1), seed)
    mesh.load_sample(1, 1, 1)
    mesh.switch_off(1)
    mesh.set_crashes(Crashes { tears: 100 })
    mesh.deliver(2, 1, :piece(sample(1, 1).pieces[0]))
    if not mesh.nodes[1].memory().saved.chips[0].banks
        .any(bank => bank.schedule() == sample(1, 1)) {
      continue
    }

    saved += 1
    expect mesh.behind() == [3]
    expect mesh.settle(1h) and mesh.numbers() == [(1, none), (1, none), (1, none)]
  }

  expect saved > 0
}

test "about as many writes are torn as the script asks for" {
  var mesh = Mesh.new(Farm.new(2, 1), 1)
  mesh.set_crashes(Crashes { tears: 20 })
  for piece in sample(1, 301).pieces[1..] {
    mesh.switch_on(2)
    mesh.deliver(2, 1, :piece(piece))
  }

  expect 40 <= mesh.counts.tears <= 80
}

test "a valve is up and down for about as long as the script asks for" {
  var mesh = Mesh.new(Farm.new(1, 1), 1), seconds_down = 0
  mesh.set_crashes(Crashes { uptime: 15s, downtime: 5s })
  for _ in 0..10_000 {
    mesh.run(1s)
    if mesh.is_open(1) is none { seconds_down += 1 }
  }

  expect 450 <= mesh.counts.crashes <= 550 and 2250 <= seconds_down <= 2750
}

test "changing the chance of a tear doesn't change how long a valve is up or down" {
  var mesh = Mesh.new(Farm.new(1, 1), 1)
  for second in 0..10_000 {
    mesh.set_crashes(Crashes { uptime: 15s, downtime: 5s, tears: second % 2 })
    mesh.run(1s)
  }

  expect 450 <= mesh.counts.crashes <= 550
}

test "a new average takes effect at once, and only for the valves that are waiting on it" {
  was = Crashes { uptime: 100h, downtime: 100h }
  next = Crashes { uptime: each(100h, 1ms), downtime: each(100h, 1ms), tears: each(0, 50) }
  var mesh = Mesh.new(Farm.new(2, 1), 1)
  mesh.set_crashes(was)
  mesh.crash(2, Memory {})
  planned = mesh.nodes.map(node => node.flip_at)

  mesh.set_crashes(next)
  expect mesh.nodes[0].flip_at == if next.uptime == was.uptime { planned[0] } else { 1ms }
  expect mesh.nodes[1].flip_at == if next.downtime == was.downtime { planned[1] } else { 1ms }
}

test "a repeated message arrives twice at each neighbor" {
  var mesh = Mesh.new(Farm.new(3, 1), 1)
  mesh.radio.repeats = 100
  mesh.broadcast(2, Frozen.of(Message.announce(mesh.held_by(2))))
  arrivals = mesh.events.unordered().filter(event => event.happening is :arrival(2, _))
  expect arrivals.map(event => event.valve).sorted() == [1, 1, 3, 3]
}

test "switching on a valve that's up doesn't restart it" {
  var mesh = Mesh.new(Farm.new(1, 1), 1)
  mesh.run(1023s)
  mesh.switch_on(1)
  mesh.run(511s)
  expect mesh.counts.announcements == 10
}

test "a message that saves nothing tears nothing" {
  var mesh = Mesh.new(Farm.new(2, 1), 1)
  mesh.load_sample(2, 1, 1)
  mesh.set_crashes(Crashes { tears: 100 })
  mesh.deliver(
    2,
    1,
    each(Message.piece(sample(1, 1).pieces[0]), :announce(Holding { running: sample(2, 1).label })),
  )
  expect mesh.counts.crashes == 0
}

test "when the only holder dies halfway, the others agree on the newest that they can get" {
  var mesh = Mesh.new(Farm.new(3, 1), each(1..4))
  mesh.load_sample(1, 3, 100)
  mesh.run(4s)
  expect 0 < mesh.counts.pieces < 100
  mesh.switch_off(1)
  mesh.load_sample(3, 2, 5)
  expect mesh.settle(1m) and mesh.numbers() == [(3, none), (2, none), (2, none)]
  expect mesh.idle_chatter() <= 2 * 11
  mesh.switch_on(1)
  expect mesh.settle(1m) and mesh.all_hold(sample(3, 100))
}

// The rounds of 3 to 6 are half a round behind, so they always speak just before the turns of 1 and
// 2. This test fails without the limit on quiet rounds.
test "a schedule crosses a bridge whose two ends are hushed in every round" {
  var mesh = Mesh.new(Farm.new(6, 1, reach: 0), each(1..4))
  for (end, leaf) in [(1, 3), (1, 4), (2, 5), (2, 6)] { mesh.farm.link(end, leaf) }
  mesh.load_sample(1, 1, 2)
  expect mesh.settle(1m)
  mesh.run(1m)
  for id in 1..=6 {
    if id == 3 { mesh.run(512s) }
    mesh.switch_off(id)
    mesh.switch_on(id)
  }

  mesh.run(24h)
  mesh.farm.link(1, 2)
  expect mesh.settle(8 * 1024s + 10m) and mesh.all_hold(sample(1, 2))
}

test "a valve waters at its time of day, on every day, but not while it has no power" {
  var mesh = Mesh.new(Farm.new(2, 1), 1)
  expect mesh.load(1, 1, [Watering { valve: 2, start: 6 * 60 + 5, minutes: 30 }]) is :loaded(_)
  mesh.run(each(0s, 24h, 72h) + 6h + 5m - 1ms)
  expect mesh.is_open(2) == false
  mesh.run(1ms)
  expect mesh.is_open(2) == true and mesh.is_open(1) == false

  mesh.crash(2, mesh.nodes[1].memory())
  expect mesh.is_open(2) is none
  mesh.run(30m - 1ms)
  expect mesh.is_open(2) == true
  mesh.run(1ms)
  expect mesh.is_open(2) == false
}

test "a load restarts a valve that has crashed, even if it's refused, and is never torn" {
  var mesh = Mesh.new(Farm.new(1, 1), 1)
  mesh.set_crashes(Crashes { tears: 100 })
  mesh.crash(1, mesh.nodes[0].memory())
  mesh.load_sample(1, 2, 3)
  expect mesh.all_hold(sample(2, 3))

  mesh.crash(1, mesh.nodes[0].memory())
  expect mesh.load(1, 1, []) == :refused(:not_newer_than(2)) and mesh.all_hold(sample(2, 3))
}

test "a path leads through a valve that has crashed, and not through one that's off" {
  var mesh = Mesh.new(Farm.new(3, 1), 1)
  mesh.load_sample(1, 1, 1)
  mesh.crash(2, mesh.nodes[1].memory())
  expect mesh.behind() == [2, 3]

  // It was due to restart, and now stays off.
  mesh.switch_off(2)
  mesh.run(1h)
  expect mesh.behind() == [] and mesh.numbers() == [(1, none), (0, none), (0, none)]
}

test "a message that's on its way when its link is cut still arrives" {
  var mesh = Mesh.new(Farm.new(2, 1), 1)
  mesh.load_sample(1, 1, 1)
  mesh.broadcast(1, Frozen.of(Message.piece(sample(1, 1).pieces[0])))
  mesh.farm.cut(1, 2)
  mesh.run(10ms)
  expect mesh.all_hold(sample(1, 1))
}

test "a schedule spreads ahead, waits in quiet, and starts everywhere at once with no radio" (
  seed: Int,
) {
  var mesh = Mesh.new(Farm.new(3, 2), seed)
  mesh.radio = stormy
  mesh.load_sample(1, 2, 3, start: 24h + 2m)
  expect mesh.settle(3h) and mesh.numbers().all(held => held == (0, 2))
  expect mesh.idle_chatter() <= 6 * 11

  mesh.radio.loss = 100
  mesh.run(24h + 2m - 1ms - mesh.now)
  expect mesh.all_hold(Schedule.blank()) and mesh.is_open(6) == false
  mesh.run(1ms)
  expect mesh.all_hold(sample(2, 3, start: 24h + 2m)) and mesh.is_open(6) == true
}

test "a valve that missed a whole schedule gets it, and the one that now waits" (seed: Int) {
  var mesh = Mesh.new(Farm.new(3, 1), seed)
  mesh.radio = stormy
  mesh.switch_off(3)
  mesh.load_sample(1, 2, 3, start: 4h)
  mesh.run(4h)
  mesh.load_sample(1, 3, 3, start: 48h)
  expect mesh.settle(3h) and mesh.numbers() == [(2, 3), (2, 3), (0, none)]
  mesh.switch_on(3)
  expect mesh.settle(3h) and mesh.numbers().all(held => held == (2, 3))
}

test "two long schedules both get through while valves keep crashing as they save them" {
  var mesh = Mesh.new(Farm.new(3, 2), each(1..4))
  mesh.radio = stormy
  mesh.set_crashes(Crashes { uptime: 2m, downtime: 10s, tears: 25 })
  mesh.load_sample(1, 10, 30, start: 48h)
  mesh.load_sample(6, 5, 30)
  expect mesh.settle(12h) and mesh.numbers().all(held => held == (5, 10))
}

test "a replaced schedule that starts at a valve that was cut off spreads from there" {
  var mesh = Mesh.new(Farm.new(2, 1), each(1..4))
  mesh.load_sample(1, 2, 1, start: 1h)
  expect mesh.settle(1m)
  mesh.farm.cut(1, 2)
  mesh.load_sample(1, 3, 1, start: 48h)
  mesh.run(2h)
  expect mesh.numbers() == [(0, 3), (2, none)]
  mesh.farm.link(1, 2)
  expect mesh.settle(30m) and mesh.numbers() == [(2, 3), (2, 3)]
}

test "a start in the middle of a spread makes no piece go twice" {
  var mesh = Mesh.new(Farm.new(2, 1), each(1..4))
  mesh.load_sample(1, 1, 100, start: 4s)
  mesh.run(4s)
  expect 0 < mesh.counts.pieces < 100
  expect mesh.settle(1m) and mesh.counts.pieces == 100
}

test "a tear in a schedule for later costs an urgent one no piece, even after a start" (seed: Int) {
  urgent = sample(5, 9)
  var mesh = Mesh.new(Farm.new(2, 1, reach: 0), seed)
  mesh.load_sample(2, 2, 1, start: 1m)
  for piece in urgent.pieces[..8] { mesh.deliver(2, 1, :piece(piece)) }
  mesh.run(2m)
  mesh.set_crashes(Crashes { tears: 100 })
  mesh.deliver(2, 1, :piece(sample(10, each(1, 9), start: 24h).pieces[0]))
  expect mesh.counts.tears == 1
  expect Agenda.open(mesh.nodes[1].memory().saved, mesh.now).missing(urgent.label, 16) == [8]
}

// No valve breaks a rule by itself, so the next four tests tamper with one.
test "the referee stops a run in which a valve switches to a schedule that nobody loaded" {
  var mesh = Mesh.new(Farm.new(2, 1), 1)
  mesh.load_sample(1, 1, 1)
  mesh.queue(1m, 2, :arrival(1, Frozen.of(Message.piece(sample(2, 1).pieces[0]))))
  mesh.run(59s)
  expect mesh.run(1s) fails :never_loaded(2, 2)
}

test "the referee also sees a schedule that a valve saved just as its power failed" {
  var objections = 0
  for seed in 0..20 {
    var mesh = Mesh.new(Farm.new(2, 1), seed)
    mesh.set_crashes(Crashes { tears: 100 })
    mesh.deliver(2, 1, :piece(sample(2, 1).pieces[0]))
    if mesh.held_by(2).running.version == 0 { continue }

    expect mesh.switch_on(2) fails :never_loaded(2, 2)
    objections += 1
  }

  expect objections > 0
}

test "the referee stops a run in which a valve restarts without the schedule that it had" {
  var mesh = Mesh.new(Farm.new(2, 1), 1)
  mesh.load_sample(1, 1, 2)
  expect mesh.settle(1m)

  // Valve 1 had it from the farmer, and valve 2 by radio.
  id = each(1, 2)
  mesh.crash(id, Memory {})
  expect mesh.run(1m) fails :went_back(id, 1, 0)
}

test "the referee stops a run in which a valve's clock starts a schedule early" {
  var mesh = Mesh.new(Farm.new(1, 1), 1)
  mesh.load_sample(1, 1, 1, start: 1h)
  :up(valve) = edit mesh.nodes[0].state else panic("it's up")
  _ = valve.wake(1h)
  expect mesh.run(1s) fails :early(1, 1)
}

type Spot = Int where 1 <= it <= 6
type Few = Int where 1 <= it <= 4

type Act =
  | load(Spot, Few, Few)
  | load_for(u8, Spot, Few, Few)
  | off(Spot)
  | on(Spot)
  | cut(Spot, Spot)
  | link(Spot, Spot)

data Step { act: Act, pause_in_tenths: u8 }
type Steps = List<Step> where it.size <= 20

fn Step.pause(self) -> Duration { Int(@pause_in_tenths) * 100ms }

// Returns the number of the schedule that it loaded, if any.
fn Mesh.carry_out(edit self, act: Act) -> Version? {
  match act {
    :load(id, version, pieces) => {
      if @load(id, version, sample(version, pieces).waterings()) is :loaded(_) { return version }
    }
    :load_for(lead, id, version, pieces) => {
      // It may start at once, while it spreads, or hours later.
      start = @now + Int(lead) * lead * 200ms
      if @load(id, version, sample(version, pieces).waterings(), start) is :loaded(_) {
        return version
      }
    }
    :off(id) => @switch_off(id)
    :on(id) => @switch_on(id)
    :cut(a, b) => @farm.cut(a, b)
    :link(a, b) => if a != b { @farm.link(a, b) }
  }

  none
}

// The referee fails this test if a valve ever goes back, is early or runs what nobody loaded.
test "whatever happens, the newest schedule ends up everywhere and the farm goes quiet" (
  seed: Int,
  steps: Steps,
) {
  var mesh = Mesh.new(Farm.new(3, 2), seed), newest = 0
  mesh.radio = stormy
  mesh.set_crashes(Crashes { uptime: 1m, downtime: 5s, tears: 20 })
  for step in steps {
    if mesh.carry_out(step.act) is some(version) { newest = max(newest, version) }
    mesh.run(step.pause())
  }

  // First each island agrees, and then the whole farm does once it's joined up again.
  expect mesh.settle(6h)
  for id in 1..=6 { mesh.switch_on(id) }
  for id in 1..6 { mesh.farm.link(id, id + 1) }
  expect mesh.settle(6h)
  agreed = mesh.held_by(1)
  expect mesh.labels_in_flash().all(held => held == agreed)
  expect (agreed.waiting else agreed.running).version == newest

  mesh.set_crashes(Crashes {})
  expect mesh.idle_chatter() <= 6 * 11
}

// A slow model of `behind`, which reads the flash and passes each label on a hop at a time.
fn Mesh.behind_by_flash(self) -> List<ValveId> {
  saved = @labels_in_flash()
  ids = List.filled_by(saved.size, at => ValveId(at + 1))
  in_service = ids.filter(id => @nodes[id - 1].state is not :off(_))
  var in_reach = saved.map(held => Set.of([held.running, held.waiting else held.running]))
  for _ in ids {
    for id in in_service {
      for other in @farm.neighbors_of(id) {
        if in_service.has(other) {
          in_reach[id - 1] = in_reach[id - 1].union(in_reach[other - 1])
        }
      }
    }
  }

  ids.filter(id => in_reach[id - 1].any(label => {
    own = saved[id - 1]
    label.is_newer_than(
      if label.start <= @now { own.running } else { own.waiting else own.running }
    )
  }))
}

test "what's reported of each valve, with power or without, is what its flash holds" (
  seed: Int,
  steps: Steps,
) {
  var mesh = Mesh.new(Farm.new(3, 2), seed)
  mesh.set_crashes(Crashes { uptime: 1m, downtime: 5s, tears: 50 })
  for step in steps {
    _ = mesh.carry_out(step.act)
    for _ in 0..5 {
      expect List.filled_by(6, at => mesh.held_by(at + 1)) == mesh.labels_in_flash()
      expect mesh.behind().sorted() == mesh.behind_by_flash()
      mesh.run(step.pause() / 5)
    }
  }
}

test "settling stops at the first whole second at which no valve is behind, or at its limit" (
  seed: Int,
  steps: Steps,
) {
  var mesh = Mesh.new(Farm.new(3, 2), seed)
  mesh.radio = stormy
  mesh.set_crashes(Crashes { uptime: 1m, downtime: 5s, tears: 20 })
  for step in steps {
    _ = mesh.carry_out(step.act)
    var model = copy mesh
    end = mesh.now + step.pause()
    while model.now < end and not model.behind().is_empty() { model.run(min(1s, end - model.now)) }

    expect mesh.settle(step.pause()) == model.behind().is_empty()
    expect mesh.now == model.now and mesh.counts == model.counts
  }
}

type Knock = announcement | piece(Few) | torn_piece(Few) | older_piece | run(u8) | outage(u8)
type Knocks = List<Knock> where it.size <= 20

test "however it restarts, a valve takes an older schedule after just 20 unanswered requests" (
  seed: Int,
  knocks: Knocks,
  uptime_in_ms: u8,
) {
  start = each(0s, 24h)
  (older, newest) = (sample(1, 1, start: start), sample(2, 4, start: start))
  var mesh = Mesh.new(Farm.new(2, 1, reach: 0), seed), asked_at_last_word = 0
  mesh.load_sample(1, 1, 1, start: start)
  mesh.load_sample(1, 2, 4, start: start)
  for knock in [Knock.piece(1)] + knocks {
    mesh.set_crashes(Crashes { tears: if knock is :torn_piece(_) { 100 } else { 0 } })
    match knock {
      :announcement => mesh.deliver(2, 1, :announce(Holding { running: newest.label }))
      :piece(number) | :torn_piece(number) => mesh.deliver(2, 1, :piece(newest.pieces[number - 1]))
      :older_piece => if mesh.counts.requests - asked_at_last_word < 20 {
        mesh.deliver(2, 1, :piece(older.pieces[0]))
      }
      :run(tenths) => mesh.run(Int(tenths) * 100ms)
      :outage(seconds) => {
        mesh.switch_off(2)
        mesh.run(Int(seconds) * 1s)
      }
    }

    mesh.switch_on(2)
    if mesh.held_by(2).has(newest.label) { return }
    if knock is :announcement | :piece(_) | :torn_piece(_) {
      asked_at_last_word = mesh.counts.requests
    }

    expect not mesh.held_by(2).has(older.label)
  }

  // The holder has gone for good, and the valve never stays up for long.
  for _ in 0..25 {
    mesh.switch_off(2)
    mesh.run(1s)
    mesh.switch_on(2)
    mesh.run(Int(uptime_in_ms) * 1ms)
  }

  expect mesh.counts.requests - asked_at_last_word == 20
  mesh.set_crashes(Crashes {})
  mesh.deliver(2, 1, :piece(older.pieces[0]))
  expect mesh.held_by(2).has(older.label)
}
