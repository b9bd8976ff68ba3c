// Runs a farm's valves on the simulated radio, one event at a time. The seed decides everything.
import random { Rng }
import ./agenda { Agenda }
import ./farm { Farm }
import ./holding { Holding }
import ./power_cut
import ./radio { Percent, Period, Radio }
import ./referee { Breach, Referee }
import ./schedule { Piece, Schedule, Start, ValveId, Version, Watering }
import ./valve { Memory, Message, Valve }

// How valves crash by themselves. Both times are averages.
pub data Crashes {
  uptime: Period? = none,
  downtime: Period = 30s,
  tears: Percent = 0,  // This is the chance that the power fails while a valve saves a piece.
}

// A valve that has crashed restarts by itself, and one that's off stays off.
type State = up(Valve) | crashed(Memory) | off(Memory)

// An event is queued again whenever its time moves, so only those at the times here count.
type Node { state: State, held: Holding, wake_at: Duration? = none, flip_at: Duration? = none }

// A flip crashes a valve that's up, and restarts one that has crashed.
type Happening = arrival(ValveId, Frozen<Message>) | wake | flip
data Event { at: Duration, order: Int, valve: ValveId, happening: Happening }

// What has happened since the start. A broadcast counts once, however many neighbors hear it.
pub data Counts {
  announcements: Int = 0,
  requests: Int = 0,
  pieces: Int = 0,
  crashes: Int = 0,
  tears: Int = 0,
}

// What a valve says to a load.
pub type ValveAnswer = loaded(Receipt) | refused(Refusal)

pub data Receipt {
  piece_count: Int,
  has_waterings: Bool,
  waits_until: Start?,
  dropped: Version?,  // The load replaced or dropped this waiting schedule.
}

pub type Refusal = switched_off | not_newer_than(Version)

pub type Mesh {
  pub farm: Farm,
  pub radio: Radio = Radio {},
  pub readonly now: Duration = 0s,
  pub readonly counts: Counts = Counts {},
  pub readonly crashes: Crashes = Crashes {},
  nodes: List<Node>,
  events: Heap<Event> = Heap(),
  events_queued: Int = 0,
  referee: Referee = Referee.new(),
  rng: Rng,
}

pub fn Mesh.new(take farm: Farm, seed: Int) -> Mesh {
  claim if Referee.see_running failed _ { fails Breach }

  blank = Holding { running: Schedule.blank().label }
  nodes = List.filled_by(farm.size(), _ => Node { state: :off(Memory {}), held: blank })
  var mesh = Mesh { farm, nodes, rng: random.new(seed) }
  for id in 1..=mesh.farm.size() { mesh.switch_on(id) }
  mesh
}

// Returns the valve's schedules. One without power has those that it would restart with now.
pub fn Mesh.held_by(self, id: ValveId) -> Holding { @nodes[id - 1].held.at(@now) }

// Returns none if the valve has no power. The simulation starts at midnight.
pub fn Mesh.is_open(self, id: ValveId) -> Bool? {
  :up(valve) = @nodes[id - 1].state else return none
  valve.is_open(@now / 1m % schedule.minutes_per_day)
}

// The farmer's cable powers the valve, so one that has crashed restarts. One that's off stays off.
pub fn Mesh.plug_in(edit self, id: ValveId) {
  if @nodes[id - 1].state is :crashed(_) { @switch_on(id) }
}

// Returns why the valve would refuse that number, if it would.
pub fn Mesh.refusal(self, id: ValveId, version: Version, start: Start) -> Refusal? {
  if @nodes[id - 1].state is :off(_) { return :switched_off }
  held = @held_by(id)
  if held.would_load(version, start, @now) { return none }
  :not_newer_than(held.to_beat(start, @now).version)
}

// The write isn't torn, since the cable is in. This takes any waterings under any number, as real
// valves do when two people are loading, so a script's loads go through a Loader.
pub fn Mesh.load(
  edit self,
  id: ValveId,
  version: Version,
  waterings: [Watering],
  start: Start = 0s,
) -> ValveAnswer {
  @plug_in(id)
  if @refusal(id, version, start) is some(refusal) { return :refused(refusal) }

  was_waiting = @held_by(id).waiting
  whole = Schedule.new(version, waterings, start)
  :up(valve) = edit @nodes[id - 1].state else panic("a valve that's plugged in is up or off")
  if not valve.load(@now, whole) { panic("the valve had no reason to refuse") }
  @referee.see_load(version, waterings, start)
  @follow_up(id)
  :loaded(Receipt {
    piece_count: whole.label.piece_count,
    has_waterings: not waterings.is_empty(),
    waits_until: if start > @now { start } else { none },
    dropped: if @held_by(id).waiting == was_waiting { none } else { was_waiting?.version },
  })
}

// A wait that's drawn again starts from now, so that's only done if its average has changed.
pub fn Mesh.set_crashes(edit self, crashes: Crashes) {
  was = replace(edit @crashes, crashes)
  for id in 1..=@nodes.size {
    state = @nodes[id - 1].state
    if crashes.average_wait(state) != was.average_wait(state) { @plan_flip(id) }
  }
}

pub fn Mesh.switch_off(edit self, id: ValveId) {
  @nodes[id - 1].state = :off(@nodes[id - 1].memory())
  @plan_flip(id)
}

// Starts a valve from its flash alone. It does nothing to one that's already up.
pub fn Mesh.switch_on(edit self, id: ValveId) {
  edit node = @nodes[id - 1]
  if node.state is :up(_) { return }
  valve = Valve.boot(id, node.memory(), @now, random.new(@rng.next()))
  @referee.see_running(id, valve.agenda.running(), @now)
  node.state = :up(valve)
  node.wake_at = none
  @plan_flip(id)
  @follow_up(id)
}

pub fn Mesh.run(edit self, length: Duration) {
  claim if Referee.see_running failed _ { fails Breach }

  end = @now + length
  while @events.peek() is some(next) and next.at <= end {
    event = @events.pop(is_before) else panic("the queue has an event")
    @now = event.at
    match event.happening {
      :arrival(from, message) => @deliver(event.valve, from, message.value)
      :wake => @wake(event.valve)
      :flip => @flip(event.valve)
    }
  }

  @now = end
}

// Runs until no valve is behind, to the next whole second. Returns false if time runs out first.
pub fn Mesh.settle(edit self, limit: Duration) -> Bool {
  claim if Referee.see_running failed _ { fails Breach }

  end = @now + limit
  loop {
    late = @behind().map(id => (id, @held_by(id)))
    if late.is_empty() { return true }

    // Each of these is behind until its own schedules change, whatever starts meanwhile. So there's
    // no need to search the farm again until they all have.
    for (id, held) in late {
      while @held_by(id) == held {
        if @now == end { return false }
        @run(min(1s, end - @now))
      }
    }
  }
}

// Returns the valves that have a radio path to a schedule that they would take. A path may lead
// through a valve that has crashed, since that will be back, but not through one that's off.
pub fn Mesh.behind(self) -> List<ValveId> {
  @farm.islands(id => @nodes[id - 1].state is not :off(_)).flat_map(island => @lacking_in(island))
}

// Returns the valves that would take a schedule that another has, regardless of power and paths.
pub fn Mesh.left_out(self) -> List<ValveId> {
  @lacking_in(List.filled_by(@nodes.size, at => ValveId(at + 1)))
}

fn Mesh.lacking_in(self, group: [ValveId]) -> List<ValveId> {
  var best = @held_by(group[0])
  for id in group { best = best.merged(@held_by(id)) }
  group.filter(id => @held_by(id) != best)
}

fn is_before(a: Event, b: Event) -> Bool { (a.at, a.order) < (b.at, b.order) }

fn Mesh.queue(edit self, at: Duration, valve: ValveId, take happening: Happening) {
  @events_queued += 1
  @events.push(Event { at, order: @events_queued, valve, happening }, is_before)
}

fn Mesh.deliver(edit self, id: ValveId, from: ValveId, message: Message) {
  :up(valve) = edit @nodes[id - 1].state else return
  if message is :piece(piece) and radio.happens(@crashes.tears, edit @rng) {
    @deliver_and_tear(id, from, piece)
  } else {
    valve.receive(@now, from, message)
    @follow_up(id)
  }
}

// The power fails during the piece's own write. If the valve doesn't write it, there's no crash.
fn Mesh.deliver_and_tear(edit self, id: ValveId, from: ValveId, piece: Piece) {
  :up(valve) = edit @nodes[id - 1].state else panic("only a valve that's up hears anything")
  valve.advance(@now)
  valve.prepare_to_save(from, piece)
  before = valve.memory()
  valve.receive(@now, from, :piece(piece))
  meant = valve.agenda.saved()
  if meant == before.saved {
    @follow_up(id)
    return
  }

  @counts.tears += 1
  torn = power_cut.tear_chips(before.saved, meant, edit @rng)

  // The piece may have been the last one, and saved just in time.
  @nodes[id - 1].held = Agenda.open(torn, @now).holding
  @crash(id, Memory { ..before, saved: torn })
}

fn Node.memory(self) -> Memory {
  match @state {
    :up(valve) => valve.memory()
    :crashed(memory) | :off(memory) => memory
  }
}

fn Mesh.crash(edit self, id: ValveId, take memory: Memory) {
  @counts.crashes += 1
  @nodes[id - 1].state = :crashed(memory)
  @plan_flip(id)
}

fn Mesh.flip(edit self, id: ValveId) {
  node = @nodes[id - 1]
  if node.flip_at != @now { return }
  if node.state is :up(_) { @crash(id, node.memory()) } else { @switch_on(id) }
}

// Returns how long a valve stays in that state before it flips, or none if it never does.
fn Crashes.average_wait(self, state: State) -> Period? {
  match state {
    :up(_) => @uptime
    :crashed(_) => @downtime
    :off(_) => none
  }
}

fn Mesh.plan_flip(edit self, id: ValveId) {
  average = @crashes.average_wait(@nodes[id - 1].state)
  flip_at = average.map(period => @now + @rng.between(1, 2 * period.ms() - 1) * 1ms)
  @nodes[id - 1].flip_at = flip_at
  if flip_at is some(at) { @queue(at, id, :flip) }
}

fn Mesh.wake(edit self, id: ValveId) {
  edit node = @nodes[id - 1]
  :up(valve) = edit node.state else return
  if node.wake_at != @now { return }
  node.wake_at = none
  for message in take valve.wake(@now) { @broadcast(id, Frozen.of(message)) }
  @follow_up(id)
}

fn Mesh.broadcast(edit self, from: ValveId, message: Frozen<Message>) {
  match message.value {
    :announce(_) => @counts.announcements += 1
    :request(_) => @counts.requests += 1
    :piece(_) => @counts.pieces += 1
  }

  for neighbor in copy @farm.neighbors_of(from) {
    for delay in @radio.delays(edit @rng) {
      @queue(@now + delay, neighbor, :arrival(from, message))
    }
  }
}

// Call this after anything that a valve does. It notes a change of schedule, and sets the timer.
fn Mesh.follow_up(edit self, id: ValveId) {
  edit node = @nodes[id - 1]
  :up(valve) = node.state else panic("only a valve that's up does anything")
  if valve.holding() != node.held {
    @referee.see_running(id, valve.agenda.running(), @now)
    node.held = valve.holding()
  }

  due_at = valve.due_at()
  if node.wake_at != due_at {
    node.wake_at = due_at
    @queue(due_at, id, :wake)
  }
}
