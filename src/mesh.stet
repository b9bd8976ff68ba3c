// Runs a farm's valves on the simulated radio, one event at a time. The seed decides everything.
import random { Rng }
import ./farm { Farm }
import ./flash { Flash }
import ./radio { Radio }
import ./referee { Referee }
import ./schedule { Label, Schedule, ValveId, Version, Watering }
import ./valve { Message, Valve }

// A valve's timer is queued again whenever it moves. Only the event at `wake_at` counts.
type Node { valve: Valve, held: Label, wake_at: Duration? = none }

type Happening = arrival(ValveId, Frozen<Message>) | wake
data Event { at: Duration, order: Int, valve: ValveId, happening: Happening }

// What has happened since the start. A broadcast counts once, however many neighbors hear it.
pub data Counts { announcements: Int = 0, requests: Int = 0, pieces: Int = 0, switches: Int = 0 }

pub type Mesh {
  pub farm: Farm,
  pub radio: Radio = Radio {},
  pub readonly now: Duration = 0s,
  pub readonly counts: Counts = Counts {},
  nodes: List<Node> = [],
  events: Heap<Event> = Heap(),
  events_queued: Int = 0,
  referee: Referee = Referee.new(),
  rng: Rng,
}

pub fn Mesh.new(take farm: Farm, seed: Int) -> Mesh {
  var mesh = Mesh { farm, rng: random.new(seed) }
  for id in 1..=mesh.farm.size() {
    valve = Valve.boot(id, Flash {}, 0s, random.new(mesh.rng.next()))
    mesh.nodes.push(Node { held: valve.label(), valve })
    mesh.follow_up(id)
  }

  mesh
}

// Returns the label of the schedule that the valve waters by.
pub fn Mesh.held_by(self, id: ValveId) -> Label { @nodes[id - 1].held }

// Returns false if the valve refuses the schedule.
pub fn Mesh.load(edit self, id: ValveId, version: Version, waterings: [Watering]) -> Bool {
  if not @nodes[id - 1].valve.load(@now, Schedule.new(version, waterings)) { return false }
  @referee.see_load(version, waterings)
  @follow_up(id)
  true
}

pub fn Mesh.run(edit self, length: Duration) {
  end = @now + length
  while @events.peek() is some(next) and next.at <= end {
    event = @events.pop(is_before) else panic("the queue has an event")
    @now = event.at
    match event.happening {
      :arrival(from, message) => @deliver(event.valve, from, message.value)
      :wake => @wake(event.valve)
    }
  }

  @now = end
}

// Runs until no valve is behind, to the next whole second. Returns false if time runs out first.
pub fn Mesh.settle(edit self, limit: Duration) -> Bool {
  end = @now + limit
  while not @behind().is_empty() {
    if @now == end { return false }
    switches = @counts.switches
    while @counts.switches == switches and @now < end { @run(min(1s, end - @now)) }
  }

  true
}

// Returns the valves that have a radio path to a newer schedule than their own.
pub fn Mesh.behind(self) -> List<ValveId> {
  @farm.islands(_ => true).flat_map(island => {
    var newest = @held_by(island[0])
    for id in island {
      if @held_by(id).is_newer_than(newest) { newest = @held_by(id) }
    }

    island.filter(id => @held_by(id) != newest)
  })
}

fn is_before(a: Event, b: Event) -> Bool { (a.at, a.order) < (b.at, b.order) }

fn Mesh.queue(edit self, at: Duration, valve: ValveId, take happening: Happening) {
  @events_queued += 1
  @events.push(Event { at, order: @events_queued, valve, happening }, is_before)
}

fn Mesh.deliver(edit self, id: ValveId, from: ValveId, message: Message) {
  @nodes[id - 1].valve.receive(@now, from, message)
  @follow_up(id)
}

fn Mesh.wake(edit self, id: ValveId) {
  edit node = @nodes[id - 1]
  if node.wake_at != @now { return }
  node.wake_at = none
  for message in take node.valve.wake(@now) { @broadcast(id, Frozen.of(message)) }
  @follow_up(id)
}

fn Mesh.broadcast(edit self, from: ValveId, message: Frozen<Message>) {
  match message.value {
    :announce(_) => @counts.announcements += 1
    :request(_) => @counts.requests += 1
    :piece(_) => @counts.pieces += 1
  }

  for neighbor in copy @farm.neighbors_of(from) {
    for delay in @radio.delays(edit @rng) {
      @queue(@now + delay, neighbor, :arrival(from, message))
    }
  }
}

// Call this after anything that a valve does. It notes a change of schedule, and sets the timer.
fn Mesh.follow_up(edit self, id: ValveId) {
  edit node = @nodes[id - 1]
  if node.valve.label() != node.held {
    @referee.see_running(id, node.valve.store.running)
    node.held = node.valve.label()
    @counts.switches += 1
  }

  due_at = node.valve.due_at()
  if node.wake_at != due_at {
    node.wake_at = due_at
    @queue(due_at, id, :wake)
  }
}
