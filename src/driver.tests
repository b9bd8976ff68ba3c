import ./radio { Percent, Radio }
import ./samples { sample }
import ./schedule { Label, Version }
import ./script { Valves, Water }

// Returns four valves in a line, which lose messages, crash and tear their writes.
fn faulty_farm(seed: Int) -> Mesh {
  var mesh = Mesh.new(Farm.new(4, 1), seed), loader = Loader.new()
  for fault in [Command.loss(20), :crashes(1m), :tears(20)] { obey(edit mesh, edit loader, fault) }
  mesh
}

fn printed_by(edit mesh: Mesh, edit loader: Loader, command: Command) -> List<Text> {
  earlier = Console.print.calls.size
  obey(edit mesh, edit loader, command)
  Console.print.calls[earlier..].map(call => copy call.args.t)
}

test "each setting changes what it names, and leaves the others alone" {
  settings: List<Command> = [
    :loss(1),
    :repeats(2),
    :delay(3s),
    :crashes(4h),
    :downtime(5m),
    :tears(6),
  ]
  var mesh = Mesh.new(Farm.new(1, 1), 1), loader = Loader.new()
  for command in each(settings, settings.reversed()) { obey(edit mesh, edit loader, command) }
  expect mesh.radio == Radio { loss: 1, repeats: 2, max_delay: 3s }
  expect mesh.crashes == Crashes { uptime: 4h, downtime: 5m, tears: 6 }
}

test "a cut or a link is between the two valves that it names" {
  var mesh = Mesh.new(Farm.new(5, 1), 1), loader = Loader.new()
  for command in [Command.cut(2, 3), :link(1, 4)] { obey(edit mesh, edit loader, command) }
  expect [1, 2, 3, 4, 5].map(id => copy mesh.farm.neighbors_of(id))
    == [[2, 4], [1], [4], [3, 5, 1], [4]]
}

type Seconds = Int where 1 <= it <= 60
data Weather { loss: Percent, repeats: Percent, tears: Percent, uptime: Seconds, downtime: Seconds }
type Spells = List<(Weather, Seconds)> where it.size <= 6

fn Weather.commands(self) -> List<Command> {
  [
    :loss(@loss),
    :repeats(@repeats),
    :tears(@tears),
    :crashes(@uptime * 1s),
    :downtime(@downtime * 1s),
    :delay(1s),
    :link(1, 4),
    :cut(2, 3),
    :off(Valves { first: 5, last: 5 }),
  ]
}

test "a line that says what's already so changes nothing in a run" (seed: Int, spells: Spells) {
  var once = Mesh.new(Farm.new(5, 1), seed), loader = Loader.new()
  expect once.load(1, 1, sample(1, 5).waterings()) is :loaded(_)
  var often = copy once
  for (weather, seconds) in spells {
    for command in weather.commands() { obey(edit once, edit loader, command) }
    once.run(seconds * 1s)
    for _ in 0..seconds {
      for command in weather.commands() { obey(edit often, edit loader, command) }
      often.run(1s)
    }

    expect often.counts == once.counts and report.map(often) == report.map(once)
  }
}

type Spot = Int where 1 <= it <= 4
type Few = Int where 1 <= it <= 3
type Act = load(Spot, Few, Few, Few) | off(Spot) | on(Spot) | cut | link | run(Seconds)
type Acts = List<Act> where it.size <= 16

fn Act.line(self) -> Text {
  match self {
    :load(id, version, size, start) =>
      "water 1-{size} 06:00 30m\nload {version} at {id} from day 1 00:0{start - 1}"
    :off(id) => "off {id}"
    :on(id) => "on {id}"
    :cut => "cut 2 3"
    :link => "link 2 3"
    :run(seconds) => "run {seconds}s"
  }
}

fn commands_for(acts: [Act]) -> List<Command> {
  script.parse("farm 4 1\n{acts.map(act => act.line()).join("\n")}").commands
}

test "in one run, a number stands for one schedule at every valve" (seed: Int, acts: Acts) {
  var mesh = faulty_farm(seed), loader = Loader.new(), first_seen = Map<Version, Label>()
  for command in commands_for(acts) {
    obey(edit mesh, edit loader, command)
    for id in 1..=4 {
      held = mesh.held_by(id)
      for label in [held.running, held.waiting else held.running] {
        expect first_seen.get_or_insert(label.version, label) == label
      }
    }
  }
}

// `like` picks one of the numbers taken so far.
data Visit { valve: Spot, version: Number, like: Size?, added: Few?, start: Few, pause: Seconds }
type Number = Int where 1 <= it <= 6
type Visits = List<Visit> where it.size <= 10

test "a schedule loaded with `like` spreads and waters as if it were typed out" (
  seed: Int,
  visits: Visits,
) {
  var copied = faulty_farm(seed), copier = Loader.new(), typist = Loader.new()
  var typed = copy copied, taken = Map<Version, List<Water>>()
  for minute, visit in visits {
    var line = Load { valve: visit.valve, version: visit.version, start: (visit.start - 1) * 2m }
    if visit.added is some(last) {
      line.waters.push(Water { valves: Valves { first: 1, last }, start: minute, minutes: 2 })
    }

    var in_full = copy line.waters
    if visit.like is some(pick) and not taken.is_empty() {
      original = taken.keys()[pick % taken.size]
      line.like = original
      in_full = taken[original] + line.waters
    }

    obey(edit copied, edit copier, :load(line))
    outcome = typist.load(edit typed, line.valve, line.version, expand_ranges(in_full), line.start)
    if outcome is :loaded(_) { taken[line.version] = in_full }
    copied.run(visit.pause * 1s)
    typed.run(visit.pause * 1s)

    // A label's digest covers the waterings and their order.
    for id in 1..=4 { expect copied.held_by(id) == typed.held_by(id) }
    expect copied.counts == typed.counts and report.map(copied) == report.map(typed)
  }
}

test "a load names the waiting schedule exactly when the valve loses it" (
  seed: Int,
  visits: Visits,
) {
  var mesh = faulty_farm(seed), loader = Loader.new()
  for visit in visits {
    load = Load { valve: visit.valve, version: visit.version, start: (visit.start - 1) * 2m }
    was_waiting = mesh.held_by(visit.valve).waiting
    said = printed_by(edit mesh, edit loader, :load(load))[0]
    if was_waiting is some(label) and mesh.held_by(visit.valve).waiting != label {
      expect said.ends_with(", and drops waiting schedule {label.version}")
    } else {
      expect not said.contains("drops")
    }

    mesh.run(visit.pause * 1s)
  }
}

// A slow model, which compares each valve with every other. A valve is left out if it would take a
// schedule that another runs or has waiting, regardless of power and paths.
fn left_out(mesh: Mesh) -> Int {
  all = List.filled_by(mesh.farm.size(), at => mesh.held_by(at + 1))
  all.count(own => all.any(other => [other.running, other.waiting else other.running].any(label => {
    to_beat = if label.start <= mesh.now { own.running } else { own.waiting else own.running }
    label.version > to_beat.version
  })))
}

test "only a settle that succeeds counts the valves that would take another's schedule" (
  seed: Int,
  acts: Acts,
) {
  var mesh = faulty_farm(seed), loader = Loader.new()
  for command in commands_for(acts) {
    obey(edit mesh, edit loader, command)
    var settled = copy mesh
    said = printed_by(edit settled, edit loader, :settle(20s)) catch Unsettled(_) {
      expect Console.print.calls.last() is some(call) and call.args.t.contains("not settled")
      continue
    }

    clock = report.clock(settled.now)
    expect said[1..].join("\n") == match left_out(settled) {
      0 => ""
      1 => "{clock}  1 valve still lacks a newer schedule"
      count => "{clock}  {count} valves still lack a newer schedule"
    }
  }
}
