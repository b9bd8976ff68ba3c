import ./radio { Percent, Radio }
import ./samples { sample }
import ./schedule { Label, Version }
import ./script { Valves }

test "each setting changes what it names, and leaves the others alone" {
  settings: List<Command> = [
    :loss(1),
    :repeats(2),
    :delay(3s),
    :crashes(4h),
    :downtime(5m),
    :tears(6),
  ]
  var mesh = Mesh.new(Farm.new(1, 1), 1), loader = Loader.new()
  for command in each(settings, settings.reversed()) { obey(edit mesh, edit loader, command) }
  expect mesh.radio == Radio { loss: 1, repeats: 2, max_delay: 3s }
  expect mesh.crashes == Crashes { uptime: 4h, downtime: 5m, tears: 6 }
}

test "a cut or a link is between the two valves that it names" {
  var mesh = Mesh.new(Farm.new(5, 1), 1), loader = Loader.new()
  for command in [Command.cut(2, 3), :link(1, 4)] { obey(edit mesh, edit loader, command) }
  expect [1, 2, 3, 4, 5].map(id => copy mesh.farm.neighbors_of(id))
    == [[2, 4], [1], [4], [3, 5, 1], [4]]
}

type Seconds = Int where 1 <= it <= 60
data Weather { loss: Percent, repeats: Percent, tears: Percent, uptime: Seconds, downtime: Seconds }
type Spells = List<(Weather, Seconds)> where it.size <= 6

fn Weather.commands(self) -> List<Command> {
  [
    :loss(@loss),
    :repeats(@repeats),
    :tears(@tears),
    :crashes(@uptime * 1s),
    :downtime(@downtime * 1s),
    :delay(1s),
    :link(1, 4),
    :cut(2, 3),
    :off(Valves { first: 5, last: 5 }),
  ]
}

test "a line that says what's already so changes nothing in a run" (seed: Int, spells: Spells) {
  var once = Mesh.new(Farm.new(5, 1), seed), loader = Loader.new()
  expect once.load(1, 1, sample(1, 5).waterings()) == :loaded
  var often = copy once
  for (weather, seconds) in spells {
    for command in weather.commands() { obey(edit once, edit loader, command) }
    once.run(seconds * 1s)
    for _ in 0..seconds {
      for command in weather.commands() { obey(edit often, edit loader, command) }
      often.run(1s)
    }

    expect often.counts == once.counts and report.map(often) == report.map(once)
  }
}

type Spot = Int where 1 <= it <= 4
type Few = Int where 1 <= it <= 3
type Act = load(Spot, Few, Few, Few) | off(Spot) | on(Spot) | cut | link | run(Seconds)
type Acts = List<Act> where it.size <= 16

fn Act.line(self) -> Text {
  match self {
    :load(id, version, size, start) =>
      "water 1-{size} 06:00 30m\nload {version} at {id} from day 1 00:0{start - 1}"
    :off(id) => "off {id}"
    :on(id) => "on {id}"
    :cut => "cut 2 3"
    :link => "link 2 3"
    :run(seconds) => "run {seconds}s"
  }
}

test "in one run, a number stands for one schedule at every valve" (seed: Int, acts: Acts) {
  faults = "loss 20%\ncrashes every 1m\ntears 20%"
  parsed = script.parse("farm 4 1\n{faults}\n{acts.map(act => act.line()).join("\n")}")
  var mesh = Mesh.new(Farm.new(4, 1), seed)
  var loader = Loader.new()
  var first_seen = Map<Version, Label>()
  for command in parsed.commands {
    obey(edit mesh, edit loader, command)
    for id in 1..=4 {
      held = mesh.held_by(id)
      for label in [held.running, held.waiting else held.running] {
        expect first_seen.get_or_insert(label.version, label) == label
      }
    }
  }
}
