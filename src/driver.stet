// Carries out a script's commands on a simulated farm, and prints what came of them.
import ./farm { Farm }
import ./loader { Loader }
import ./mesh { Crashes, Mesh }
import ./referee { Breach, Referee }
import ./report
import ./schedule { Version }
import ./script { Command, Load, Script, expand_ranges, largest_under }

// A `settle` ran out of time.
pub data Unsettled { behind: Size }

pub fn play(script: Script, seed: Int) {
  proved require script.is_within_limits()
  claim if Referee.see_running failed _ { fails Breach }

  // Once a valve has taken a number, no valve is ever given other waterings or another start under
  // it.
  claim before Mesh.load(_, _, version, waterings, start) {
    every Mesh.load(_, _, earlier_version, earlier_waterings, earlier_start) returned outcome {
      if outcome is :loaded(_) and earlier_version == version {
        earlier_waterings == waterings and earlier_start == start
      }
    }
  }

  // Whichever loads are taken, no chain of copies gives a valve a schedule beyond the limit.
  claim before Mesh.load(_, _, _, waterings, _) {
    script.layout.columns * script.layout.rows * waterings.size <= 25_000_000
  }

  layout = script.layout
  var mesh = Mesh.new(Farm.new(layout.columns, layout.rows, layout.reach), seed)
  var loader = Loader.new()
  for at, command in script.commands {
    invariant every Mesh.load(_, _, version, waterings, start) returned outcome {
      if outcome is :loaded(_) { loader.remembers(version, waterings, start) }
    }

    invariant every version: Version {
      if loader.size_of(version) is some(size) {
        largest_under(version, script.commands[..at]) is some(largest) and size <= largest
      }
    }

    obey(edit mesh, edit loader, command)
  }
}

fn obey(edit mesh: Mesh, edit loader: Loader, command: Command) {
  claim if Referee.see_running failed _ { fails Breach }

  match command {
    :loss(chance) => mesh.radio.loss = chance
    :repeats(chance) => mesh.radio.repeats = chance
    :delay(most) => mesh.radio.max_delay = most
    :crashes(uptime) => mesh.set_crashes(Crashes { ..mesh.crashes, uptime })
    :downtime(downtime) => mesh.set_crashes(Crashes { ..mesh.crashes, downtime })
    :tears(tears) => mesh.set_crashes(Crashes { ..mesh.crashes, tears })
    :load(line) => load(edit mesh, edit loader, line)
    :off(valves) => for id in valves.first..=valves.last { mesh.switch_off(id) }
    :on(valves) => for id in valves.first..=valves.last { mesh.switch_on(id) }
    :cut(a, b) => mesh.farm.cut(a, b)
    :link(a, b) => mesh.farm.link(a, b)
    :run(length) => run(edit mesh, length)
    :settle(limit) => settle(edit mesh, limit)
    :show => show(mesh)
  }
}

fn say(now: Duration, news: Str) { Console.print("{report.clock(now)}  {news}") }

fn load(edit mesh: Mesh, edit loader: Loader, line: Load) {
  (id, version, start) = (line.valve, line.version, line.start)
  typed = expand_ranges(line.waters)
  outcome = match line.like {
    some(original) => loader.load_like(edit mesh, id, version, original, typed, start)
    none => loader.load(edit mesh, id, version, typed, start)
  }

  say(mesh.now, report.load(id, version, outcome))
}

fn run(edit mesh: Mesh, length: Duration) {
  before = mesh.counts
  mesh.run(length)
  say(mesh.now, "ran {report.length(length)}: {report.traffic(before, mesh.counts)}")
}

fn settle(edit mesh: Mesh, limit: Duration) {
  (start, before) = (mesh.now, mesh.counts)
  is_settled = mesh.settle(limit)
  verdict = if is_settled { "settled in" } else { "not settled after" }
  say(
    mesh.now,
    "{verdict} {report.length(mesh.now - start)}: {report.traffic(before, mesh.counts)}",
  )
  if not is_settled { fail Unsettled { behind: mesh.behind().size } }

  left_out = mesh.left_out().size
  if left_out > 0 {
    say(mesh.now, "{left_out.with_noun("valve still lacks", "valves still lack")} a newer schedule")
  }
}

fn show(mesh: Mesh) {
  say(mesh.now, "{mesh.behind().size.with_noun("valve is", "valves are")} behind")
  for line in report.map(mesh) { Console.print(line) }
}
