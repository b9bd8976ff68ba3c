// Watches what each valve runs during a simulation, and fails as soon as a rule is broken. It
// compares waterings with what the farmer loaded, and trusts none of the valves' own checks.
import ./schedule { Schedule, ValveId, Version, Watering }

pub type Breach = went_back(ValveId, Version, Version) | never_loaded(ValveId, Version)

pub fn Breach.message(self) -> Text {
  match self {
    :went_back(valve, from, to) => "valve {valve} went back from schedule {from} to {to}"
    :never_loaded(valve, version) => "valve {valve} runs a schedule {version} that nobody loaded"
  }
}

pub type Referee {
  loaded: List<(Version, List<Watering>)> = [(0, [])],
  last_seen: Map<ValveId, Version> = Map(),
}

pub fn Referee.new() -> Referee { Referee {} }

pub fn Referee.see_load(edit self, version: Version, waterings: [Watering]) {
  @loaded.push((version, copy waterings))
}

pub fn Referee.see_running(edit self, valve: ValveId, running: Schedule) {
  version = running.label.version
  if @last_seen.get(valve) is some(earlier) and version < earlier {
    fail Breach.went_back(valve, earlier, version)
  }

  if not @loaded.has((version, running.waterings())) { fail Breach.never_loaded(valve, version) }
  @last_seen[valve] = version
}
