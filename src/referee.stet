// Watches what each valve runs during a simulation, and fails as soon as a rule is broken. It
// compares schedules with what the farmer loaded, and trusts none of the valves' own checks.
import ./schedule { Schedule, Start, ValveId, Version, Watering }

pub type Breach =
  | went_back(ValveId, Version, Version)
  | never_loaded(ValveId, Version)
  | early(ValveId, Version)

pub fn Breach.message(self) -> Text {
  match self {
    :went_back(valve, from, to) => "valve {valve} went back from schedule {from} to {to}"
    :never_loaded(valve, version) => "valve {valve} runs a schedule {version} that nobody loaded"
    :early(valve, version) => "valve {valve} runs schedule {version} before its start"
  }
}

pub type Referee {
  loaded: List<(Version, Start, List<Watering>)> = [(0, 0s, [])],
  last_seen: Map<ValveId, Version> = Map(),
}

pub fn Referee.new() -> Referee { Referee {} }

pub fn Referee.see_load(edit self, version: Version, waterings: [Watering], start: Start) {
  @loaded.push((version, start, copy waterings))
}

pub fn Referee.see_running(edit self, valve: ValveId, running: Schedule, now: Duration) {
  claim if now < running.label.start { fails }

  (version, start) = (running.label.version, running.label.start)
  if @last_seen.get(valve) is some(earlier) and version < earlier {
    fail Breach.went_back(valve, earlier, version)
  }

  if not @loaded.has((version, start, running.waterings())) {
    fail Breach.never_loaded(valve, version)
  }

  if now < start { fail Breach.early(valve, version) }
  @last_seen[valve] = version
}
