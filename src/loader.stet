// Whoever does the loading. No valve knows what was loaded at the others, so it's the loader that
// remembers which numbers have been used, and for what. It plugs in the cable even for a load that
// it refuses, so any load restarts a valve that has crashed.
import ./mesh { Mesh, Receipt, Refusal }
import ./schedule { Start, ValveId, Version, Watering }

pub type LoadOutcome =
  | loaded(Receipt)
  | refused(Refusal)      // The valve itself refused it.
  | number_used(ValveId)  // That valve was the first to take a different schedule with this number.
  | no_original(Version)  // That schedule isn't there to be copied.

data FirstLoad { valve: ValveId, waterings: List<Watering>, start: Start }

pub type Loader { used: Map<Version, FirstLoad> = Map() }

pub fn Loader.new() -> Loader { Loader {} }

pub spec fn Loader.remembers(self, version: Version, waterings: [Watering], start: Start) -> Bool {
  @used.get(version) is some(first) and first.waterings == waterings and first.start == start
}

// Returns how many waterings were taken under that number.
pub spec fn Loader.size_of(self, version: Version) -> Int? {
  if @used.get(version) is some(first) { first.waterings.size } else { none }
}

// Refuses a number that was taken with other waterings or another start. The valve's own refusals
// come first.
pub fn Loader.load(
  edit self,
  edit mesh: Mesh,
  id: ValveId,
  version: Version,
  waterings: [Watering],
  start: Start,
) -> LoadOutcome {
  if @used.get(version) is some(first) and (first.waterings != waterings or first.start != start) {
    mesh.plug_in(id)
    refusal = mesh.refusal(id, version, start) else return :number_used(first.valve)
    return :refused(refusal)
  }

  match mesh.load(id, version, waterings, start) {
    :refused(refusal) => :refused(refusal)
    :loaded(receipt) => {
      if not @used.has(version) { @used[version] = FirstLoad { valve: id, waterings, start } }
      :loaded(receipt)
    }
  }
}

// Loads the waterings that were taken under the number `original`, and then those in `added`.
pub fn Loader.load_like(
  edit self,
  edit mesh: Mesh,
  id: ValveId,
  version: Version,
  original: Version,
  added: [Watering],
  start: Start,
) -> LoadOutcome {
  claim if succeeds { (result is :no_original(_)) == not (old @used).has(original) }

  // It's an ordinary load of the whole list, or else it loads nothing and uses no number.
  claim if succeeds and (old @used).get(original) is some(source) {
    Loader.load(_, _, id, version, source.waterings + added, start) returned result
  }

  claim if not (old @used).has(original) { Mesh.load never called and identical(self, old self) }

  // No earlier schedule changes, even if it has the same number as this one.
  claim every number, earlier in old @used { @used.get(number) == earlier }

  first = @used.get(original) else {
    mesh.plug_in(id)
    return :no_original(original)
  }

  @load(edit mesh, id, version, first.waterings + added, start)
}
