// Compares what's printed for drawn loads with a slow model (rules 7, 10 and 11).
import server/scenarios
import ./main { expect_printed }

// Few valves, numbers and waterings, so that a drawn script often uses one of them again.
type Spot = Int where 1 <= it <= 4
type OneOrTwo = Int where 1 <= it <= 2
data Water { first: OneOrTwo, count: OneOrTwo, minutes: OneOrTwo }
type Waters = List<Water> where it.size <= 2
type OneToThree = Int where 1 <= it <= 3
data Ending { like: OneToThree?, day: OneToThree? }
type Act = load(Spot, OneToThree, Waters, Ending) | off(Spot) | on(Spot)
type Acts = List<Act> where it.size <= 16

data Load { valve: Int, number: Int, like: Int?, waterings: List<(Int, Int)>, day: Int }

// A slow model of what's printed for a load, on a farm where no time passes.
fn answer_to(load: Load, taken: [Load], is_off: Bool) -> Text {
  (valve, number) = (load.valve, load.number)
  to_beat = taken.filter(earlier => earlier.valve == valve and (load.day > 1 or earlier.day == 1))
  held = to_beat.map(earlier => earlier.number).max() else 0
  same_number = taken.filter(earlier => earlier.number == number)
  if load.like is some(original) and not taken.any(earlier => earlier.number == original) {
    return "valve {valve} can't load schedule {number}, as no schedule {original} was loaded"
  }

  if is_off {
    return "valve {valve} is off, so it can't load schedule {number}"
  }

  if number <= held {
    return "valve {valve} refuses schedule {number}, as it has {held}"
  }

  if same_number.any(earlier => earlier.waterings != load.waterings or earlier.day != load.day) {
    first = same_number[0].valve
    return "valve {valve} refuses schedule {number}, as a different one was loaded at valve {first}"
  }

  wait = if load.day > 1 { ", to start day {load.day} 00:00" } else { "" }
  pieces = max(load.waterings.size.ceil_div(8), 1).with_noun("piece", "pieces")
  empty = if load.waterings.is_empty() { ", no waterings" } else { "" }
  highest = taken.filter(earlier => earlier.valve == valve).max_by(earlier => earlier.number)
  dropped = if highest is some(waiting) and waiting.day > 1 and waiting.number < number {
    ", and drops waiting schedule {waiting.number}"
  } else {
    ""
  }

  "valve {valve} loads schedule {number} ({pieces}{empty}){wait}{dropped}"
}

test "every load is taken or refused as a list of the earlier ones says" (acts: Acts)
    with scenarios {
  var input = "farm 4 1\n", printed = List<Text>(), taken = List<Load>(), is_off = [false; 4]
  for act in acts {
    match act {
      :load(valve, number, waters, Ending { like, day }) => {
        var load = Load { valve, number, like, waterings: [], day: day else 1 }
        if taken.first_where(earlier => earlier.number == load.like) is some(original) {
          load.waterings = original.waterings
        }

        for water in waters {
          last = water.first + water.count - 1
          input.add("water {water.first}-{last} 06:00 {water.minutes}m\n")
          for id in water.first..=last { load.waterings.push((id, water.minutes)) }
        }

        from = if day is none { "" } else { " from day {load.day} 00:00" }
        copying = if like is some(original) { " like {original}" } else { "" }
        input.add("load {number} at {valve}{copying}{from}\n")
        answer = answer_to(load, taken, is_off[valve - 1])
        printed.push("day 1 00:00:00  {answer}")
        if answer.contains(" loads ") { taken.push(load) }
      }
      :off(valve) | :on(valve) => {
        is_off[valve - 1] = act is :off(_)
        input.add("{if act is :off(_) { "off" } else { "on" }} {valve}\n")
      }
    }
  }

  expect_printed(input, printed.map(line => line[..]))
}
