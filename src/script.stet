// Reads a script: a farm, and then what happens on it, a line at a time. README.md has the format.
import time
import ./farm
import ./radio { Percent, Period }
import ./schedule { MinuteOfDay, Minutes, Start, ValveId, Version, Watering }

// This keeps the simulated clock well inside the range of a Duration.
const max_time = 10_000 * 365 * 24h
const last_start_day = 3_650_000

// These keep a slip in a size from taking all the memory.
const max_valves = 1_000_000
const max_pairs = 10_000_000
const max_valves_times_waterings = 25_000_000

pub data Layout { columns: ValveId, rows: ValveId, reach: u32 }
pub data Valves { first: ValveId, last: ValveId } where first <= last

// A `water` line. Its range isn't written out until it's loaded, so that a script takes little
// memory before it's known to be within the limits.
pub data Water { valves: Valves, start: MinuteOfDay, minutes: Minutes }

// A `load` line, with the `water` lines since the last one.
pub data Load {
  valve: ValveId,
  version: Version,
  like: Version? = none,  // That schedule's waterings go before those of `waters`.
  waters: List<Water> = [],
  start: Start = 0s,
}

pub type Command =
  | loss(Percent)
  | repeats(Percent)
  | delay(Period)
  | crashes(Period?)
  | downtime(Period)
  | tears(Percent)
  | load(Load)
  | off(Valves)
  | on(Valves)
  | cut(ValveId, ValveId)
  | link(ValveId, ValveId)
  | run(Period)
  | settle(Period)
  | show

pub data Script { layout: Layout, commands: List<Command> }
pub data Mistake { line_number: Int, problem: Problem }

pub spec fn Script.is_within_limits(self) -> Bool {
  valve_count = @layout.columns * @layout.rows
  valve_count <= 1_000_000
    and farm.pairs_within_reach(@layout.columns, @layout.rows, @layout.reach) <= 10_000_000
    and loads_fit(@commands, valve_count)
}

spec fn loads_fit(commands: [Command], valve_count: Int) -> Bool {
  every at, command in commands {
    if command is :load(load) { valve_count * load.size_after(commands[..at]) <= 25_000_000 }
  }
}

// The most waterings that this load's schedule could have, with those that it copies.
pub spec fn Load.size_after(self, earlier: [Command]) -> Int {
  copied = if @like is some(original) { largest_under(original, earlier) else 0 } else { 0 }
  copied + watering_count(@waters)
}

// The most waterings that these commands could leave under a number, or none if they leave it free.
pub spec fn largest_under(version: Version, commands: [Command]) -> Int? {
  last = try commands.last()
  earlier = commands[..commands.size - 1]
  largest = largest_under(version, earlier)
  :load(load) = last else return largest
  if load.version != version or load.like == version { return largest }
  copied: Int? = if load.like is some(original) { largest_under(original, earlier) } else { 0 }
  if copied is some(size) {
    max(largest else 0, size + watering_count(load.waters))
  } else {
    largest
  }
}

spec fn watering_count(waters: [Water]) -> Int {
  waters.sum(water => water.valves.last - water.valves.first + 1)
}

pub fn expand_ranges(waters: [Water]) -> List<Watering> {
  claim result.size == watering_count(waters)

  var waterings = List<Watering>()
  for water in waters {
    for valve in water.valves.first..=water.valves.last {
      waterings.push(Watering { valve, start: water.start, minutes: water.minutes })
    }
  }

  waterings
}

pub table Problem | message: Str {
  no_farm         | "a script starts with `farm COLUMNS ROWS` or `farm COLUMNS ROWS reach N`"
  huge_farm       | "the farm is too large: it may have at most 1,000,000 valves"
  dense_farm      | "the farm is too large: it may have at most 10,000,000 pairs of valves within reach of each other"
  huge_schedule   | "the schedule is too large: its waterings times the farm's valves may be at most 25,000,000"
  unknown_command | "that isn't a command, or it has the wrong number of words"
  bad_valve       | "expected the number of a valve on this farm"
  backward_range  | "a range of valves has to start with the lower number"
  same_valve      | "expected two different valves"
  bad_percent     | "expected a whole percentage from 0% to 100%"
  bad_period      | "expected a time such as 300ms, 90s or 1h30m, in whole milliseconds above 0"
  too_long        | "the simulated clock only runs for 10,000 years"
  bad_version     | "expected a schedule number of 1 or more"
  bad_day         | "expected a day from 1 to 3,650,000"
  bad_time_of_day | "expected a time of day from 00:00 to 23:59"
  bad_minutes     | "a watering lasts a whole number of minutes, from 1m to 24h"
  never_loaded    | "no `load` comes after this `water`"
}

type Reader {
  valve_count: ValveId,
  commands: List<Command> = [],
  draft: List<Water> = [],  // These are the `water` lines since the last `load`.
  draft_waterings: Int = 0,
  draft_line_number: Int = 0,
  elapsed: Duration = 0s,

  // Only the run can tell which load is taken under a number, so the largest counts for a `like`.
  most_waterings: Map<Version, Int> = Map(),
}
  claim @draft_waterings == watering_count(@draft)
  claim @valve_count * @draft_waterings <= max_valves_times_waterings
  claim loads_fit(@commands, @valve_count)
  claim every version: Version {
    @most_waterings.get(version) == largest_under(version, @commands)
  }

pub fn parse(text: Str) -> Script {
  claim if succeeds { result.is_within_limits() }

  lines = text.lines().map(line => line.cut('#').0.words().list())
  start = lines.find_where(words => not words.is_empty())
    else fail Mistake { line_number: 1, problem: :no_farm }
  layout = parse_layout(lines[start]) catch problem {
    fail Mistake { line_number: start + 1, problem }
  }

  var reader = Reader { valve_count: layout.columns * layout.rows }
  for index in start + 1..lines.size {
    line_number = index + 1
    reader.read(lines[index], line_number) catch problem { fail Mistake { line_number, problem } }
  }

  if not reader.draft.is_empty() {
    fail Mistake { line_number: reader.draft_line_number, problem: :never_loaded }
  }

  Script { layout, commands: reader.commands }
}

fn parse_layout(words: [Str]) -> Layout {
  layout = match words {
    ["farm", columns, rows] => layout_of(columns, rows, "1")
    ["farm", columns, rows, "reach", reach] => layout_of(columns, rows, reach)
    else => fail Problem.no_farm
  }

  if i128(layout.columns) * layout.rows > max_valves { fail Problem.huge_farm }
  pairs = farm.pairs_within_reach(layout.columns, layout.rows, layout.reach)
  if pairs > max_pairs { fail Problem.dense_farm }
  layout
}

fn layout_of(columns: Str, rows: Str, reach: Str) -> Layout {
  if not is_count(columns) or not is_count(rows) { fail Problem.no_farm }
  steps = reach.to_u64() else fail Problem.no_farm
  Layout {
    reach: u32.of(steps) else fail Problem.no_farm,
    columns: parse_side(columns),
    rows: parse_side(rows),
  }
}

// Returns whether it's a whole number above 0, however long.
fn is_count(word: Str) -> Bool {
  word.bytes.all(byte => byte.is_digit()) and word.bytes.any(byte => byte != '0')
}

// A count that doesn't fit is far beyond the limit.
fn parse_side(count: Str) -> ValveId {
  number = count.to_u64() else fail Problem.huge_farm
  ValveId.of(number) else fail Problem.huge_farm
}

fn Reader.read(edit self, words: [Str], line_number: Int) {
  match words {
    [] => {}
    ["water", valves, start, length] => {
      @add_water(@valves(valves), parse_time_of_day(start), parse_minutes(length))
      @draft_line_number = line_number
    }
    ["load", version, "at", valve, ..] => {
      load = @load(version, valve, words[4..])
      @add_load(load)
    }
    else => {
      command = @command(words)
      @commands.push(command)
    }
  }
}

fn Reader.add_water(edit self, valves: Valves, start: MinuteOfDay, minutes: Minutes) {
  waterings = @draft_waterings + valves.last - valves.first + 1
  if @valve_count * waterings > max_valves_times_waterings { fail Problem.huge_schedule }
  @draft.push(Water { valves, start, minutes })
  @draft_waterings = waterings
}

fn Reader.command(edit self, words: [Str]) -> Command {
  claim if succeeds { result is not :load(_) }

  match words {
    ["loss", chance] => :loss(parse_percent(chance))
    ["repeats", chance] => :repeats(parse_percent(chance))
    ["delay", most] => :delay(parse_period(most))
    ["crashes", "never"] => :crashes(none)
    ["crashes", "every", uptime] => :crashes(parse_period(uptime))
    ["downtime", average] => :downtime(parse_period(average))
    ["tears", chance] => :tears(parse_percent(chance))
    ["off", valves] => :off(@valves(valves))
    ["on", valves] => :on(@valves(valves))
    ["cut", a, b] => :cut(@valve(a), @other_valve(b, a))
    ["link", a, b] => :link(@valve(a), @other_valve(b, a))
    ["run", length] => :run(@spend(length))
    ["settle", limit] => :settle(@spend(limit))
    ["show"] => :show
    else => fail Problem.unknown_command
  }
}

// Reads just the `load` line. `add_load` gives it its `water` lines.
fn Reader.load(self, version: Str, valve: Str, ending: [Str]) -> Load {
  like: Str? = if ending is ["like", original, ..] { original } else { none }
  after_like = if like is none { ending } else { ending[2..] }
  from: (Str, Str)? = match after_like {
    [] => none
    ["from", "day", day, time_of_day] => (day, time_of_day)
    else => fail Problem.unknown_command
  }

  Load {
    valve: @valve(valve),
    version: parse_version(version),
    like: if like is some(original) { parse_version(original) } else { none },
    start: if from is some((day, time_of_day)) { parse_start(day, time_of_day) } else { 0s },
  }
}

// Gives the draft to a load, if the whole schedule is within the limit, and notes its size for a
// later `like`.
fn Reader.add_load(edit self, take load: Load) {
  copied: Int? = if load.like is some(original) { @most_waterings.get(original) } else { 0 }
  waterings = (copied else 0) + @draft_waterings
  if @valve_count * waterings > max_valves_times_waterings { fail Problem.huge_schedule }

  // A load with nothing to copy is refused, and so is one that adds to its own number's schedule.
  if copied is not none and load.like != load.version {
    @most_waterings[load.version] = max(@most_waterings.get(load.version) else 0, waterings)
  }

  load.waters = replace(edit @draft, [])
  @draft_waterings = 0
  @commands.push(:load(load))
}

fn Reader.valve(self, word: Str) -> ValveId {
  number = word.to_u64() else fail Problem.bad_valve
  if not 1 <= number <= @valve_count { fail Problem.bad_valve }
  ValveId(number)
}

fn Reader.other_valve(self, word: Str, first: Str) -> ValveId {
  if @valve(word) == @valve(first) { fail Problem.same_valve }
  @valve(word)
}

fn Reader.valves(self, word: Str) -> Valves {
  (first, last) = word.cut('-')
  (low, high) = (@valve(first), @valve(last else first))
  if low > high { fail Problem.backward_range }
  Valves { first: low, last: high }
}

fn Reader.spend(edit self, word: Str) -> Period {
  length = parse_period(word)
  @elapsed += length
  if @elapsed > max_time { fail Problem.too_long }
  length
}

fn parse_percent(word: Str) -> Percent {
  number = word.strip_suffix("%")?.to_u64() else fail Problem.bad_percent
  Percent.of(number) else fail Problem.bad_percent
}

fn parse_period(word: Str) -> Period {
  length = time.parse_duration(word) else fail Problem.bad_period
  if length < 1ms or length % 1ms != 0s { fail Problem.bad_period }
  if length > max_time { fail Problem.too_long }
  length
}

fn parse_version(word: Str) -> Version {
  if word.to_int() is some(number) and number >= 1 { return number }
  fail Problem.bad_version
}

fn parse_start(day: Str, time_of_day: Str) -> Start {
  number = day.to_u64() else fail Problem.bad_day
  if not 1 <= number <= last_start_day { fail Problem.bad_day }
  (Int(number) - 1) * 24h + parse_time_of_day(time_of_day) * 1m
}

fn parse_time_of_day(word: Str) -> MinuteOfDay {
  (hours, some(minutes)) = word.cut(':') else fail Problem.bad_time_of_day
  hour = hours.to_u64() else fail Problem.bad_time_of_day
  minute = minutes.to_u64() else fail Problem.bad_time_of_day
  if hour > 23 or minute > 59 or minutes.size != 2 { fail Problem.bad_time_of_day }
  MinuteOfDay(hour * 60 + minute)
}

fn parse_minutes(word: Str) -> Minutes {
  length = time.parse_duration(word) else fail Problem.bad_minutes
  if length % 1m != 0s { fail Problem.bad_minutes }
  Minutes.of(length / 1m) else fail Problem.bad_minutes
}
