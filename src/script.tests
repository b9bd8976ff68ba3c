test "every command is read" {
  script = parse("""
    # A comment, and then a blank line.

    farm 3 2 reach 2
    loss 20%  # So is this.
    repeats 0%
    delay 1.5s
    crashes every 10m
    crashes never
    downtime 1h30m
    tears 100%
    water 1-2 06:05 30m
    water 6 23:59 24h
    load 7 at 4
    load 8 at 4
    load 9 at 4 from day 3 6:05
    load 10 at 5 like 7
    load 11 at 6 like 8 from day 2 00:00
    off 2-3
    on 2
    cut 1 2
    link 1 6
    run 2d
    settle 90s
    show
    """)

  expect script.layout == Layout { columns: 3, rows: 2, reach: 2 }
  expect script.commands == [
    :loss(20),
    :repeats(0),
    :delay(1500ms),
    :crashes(10m),
    :crashes(none),
    :downtime(90m),
    :tears(100),
    :load(Load {
      valve: 4,
      version: 7,
      waters: [
        Water { valves: Valves { first: 1, last: 2 }, start: 365, minutes: 30 },
        Water { valves: Valves { first: 6, last: 6 }, start: 1439, minutes: 1440 },
      ],
    }),
    :load(Load { valve: 4, version: 8 }),
    :load(Load { valve: 4, version: 9, start: 54h + 5m }),
    :load(Load { valve: 5, version: 10, like: 7 }),
    :load(Load { valve: 6, version: 11, like: 8, start: 24h }),
    :off(Valves { first: 2, last: 3 }),
    :on(Valves { first: 2, last: 2 }),
    :cut(1, 2),
    :link(1, 6),
    :run(48h),
    :settle(90s),
    :show,
  ]

  :load(load) = script.commands[7] else panic("the eighth command is a load")
  expect expand_ranges(load.waters) == [
    Watering { valve: 1, start: 365, minutes: 30 },
    Watering { valve: 2, start: 365, minutes: 30 },
    Watering { valve: 6, start: 1439, minutes: 1440 },
  ]
}

fn mistake_in(text: Str) -> (Int, Problem)? {
  _ = parse(text) catch mistake { return (mistake.line_number, mistake.problem) }
  none
}

test mistake_in {
  "farm 1 1"                              => none
  ""                                      => (1, :no_farm)
  "\nshow"                                => (2, :no_farm)
  "farm 0 3"                              => (1, :no_farm)
  "farm 4294967295 4294967295"            => (1, :huge_farm)
  "farm 4294967296 1"                     => (1, :huge_farm)
  "farm 1 99999999999999999999"           => (1, :huge_farm)
  "farm 99999999999999999999 0"           => (1, :no_farm)
  "farm 2 -2"                             => (1, :no_farm)
  "farm 2 2 reach x"                      => (1, :no_farm)
  "farm 2 2 reach 4294967296"             => (1, :no_farm)
  "farm 1000 1000"                        => none
  "\nfarm 101 9901"                       => (2, :huge_farm)
  "farm 1000001 1 reach 1000000"          => (1, :huge_farm)
  "farm 400013 1 reach 25"                => none
  "farm 1 400014 reach 25"                => (1, :dense_farm)
  "farm 4472 1 reach 4294967295"          => none
  "farm 4473 1 reach 4472\ncut 1 2"       => (1, :dense_farm)
  "farm 1 400013 reach 25\nlink 1 99"     => none
  "farm 2 2\nfarm 2 2"                    => (2, :unknown_command)
  "farm 2 2\nrun"                         => (2, :unknown_command)
  "farm 2 2\noff 0"                       => (2, :bad_valve)
  "farm 2 2\noff 1-x"                     => (2, :bad_valve)
  "farm 2 2\nrun soon"                    => (2, :bad_period)
  "farm 2 2\nwater 1 0600 5m"             => (2, :bad_time_of_day)
  "farm 2 2\nwater 1 x:00 5m"             => (2, :bad_time_of_day)
  "farm 2 2\nwater 1 06:xx 5m"            => (2, :bad_time_of_day)
  "farm 2 2\nwater 1 06:60 5m"            => (2, :bad_time_of_day)
  "farm 2 2\nwater 1 06:00 long"          => (2, :bad_minutes)
  "farm 2 2\noff 1-5"                     => (2, :bad_valve)
  "farm 2 2\noff 3-2"                     => (2, :backward_range)
  "farm 2 2\nlink 2 02"                   => (2, :same_valve)
  "farm 2 2\nloss 101%"                   => (2, :bad_percent)
  "farm 2 2\nloss 5"                      => (2, :bad_percent)
  "farm 2 2\nrun -1s"                     => (2, :bad_period)
  "farm 2 2\ndelay 1500us"                => (2, :bad_period)
  "farm 2 2\ndelay 10001y"                => (2, :too_long)
  "farm 2 2\nrun 6000y\nsettle 6000y"     => (3, :too_long)
  "farm 2 2\nload 0 at 1"                 => (2, :bad_version)
  "farm 2 2\nwater 1 24:00 5m"            => (2, :bad_time_of_day)
  "farm 2 2\nwater 1 6:5 5m"              => (2, :bad_time_of_day)
  "farm 2 2\nwater 1 06:00 90s"           => (2, :bad_minutes)
  "farm 2 2\nwater 1 06:00 25h"           => (2, :bad_minutes)
  "farm 2 2\nwater 1 06:00 5m\nsettle 1h" => (2, :never_loaded)
}

fn problem_with_load(ending: Str) -> Problem? { mistake_in("farm 2 1\nload 1 at 1 {ending}")?.1 }

test problem_with_load {
  "from day 1 00:00"                    => none
  "from day 3650000 23:59"              => none
  "from day 0 06:00"                    => :bad_day
  "from day 3650001 00:00"              => :bad_day
  "from day -1 00:00"                   => :bad_day
  "from day 99999999999999999999 00:00" => :bad_day
  "from day 2 24:00"                    => :bad_time_of_day
  "from day 2 06:00:00"                 => :bad_time_of_day
  "from"                                => :unknown_command
  "from day 2"                          => :unknown_command
  "from 2 06:00"                        => :unknown_command
  "from week 2 06:00"                   => :unknown_command
  "from day 2 06:00 sharp"              => :unknown_command
  "like 1"                              => none
  "like 2 from day 2 06:00"             => none
  "like 0"                              => :bad_version
  "like -1"                             => :bad_version
  "like usual"                          => :bad_version
  "like 99999999999999999999"           => :bad_version
  "like 2 from day 0 06:00"             => :bad_day
  "like"                                => :unknown_command
  "like 2 3"                            => :unknown_command
  "like 2 like 3"                       => :unknown_command
  "like from day 2 06:00"               => :unknown_command
  "from day 2 06:00 like 2"             => :unknown_command
}

test "a schedule may be exactly at its limit, and each one is counted by itself" {
  full = "farm 100 100\nwater 1-2499 06:00 5m\nwater 7 07:00 5m\n"
  expect mistake_in("{full}load 1 at 1\nwater 2501-5000 06:00 5m\nload 2 at 1") is none
  expect mistake_in("{full}show\nwater 7 07:00 5m\nload 1 at 1") == (5, :huge_schedule)
  expect mistake_in("{full}water 7 07:00 5m") == (4, :huge_schedule)
}

// Each load comes after a `water` line with that many waterings. This farm allows 2,500.
fn mistake_in_loads(loads: [(Int, Str)]) -> (Int, Problem)? {
  body = loads.map(((size, load)) => "water 1-{size} 06:00 5m\nload {load}\n")
  mistake_in("farm 100 100\n{body.join("")}")
}

test "copied waterings count towards the limit, and pass it at the load" {
  expect mistake_in_loads([(2499, "1 at 1"), (1, "2 at 1 like 1"), (1, "3 at 1 like 1")]) is none
  expect mistake_in_loads([(2499, "1 at 1"), (2, "2 at 1 like 1")]) == (5, :huge_schedule)
  expect mistake_in_loads([(2499, "1 at 1"), (2, "1 at 2 like 1")]) == (5, :huge_schedule)
  expect mistake_in_loads([(2499, "1 at 1"), (1, "2 at 1 like 1"), (1, "3 at 1 like 2")])
    == (7, :huge_schedule)
}

test "the largest earlier load under a number counts for a `like`, and no later one does" {
  (first, second) = each((2500, 1), (1, 2500))
  expect mistake_in_loads([(first, "1 at 1"), (second, "1 at 2"), (1, "2 at 1 like 1")])
    == (7, :huge_schedule)
  expect mistake_in_loads([(1, "1 at 1"), (1, "2 at 1 like 1"), (2500, "1 at 2")]) is none
}

test "a load whose own `like` is sure to have it refused doesn't count for another" {
  expect mistake_in_loads([(2499, "1 at 1"), (1, "1 at 2 like 1"), (1, "2 at 1 like 1")]) is none
  expect mistake_in_loads([(2500, "1 at 1 like 9"), (1, "1 at 1"), (1, "2 at 1 like 1")]) is none
}

// Farms and schedules of these sizes fall on both sides of each limit.
type Side = Int where 1 <= it <= 1500
type Reach = Int where 0 <= it <= 12
type RangeSize = Int where 1 <= it <= 2000
type Number = Int where 1 <= it <= 3
type Line = water(RangeSize) | load(Number) | load_like(Number, Number)
type Lines = List<Line> where it.size <= 8

// A slow model, which returns the first line that passes a limit, and that limit.
fn first_excess(columns: Side, rows: Side, reach: Reach, lines: [Line]) -> (Int, Int)? {
  if columns * rows > 1_000_000 { return (1, 1_000_000) }

  var link_ends = 0
  for x in -reach..=reach {
    for y in -reach..=reach {
      if 0 < x * x + y * y <= reach * reach {
        link_ends += max(columns - x.abs(), 0) * max(rows - y.abs(), 0)
      }
    }
  }

  if link_ends / 2 > 10_000_000 { return (1, 10_000_000) }

  // `possible` has each number that might have been taken, with every size that it might have.
  var waterings = 0, possible = List<(Int, Int)>()
  for index, line in lines {
    var totals = List<Int>()
    match line {
      :water(size) => waterings += min(size, columns * rows)
      :load(number) => possible.push((number, waterings))
      :load_like(number, original) => {
        totals = possible.filter(pair => pair.0 == original).map(pair => pair.1 + waterings)
        if number != original { possible.append(totals.map(total => (Int(number), total))) }
      }
    }

    if columns * rows * (totals.max() else waterings) > 25_000_000 {
      return (index + 2, 25_000_000)
    }

    if line is not :water(_) { waterings = 0 }
  }

  none
}

fn expect_limits_as_modeled(columns: Side, rows: Side, reach: Reach, lines: [Line]) {
  body = lines.map(line => match line {
    :water(size) => "water 1-{min(size, columns * rows)} 06:00 30m\n"
    :load(number) => "load {number} at 1\n"
    :load_like(number, original) => "load {number} at 1 like {original}\n"
  })

  mistake = mistake_in("farm {columns} {rows} reach {reach}\n{body.join("")}load 2 at 1")
  if first_excess(columns, rows, reach, lines) is some((line_number, limit)) {
    expect mistake is some((at, problem))
      and at == line_number
      and problem.message.words().has(limit.with_commas())
  } else {
    expect mistake is none
  }
}

test "a script is refused just when it passes a limit, at the line that does" (
  columns: Side,
  rows: Side,
  reach: Reach,
  lines: Lines,
) {
  expect_limits_as_modeled(columns, rows, reach, lines)
}

type Copies = List<(RangeSize, Number, Number)> where it.size <= 8

// No one `water` line is too much for this farm, so only a copy can pass its limit.
test "a chain of copies is refused just when it could pass the limit" (copies: Copies) {
  var lines: List<Line> = [:water(1000), :load(1)]
  for (added, number, original) in copies {
    lines.extend([:water(added), :load_like(number, original)])
  }

  expect_limits_as_modeled(100, 100, 1, lines)
}
