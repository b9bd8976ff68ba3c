// Schedules that wait for their start (rule 9).
import server/scenarios
import ./main { expect_bad_script, expect_printed }

test "the map changes at the start, with power or without" with scenarios {
  input = """
    farm 1 1
    water 1 06:00 30m
    load 1 at 1
    load 2 at 1 from day 1 06:10
    off 1
    run 6h9m59s999ms
    show
    on 1
    show
    off 1
    run 1ms
    show
    on 1
    show
    """

  expect_printed(input, [
    "day 1 00:00:00  valve 1 loads schedule 1 (1 piece)",
    "day 1 00:00:00  valve 1 loads schedule 2 (1 piece, no waterings), to start day 1 06:10",
    "day 1 06:09:59  ran 6h9m59s999ms: 0 announcements, 0 requests, 0 pieces",
    "day 1 06:09:59  0 valves are behind",
    " (1>2)",
    "day 1 06:09:59  0 valves are behind",
    "  1>2*",
    "day 1 06:10:00  ran 1ms: 0 announcements, 0 requests, 0 pieces",
    "day 1 06:10:00  0 valves are behind",
    " (2)",
    "day 1 06:10:00  0 valves are behind",
    "  2",
  ])
}

test "a watering that's moved to tomorrow's schedule isn't done twice today" with scenarios {
  input = """
    farm 1 1
    water 1 06:00 30m
    load 1 at 1
    off 1
    run 6h45m
    on 1
    water 1 07:00 30m
    load 2 at 1 from day 2 00:00
    off 1
    run 15m
    on 1
    show
    off 1
    run 1d
    on 1
    show
    """

  expect_printed(input, [
    "day 1 00:00:00  valve 1 loads schedule 1 (1 piece)",
    "day 1 06:45:00  ran 6h45m: 0 announcements, 0 requests, 0 pieces",
    "day 1 06:45:00  valve 1 loads schedule 2 (1 piece), to start day 2 00:00",
    "day 1 07:00:00  ran 15m: 0 announcements, 0 requests, 0 pieces",
    "day 1 07:00:00  0 valves are behind",
    "  1>2",
    "day 2 07:00:00  ran 1d: 0 announcements, 0 requests, 0 pieces",
    "day 2 07:00:00  0 valves are behind",
    "  2*",
  ])
}

test "a schedule that takes over during one of its waterings gives the rest of it" with scenarios {
  input = """
    farm 1 1
    water 1 22:00 2h
    load 1 at 1
    water 1 23:30 2h
    load 2 at 1 from day 2 00:00
    off 1
    run 1d1h29m
    on 1
    show
    off 1
    run 1m
    on 1
    show
    """

  expect_printed(input, [
    "day 1 00:00:00  valve 1 loads schedule 1 (1 piece)",
    "day 1 00:00:00  valve 1 loads schedule 2 (1 piece), to start day 2 00:00",
    "day 2 01:29:00  ran 1d1h29m: 0 announcements, 0 requests, 0 pieces",
    "day 2 01:29:00  0 valves are behind",
    "  2*",
    "day 2 01:30:00  ran 1m: 0 announcements, 0 requests, 0 pieces",
    "day 2 01:30:00  0 valves are behind",
    "  2",
  ])
}

test "a higher number replaces the waiting schedule, and a lower one is refused" with scenarios {
  input = """
    farm 1 1
    load 1 at 1
    water 1 00:00 1h
    load 2 at 1 from day 2 00:00
    load 4 at 1 from day 4 00:00
    load 3 at 1 from day 3 00:00
    settle 1h
    off 1
    run 2d
    on 1
    show
    off 1
    run 1d
    on 1
    show
    """

  expect_printed(input, [
    "day 1 00:00:00  valve 1 loads schedule 1 (1 piece, no waterings)",
    "day 1 00:00:00  valve 1 loads schedule 2 (1 piece), to start day 2 00:00",
    "day 1 00:00:00  valve 1 loads schedule 4 (1 piece, no waterings), to start day 4 00:00, and drops waiting schedule 2",
    "day 1 00:00:00  valve 1 refuses schedule 3, as it has 4",
    "day 1 00:00:00  settled in 0s: 0 announcements, 0 requests, 0 pieces",
    "day 3 00:00:00  ran 2d: 0 announcements, 0 requests, 0 pieces",
    "day 3 00:00:00  0 valves are behind",
    "  1>4",
    "day 4 00:00:00  ran 1d: 0 announcements, 0 requests, 0 pieces",
    "day 4 00:00:00  0 valves are behind",
    "  4",
  ])
}

test "an urgent schedule runs under a higher waiting one, and drops a lower one" with scenarios {
  input = """
    farm 1 1
    load 1 at 1
    load 10 at 1 from day 8 00:00
    water 1 00:00 20m
    load 5 at 1
    off 1
    on 1
    show
    load 4 at 1
    load 10 at 1
    load 11 at 1 from day 1 00:00
    show
    """

  expect_printed(input, [
    "day 1 00:00:00  valve 1 loads schedule 1 (1 piece, no waterings)",
    "day 1 00:00:00  valve 1 loads schedule 10 (1 piece, no waterings), to start day 8 00:00",
    "day 1 00:00:00  valve 1 loads schedule 5 (1 piece)",
    "day 1 00:00:00  0 valves are behind",
    "  5>10*",
    "day 1 00:00:00  valve 1 refuses schedule 4, as it has 5",
    "day 1 00:00:00  valve 1 refuses schedule 10, as a different one was loaded at valve 1",
    "day 1 00:00:00  valve 1 loads schedule 11 (1 piece, no waterings), and drops waiting schedule 10",
    "day 1 00:00:00  0 valves are behind",
    "  11",
  ])
}

test "a start on a day that's out of range is a bad script" with scenarios {
  (good, bad) = each(("", "from day 0 06:00"), ("from day 3650000 00:00", "from day 3650001 00:00"))

  input = """
    farm 2 1
    load 1 at 1 {good}
    load 2 at 1 {bad}
    """

  expect_bad_script(input, line: 3, "expected a day from 1 to 3,650,000")
}
