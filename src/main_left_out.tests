// Which valves count as behind, and which a `settle` says that it left out (rule 11).
import server/scenarios
import ./main { expect_printed }

test "a valve is behind if it would take a running or a waiting schedule" with scenarios {
  input = """
    farm 2 2
    load 2 at 1
    load 3 at 1 from day 3650000 23:59
    load 3 at 2 from day 3650000 23:59
    load 2 at 3
    load 4 at 4 from day 2 00:00
    off 4
    show
    on 4
    show
    load 5 at 3
    show
    """

  expect_printed(input, [
    "day 1 00:00:00  valve 1 loads schedule 2 (1 piece, no waterings)",
    "day 1 00:00:00  valve 1 loads schedule 3 (1 piece, no waterings), to start day 3650000 23:59",
    "day 1 00:00:00  valve 2 loads schedule 3 (1 piece, no waterings), to start day 3650000 23:59",
    "day 1 00:00:00  valve 3 loads schedule 2 (1 piece, no waterings)",
    "day 1 00:00:00  valve 4 loads schedule 4 (1 piece, no waterings), to start day 2 00:00",
    "day 1 00:00:00  2 valves are behind",
    "  2>3   0>3",
    "    2  (0>4)",
    "day 1 00:00:00  4 valves are behind",
    "  2>3   0>3",
    "    2   0>4",
    "day 1 00:00:00  valve 3 loads schedule 5 (1 piece, no waterings)",
    "day 1 00:00:00  3 valves are behind",
    "  2>3   0>3",
    "    5   0>4",
  ])
}

test "a farm that settles says how many valves were left out, with power or without"
    with scenarios {
  input = """
    farm 3 1
    water 1-3 00:00 1h
    load 1 at 1
    off 1
    settle 1h
    show
    load 1 at 2 like 1
    off 3
    settle 1h
    show
    on 1-3
    load 1 at 3 like 1
    settle 1h
    show
    """

  expect_printed(input, [
    "day 1 00:00:00  valve 1 loads schedule 1 (1 piece)",
    "day 1 00:00:00  settled in 0s: 0 announcements, 0 requests, 0 pieces",
    "day 1 00:00:00  2 valves still lack a newer schedule",
    "day 1 00:00:00  0 valves are behind",
    " (1)  0   0",
    "day 1 00:00:00  valve 2 loads schedule 1 (1 piece)",
    "day 1 00:00:00  settled in 0s: 0 announcements, 0 requests, 0 pieces",
    "day 1 00:00:00  1 valve still lacks a newer schedule",
    "day 1 00:00:00  0 valves are behind",
    " (1)  1* (0)",
    "day 1 00:00:00  valve 3 loads schedule 1 (1 piece)",
    "day 1 00:00:00  settled in 0s: 0 announcements, 0 requests, 0 pieces",
    "day 1 00:00:00  0 valves are behind",
    "  1*  1*  1*",
  ])
}

test "a valve is left out if it lacks a running or a waiting schedule" with scenarios {
  input = """
    farm 2 1 reach 0
    water 1-2 06:00 1h
    load 10 at 1 from day 9 00:00
    load 5 at 2 like 10
    settle 1h
    show
    load 10 at 2 like 10 from day 9 00:00
    settle 1h
    show
    load 11 at 1 like 10
    off 1-2
    settle 1h
    show
    """

  expect_printed(input, [
    "day 1 00:00:00  valve 1 loads schedule 10 (1 piece), to start day 9 00:00",
    "day 1 00:00:00  valve 2 loads schedule 5 (1 piece)",
    "day 1 00:00:00  settled in 0s: 0 announcements, 0 requests, 0 pieces",
    "day 1 00:00:00  2 valves still lack a newer schedule",
    "day 1 00:00:00  0 valves are behind",
    "  0>10      5",
    "day 1 00:00:00  valve 2 loads schedule 10 (1 piece), to start day 9 00:00",
    "day 1 00:00:00  settled in 0s: 0 announcements, 0 requests, 0 pieces",
    "day 1 00:00:00  1 valve still lacks a newer schedule",
    "day 1 00:00:00  0 valves are behind",
    "  0>10   5>10",
    "day 1 00:00:00  valve 1 loads schedule 11 (1 piece), and drops waiting schedule 10",
    "day 1 00:00:00  settled in 0s: 0 announcements, 0 requests, 0 pieces",
    "day 1 00:00:00  1 valve still lacks a newer schedule",
    "day 1 00:00:00  0 valves are behind",
    "   (11) (5>10)",
  ])
}

test "the count of valves that were left out has commas" with scenarios {
  input = """
    farm 50 30 reach 0
    water 1 06:00 1h
    load 1 at 1
    settle 1h
    """

  expect_printed(input, [
    "day 1 00:00:00  valve 1 loads schedule 1 (1 piece)",
    "day 1 00:00:00  settled in 0s: 0 announcements, 0 requests, 0 pieces",
    "day 1 00:00:00  1,499 valves still lack a newer schedule",
  ])
}
