// Scripts that are beyond a limit (rule 8). test/limits.sh runs those that are exactly at one.
import server/scenarios
import ./main { expect_bad_script }

const too_many_valves = "the farm is too large: it may have at most 1,000,000 valves"

const too_many_pairs =
  "the farm is too large: it may have at most 10,000,000 pairs of valves within reach of each other"

const too_many_waterings =
  "the schedule is too large: its waterings times the farm's valves may be at most 25,000,000"

test "a farm with too many valves is a bad script" with scenarios {
  input = """
    farm 1000001 1
    load 1 at 1
    """

  expect_bad_script(input, line: 1, too_many_valves)
}

test "a farm with too many pairs within reach is a bad script" with scenarios {
  input = """
    farm 4473 1 reach 4472
    load 1 at 1
    """

  expect_bad_script(input, line: 1, too_many_pairs)
}

test "a schedule passes the limit at the `water` line that makes it too large" with scenarios {
  input = """
    farm 100 100
    load 1 at 1
    water 1-2500 06:00 30m
    water 1 19:00 30m
    load 2 at 1
    """

  expect_bad_script(input, line: 4, too_many_waterings)
}

test "a copy passes the limit at its `load` line" with scenarios {
  input = """
    farm 100 100
    water 1-2500 06:00 30m
    load 1 at 1
    water 1 19:00 30m
    load 2 at 1 like 1
    """

  expect_bad_script(input, line: 5, too_many_waterings)
}

test "a copy counts as the largest load under that number, even one that's refused" with scenarios {
  input = """
    farm 100 100
    water 1 06:00 1m
    load 2 at 1
    water 1-2500 06:00 1m
    load 2 at 1
    water 2 06:00 1m
    load 3 at 1 like 2
    """

  expect_bad_script(input, line: 7, too_many_waterings)
}

test "the whole of a `settle`'s limit counts towards the clock's 10,000 years" with scenarios {
  input = """
    farm 1 1
    off 1
    run 3650000d
    settle 1ms
    """

  expect_bad_script(input, line: 4, "the simulated clock only runs for 10,000 years")
}
