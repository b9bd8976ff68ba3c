// Schedules that are loaded with `like` (rule 10).
import server/scenarios
import ./main { expect_bad_script, expect_printed }

test "`like` brings back a schedule that no valve holds any more" with scenarios {
  input = """
    farm 2 1
    water 1 06:00 30m
    load 2 at 1
    load 3 at 1
    off 1-2
    run 3d6h
    on 1-2
    show
    load 7 at 1 like 2
    show
    """

  expect_printed(input, [
    "day 1 00:00:00  valve 1 loads schedule 2 (1 piece)",
    "day 1 00:00:00  valve 1 loads schedule 3 (1 piece, no waterings)",
    "day 4 06:00:00  ran 3d6h: 0 announcements, 0 requests, 0 pieces",
    "day 4 06:00:00  1 valve is behind",
    "  3   0",
    "day 4 06:00:00  valve 1 loads schedule 7 (1 piece)",
    "day 4 06:00:00  1 valve is behind",
    "  7*  0",
  ])
}

test "a copy can be added to and copied again, and the original stays as it was" with scenarios {
  input = """
    farm 9 1 reach 0
    water 1-8 00:00 30m
    load 1 at 1
    water 9 00:00 30m
    load 2 at 2 like 1
    water 1-8 19:00 30m
    load 3 at 9 like 2
    load 4 at 4 like 1
    load 1 at 5 like 1
    show
    """

  expect_printed(input, [
    "day 1 00:00:00  valve 1 loads schedule 1 (1 piece)",
    "day 1 00:00:00  valve 2 loads schedule 2 (2 pieces)",
    "day 1 00:00:00  valve 9 loads schedule 3 (3 pieces)",
    "day 1 00:00:00  valve 4 loads schedule 4 (1 piece)",
    "day 1 00:00:00  valve 5 loads schedule 1 (1 piece)",
    "day 1 00:00:00  0 valves are behind",
    "  1*  2*  0   4*  1*  0   0   0   3*",
  ])
}

test "`like` copies a waiting schedule's waterings, but not its start" with scenarios {
  input = """
    farm 2 1 reach 0
    water 1-2 00:00 30m
    load 10 at 1 from day 8 00:00
    load 5 at 1 like 10
    load 6 at 2 like 10 from day 2 00:00
    show
    off 1-2
    run 1d
    on 1-2
    show
    """

  expect_printed(input, [
    "day 1 00:00:00  valve 1 loads schedule 10 (1 piece), to start day 8 00:00",
    "day 1 00:00:00  valve 1 loads schedule 5 (1 piece)",
    "day 1 00:00:00  valve 2 loads schedule 6 (1 piece), to start day 2 00:00",
    "day 1 00:00:00  0 valves are behind",
    "  5>10*   0>6",
    "day 2 00:00:00  ran 1d: 0 announcements, 0 requests, 0 pieces",
    "day 2 00:00:00  0 valves are behind",
    "  5>10*     6*",
  ])
}

test "`like` copies the load that was taken, and is the same schedule as if it were typed"
    with scenarios {
  input = """
    farm 3 1 reach 0
    off 1
    water 2 00:00 30m
    load 2 at 1
    on 1
    water 3 00:00 30m
    load 2 at 1
    load 3 at 2 like 2
    load 3 at 3 like 2
    water 3 00:00 30m
    load 3 at 1
    show
    """

  expect_printed(input, [
    "day 1 00:00:00  valve 1 is off, so it can't load schedule 2",
    "day 1 00:00:00  valve 1 loads schedule 2 (1 piece)",
    "day 1 00:00:00  valve 2 loads schedule 3 (1 piece)",
    "day 1 00:00:00  valve 3 loads schedule 3 (1 piece)",
    "day 1 00:00:00  valve 1 loads schedule 3 (1 piece)",
    "day 1 00:00:00  0 valves are behind",
    "  3   3   3*",
  ])
}

test "having nothing to copy is the first refusal, and it uses up the `water` lines"
    with scenarios {
  input = """
    farm 2 1
    water 1 00:00 30m
    load 7 at 1 like 2
    load 2 at 2
    load 7 at 1 like 2
    load 3 at 1 like 9
    off 2
    load 8 at 2 like 9
    load 8 at 2 like 7
    load 9 at 1 like 8
    show
    """

  expect_printed(input, [
    "day 1 00:00:00  valve 1 can't load schedule 7, as no schedule 2 was loaded",
    "day 1 00:00:00  valve 2 loads schedule 2 (1 piece, no waterings)",
    "day 1 00:00:00  valve 1 loads schedule 7 (1 piece, no waterings)",
    "day 1 00:00:00  valve 1 can't load schedule 3, as no schedule 9 was loaded",
    "day 1 00:00:00  valve 2 can't load schedule 8, as no schedule 9 was loaded",
    "day 1 00:00:00  valve 2 is off, so it can't load schedule 8",
    "day 1 00:00:00  valve 1 can't load schedule 9, as no schedule 8 was loaded",
    "day 1 00:00:00  0 valves are behind",
    "  7  (2)",
  ])
}

test "`like 0` is a bad script" with scenarios {
  input = """
    farm 2 1
    load 1 at 1
    load 2 at 1 like 1
    load 3 at 1 like 0
    """

  expect_bad_script(input, line: 4, "expected a schedule number of 1 or more")
}

test "a `like` after `from` is a bad script" with scenarios {
  input = """
    farm 2 1
    load 1 at 1
    load 2 at 1 like 1 from day 2 00:00
    load 3 at 1 from day 3 00:00 like 1
    """

  expect_bad_script(input, line: 4, "that isn't a command, or it has the wrong number of words")
}
