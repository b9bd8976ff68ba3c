// Which loads are taken (rule 7), and what the farmer is told about them (rule 11).
import server/scenarios
import ./main { expect_printed }

test "a used number is refused for other waterings, and the script goes on" with scenarios {
  input = """
    farm 2 1
    cut 1 2
    water 1-2 06:00 30m
    load 5 at 1
    off 1-2
    run 1d
    on 1-2
    water 1-2 00:00 30m
    load 5 at 2
    show
    water 1-2 00:00 30m
    load 6 at 2
    link 1 2
    show
    """

  expect_printed(input, [
    "day 1 00:00:00  valve 1 loads schedule 5 (1 piece)",
    "day 2 00:00:00  ran 1d: 0 announcements, 0 requests, 0 pieces",
    "day 2 00:00:00  valve 2 refuses schedule 5, as a different one was loaded at valve 1",
    "day 2 00:00:00  0 valves are behind",
    "  5   0",
    "day 2 00:00:00  valve 2 loads schedule 6 (1 piece)",
    "day 2 00:00:00  1 valve is behind",
    "  5   6*",
  ])
}

test "only the same waterings in the same order may be loaded again" with scenarios {
  input = """
    farm 4 1
    water 1-2 00:00 30m
    load 5 at 2
    water 1 00:00 30m
    water 2 00:00 30m
    load 5 at 1
    water 2 00:00 30m
    water 1 00:00 30m
    load 5 at 3
    water 1-2 00:00 31m
    load 5 at 4
    show
    """

  expect_printed(input, [
    "day 1 00:00:00  valve 2 loads schedule 5 (1 piece)",
    "day 1 00:00:00  valve 1 loads schedule 5 (1 piece)",
    "day 1 00:00:00  valve 3 refuses schedule 5, as a different one was loaded at valve 2",
    "day 1 00:00:00  valve 4 refuses schedule 5, as a different one was loaded at valve 2",
    "day 1 00:00:00  2 valves are behind",
    "  5*  5*  0   0",
  ])
}

test "a used number is refused with another start" with scenarios {
  input = """
    farm 3 1 reach 0
    water 1-3 06:00 30m
    load 2 at 1 from day 2 06:00
    water 1-3 06:00 30m
    load 2 at 2 from day 2 06:01
    water 1-3 06:00 30m
    load 2 at 2 from day 2 06:00
    show
    off 1-3
    run 1d6h5m
    on 1-3
    water 1-3 06:00 30m
    load 2 at 3
    water 1-3 06:00 30m
    load 2 at 3 from day 2 06:00
    show
    """

  expect_printed(input, [
    "day 1 00:00:00  valve 1 loads schedule 2 (1 piece), to start day 2 06:00",
    "day 1 00:00:00  valve 2 refuses schedule 2, as a different one was loaded at valve 1",
    "day 1 00:00:00  valve 2 loads schedule 2 (1 piece), to start day 2 06:00",
    "day 1 00:00:00  0 valves are behind",
    "  0>2   0>2     0",
    "day 2 06:05:00  ran 1d6h5m: 0 announcements, 0 requests, 0 pieces",
    "day 2 06:05:00  valve 3 refuses schedule 2, as a different one was loaded at valve 1",
    "day 2 06:05:00  valve 3 loads schedule 2 (1 piece)",
    "day 2 06:05:00  0 valves are behind",
    "  2*  2*  2*",
  ])
}

test "a number stays used by an empty schedule that no valve holds any more" with scenarios {
  input = """
    farm 2 1
    load 5 at 1
    load 6 at 1
    water 2 00:00 30m
    load 5 at 2
    load 5 at 2
    show
    """

  expect_printed(input, [
    "day 1 00:00:00  valve 1 loads schedule 5 (1 piece, no waterings)",
    "day 1 00:00:00  valve 1 loads schedule 6 (1 piece, no waterings)",
    "day 1 00:00:00  valve 2 refuses schedule 5, as a different one was loaded at valve 1",
    "day 1 00:00:00  valve 2 loads schedule 5 (1 piece, no waterings)",
    "day 1 00:00:00  1 valve is behind",
    "  6   5",
  ])
}

test "a valve's own refusals come first, and a refused load uses no number" with scenarios {
  input = """
    farm 3 1
    water 1 06:00 30m
    load 5 at 1
    off 3
    water 3 07:00 30m
    load 5 at 3
    water 1 08:00 30m
    load 5 at 1
    water 1 09:00 30m
    load 4 at 1
    water 3 10:00 30m
    load 6 at 3
    water 2 11:00 30m
    load 4 at 2
    water 2 00:00 30m
    load 6 at 2
    show
    """

  expect_printed(input, [
    "day 1 00:00:00  valve 1 loads schedule 5 (1 piece)",
    "day 1 00:00:00  valve 3 is off, so it can't load schedule 5",
    "day 1 00:00:00  valve 1 refuses schedule 5, as it has 5",
    "day 1 00:00:00  valve 1 refuses schedule 4, as it has 5",
    "day 1 00:00:00  valve 3 is off, so it can't load schedule 6",
    "day 1 00:00:00  valve 2 loads schedule 4 (1 piece)",
    "day 1 00:00:00  valve 2 loads schedule 6 (1 piece)",
    "day 1 00:00:00  1 valve is behind",
    "  5   6* (0)",
  ])
}

test "a load restarts a valve that has crashed, whether it's taken or refused" with scenarios {
  input = """
    farm 3 1
    crashes every 1ms
    run 1ms
    water 1-3 00:00 1h
    load 1 at 1
    load 2 at 3 like 9
    show
    off 2
    show
    """

  expect_printed(input, [
    "day 1 00:00:00  ran 1ms: 0 announcements, 0 requests, 0 pieces, 3 crashes (0 mid-write)",
    "day 1 00:00:00  valve 1 loads schedule 1 (1 piece)",
    "day 1 00:00:00  valve 3 can't load schedule 2, as no schedule 9 was loaded",
    "day 1 00:00:00  2 valves are behind",
    "  1* (0)  0",
    "day 1 00:00:00  0 valves are behind",
    "  1* (0)  0",
  ])
}

test "a load with no waterings says so, after a refusal or through `like`" with scenarios {
  input = """
    farm 2 1
    off 1
    water 1-2 00:00 2h
    load 2 at 1
    on 1
    load 2 at 1
    load 3 at 1 like 2
    water 1 00:00 2h
    load 4 at 1 like 3
    load 5 at 1 like 4
    show
    """

  expect_printed(input, [
    "day 1 00:00:00  valve 1 is off, so it can't load schedule 2",
    "day 1 00:00:00  valve 1 loads schedule 2 (1 piece, no waterings)",
    "day 1 00:00:00  valve 1 loads schedule 3 (1 piece, no waterings)",
    "day 1 00:00:00  valve 1 loads schedule 4 (1 piece)",
    "day 1 00:00:00  valve 1 loads schedule 5 (1 piece)",
    "day 1 00:00:00  1 valve is behind",
    "  5*  0",
  ])
}

test "a load names the waiting schedule that it replaces or drops" with scenarios {
  input = """
    farm 2 1
    water 1-2 00:00 1h
    load 2 at 1
    load 3 at 1 from day 2 00:00
    load 4 at 1 like 2 from day 4 00:00
    load 6 at 2 from day 5 00:00
    load 7 at 1
    show
    """

  expect_printed(input, [
    "day 1 00:00:00  valve 1 loads schedule 2 (1 piece)",
    "day 1 00:00:00  valve 1 loads schedule 3 (1 piece, no waterings), to start day 2 00:00",
    "day 1 00:00:00  valve 1 loads schedule 4 (1 piece), to start day 4 00:00, and drops waiting schedule 3",
    "day 1 00:00:00  valve 2 loads schedule 6 (1 piece, no waterings), to start day 5 00:00",
    "day 1 00:00:00  valve 1 loads schedule 7 (1 piece, no waterings), and drops waiting schedule 4",
    "day 1 00:00:00  1 valve is behind",
    "    7   0>6",
  ])
}

test "a load doesn't name a waiting schedule that stays or has started" with scenarios {
  input = """
    farm 1 1
    water 1 00:00 1h
    load 10 at 1 from day 2 00:00
    load 5 at 1 like 10
    load 9 at 1 from day 3 00:00
    off 1
    run 1d
    on 1
    load 11 at 1 like 10 from day 3 00:00
    off 1
    run 23h59m59s999ms
    on 1
    load 12 at 1 like 10
    show
    """

  expect_printed(input, [
    "day 1 00:00:00  valve 1 loads schedule 10 (1 piece), to start day 2 00:00",
    "day 1 00:00:00  valve 1 loads schedule 5 (1 piece)",
    "day 1 00:00:00  valve 1 refuses schedule 9, as it has 10",
    "day 2 00:00:00  ran 1d: 0 announcements, 0 requests, 0 pieces",
    "day 2 00:00:00  valve 1 loads schedule 11 (1 piece), to start day 3 00:00",
    "day 2 23:59:59  ran 23h59m59s999ms: 0 announcements, 0 requests, 0 pieces",
    "day 2 23:59:59  valve 1 loads schedule 12 (1 piece), and drops waiting schedule 11",
    "day 2 23:59:59  0 valves are behind",
    "  12",
  ])
}
