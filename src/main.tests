// These tests run the real main on a simulated machine.
import server/scenarios { CommandResult, run_command }

// Each run has a machine of its own.
fn run_tool(arguments: Str, input: [u8] = [], files: [(Str, [u8])] = []) -> CommandResult {
  var result = CommandResult {}
  scenarios.run(main, autostart: false, files: files, () => {
    result = run_command(arguments, input: input)
  })

  result
}

fn lines(all: [Str]) -> Text { all.map(line => "{line}\n").join("") }

// The script succeeds, and prints just these lines.
fn expect_printed(input: Str, printed: [Str]) {
  expect run_tool("", input) == CommandResult { stdout: lines(printed) }
}

// The script is refused with that message, and nothing runs.
fn expect_bad_script(input: Str, line: Int, message: Str) {
  expect run_tool("", input)
    == CommandResult { exit_code: 2, stderr: "spreader: line {line}: {message}\n" }
}

// The script succeeds. Returns what its last `settle` says.
fn last_settle_of(input: Str) -> Text {
  ran = run_tool("", input)
  expect ran.exit_code == 0
  copy (ran.stdout.lines().last_where(line => line.contains("settled in")) else panic("it settles"))
}

test "a script's loads, refusals and maps are printed" with scenarios {
  input = """
    farm 2 2 reach 0
    water 1-4 00:00 5m
    load 12 at 1
    load 12 at 1
    off 4
    load 13 at 4
    link 1 2
    show
    """

  expect_printed(input, [
    "day 1 00:00:00  valve 1 loads schedule 12 (1 piece)",
    "day 1 00:00:00  valve 1 refuses schedule 12, as it has 12",
    "day 1 00:00:00  valve 4 is off, so it can't load schedule 13",
    "day 1 00:00:00  1 valve is behind",
    "  12*   0",
    "   0   (0)",
  ])
}

test "the map shows who is watering at that time of day, and who has power" with scenarios {
  input = """
    farm 3 1
    water 1-2 06:00 30m
    water 3 06:30 30m
    load 1 at 1
    run 6h
    off 1-2
    show
    on 1-2
    show
    run 24h30m
    show
    """

  expect run_tool("", input).stdout.lines().filter(line => not line.starts_with("day"))
    == [" (1) (1)  1", "  1*  1*  1", "  1   1   1*"]
}

test "a lone valve speaks once in each round" with scenarios {
  input = """
    farm 1 1
    run 1023s
    run 2048s
    settle 1s
    """

  expect_printed(input, [
    "day 1 00:17:03  ran 17m3s: 10 announcements, 0 requests, 0 pieces",
    "day 1 00:51:11  ran 34m8s: 2 announcements, 0 requests, 0 pieces",
    "day 1 00:51:11  settled in 0s: 0 announcements, 0 requests, 0 pieces",
  ])
}

test "the seed decides a run, and each fault in a script changes it" with scenarios {
  fault = each(
    "loss 50%",
    "repeats 50%",
    "delay 2s",
    "crashes never",
    "downtime 1s",
    "tears 50%",
    "cut 1 2",
  )

  input = """
    farm 3 3
    crashes every 1m
    water 1-9 06:00 5m
    load 1 at 1
    run 10m
    """

  plain = run_tool("--seed 7", input)
  expect plain.exit_code == 0 and run_tool("--seed 7", input) == plain
  expect run_tool("--seed 8", input).stdout != plain.stdout
  faulty = run_tool("--seed 7", input.replace("run 10m", "{fault}\nrun 10m"))
  expect faulty.exit_code == 0 and faulty.stdout != plain.stdout
}

test "a farm that doesn't settle in time exits with 1" with scenarios {
  input = """
    farm 3 1
    loss 100%
    load 1 at 1
    settle 3s
    show
    """

  expect run_tool("", input) == CommandResult {
    exit_code: 1,
    stdout: lines([
      "day 1 00:00:00  valve 1 loads schedule 1 (1 piece, no waterings)",
      "day 1 00:00:03  not settled after 3s: 6 announcements, 0 requests, 0 pieces",
    ]),
    stderr: "spreader: 2 valves are still behind\n",
  }
}

test "a script can be a file, and a bad option or unreadable input exits with 2" with scenarios {
  pair = """
    farm 2 1
    show
    """

  expect run_tool("pair", files: [("pair", pair)]).stdout
    == lines(["day 1 00:00:00  0 valves are behind", "  0   0"])
  expect run_tool("--seed x pair", files: [("pair", pair)]).exit_code == 2
  expect run_tool("x")
    == CommandResult { exit_code: 2, stderr: "spreader: \"x\": no such file or folder\n" }
  expect run_tool("", [0xff])
    == CommandResult { exit_code: 2, stderr: "spreader: the script isn't UTF-8\n" }
}

test "a bad script exits with 2 before anything runs" with scenarios {
  input = """
    farm 2 1
    show
    off 3
    """

  expect_bad_script(input, line: 3, "expected the number of a valve on this farm")
}

test "a broken rule is named, and exits with 3" with scenarios {
  (breach, message) = each(
    (Breach.went_back(4, 2, 1), "valve 4 went back from schedule 2 to 1"),
    (Breach.never_loaded(4, 2), "valve 4 runs a schedule 2 that nobody loaded"),
    (Breach.early(4, 2), "valve 4 runs schedule 2 before its start"),
  )

  scenarios.run(() => report_breach(breach), autostart: false, () => {
    expect run_command("")
      == CommandResult { exit_code: 3, stderr: "spreader: a rule was broken: {message}\n" }
  })
}

test "a used number is refused for other waterings, and the script goes on" with scenarios {
  input = """
    farm 2 1
    cut 1 2
    water 1-2 06:00 30m
    load 5 at 1
    off 1-2
    run 1d
    on 1-2
    water 1-2 00:00 30m
    load 5 at 2
    show
    water 1-2 00:00 30m
    load 6 at 2
    link 1 2
    show
    """

  expect_printed(input, [
    "day 1 00:00:00  valve 1 loads schedule 5 (1 piece)",
    "day 2 00:00:00  ran 1d: 0 announcements, 0 requests, 0 pieces",
    "day 2 00:00:00  valve 2 refuses schedule 5, as a different one was loaded at valve 1",
    "day 2 00:00:00  0 valves are behind",
    "  5   0",
    "day 2 00:00:00  valve 2 loads schedule 6 (1 piece)",
    "day 2 00:00:00  1 valve is behind",
    "  5   6*",
  ])
}

test "only the same waterings in the same order may be loaded again" with scenarios {
  input = """
    farm 4 1
    water 1-2 00:00 30m
    load 5 at 2
    water 1 00:00 30m
    water 2 00:00 30m
    load 5 at 1
    water 2 00:00 30m
    water 1 00:00 30m
    load 5 at 3
    water 1-2 00:00 31m
    load 5 at 4
    show
    """

  expect_printed(input, [
    "day 1 00:00:00  valve 2 loads schedule 5 (1 piece)",
    "day 1 00:00:00  valve 1 loads schedule 5 (1 piece)",
    "day 1 00:00:00  valve 3 refuses schedule 5, as a different one was loaded at valve 2",
    "day 1 00:00:00  valve 4 refuses schedule 5, as a different one was loaded at valve 2",
    "day 1 00:00:00  2 valves are behind",
    "  5*  5*  0   0",
  ])
}

test "a valve's own refusals come first, and a refused load uses no number" with scenarios {
  input = """
    farm 3 1
    water 1 06:00 30m
    load 5 at 1
    off 3
    water 3 07:00 30m
    load 5 at 3
    water 1 08:00 30m
    load 5 at 1
    water 1 09:00 30m
    load 4 at 1
    water 3 10:00 30m
    load 6 at 3
    water 2 11:00 30m
    load 4 at 2
    water 2 00:00 30m
    load 6 at 2
    show
    """

  expect_printed(input, [
    "day 1 00:00:00  valve 1 loads schedule 5 (1 piece)",
    "day 1 00:00:00  valve 3 is off, so it can't load schedule 5",
    "day 1 00:00:00  valve 1 refuses schedule 5, as it has 5",
    "day 1 00:00:00  valve 1 refuses schedule 4, as it has 5",
    "day 1 00:00:00  valve 3 is off, so it can't load schedule 6",
    "day 1 00:00:00  valve 2 loads schedule 4 (1 piece)",
    "day 1 00:00:00  valve 2 loads schedule 6 (1 piece)",
    "day 1 00:00:00  1 valve is behind",
    "  5   6* (0)",
  ])
}

test "a number stays used by an empty schedule that no valve holds any more" with scenarios {
  input = """
    farm 2 1
    load 5 at 1
    load 6 at 1
    water 2 00:00 30m
    load 5 at 2
    load 5 at 2
    show
    """

  expect_printed(input, [
    "day 1 00:00:00  valve 1 loads schedule 5 (1 piece, no waterings)",
    "day 1 00:00:00  valve 1 loads schedule 6 (1 piece, no waterings)",
    "day 1 00:00:00  valve 2 refuses schedule 5, as a different one was loaded at valve 1",
    "day 1 00:00:00  valve 2 loads schedule 5 (1 piece, no waterings)",
    "day 1 00:00:00  1 valve is behind",
    "  6   5",
  ])
}

test "a watering that's moved to tomorrow's schedule isn't done twice today" with scenarios {
  input = """
    farm 1 1
    water 1 06:00 30m
    load 1 at 1
    off 1
    run 6h45m
    on 1
    water 1 07:00 30m
    load 2 at 1 from day 2 00:00
    off 1
    run 15m
    on 1
    show
    off 1
    run 1d
    on 1
    show
    """

  expect_printed(input, [
    "day 1 00:00:00  valve 1 loads schedule 1 (1 piece)",
    "day 1 06:45:00  ran 6h45m: 0 announcements, 0 requests, 0 pieces",
    "day 1 06:45:00  valve 1 loads schedule 2 (1 piece), to start day 2 00:00",
    "day 1 07:00:00  ran 15m: 0 announcements, 0 requests, 0 pieces",
    "day 1 07:00:00  0 valves are behind",
    "  1>2",
    "day 2 07:00:00  ran 1d: 0 announcements, 0 requests, 0 pieces",
    "day 2 07:00:00  0 valves are behind",
    "  2*",
  ])
}

test "the map changes at the start, with power or without" with scenarios {
  input = """
    farm 1 1
    water 1 06:00 30m
    load 1 at 1
    load 2 at 1 from day 1 06:10
    off 1
    run 6h9m59s999ms
    show
    on 1
    show
    off 1
    run 1ms
    show
    on 1
    show
    """

  expect_printed(input, [
    "day 1 00:00:00  valve 1 loads schedule 1 (1 piece)",
    "day 1 00:00:00  valve 1 loads schedule 2 (1 piece, no waterings), to start day 1 06:10",
    "day 1 06:09:59  ran 6h9m59s999ms: 0 announcements, 0 requests, 0 pieces",
    "day 1 06:09:59  0 valves are behind",
    " (1>2)",
    "day 1 06:09:59  0 valves are behind",
    "  1>2*",
    "day 1 06:10:00  ran 1ms: 0 announcements, 0 requests, 0 pieces",
    "day 1 06:10:00  0 valves are behind",
    " (2)",
    "day 1 06:10:00  0 valves are behind",
    "  2",
  ])
}

test "a higher number replaces the waiting schedule, and a lower one is refused" with scenarios {
  input = """
    farm 1 1
    load 1 at 1
    water 1 00:00 1h
    load 2 at 1 from day 2 00:00
    load 4 at 1 from day 4 00:00
    load 3 at 1 from day 3 00:00
    settle 1h
    off 1
    run 2d
    on 1
    show
    off 1
    run 1d
    on 1
    show
    """

  expect_printed(input, [
    "day 1 00:00:00  valve 1 loads schedule 1 (1 piece, no waterings)",
    "day 1 00:00:00  valve 1 loads schedule 2 (1 piece), to start day 2 00:00",
    "day 1 00:00:00  valve 1 loads schedule 4 (1 piece, no waterings), to start day 4 00:00, and drops waiting schedule 2",
    "day 1 00:00:00  valve 1 refuses schedule 3, as it has 4",
    "day 1 00:00:00  settled in 0s: 0 announcements, 0 requests, 0 pieces",
    "day 3 00:00:00  ran 2d: 0 announcements, 0 requests, 0 pieces",
    "day 3 00:00:00  0 valves are behind",
    "  1>4",
    "day 4 00:00:00  ran 1d: 0 announcements, 0 requests, 0 pieces",
    "day 4 00:00:00  0 valves are behind",
    "  4",
  ])
}

test "an urgent schedule runs under a higher waiting one, and drops a lower one" with scenarios {
  input = """
    farm 1 1
    load 1 at 1
    load 10 at 1 from day 8 00:00
    water 1 00:00 20m
    load 5 at 1
    off 1
    on 1
    show
    load 4 at 1
    load 10 at 1
    load 11 at 1 from day 1 00:00
    show
    """

  expect_printed(input, [
    "day 1 00:00:00  valve 1 loads schedule 1 (1 piece, no waterings)",
    "day 1 00:00:00  valve 1 loads schedule 10 (1 piece, no waterings), to start day 8 00:00",
    "day 1 00:00:00  valve 1 loads schedule 5 (1 piece)",
    "day 1 00:00:00  0 valves are behind",
    "  5>10*",
    "day 1 00:00:00  valve 1 refuses schedule 4, as it has 5",
    "day 1 00:00:00  valve 1 refuses schedule 10, as a different one was loaded at valve 1",
    "day 1 00:00:00  valve 1 loads schedule 11 (1 piece, no waterings), and drops waiting schedule 10",
    "day 1 00:00:00  0 valves are behind",
    "  11",
  ])
}

test "a used number is refused with another start" with scenarios {
  input = """
    farm 3 1 reach 0
    water 1-3 06:00 30m
    load 2 at 1 from day 2 06:00
    water 1-3 06:00 30m
    load 2 at 2 from day 2 06:01
    water 1-3 06:00 30m
    load 2 at 2 from day 2 06:00
    show
    off 1-3
    run 1d6h5m
    on 1-3
    water 1-3 06:00 30m
    load 2 at 3
    water 1-3 06:00 30m
    load 2 at 3 from day 2 06:00
    show
    """

  expect_printed(input, [
    "day 1 00:00:00  valve 1 loads schedule 2 (1 piece), to start day 2 06:00",
    "day 1 00:00:00  valve 2 refuses schedule 2, as a different one was loaded at valve 1",
    "day 1 00:00:00  valve 2 loads schedule 2 (1 piece), to start day 2 06:00",
    "day 1 00:00:00  0 valves are behind",
    "  0>2   0>2     0",
    "day 2 06:05:00  ran 1d6h5m: 0 announcements, 0 requests, 0 pieces",
    "day 2 06:05:00  valve 3 refuses schedule 2, as a different one was loaded at valve 1",
    "day 2 06:05:00  valve 3 loads schedule 2 (1 piece)",
    "day 2 06:05:00  0 valves are behind",
    "  2*  2*  2*",
  ])
}

test "a valve is behind if it would take a running or a waiting schedule" with scenarios {
  input = """
    farm 2 2
    load 2 at 1
    load 3 at 1 from day 3650000 23:59
    load 3 at 2 from day 3650000 23:59
    load 2 at 3
    load 4 at 4 from day 2 00:00
    off 4
    show
    on 4
    show
    load 5 at 3
    show
    """

  expect_printed(input, [
    "day 1 00:00:00  valve 1 loads schedule 2 (1 piece, no waterings)",
    "day 1 00:00:00  valve 1 loads schedule 3 (1 piece, no waterings), to start day 3650000 23:59",
    "day 1 00:00:00  valve 2 loads schedule 3 (1 piece, no waterings), to start day 3650000 23:59",
    "day 1 00:00:00  valve 3 loads schedule 2 (1 piece, no waterings)",
    "day 1 00:00:00  valve 4 loads schedule 4 (1 piece, no waterings), to start day 2 00:00",
    "day 1 00:00:00  2 valves are behind",
    "  2>3   0>3",
    "    2  (0>4)",
    "day 1 00:00:00  4 valves are behind",
    "  2>3   0>3",
    "    2   0>4",
    "day 1 00:00:00  valve 3 loads schedule 5 (1 piece, no waterings)",
    "day 1 00:00:00  3 valves are behind",
    "  2>3   0>3",
    "    5   0>4",
  ])
}

test "a start on a day that's out of range is a bad script" with scenarios {
  (good, bad) = each(("", "from day 0 06:00"), ("from day 3650000 00:00", "from day 3650001 00:00"))

  input = """
    farm 2 1
    load 1 at 1 {good}
    load 2 at 1 {bad}
    """

  expect_bad_script(input, line: 3, "expected a day from 1 to 3,650,000")
}

test "`like` brings back a schedule that no valve holds any more" with scenarios {
  input = """
    farm 2 1
    water 1 06:00 30m
    load 2 at 1
    load 3 at 1
    off 1-2
    run 3d6h
    on 1-2
    show
    load 7 at 1 like 2
    show
    """

  expect_printed(input, [
    "day 1 00:00:00  valve 1 loads schedule 2 (1 piece)",
    "day 1 00:00:00  valve 1 loads schedule 3 (1 piece, no waterings)",
    "day 4 06:00:00  ran 3d6h: 0 announcements, 0 requests, 0 pieces",
    "day 4 06:00:00  1 valve is behind",
    "  3   0",
    "day 4 06:00:00  valve 1 loads schedule 7 (1 piece)",
    "day 4 06:00:00  1 valve is behind",
    "  7*  0",
  ])
}

test "a copy can be added to and copied again, and the original stays as it was" with scenarios {
  input = """
    farm 9 1 reach 0
    water 1-8 00:00 30m
    load 1 at 1
    water 9 00:00 30m
    load 2 at 2 like 1
    water 1-8 19:00 30m
    load 3 at 9 like 2
    load 4 at 4 like 1
    load 1 at 5 like 1
    show
    """

  expect_printed(input, [
    "day 1 00:00:00  valve 1 loads schedule 1 (1 piece)",
    "day 1 00:00:00  valve 2 loads schedule 2 (2 pieces)",
    "day 1 00:00:00  valve 9 loads schedule 3 (3 pieces)",
    "day 1 00:00:00  valve 4 loads schedule 4 (1 piece)",
    "day 1 00:00:00  valve 5 loads schedule 1 (1 piece)",
    "day 1 00:00:00  0 valves are behind",
    "  1*  2*  0   4*  1*  0   0   0   3*",
  ])
}

test "`like` copies a waiting schedule's waterings, but not its start" with scenarios {
  input = """
    farm 2 1 reach 0
    water 1-2 00:00 30m
    load 10 at 1 from day 8 00:00
    load 5 at 1 like 10
    load 6 at 2 like 10 from day 2 00:00
    show
    off 1-2
    run 1d
    on 1-2
    show
    """

  expect_printed(input, [
    "day 1 00:00:00  valve 1 loads schedule 10 (1 piece), to start day 8 00:00",
    "day 1 00:00:00  valve 1 loads schedule 5 (1 piece)",
    "day 1 00:00:00  valve 2 loads schedule 6 (1 piece), to start day 2 00:00",
    "day 1 00:00:00  0 valves are behind",
    "  5>10*   0>6",
    "day 2 00:00:00  ran 1d: 0 announcements, 0 requests, 0 pieces",
    "day 2 00:00:00  0 valves are behind",
    "  5>10*     6*",
  ])
}

test "having nothing to copy is the first refusal, and it uses up the `water` lines"
    with scenarios {
  input = """
    farm 2 1
    water 1 00:00 30m
    load 7 at 1 like 2
    load 2 at 2
    load 7 at 1 like 2
    load 3 at 1 like 9
    off 2
    load 8 at 2 like 9
    load 8 at 2 like 7
    load 9 at 1 like 8
    show
    """

  expect_printed(input, [
    "day 1 00:00:00  valve 1 can't load schedule 7, as no schedule 2 was loaded",
    "day 1 00:00:00  valve 2 loads schedule 2 (1 piece, no waterings)",
    "day 1 00:00:00  valve 1 loads schedule 7 (1 piece, no waterings)",
    "day 1 00:00:00  valve 1 can't load schedule 3, as no schedule 9 was loaded",
    "day 1 00:00:00  valve 2 can't load schedule 8, as no schedule 9 was loaded",
    "day 1 00:00:00  valve 2 is off, so it can't load schedule 8",
    "day 1 00:00:00  valve 1 can't load schedule 9, as no schedule 8 was loaded",
    "day 1 00:00:00  0 valves are behind",
    "  7  (2)",
  ])
}

test "`like` copies the load that was taken, and is the same schedule as if it were typed"
    with scenarios {
  input = """
    farm 3 1 reach 0
    off 1
    water 2 00:00 30m
    load 2 at 1
    on 1
    water 3 00:00 30m
    load 2 at 1
    load 3 at 2 like 2
    load 3 at 3 like 2
    water 3 00:00 30m
    load 3 at 1
    show
    """

  expect_printed(input, [
    "day 1 00:00:00  valve 1 is off, so it can't load schedule 2",
    "day 1 00:00:00  valve 1 loads schedule 2 (1 piece)",
    "day 1 00:00:00  valve 2 loads schedule 3 (1 piece)",
    "day 1 00:00:00  valve 3 loads schedule 3 (1 piece)",
    "day 1 00:00:00  valve 1 loads schedule 3 (1 piece)",
    "day 1 00:00:00  0 valves are behind",
    "  3   3   3*",
  ])
}

test "`like 0` is a bad script" with scenarios {
  input = """
    farm 2 1
    load 1 at 1
    load 2 at 1 like 1
    load 3 at 1 like 0
    """

  expect_bad_script(input, line: 4, "expected a schedule number of 1 or more")
}

test "a `like` after `from` is a bad script" with scenarios {
  input = """
    farm 2 1
    load 1 at 1
    load 2 at 1 like 1 from day 2 00:00
    load 3 at 1 from day 3 00:00 like 1
    """

  expect_bad_script(input, line: 4, "that isn't a command, or it has the wrong number of words")
}

test "a load with no waterings says so, after a refusal or through `like`" with scenarios {
  input = """
    farm 2 1
    off 1
    water 1-2 00:00 2h
    load 2 at 1
    on 1
    load 2 at 1
    load 3 at 1 like 2
    water 1 00:00 2h
    load 4 at 1 like 3
    load 5 at 1 like 4
    show
    """

  expect_printed(input, [
    "day 1 00:00:00  valve 1 is off, so it can't load schedule 2",
    "day 1 00:00:00  valve 1 loads schedule 2 (1 piece, no waterings)",
    "day 1 00:00:00  valve 1 loads schedule 3 (1 piece, no waterings)",
    "day 1 00:00:00  valve 1 loads schedule 4 (1 piece)",
    "day 1 00:00:00  valve 1 loads schedule 5 (1 piece)",
    "day 1 00:00:00  1 valve is behind",
    "  5*  0",
  ])
}

test "a load names the waiting schedule that it replaces or drops" with scenarios {
  input = """
    farm 2 1
    water 1-2 00:00 1h
    load 2 at 1
    load 3 at 1 from day 2 00:00
    load 4 at 1 like 2 from day 4 00:00
    load 6 at 2 from day 5 00:00
    load 7 at 1
    show
    """

  expect_printed(input, [
    "day 1 00:00:00  valve 1 loads schedule 2 (1 piece)",
    "day 1 00:00:00  valve 1 loads schedule 3 (1 piece, no waterings), to start day 2 00:00",
    "day 1 00:00:00  valve 1 loads schedule 4 (1 piece), to start day 4 00:00, and drops waiting schedule 3",
    "day 1 00:00:00  valve 2 loads schedule 6 (1 piece, no waterings), to start day 5 00:00",
    "day 1 00:00:00  valve 1 loads schedule 7 (1 piece, no waterings), and drops waiting schedule 4",
    "day 1 00:00:00  1 valve is behind",
    "    7   0>6",
  ])
}

test "a load doesn't name a waiting schedule that stays or has started" with scenarios {
  input = """
    farm 1 1
    water 1 00:00 1h
    load 10 at 1 from day 2 00:00
    load 5 at 1 like 10
    load 9 at 1 from day 3 00:00
    off 1
    run 1d
    on 1
    load 11 at 1 like 10 from day 3 00:00
    off 1
    run 23h59m59s999ms
    on 1
    load 12 at 1 like 10
    show
    """

  expect_printed(input, [
    "day 1 00:00:00  valve 1 loads schedule 10 (1 piece), to start day 2 00:00",
    "day 1 00:00:00  valve 1 loads schedule 5 (1 piece)",
    "day 1 00:00:00  valve 1 refuses schedule 9, as it has 10",
    "day 2 00:00:00  ran 1d: 0 announcements, 0 requests, 0 pieces",
    "day 2 00:00:00  valve 1 loads schedule 11 (1 piece), to start day 3 00:00",
    "day 2 23:59:59  ran 23h59m59s999ms: 0 announcements, 0 requests, 0 pieces",
    "day 2 23:59:59  valve 1 loads schedule 12 (1 piece), and drops waiting schedule 11",
    "day 2 23:59:59  0 valves are behind",
    "  12",
  ])
}

test "a farm that settles says how many valves were left out, with power or without"
    with scenarios {
  input = """
    farm 3 1
    water 1-3 00:00 1h
    load 1 at 1
    off 1
    settle 1h
    show
    load 1 at 2 like 1
    off 3
    settle 1h
    show
    on 1-3
    load 1 at 3 like 1
    settle 1h
    show
    """

  expect_printed(input, [
    "day 1 00:00:00  valve 1 loads schedule 1 (1 piece)",
    "day 1 00:00:00  settled in 0s: 0 announcements, 0 requests, 0 pieces",
    "day 1 00:00:00  2 valves still lack a newer schedule",
    "day 1 00:00:00  0 valves are behind",
    " (1)  0   0",
    "day 1 00:00:00  valve 2 loads schedule 1 (1 piece)",
    "day 1 00:00:00  settled in 0s: 0 announcements, 0 requests, 0 pieces",
    "day 1 00:00:00  1 valve still lacks a newer schedule",
    "day 1 00:00:00  0 valves are behind",
    " (1)  1* (0)",
    "day 1 00:00:00  valve 3 loads schedule 1 (1 piece)",
    "day 1 00:00:00  settled in 0s: 0 announcements, 0 requests, 0 pieces",
    "day 1 00:00:00  0 valves are behind",
    "  1*  1*  1*",
  ])
}

test "a valve is left out if it lacks a running or a waiting schedule" with scenarios {
  input = """
    farm 2 1 reach 0
    water 1-2 06:00 1h
    load 10 at 1 from day 9 00:00
    load 5 at 2 like 10
    settle 1h
    show
    load 10 at 2 like 10 from day 9 00:00
    settle 1h
    show
    load 11 at 1 like 10
    off 1-2
    settle 1h
    show
    """

  expect_printed(input, [
    "day 1 00:00:00  valve 1 loads schedule 10 (1 piece), to start day 9 00:00",
    "day 1 00:00:00  valve 2 loads schedule 5 (1 piece)",
    "day 1 00:00:00  settled in 0s: 0 announcements, 0 requests, 0 pieces",
    "day 1 00:00:00  2 valves still lack a newer schedule",
    "day 1 00:00:00  0 valves are behind",
    "  0>10      5",
    "day 1 00:00:00  valve 2 loads schedule 10 (1 piece), to start day 9 00:00",
    "day 1 00:00:00  settled in 0s: 0 announcements, 0 requests, 0 pieces",
    "day 1 00:00:00  1 valve still lacks a newer schedule",
    "day 1 00:00:00  0 valves are behind",
    "  0>10   5>10",
    "day 1 00:00:00  valve 1 loads schedule 11 (1 piece), and drops waiting schedule 10",
    "day 1 00:00:00  settled in 0s: 0 announcements, 0 requests, 0 pieces",
    "day 1 00:00:00  1 valve still lacks a newer schedule",
    "day 1 00:00:00  0 valves are behind",
    "   (11) (5>10)",
  ])
}

test "the count of valves that were left out has commas" with scenarios {
  input = """
    farm 50 30 reach 0
    water 1 06:00 1h
    load 1 at 1
    settle 1h
    """

  expect_printed(input, [
    "day 1 00:00:00  valve 1 loads schedule 1 (1 piece)",
    "day 1 00:00:00  settled in 0s: 0 announcements, 0 requests, 0 pieces",
    "day 1 00:00:00  1,499 valves still lack a newer schedule",
  ])
}

// Valve 2 saves 96 of schedule 5's 100 pieces. It gets all of a short 10, and passes that on too.
test "a schedule for later leaves an urgent one's saved pieces, even after a start" with scenarios {
  start = each("day 1 00:01", "day 9 00:00")
  (like, pieces) = each(("like 5", 4), ("", 4 + 1))
  input = """
    farm 800 1
    off 3-800
    load 2 at 2 from {start}
    water 1-800 06:00 30m
    load 5 at 1
    run 6s
    off 1
    run 2m
    on 3
    load 10 at 3 {like} from day 10 00:00
    run 6s
    off 3
    run 1m
    on 1
    settle 1h
    """

  expect last_settle_of(input).ends_with(", {pieces} pieces")
}

// Valve 2 saves 96 of schedule 2's 100 pieces, and then hears of schedule 1.
const newest_then_older = """
  farm 800 1
  off 3-800
  water 1-800 06:00 30m
  load 2 at 1
  run 6s
  off 1
  on 3
  water 1-800 18:00 30m
  load 1 at 3
  """

test "an older schedule leaves the newest one's saved pieces, even after a restart" with scenarios {
  power_cut = each("off 2", "")
  input = """
    {newest_then_older}
    {power_cut}
    on 2
    run 3s
    off 3
    on 1
    settle 1h
    """

  expect last_settle_of(input).ends_with(", 4 pieces")
}

test "a valve that keeps crashing takes an older schedule if the newest is gone" with scenarios {
  downtime = each("30s", "1s")
  input = """
    {newest_then_older}
    crashes every 2s
    downtime {downtime}
    settle 1d
    """

  _ = last_settle_of(input)
}

// Few valves, numbers and waterings, so that a drawn script often uses one of them again.
type Spot = Int where 1 <= it <= 4
type OneOrTwo = Int where 1 <= it <= 2
data Water { first: OneOrTwo, count: OneOrTwo, minutes: OneOrTwo }
type Waters = List<Water> where it.size <= 2
type OneToThree = Int where 1 <= it <= 3
data Ending { like: OneToThree?, day: OneToThree? }
type Act = load(Spot, OneToThree, Waters, Ending) | off(Spot) | on(Spot)
type Acts = List<Act> where it.size <= 16

data Load { valve: Int, number: Int, like: Int?, waterings: List<(Int, Int)>, day: Int }

// A slow model of what's printed for a load, on a farm where no time passes.
fn answer_to(load: Load, taken: [Load], is_off: Bool) -> Text {
  (valve, number) = (load.valve, load.number)
  to_beat = taken.filter(earlier => earlier.valve == valve and (load.day > 1 or earlier.day == 1))
  held = to_beat.map(earlier => earlier.number).max() else 0
  same_number = taken.filter(earlier => earlier.number == number)
  if load.like is some(original) and not taken.any(earlier => earlier.number == original) {
    return "valve {valve} can't load schedule {number}, as no schedule {original} was loaded"
  }

  if is_off {
    return "valve {valve} is off, so it can't load schedule {number}"
  }

  if number <= held {
    return "valve {valve} refuses schedule {number}, as it has {held}"
  }

  if same_number.any(earlier => earlier.waterings != load.waterings or earlier.day != load.day) {
    first = same_number[0].valve
    return "valve {valve} refuses schedule {number}, as a different one was loaded at valve {first}"
  }

  wait = if load.day > 1 { ", to start day {load.day} 00:00" } else { "" }
  pieces = max(load.waterings.size.ceil_div(8), 1).with_noun("piece", "pieces")
  empty = if load.waterings.is_empty() { ", no waterings" } else { "" }
  highest = taken.filter(earlier => earlier.valve == valve).max_by(earlier => earlier.number)
  dropped = if highest is some(waiting) and waiting.day > 1 and waiting.number < number {
    ", and drops waiting schedule {waiting.number}"
  } else {
    ""
  }

  "valve {valve} loads schedule {number} ({pieces}{empty}){wait}{dropped}"
}

test "every load is taken or refused as a list of the earlier ones says" (acts: Acts)
    with scenarios {
  var input = "farm 4 1\n", printed = List<Text>(), taken = List<Load>(), is_off = [false; 4]
  for act in acts {
    match act {
      :load(valve, number, waters, Ending { like, day }) => {
        var load = Load { valve, number, like, waterings: [], day: day else 1 }
        if taken.first_where(earlier => earlier.number == load.like) is some(original) {
          load.waterings = original.waterings
        }

        for water in waters {
          last = water.first + water.count - 1
          input.add("water {water.first}-{last} 06:00 {water.minutes}m\n")
          for id in water.first..=last { load.waterings.push((id, water.minutes)) }
        }

        from = if day is none { "" } else { " from day {load.day} 00:00" }
        copying = if like is some(original) { " like {original}" } else { "" }
        input.add("load {number} at {valve}{copying}{from}\n")
        answer = answer_to(load, taken, is_off[valve - 1])
        printed.push("day 1 00:00:00  {answer}")
        if answer.contains(" loads ") { taken.push(load) }
      }
      :off(valve) | :on(valve) => {
        is_off[valve - 1] = act is :off(_)
        input.add("{if act is :off(_) { "off" } else { "on" }} {valve}\n")
      }
    }
  }

  expect_printed(input, printed.map(line => line[..]))
}

const too_many_valves = "the farm is too large: it may have at most 1,000,000 valves"

const too_many_pairs =
  "the farm is too large: it may have at most 10,000,000 pairs of valves within reach of each other"

const too_many_waterings =
  "the schedule is too large: its waterings times the farm's valves may be at most 25,000,000"

test "a farm with too many valves is a bad script" with scenarios {
  input = """
    farm 1000001 1
    load 1 at 1
    """

  expect_bad_script(input, line: 1, too_many_valves)
}

test "a farm with too many pairs within reach is a bad script" with scenarios {
  input = """
    farm 4473 1 reach 4472
    load 1 at 1
    """

  expect_bad_script(input, line: 1, too_many_pairs)
}

test "a schedule passes the limit at the `water` line that makes it too large" with scenarios {
  input = """
    farm 100 100
    load 1 at 1
    water 1-2500 06:00 30m
    water 1 19:00 30m
    load 2 at 1
    """

  expect_bad_script(input, line: 4, too_many_waterings)
}

test "a copy passes the limit at its `load` line" with scenarios {
  input = """
    farm 100 100
    water 1-2500 06:00 30m
    load 1 at 1
    water 1 19:00 30m
    load 2 at 1 like 1
    """

  expect_bad_script(input, line: 5, too_many_waterings)
}

test "a copy counts as the largest load under that number, even one that's refused" with scenarios {
  input = """
    farm 100 100
    water 1 06:00 1m
    load 2 at 1
    water 1-2500 06:00 1m
    load 2 at 1
    water 2 06:00 1m
    load 3 at 1 like 2
    """

  expect_bad_script(input, line: 7, too_many_waterings)
}
