// These tests run the real main on a simulated machine. They cover its input, its map, its counts
// and its exit codes. Each main_*.tests file covers one other subject, with the helpers from here.
import server/scenarios { CommandResult, run_command }

// Each run has a machine of its own.
pub fn run_tool(arguments: Str, input: [u8] = [], files: [(Str, [u8])] = []) -> CommandResult {
  var result = CommandResult {}
  scenarios.run(main, autostart: false, files: files, () => {
    result = run_command(arguments, input: input)
  })

  result
}

fn lines(all: [Str]) -> Text { all.map(line => "{line}\n").join("") }

// The script succeeds, and prints just these lines.
pub fn expect_printed(input: Str, printed: [Str]) {
  expect run_tool("", input) == CommandResult { stdout: lines(printed) }
}

// The script is refused with that message, and nothing runs.
pub fn expect_bad_script(input: Str, line: Int, message: Str) {
  expect run_tool("", input)
    == CommandResult { exit_code: 2, stderr: "spreader: line {line}: {message}\n" }
}

test "a script can be a file, and a bad option or unreadable input exits with 2" with scenarios {
  pair = """
    farm 2 1
    show
    """

  expect run_tool("pair", files: [("pair", pair)]).stdout
    == lines(["day 1 00:00:00  0 valves are behind", "  0   0"])
  expect run_tool("--seed x pair", files: [("pair", pair)]).exit_code == 2
  expect run_tool("x")
    == CommandResult { exit_code: 2, stderr: "spreader: \"x\": no such file or folder\n" }
  expect run_tool("", [0xff])
    == CommandResult { exit_code: 2, stderr: "spreader: the script isn't UTF-8\n" }
}

test "a script may have comments and blank lines, and write a time in several ways" with scenarios {
  input = """
    # Two beds.

    farm 2 1
    water 1-2 6:05 1h30m  # At dawn.
    load 1 at 2
    off 1-2
    run 365m
    on 1-2
    show
    """

  expect run_tool("--seed 7 plan.txt", files: [("plan.txt", input)]) == CommandResult {
    stdout: lines([
      "day 1 00:00:00  valve 2 loads schedule 1 (1 piece)",
      "day 1 06:05:00  ran 6h5m: 0 announcements, 0 requests, 0 pieces",
      "day 1 06:05:00  1 valve is behind",
      "  0   1*",
    ]),
  }
}

test "the seed decides a run, and each fault in a script changes it" with scenarios {
  fault = each(
    "loss 50%",
    "repeats 50%",
    "delay 2s",
    "crashes never",
    "downtime 1s",
    "tears 50%",
    "cut 1 2",
  )

  input = """
    farm 3 3
    crashes every 1m
    water 1-9 06:00 5m
    load 1 at 1
    run 10m
    """

  plain = run_tool("--seed 7", input)
  expect plain.exit_code == 0 and run_tool("--seed 7", input) == plain
  expect run_tool("--seed 8", input).stdout != plain.stdout
  faulty = run_tool("--seed 7", input.replace("run 10m", "{fault}\nrun 10m"))
  expect faulty.exit_code == 0 and faulty.stdout != plain.stdout
}

test "a script's loads, refusals and maps are printed" with scenarios {
  input = """
    farm 2 2 reach 0
    water 1-4 00:00 5m
    load 12 at 1
    load 12 at 1
    off 4
    load 13 at 4
    link 1 2
    show
    """

  expect_printed(input, [
    "day 1 00:00:00  valve 1 loads schedule 12 (1 piece)",
    "day 1 00:00:00  valve 1 refuses schedule 12, as it has 12",
    "day 1 00:00:00  valve 4 is off, so it can't load schedule 13",
    "day 1 00:00:00  1 valve is behind",
    "  12*   0",
    "   0   (0)",
  ])
}

test "the map shows who is watering at that time of day, and who has power" with scenarios {
  input = """
    farm 3 1
    water 1-2 06:00 30m
    water 3 06:30 30m
    load 1 at 1
    run 6h
    off 1-2
    show
    on 1-2
    show
    run 24h30m
    show
    """

  expect run_tool("", input).stdout.lines().filter(line => not line.starts_with("day"))
    == [" (1) (1)  1", "  1*  1*  1", "  1   1   1*"]
}

test "reach is measured in a straight line" with scenarios {
  input = """
    farm 4 3 reach 3
    water 1 00:00 1h
    load 1 at 1
    off 2-12
    on 8
    show
    off 8
    on 11
    show
    """

  expect_printed(input, [
    "day 1 00:00:00  valve 1 loads schedule 1 (1 piece)",
    "day 1 00:00:00  0 valves are behind",
    "  1* (0) (0) (0)",
    " (0) (0) (0)  0",
    " (0) (0) (0) (0)",
    "day 1 00:00:00  1 valve is behind",
    "  1* (0) (0) (0)",
    " (0) (0) (0) (0)",
    " (0) (0)  0  (0)",
  ])
}

test "a lone valve speaks once in each round" with scenarios {
  input = """
    farm 1 1
    run 1023s
    run 2048s
    settle 1s
    """

  expect_printed(input, [
    "day 1 00:17:03  ran 17m3s: 10 announcements, 0 requests, 0 pieces",
    "day 1 00:51:11  ran 34m8s: 2 announcements, 0 requests, 0 pieces",
    "day 1 00:51:11  settled in 0s: 0 announcements, 0 requests, 0 pieces",
  ])
}

test "a load makes a quiet valve speak quickly again" with scenarios {
  input = """
    farm 1 1
    run 1023s
    run 2048s
    water 1 06:00 30m
    load 1 at 1
    run 7s
    """

  expect_printed(input, [
    "day 1 00:17:03  ran 17m3s: 10 announcements, 0 requests, 0 pieces",
    "day 1 00:51:11  ran 34m8s: 2 announcements, 0 requests, 0 pieces",
    "day 1 00:51:11  valve 1 loads schedule 1 (1 piece)",
    "day 1 00:51:18  ran 7s: 3 announcements, 0 requests, 0 pieces",
  ])
}

test "a farm that doesn't settle in time exits with 1" with scenarios {
  input = """
    farm 3 1
    loss 100%
    load 1 at 1
    settle 3s
    show
    """

  expect run_tool("", input) == CommandResult {
    exit_code: 1,
    stdout: lines([
      "day 1 00:00:00  valve 1 loads schedule 1 (1 piece, no waterings)",
      "day 1 00:00:03  not settled after 3s: 6 announcements, 0 requests, 0 pieces",
    ]),
    stderr: "spreader: 2 valves are still behind\n",
  }
}

test "a `settle` can run out of time in less than a second" with scenarios {
  input = """
    farm 3 1
    water 1-3 06:00 30m
    load 1 at 1
    settle 400ms
    show
    """

  expect run_tool("", input) == CommandResult {
    exit_code: 1,
    stdout: lines([
      "day 1 00:00:00  valve 1 loads schedule 1 (1 piece)",
      "day 1 00:00:00  not settled after 400ms: 0 announcements, 0 requests, 0 pieces",
    ]),
    stderr: "spreader: 2 valves are still behind\n",
  }
}

test "a bad script exits with 2 before anything runs" with scenarios {
  input = """
    farm 2 1
    show
    off 3
    """

  expect_bad_script(input, line: 3, "expected the number of a valve on this farm")
}

test "a `water` line that no load takes is a bad script" with scenarios {
  input = """
    farm 2 1
    load 1 at 1
    water 1-2 06:00 30m
    show
    """

  expect_bad_script(input, line: 3, "no `load` comes after this `water`")
}

test "a broken rule is named, and exits with 3" with scenarios {
  (breach, message) = each(
    (Breach.went_back(4, 2, 1), "valve 4 went back from schedule 2 to 1"),
    (Breach.never_loaded(4, 2), "valve 4 runs a schedule 2 that nobody loaded"),
    (Breach.early(4, 2), "valve 4 runs schedule 2 before its start"),
  )

  scenarios.run(() => report_breach(breach), autostart: false, () => {
    expect run_command("")
      == CommandResult { exit_code: 3, stderr: "spreader: a rule was broken: {message}\n" }
  })
}
