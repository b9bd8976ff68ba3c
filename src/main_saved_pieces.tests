// The pieces that a valve keeps through a start or a restart (rule 12).
import server/scenarios
import ./main { run_tool }

// Valve 2 saves 96 of schedule 2's 100 pieces, and then hears of schedule 1.
const newest_then_older = """
  farm 800 1
  off 3-800
  water 1-800 06:00 30m
  load 2 at 1
  run 6s
  off 1
  on 3
  water 1-800 18:00 30m
  load 1 at 3
  """

// The script succeeds. Returns what its last `settle` says.
fn last_settle_of(input: Str) -> Text {
  ran = run_tool("", input)
  expect ran.exit_code == 0
  copy (ran.stdout.lines().last_where(line => line.contains("settled in")) else panic("it settles"))
}

// Valve 2 saves 96 of schedule 5's 100 pieces. It gets all of a short 10, and passes that on too.
test "a schedule for later leaves an urgent one's saved pieces, even after a start" with scenarios {
  start = each("day 1 00:01", "day 9 00:00")
  (like, pieces) = each(("like 5", 4), ("", 4 + 1))
  input = """
    farm 800 1
    off 3-800
    load 2 at 2 from {start}
    water 1-800 06:00 30m
    load 5 at 1
    run 6s
    off 1
    run 2m
    on 3
    load 10 at 3 {like} from day 10 00:00
    run 6s
    off 3
    run 1m
    on 1
    settle 1h
    """

  expect last_settle_of(input).ends_with(", {pieces} pieces")
}

test "an older schedule leaves the newest one's saved pieces, even after a restart" with scenarios {
  power_cut = each("off 2", "")
  input = """
    {newest_then_older}
    {power_cut}
    on 2
    run 3s
    off 3
    on 1
    settle 1h
    """

  expect last_settle_of(input).ends_with(", 4 pieces")
}

test "a valve that keeps crashing takes an older schedule if the newest is gone" with scenarios {
  downtime = each("30s", "1s")
  input = """
    {newest_then_older}
    crashes every 2s
    downtime {downtime}
    settle 1d
    """

  _ = last_settle_of(input)
}
