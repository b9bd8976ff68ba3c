// spreader [--seed N] [SCRIPT]
import cli
import io
import system
import ./driver { Unsettled }
import ./farm { Farm }
import ./mesh { Mesh }
import ./referee { Breach, Referee }
import ./script
import ./valve { Valve }

// Nothing is simulated until the whole script is known to be within the limits.
claim before driver.play(played, _) { played.is_within_limits() }
claim never uses Farm.new except [driver.play]

// `play` claims that a number stands for one schedule, and no load can get around that claim.
claim never uses Mesh.load except [driver.play]
claim never uses Valve.load except [Mesh.load]

// Simulates a farm of valve radios that spread watering schedules. Reads the script from standard
// input if none is named.
data Options {
  script: cli.File?,
  seed: Int = 1,  // the same seed gives the same run
}

Options is cli.Cli { script as "SCRIPT", seed as "--seed N" }

fn read_script(file: cli.File?) -> List<u8> {
  reader = io.reader_or_stdin(file?.path())
  reader.read_all()
}

fn stop(exit_code: u8, message: Str) -> u8 {
  io.report(exit_code, "spreader: {system.unquoted_line(message)}")
}

fn report_breach(breach: Breach) -> u8 { stop(3, "a rule was broken: {breach.message()}") }

fn main() -> u8 {
  // No script makes a valve break a rule, so no test of the whole command can reach this case.
  claim if Referee.see_running failed _ { result == 3 }

  options = cli.read<Options>("spreader") catch e { return cli.report(e) }
  input = read_script(options.script) catch e { return stop(2, "{e}") }
  text = input.utf8() else return stop(2, "the script isn't UTF-8")
  parsed = script.parse(text) catch mistake {
    return stop(2, "line {mistake.line_number}: {mistake.problem.message}")
  }

  driver.play(parsed, options.seed) catch e {
    return match e {
      Unsettled(late) => stop(1, "{late.behind.with_noun("valve is", "valves are")} still behind")
      Breach(breach) => report_breach(breach)
    }
  }

  0
}
