// Schedules for the other tests to use.
import ./schedule { Schedule, Start, Version, Watering, waterings_per_piece }

// Returns a schedule with that many pieces. Every piece differs from one `flavor` to another.
pub fn sample(version: Version, pieces: Int, flavor: Int = 0, start: Start = 0s) -> Schedule {
  waterings = List.filled_by(pieces * waterings_per_piece, at => Watering {
    valve: at + 1,
    start: version % 1000,
    minutes: 10 + flavor,
  })

  Schedule.new(version, waterings, start)
}
