import ./samples { sample }

test "the referee objects to a step back, a part of a schedule and a mix of two" {
  older = sample(1, 2)
  newer = sample(2, 2)
  var referee = Referee.new()
  for loaded in [older, newer] {
    referee.see_load(loaded.label.version, loaded.waterings(), 0s)
  }

  referee.see_running(1, Schedule.blank(), 0s)
  referee.see_running(1, newer, 0s)
  referee.see_running(2, older, 0s)
  expect referee.see_running(1, older, 0s) fails :went_back(1, 2, 1)

  part = newer.pieces[0].waterings
  mix = part + older.pieces[1].waterings
  expect referee.see_running(2, Schedule.new(2, part), 0s) fails :never_loaded(2, 2)
  expect referee.see_running(2, Schedule.new(2, mix), 0s) fails :never_loaded(2, 2)
}

test "the referee objects to a schedule that runs early, or under a start that it wasn't given" {
  next = sample(2, 1, start: 24h)
  var referee = Referee.new()
  referee.see_load(2, next.waterings(), 24h)
  expect referee.see_running(1, next, 24h - 1ms) fails :early(1, 2)
  expect referee.see_running(1, sample(2, 1), 24h - 1ms) fails :never_loaded(1, 2)
  referee.see_running(1, next, 24h)
}
