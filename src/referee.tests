import ./samples { sample }

test "the referee objects to a step back, a part of a schedule and a mix of two" {
  older = sample(1, 2)
  newer = sample(2, 2)
  var referee = Referee.new()
  for loaded in [older, newer] { referee.see_load(loaded.label.version, loaded.waterings()) }

  referee.see_running(1, Schedule.blank())
  referee.see_running(1, newer)
  referee.see_running(2, older)
  expect referee.see_running(1, older) fails :went_back(1, 2, 1)

  part = newer.pieces[0].waterings
  mix = part + older.pieces[1].waterings
  expect referee.see_running(2, Schedule.new(2, part)) fails :never_loaded(2, 2)
  expect referee.see_running(2, Schedule.new(2, mix)) fails :never_loaded(2, 2)
}
