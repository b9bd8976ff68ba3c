import ./radio { Radio }

test "each setting changes what it names, and leaves the others alone" {
  settings: List<Command> = [
    :loss(1),
    :repeats(2),
    :delay(3s),
    :crashes(4h),
    :downtime(5m),
    :tears(6),
  ]
  var mesh = Mesh.new(Farm.new(1, 1), 1)
  for command in each(settings, settings.reversed()) { obey(edit mesh, command) }
  expect mesh.radio == Radio { loss: 1, repeats: 2, max_delay: 3s }
  expect mesh.crashes == Crashes { uptime: 4h, downtime: 5m, tears: 6 }
}

test "a cut or a link is between the two valves that it names" {
  var mesh = Mesh.new(Farm.new(5, 1), 1)
  for command in [Command.cut(2, 3), :link(1, 4)] { obey(edit mesh, command) }
  expect [1, 2, 3, 4, 5].map(id => copy mesh.farm.neighbors_of(id))
    == [[2, 4], [1], [4], [3, 5, 1], [4]]
}
