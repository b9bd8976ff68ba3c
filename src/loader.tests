import ./farm { Farm }
import ./mesh { Crashes }
import ./samples { sample }

test "a load under a used number restarts a valve that has crashed, as other refusals do" {
  var mesh = Mesh.new(Farm.new(2, 1, reach: 0), 1), loader = Loader.new()
  expect loader.load(edit mesh, 1, 5, sample(5, 1).waterings(), 0s) is :loaded(_)
  mesh.set_crashes(Crashes { uptime: 1ms, downtime: 100h })
  mesh.run(1ms)
  expect mesh.is_open(2) is none

  expect loader.load(edit mesh, 2, 5, [], 0s) == :number_used(1)
  expect mesh.is_open(2) == false and mesh.held_by(2).running.version == 0
}

test "a load that has nothing to copy restarts a valve that has crashed, too" {
  var mesh = Mesh.new(Farm.new(1, 1), 1), loader = Loader.new()
  mesh.set_crashes(Crashes { uptime: 1ms, downtime: 100h })
  mesh.run(1ms)
  expect mesh.is_open(1) is none

  expect loader.load_like(edit mesh, 1, 7, 2, [], 0s) == :no_original(2)
  expect mesh.is_open(1) == false and mesh.held_by(1).running.version == 0
}
