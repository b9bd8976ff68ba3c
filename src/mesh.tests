import ./samples { sample }

const stormy = Radio { loss: 40, repeats: 20, max_delay: 3s }

fn Mesh.load_sample(edit self, id: ValveId, version: Version, pieces: Int, flavor: Int = 0) {
  expect @load(id, version, sample(version, pieces, flavor).waterings())
}

fn Mesh.versions(self) -> List<Version> { @nodes.map(node => node.held.version) }

fn Mesh.all_hold(self, schedule: Schedule) -> Bool {
  @nodes.all(node => node.valve.store.running == schedule)
}

// Gives the timers an hour to lengthen, and then counts what's said in ten longest rounds.
fn Mesh.idle_chatter(edit self) -> Int {
  @run(1h)
  before = @counts
  @run(10_240s)
  expect @counts.requests == before.requests and @counts.pieces == before.pieces
  @counts.announcements - before.announcements
}

test "on a clear radio, each piece is sent once for each hop" {
  var mesh = Mesh.new(Farm.new(6, 1), 1)
  mesh.load_sample(1, 1, 20)
  expect mesh.behind() == [2, 3, 4, 5, 6]
  expect not mesh.settle(1s)
  expect mesh.settle(30s) and mesh.all_hold(sample(1, 20))
  expect mesh.counts.pieces == 5 * 20
}

test "a schedule crosses a farm through a storm, and then the chatter dies down" (seed: Int) {
  var mesh = Mesh.new(Farm.new(3, 3), seed)
  mesh.radio = stormy
  mesh.load_sample(1, 1, 3)
  expect mesh.settle(3h) and mesh.all_hold(sample(1, 3))
  expect mesh.idle_chatter() <= 9 * 11
}

test "where all can hear each other, few of them speak, and they share the pieces" {
  var mesh = Mesh.new(Farm.new(6, 6, reach: 10), each(1..4))
  mesh.load_sample(1, 1, 10)
  expect mesh.settle(1m)
  expect mesh.counts.pieces <= 2 * 10

  // Without keeping quiet they'd say 360.
  expect mesh.idle_chatter() <= 90
}

test "a schedule stops at a cut link, and crosses when it's mended a week later" {
  var mesh = Mesh.new(Farm.new(4, 1), each(1..4))
  mesh.farm.cut(2, 3)
  mesh.load_sample(1, 1, 3)
  mesh.run(7 * 24h)
  expect mesh.versions() == [1, 1, 0, 0] and mesh.behind() == []
  mesh.farm.link(2, 3)
  expect mesh.settle(30m) and mesh.all_hold(sample(1, 3))
}

test "schedules that race from several valves end with the newest everywhere" (seed: Int) {
  var mesh = Mesh.new(Farm.new(3, 2), seed)
  mesh.radio = stormy
  mesh.load_sample(1, 1, 2)
  mesh.load_sample(6, 3, 4)
  mesh.load_sample(3, 2, 3)
  expect mesh.settle(3h) and mesh.all_hold(sample(3, 4))
}

test "two schedules with one number end as one of them, never a mix" (seed: Int) {
  var mesh = Mesh.new(Farm.new(5, 1), seed)
  mesh.radio = stormy
  mesh.load_sample(1, 1, 3)
  mesh.load_sample(5, 1, 3, flavor: 1)
  expect mesh.settle(3h)
  expect mesh.all_hold(sample(1, 3)) or mesh.all_hold(sample(1, 3, flavor: 1))
}
