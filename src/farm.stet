// Where the valves stand, and which of them can hear each other. Every link works both ways.
import graph { Graph }
import ./schedule { ValveId }

// The valves stand in a grid, and are numbered from 1, row by row.
pub type Farm { pub readonly columns: ValveId, neighbors: List<List<ValveId>> }

// Links every two valves that are at most `reach` grid steps apart, in a straight line.
pub fn Farm.new(columns: ValveId, rows: ValveId, reach: u32 = 1) -> Farm {
  var neighbors = List.filled(columns * rows, List<ValveId>())
  for at, edit near in neighbors {
    (row, column) = (at / columns, at % columns)
    for y in max(row - reach, 0)..min(row + reach + 1, rows) {
      for x in max(column - reach, 0)..min(column + reach + 1, columns) {
        if is_within_reach(x - column, y - row, reach) { near.push(y * columns + x + 1) }
      }
    }
  }

  Farm { columns, neighbors }
}

fn is_within_reach(across: Int, down: Int, reach: u32) -> Bool {
  0 < i128(across) * across + i128(down) * down <= i128(reach) * reach
}

// Counts the links that `Farm.new` would make, in no memory and at most a step for each valve.
pub fn pairs_within_reach(columns: ValveId, rows: ValveId, reach: u32) -> Int {
  var pairs = 0
  for down in 0..min(Int(reach) + 1, rows) {
    for across in 0..min(Int(reach) + 1, columns) {
      if not is_within_reach(across, down, reach) { continue }

      // A slanting step can go down to the left or to the right.
      directions = if across > 0 and down > 0 { 2 } else { 1 }
      pairs += directions * (columns - across) * (rows - down)
    }
  }

  pairs
}

pub fn Farm.size(self) -> Size { @neighbors.size }

pub fn Farm.neighbors_of(self, valve: ValveId) -> [ValveId] { @neighbors[valve - 1] }

pub fn Farm.link(edit self, a: ValveId, b: ValveId) {
  require a != b

  @neighbors[a - 1].push_unique(b)
  @neighbors[b - 1].push_unique(a)
}

pub fn Farm.cut(edit self, a: ValveId, b: ValveId) {
  @neighbors[a - 1].retain(other => other != b)
  @neighbors[b - 1].retain(other => other != a)
}

// Returns the groups of valves that have radio paths to each other. One that's off is alone.
pub fn Farm.islands(self, is_on: fn(ValveId) -> Bool) -> List<List<ValveId>> {
  links = Graph.filled_by(@size(), (edit edges, at) => {
    for other in @neighbors[at] {
      if is_on(at + 1) and is_on(other) { edges.add(other - 1) }
    }
  })

  links.connected_components().to_lists().map(island => island.map(at => ValveId(at + 1)))
}
