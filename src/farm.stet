// Where the valves stand, and which of them can hear each other. Every link works both ways.
import graph { Graph }
import ./schedule { ValveId }

// The valves stand in a grid, and are numbered from 1, row by row.
pub type Farm { pub readonly columns: ValveId, neighbors: List<List<ValveId>> }

// Links every two valves that are at most `reach` grid steps apart, in a straight line.
pub fn Farm.new(columns: ValveId, rows: ValveId, reach: u32 = 1) -> Farm {
  var neighbors = List.filled(columns * rows, List<ValveId>())
  for at, edit near in neighbors {
    (row, column) = (at / columns, at % columns)
    for y in max(row - reach, 0)..min(row + reach + 1, rows) {
      for x in max(column - reach, 0)..min(column + reach + 1, columns) {
        distance_squared = i128(x - column) * (x - column) + i128(y - row) * (y - row)
        if 0 < distance_squared <= i128(reach) * reach { near.push(y * columns + x + 1) }
      }
    }
  }

  Farm { columns, neighbors }
}

pub fn Farm.size(self) -> Size { @neighbors.size }

pub fn Farm.neighbors_of(self, valve: ValveId) -> [ValveId] { @neighbors[valve - 1] }

pub fn Farm.link(edit self, a: ValveId, b: ValveId) {
  require a != b

  @neighbors[a - 1].push_unique(b)
  @neighbors[b - 1].push_unique(a)
}

pub fn Farm.cut(edit self, a: ValveId, b: ValveId) {
  @neighbors[a - 1].retain(other => other != b)
  @neighbors[b - 1].retain(other => other != a)
}

// Returns the groups of valves that have radio paths to each other. One that's off is alone.
pub fn Farm.islands(self, is_on: fn(ValveId) -> Bool) -> List<List<ValveId>> {
  links = Graph.filled_by(@size(), (edit edges, at) => {
    for other in @neighbors[at] {
      if is_on(at + 1) and is_on(other) { edges.add(other - 1) }
    }
  })

  links.connected_components().to_lists().map(island => island.map(at => ValveId(at + 1)))
}
