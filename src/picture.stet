// Draws the side view of a mountain, with its boards and the trail of a fall.
import ./board { Board, cell_center, column_of, columns, row_of, rows }
import ./condition { Condition, Zone }
import ./fall { Fall }
import ./geometry { Vector }
import ./mountain { Mountain }

pub const legend = "* frozen  ~ wet  o warm  X bruise  @ orange"

table ground_symbol(zone: Zone) -> u8 {
  :snow   => '#'
  :forest => '^'
  :desert => ':'
}

table trail_symbol(state: Condition) -> u8 {
  :frozen => '*'
  :wet    => '~'
  :warm   => 'o'
}

// The cells of the half of a board that rises, as columns and rows from its middle.
table raised_half(steepness: Int) -> List<(Int, Int)> {
  0 or 15 => [(1, 0), (2, 0), (3, 0)]
  30      => [(1, 0), (2, 1)]
  45      => [(1, 1), (2, 1)]
  60      => [(1, 1)]
  else    => [(0, 1)]
}

// The symbols for a board's lower and upper halves.
table board_symbols(angle: Int) -> (u8, u8) {
  0         => ('=', '=')
  15 or -15 => ('_', '"')
  90 or -90 => ('|', '|')
  30..=75   => ('/', '/')
  else      => ('\\', '\\')
}

// Row 0 is first. Anything that's drawn outside the grid is cut off.
type Canvas { cells: List<List<u8>> }

fn Canvas.put(edit self, column: Int, row: Int, symbol: u8) {
  if 0 <= column < columns and 0 <= row < rows { @cells[row][column] = symbol }
}

fn Canvas.write(edit self, column: Int, row: Int, text: Str) {
  for offset, symbol in text.bytes { @put(column + offset, row, symbol) }
}

// The lowest row of a column that's drawn as air.
fn surface_row(mountain: Mountain, column: Int) -> Int {
  var row = 0
  while mountain.is_underground(cell_center(column, row)) { row += 1 }
  row
}

// A point that's just above a slope can be in the top cell that's drawn as ground, so it's moved up
// a row. One that's in a lower cell is on the face of a cliff, and is drawn where it is.
fn Canvas.mark(edit self, mountain: Mountain, point: Vector, symbol: u8) {
  column = Int(board.Column.of(column_of(point)) else return)
  row = row_of(point)
  @put(column, if row + 1 == surface_row(mountain, column) { row + 1 } else { row }, symbol)
}

fn Canvas.draw_scenery(edit self, mountain: Mountain) {
  for column in 0..columns {
    symbol = ground_symbol(mountain.zone_at(cell_center(column, 0).x))
    for row in 0..surface_row(mountain, column) { @put(column, row, symbol) }
  }

  @write(0, surface_row(mountain, 0), "\\_/")  // The picnic basket.
}

fn Canvas.draw_child(edit self, mountain: Mountain) {
  row = surface_row(mountain, mountain.child_column)
  @write(mountain.child_column - 1, row + 1, "\\O/")
  @write(mountain.child_column - 1, row, "/ \\")
}

// A board is drawn at the nearest multiple of 15 degrees.
fn Canvas.draw_board(edit self, plank: Board) {
  angle = 15 * (plank.angle + 7).floor_div(15)
  (lower, upper) = board_symbols(angle)
  uphill = if angle < 0 { -1 } else { 1 }
  for (across, up) in raised_half(angle.abs()) {
    @put(plank.column + uphill * across, plank.row + up, upper)
    @put(plank.column - uphill * across, plank.row - up, lower)
  }
}

pub fn draw(mountain: Mountain, boards: [Board], fall: Fall?) -> List<Text> {
  var canvas = Canvas { cells: List.filled(rows, List.filled(columns, u8(' '))) }
  canvas.draw_scenery(mountain)
  if fall is some(traced) {
    for snapshot in traced.snapshots {
      canvas.mark(mountain, snapshot.position, trail_symbol(snapshot.condition))
    }
  }

  canvas.draw_child(mountain)
  for plank in boards { canvas.draw_board(plank) }
  if fall is some(traced) {
    for hit in traced.hits {
      if hit.bruises > 0 { canvas.mark(mountain, hit.before.position, 'X') }
    }

    for wedge in traced.wedges {
      if wedge.bruises > 0 { canvas.mark(mountain, wedge.before.position, 'X') }
    }
  }

  for index, plank in boards { canvas.write(plank.column, plank.row, "{index + 1}") }
  canvas.mark(mountain, fall?.last.position else mountain.start(), '@')

  var lines = List<Text>()
  for row, cells in reverse canvas.cells {
    lines.push("{"{row}".pad_start(2)} |{cells.utf8_lossy()}".trim_end())
  }

  lines + ruler() + [zone_names(mountain)]
}

const margin = "    "

fn ruler() -> List<Text> {
  var ticks = "", numbers = ""
  for column in 0..columns {
    ticks.push(if column % 5 == 0 { '+' } else { '-' })
    if column % 5 == 0 { numbers.add("{column}".pad_end(5)) }
  }

  ["{margin}{ticks}", "{margin}{numbers.trim_end()}"]
}

// Names each zone below its first column.
fn zone_names(mountain: Mountain) -> Text {
  var line = ""
  for run in mountain.ground.chunks_by(corner => corner.zone) {
    line = line.pad_end(run[0].column) + "[{run[0].zone.name}"
  }

  "{margin}{line}"
}
