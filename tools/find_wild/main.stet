// Finds wild mountains, and prints each as a line for src/wild.txt.
import cli
import parallel
import random
import /src/condition { Zone }
import /src/board { Board }
import /src/mountain { Mountain }
import ./search
import ./terrain { Foot }

type Number = Int where 1 <= it <= 300

// Finds the wild mountains from FIRST to LAST.
data Options { first: Number, last: Number } where first <= last, "FIRST is above LAST"

Options is cli.Cli { first as "FIRST", last as "LAST" }

const zone_orders: List<List<Zone>> = [
  [:snow, :forest, :desert],
  [:snow, :desert, :forest, :desert],
  [:snow, :forest, :snow, :desert],
  [:snow, :desert, :forest],
  [:snow, :forest, :desert, :snow],
  [:snow, :desert, :forest, :snow],
  [:snow, :forest, :desert, :forest],
]

// The number settles the kind of mountain, or else the kinds that are easiest to find would crowd
// out the rest.
fn find(number: Number) -> Text {
  zones = zone_orders[(number - 1) % zone_orders.size]
  foot = if number % 4 == 0 { Foot.valley } else { Foot.plain }
  var rng = random.new(number)
  loop {
    land = terrain.sketch(edit rng, foot, zones, number.ceil_div(100))
    if search.solve(edit rng, land) is some(solution) { return line(number, land, solution) }
  }
}

fn line(number: Int, land: Mountain, solution: [Board]) -> Text {
  runs = land.ground.chunks_by(at => at.zone).map(run => {
    "{run[0].zone.name} {run.map(at => "{at.column} {at.row}").join(", ")}"
  })

  boards = solution.map(plank => "{plank.column} {plank.row} {plank.angle}")
  "{number} | {runs.join("; ")} | {land.child_column} | {boards.join(", ")}"
}

fn main() -> u8 {
  options = cli.read<Options>("find_wild") catch problem { return cli.report(problem) }
  lines = parallel.filled_by(options.last - options.first + 1, i => find(options.first + i))
  for found in lines { Console.print(found) }

  0
}
