// The wild mountains, which are read from wild.txt as the program is built. tools/find_wild wrote
// that file. Don't write it again, since players share their wins by number.
import ./board { Board }
import ./condition { Zone }
import ./mountain { Corner, Mountain }
import ./puzzles { Puzzle }

const listing: Str = embed "wild.txt"

pub const wild_puzzles: List<Puzzle> = listing.lines().map(line => parse_puzzle(line))

// A line has the number, the ground, the child's column and the hinted boards:
//   1 | snow 0 18, 4 18, 4 14; forest 12 12, 19 9; desert 38 5, 57 2, 72 2 | 61 | 8 14 -30
fn parse_puzzle(line: Str) -> Puzzle {
  [number, ground, child_column, boards] =
    line.split_text(" | ").list() else panic("a line has four parts")

  mountain = Mountain {
    name: "wild {number}",
    ground: ground.split_text("; ").list().flat_map(zone => parse_zone(zone)),
    child_column: parse_number(child_column),
    max_boards: parse_number(number).ceil_div(100),
    needs_several_boards: parse_number(number) > 100,
  }

  Puzzle { mountain, solution: boards.split(',').map(place => parse_board(place)) }
}

fn parse_zone(text: Str) -> List<Corner> {
  (name, some(corners)) = text.cut(' ') else panic("a zone has corners")
  zone = Zone.from_name(name) else panic("a zone starts with its name")
  corners.split(',').map(place => {
    [column, row] = parse_numbers(place) else panic("a corner is a column and a row")
    Corner { column, row, zone }
  })
}

fn parse_board(place: Str) -> Board {
  [column, row, angle] = parse_numbers(place) else panic("a board is a column, a row and an angle")
  Board { column, row, angle }
}

fn parse_numbers(text: Str) -> List<Int> { text.words().map(word => parse_number(word)) }

fn parse_number(word: Str) -> Int { word.to_int() else panic("expected a number") }
