// A wall is anything that the orange can hit: a board, or one slope of the ground.
import ./board { Board }
import ./geometry { Segment, Vector }

pub type Surface = board(Board) | ground

// A slope has the open air to the left of its line.
pub data Wall { line: Segment, surface: Surface }

// The boards come first, since a tie between two walls goes to the earlier one.
pub fn walls_of(boards: [Board], slopes: [Segment]) -> List<Wall> {
  claim every wall in result { wall.is_among(boards, slopes) }

  boards.map(plank => Wall { line: plank.line(), surface: :board(plank) })
    + slopes.map(slope => Wall { line: slope, surface: :ground })
}

pub spec fn Wall.is_among(self, boards: [Board], slopes: [Segment]) -> Bool {
  match @surface {
    :board(plank) => boards.has(plank) and @line == plank.line()
    :ground => slopes.has(@line)
  }
}

pub fn Wall.can_be_hit_from(self, point: Vector) -> Bool {
  match @surface {
    :board(_) => true
    :ground => @line.side(point) > 0
  }
}
