// The player knows a mountain by its series and its number, as in "mountain 2" or "wild 137". The
// game knows it by its index among the puzzles. This module converts between the two.
import ./puzzles
import ./wild { wild_puzzles }

// `command` goes to a mountain of the series. Its `size` puzzles begin at the index `start`.
pub table Series | command: Str | start: Int            | size: Int {
  handmade       | "mountain"   | 0                     | puzzles.handmade.size
  wild           | "wild"       | puzzles.handmade.size | wild_puzzles.size
}

// The index just past its last puzzle.
pub fn Series.end(self) -> Int { @start + @size }

// Each series is numbered from 1.
pub fn Series.index_of(self, number: Int) -> Size? {
  if 1 <= number <= @size { @start + number - 1 } else { none }
}

pub fn series_and_number(index: Size) -> (Series, Int) {
  // Typing the number that's shown leads to the same mountain.
  claim if index < 306 { result.0.index_of(result.1) == index }

  series: Series = if index < Series.wild.start { :handmade } else { :wild }
  (series, index - series.start + 1)
}
