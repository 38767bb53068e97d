import ./cliff { Cliff, Spot }
import ./slope { Cars, Slope }

// All that a player is given. The opening word is laid for them, from the summit to the right.
pub data Puzzle { cars: Cars, summit_column: Int, opening: Text, words: List<Text>, cliff: Cliff }

pub fn Puzzle.opening_slope(self) -> Slope {
  claim result.word == @opening
  claim result.runs_from(Spot { column: @summit_column, depth: 0 }, :right, @cars, @cars)

  Slope(@opening, Spot { column: @summit_column, depth: 0 }, :right, @cars, @cars)
}
