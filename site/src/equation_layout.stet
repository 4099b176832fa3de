// Where the equations go as a move's captures are played out.
import ./spiral { Square, point_of }

// The row of the board on which to write each target's equation. An equation is several squares
// wide and less than one high, so each needs a row to itself.
pub fn equation_rows(targets: [Square]) -> List<Int> {
  claim result.size == targets.size and result.all_distinct(row => row)
  claim every row in result { -4 <= row <= 4 }

  targets.map(target => point_of(target).y)
}
