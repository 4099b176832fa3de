// Where the equations go as a move's captures are played out.
import ./spiral { Square, point_of, rings, width }

const board_rows = List.filled_by(width, i => i - rings)

// The row of the board on which to write each target's equation. An equation is several squares
// wide and less than one high, so each gets the free row that's nearest to its target.
pub fn equation_rows(targets: [Square]) -> List<Int> {
  claim result.size == targets.size and result.all_distinct(row => row)
  claim every row in result { -4 <= row <= 4 }

  var rows = List<Int>()
  for target in targets {
    free = board_rows.filter(row => not rows.has(row))
    nearest = free.min_by(row => (row - point_of(target).y).abs())
    rows.push(nearest else panic("there are more rows than a side has pieces"))
  }

  rows
}

expect equation_rows([42, 21, 60]) == [2, 1, -4]
expect equation_rows([64, 62, 60]) == [-4, -3, -2]
