fn row(y: Int) -> List<Int> {
  List.filled_by(width, column => square_at(Point { x: column - rings, y }) else 0)
}

test "the numbers wind outward from the middle" {
  expect row(-4) == [65, 64, 63, 62, 61, 60, 59, 58, 57]
  expect row(-1) == [68, 39, 18, 5, 4, 3, 12, 29, 54]
  expect row(0) == [69, 40, 19, 6, 1, 2, 11, 28, 53]
  expect row(1) == [70, 41, 20, 7, 8, 9, 10, 27, 52]
  expect row(4) == [73, 74, 75, 76, 77, 78, 79, 80, 81]
  expect square_at(Point { x: 5, y: 4 }) is none
}

test "each number is beside the one before it" {
  for square in 2..=last_square {
    (here, before) = (point_of(square), point_of(square - 1))
    expect (here.x - before.x).abs() + (here.y - before.y).abs() == 1
    expect square_at(here) == square
  }
}

test "diagonals run to the edge, and sideways lines are one square long" {
  expect rays(81) == [[49, 25, 9, 1, 5, 17, 37, 65], [50], [80]]
  expect rays(2).map(ray => ray.size) == [3, 3, 4, 4, 1, 1, 1, 1]
}
