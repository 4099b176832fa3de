// The board is Ulam's spiral: 1 is in the middle, 2 is to its right, and the count winds outward
// against the clock.

// There are this many rings of squares around the middle one.
pub const rings = 4
pub const width = 2 * rings + 1
pub const last_square = width * width

// A square is known by its number.
pub type Square = Int where 1 <= it <= last_square

// A place or a direction. The middle is at (0, 0), and y grows downward, as it does on a screen.
pub data Point { x: Int, y: Int }

const diagonals = [(1, 1), (1, -1), (-1, 1), (-1, -1)]
const sideways = [(1, 0), (0, -1), (-1, 0), (0, 1)]

const points = wind()
const rays_by_square = points.map(trace_rays)

// The spiral's legs are 1, 1, 2, 2, 3, 3 and so on squares long, with a left turn after each.
fn wind() -> List<Point> {
  var here = Point { x: 0, y: 0 }
  var path: List<Point> = [here]
  for leg in 0..2 * width {
    (dx, dy) = sideways[leg % 4]
    for _ in 0..=leg / 2 {
      here = Point { x: here.x + dx, y: here.y + dy }
      path.push(here)
    }
  }

  path.truncate(last_square)
  path
}

// The number at a point, by formula. Each ring ends on an odd square number at its bottom right,
// and this counts back from there, along the bottom, the left, the top and the right.
spec fn number_at(point: Point) -> Int {
  ring = max(point.x.abs(), point.y.abs())
  corner = (2 * ring + 1) * (2 * ring + 1)
  if point.y == ring { return corner - ring + point.x }
  if point.x == -ring { return corner - 3 * ring + point.y }
  if point.y == -ring { return corner - 5 * ring - point.x }
  corner - 7 * ring - point.y
}

// The numbers 1 to 81 fill a 9 × 9 board, in the order of Ulam's spiral.
claim every square in 1..=81 {
  point_of(square).x.abs() <= 4
    and point_of(square).y.abs() <= 4
    and number_at(point_of(square)) == square
}

pub fn point_of(square: Square) -> Point { points[square - 1] }

// Returns none for a point that's off the board.
pub fn square_at(point: Point) -> Square? {
  claim every square in 1..=last_square { (result == square) == (point_of(square) == point) }

  Square.of((try points.find(point)) + 1)
}

pub spec fn is_diagonal(from: Square, to: Square) -> Bool {
  (a, b) = (point_of(from), point_of(to))
  from != to and (a.x - b.x).abs() == (a.y - b.y).abs()
}

pub spec fn is_beside(from: Square, to: Square) -> Bool {
  (a, b) = (point_of(from), point_of(to))
  (a.x - b.x).abs() + (a.y - b.y).abs() == 1
}

// Whether a slide from one square to another passes over a third.
pub spec fn crosses(from: Square, to: Square, square: Square) -> Bool {
  (start, middle, end) = (point_of(from).x, point_of(square).x, point_of(to).x)
  is_diagonal(from, to)
    and is_diagonal(from, square)
    and is_diagonal(square, to)
    and (start < middle < end or end < middle < start)
}

// The lines along which a piece leaves a square on an empty board, each with its nearest square
// first. A diagonal runs to the edge, and a sideways line is one square long.
pub fn rays(square: Square) -> [List<Square>] {
  claim every to in 1..=last_square {
    result.any(ray => ray.has(to)) == (is_diagonal(square, to) or is_beside(square, to))
  }

  claim every ray in result {
    every end, to in ray {
      every other in 1..=last_square { ray[..end].has(other) == crosses(square, to, other) }
    }
  }

  rays_by_square[square - 1]
}

fn trace_rays(from: Point) -> List<List<Square>> {
  slides = diagonals.map(((dx, dy)) => trace_ray(from, dx, dy, width))
  steps = sideways.map(((dx, dy)) => trace_ray(from, dx, dy, 1))
  (slides + steps).filter(ray => not ray.is_empty())
}

fn trace_ray(from: Point, dx: Int, dy: Int, length: Int) -> List<Square> {
  var ray = List<Square>()
  for step in 1..=length {
    ray.push(square_at(Point { x: from.x + dx * step, y: from.y + dy * step }) else break)
  }

  ray
}
