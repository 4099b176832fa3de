// The board is Ulam's spiral: 1 is in the middle, 2 is to its right, and the count winds outward
// against the clock.

// There are this many rings of squares around the middle one.
pub const rings = 4
pub const width = 2 * rings + 1
pub const last_square = width * width

// A square is known by its number.
pub type Square = Int where 1 <= it <= last_square

// A place or a direction. The middle is at (0, 0), and y grows downward, as it does on a screen.
pub data Point { x: Int, y: Int }

const diagonals = [(1, 1), (1, -1), (-1, 1), (-1, -1)]
const sideways = [(1, 0), (0, -1), (-1, 0), (0, 1)]

const points = wind()
const rays_by_square = points.map(trace_rays)

// The spiral's legs are 1, 1, 2, 2, 3, 3 and so on squares long, with a left turn after each.
fn wind() -> List<Point> {
  var here = Point { x: 0, y: 0 }
  var path: List<Point> = [here]
  for leg in 0..2 * width {
    (dx, dy) = sideways[leg % 4]
    for _ in 0..=leg / 2 {
      here = Point { x: here.x + dx, y: here.y + dy }
      path.push(here)
    }
  }

  path.truncate(last_square)
  path
}

pub fn point_of(square: Square) -> Point { points[square - 1] }

// Returns none for a point that's off the board.
pub fn square_at(point: Point) -> Square? { Square.of((try points.find(point)) + 1) }

// The lines along which a piece leaves a square on an empty board, each with its nearest square
// first. A diagonal runs to the edge, and a sideways line is one square long.
pub fn rays(square: Square) -> [List<Square>] { rays_by_square[square - 1] }

fn trace_rays(from: Point) -> List<List<Square>> {
  slides = diagonals.map(((dx, dy)) => trace_ray(from, dx, dy, width))
  steps = sideways.map(((dx, dy)) => trace_ray(from, dx, dy, 1))
  (slides + steps).filter(ray => not ray.is_empty())
}

fn trace_ray(from: Point, dx: Int, dy: Int, length: Int) -> List<Square> {
  var ray = List<Square>()
  for step in 1..=length {
    ray.push(square_at(Point { x: from.x + dx * step, y: from.y + dy * step }) else break)
  }

  ray
}
