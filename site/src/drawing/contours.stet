// Tracing the edge of the region where a value reaches some level, by marching squares. It draws
// the height contours, the water, the gaps and the bands of photograph counts.
import ../rules/ground { columns, rows, spot_spacing }

// The spots get a border of nodes that never reach the level, so that every outline closes.
const stride = columns + 2

// A square's corners, clockwise from its northwest one, as steps from that node.
const corner_steps = [0, 1, stride + 1, stride]

// The stretch between two nodes that an outline passes through.
data Crossing { inside: Int, outside: Int }

// An SVG path round the spots whose values are at least `level`. There's one value for each spot.
pub fn region(values: [Int], level: Int) -> Text {
  var links = link_crossings(values, level), path = ""
  for start in links.keys() {
    var crossing = start, command = "M"
    while links.swap_remove(crossing) is some(next) {
      (x, y) = place_of(crossing, values, level)
      path.add("{command}{x.to_fixed(1)} {y.to_fixed(1)}")
      (crossing, command) = (next, "L")
    }

    if command == "L" { path.add("Z") }
  }

  path
}

// For each crossing, the one that the outline goes on to.
fn link_crossings(values: [Int], level: Int) -> Map<Crossing, Crossing> {
  var is_inside = List.filled(stride * (rows + 2), false)
  for row in 0..rows {
    for column in 0..columns {
      is_inside[(row + 1) * stride + column + 1] = values[row * columns + column] >= level
    }
  }

  var links = Map<Crossing, Crossing>()
  for square in 0..stride * (rows + 1) - 1 {
    first = is_inside[square]
    is_crossed = is_inside[square + 1] != first
      or is_inside[square + stride] != first
      or is_inside[square + stride + 1] != first
    if is_crossed { link_square(edit links, square, is_inside) }
  }

  links
}

// Going clockwise round a square, each way into the region is joined to the next way out.
fn link_square(edit links: Map<Crossing, Crossing>, square: Int, is_inside: [Bool]) {
  for side in 0..4 {
    entry = Crossing { outside: corner(square, side), inside: corner(square, side + 1) }
    if is_inside[entry.outside] or not is_inside[entry.inside] { continue }
    var last = side + 1
    while is_inside[corner(square, last + 1)] { last += 1 }
    links[entry] = Crossing { inside: corner(square, last), outside: corner(square, last + 1) }
  }
}

fn corner(square: Int, index: Int) -> Int { square + corner_steps[index % 4] }

fn place_of(crossing: Crossing, values: [Int], level: Int) -> (F64, F64) {
  (column, row) = (crossing.inside % stride - 1, crossing.inside / stride - 1)
  (to_column, to_row) = (crossing.outside % stride - 1, crossing.outside / stride - 1)
  var share = 0.5
  if 0 <= to_column < columns and 0 <= to_row < rows {
    (high, low) = (values[row * columns + column], values[to_row * columns + to_column])

    // The values are whole numbers, so the edge belongs half a unit below the level.
    share = (F64(high - level) + 0.5) / F64(high - low)
  }

  (meters_between(column, to_column, share), meters_between(row, to_row, share))
}

fn meters_between(from: Int, to: Int, share: F64) -> F64 {
  (F64(from) + F64(to - from) * share) * F64(spot_spacing)
}

fn peak_at(column: Int, row: Int, value: Int) -> List<Int> {
  List.filled_by(columns * rows, spot => if spot == row * columns + column { value } else { 0 })
}

test "a lone spot gets a diamond that reaches halfway to its neighbors" {
  expect region(peak_at(3, 2, 1), 1) == "M30.0 15.0L25.0 20.0L30.0 25.0L35.0 20.0Z"
}

test "a lower level lies farther down the slope" {
  expect region(peak_at(3, 2, 5), 1) == "M30.0 11.0L21.0 20.0L30.0 29.0L39.0 20.0Z"
}

test "an outline closes just outside the site" {
  expect region(peak_at(0, 0, 1), 1) == "M0.0 -5.0L-5.0 0.0L0.0 5.0L5.0 0.0Z"
}

expect region(peak_at(3, 2, 1), 2) == ""
