// Draws a closed curve with characters.
import vectors { Vec2, vec2 }
import ./bounds { bounds }

// A grid of characters that spans the box from `low` to `high`.
type Canvas { rows: List<List<u8>>, low: Vec2<F64>, high: Vec2<F64> }

// The plot's bottom left and top right corners.
pub fn extent(points: [Vec2<F64>], mark: Vec2<F64>?) -> (Vec2<F64>, Vec2<F64>) {
  if mark is some(point) { bounds(points + [point]) } else { bounds(points) }
}

// Returns the lines of a plot with both axes in it. The points are stars that dots join, and
// `mark` is an X.
pub fn draw(points: [Vec2<F64>], mark: Vec2<F64>?, width: Size, height: Size) -> List<Text> {
  require width > 0, height > 0

  (low, high) = extent(points, mark)
  var canvas = Canvas { rows: List.filled(height, List.filled(width, u8(' '))), low, high }
  canvas.line(vec2(low.x, 0.0), vec2(high.x, 0.0), '-')
  canvas.line(vec2(0.0, low.y), vec2(0.0, high.y), '|')
  canvas.put(vec2(0.0, 0.0), '+')
  for i, point in points { canvas.line(point, points[(i + 1) % points.size], '.') }
  for point in points { canvas.put(point, '*') }
  if mark is some(point) { canvas.put(point, 'X') }
  canvas.rows.map(row => row.trim_end().utf8_lossy())
}

// The column and the row that a point is nearest to.
fn Canvas.cell(self, point: Vec2<F64>) -> (Int, Int) {
  (last_column, last_row) = (@rows[0].size - 1, @rows.size - 1)
  part = (point - @low).over(@high - @low)
  column = (part.x * F64(last_column)).round().to_int_clamped(0, last_column)
  (column, last_row - (part.y * F64(last_row)).round().to_int_clamped(0, last_row))
}

fn Canvas.put(edit self, point: Vec2<F64>, symbol: u8) {
  (column, row) = @cell(point)
  @rows[row][column] = symbol
}

fn Canvas.line(edit self, from: Vec2<F64>, to: Vec2<F64>, symbol: u8) {
  (start, end) = (@cell(from), @cell(to))
  steps = max(max((end.0 - start.0).abs(), (end.1 - start.1).abs()), 1)
  for step in 0..=steps { @put(from.mix(to, F64(step) / F64(steps)), symbol) }
}

test "a diamond, with a mark outside it" {
  diamond = [vec2(0.0, 2.0), vec2(2.0, 0.0), vec2(0.0, -2.0), vec2(-2.0, 0.0)]
  expect draw(diamond, vec2(4.0, 1.0), 7, 5) == ["  *", " .|.  X", "*-+-*--", " .|.", "  *"]
}

test "a curve with no extent is one star" { expect draw([vec2(0.0, 0.0)], none, 3, 2) == ["", "*"] }
