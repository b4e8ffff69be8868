// Walks around an island's shore, and measures it. Nearly every record is thrown away at once.
record Point { x: int, y: int }
record Stretch { from: Point, to: Point }
record Marker { at: Point, next: Marker }

global markers: Marker

// Returns the square root, rounded down.
fn root(n: int): int {
  var guess = n
  while guess * guess > n {
    guess = (guess + n / guess) / 2
  }
  return guess
}

// Returns how far the shore is from its average line, in meters.
fn wobble(step: int): int {
  return step * step % 1009 % 41 - 20
}

fn plant_marker(at: Point) {
  markers = new Marker { at: at, next: markers }
}

fn main(steps: int) {
  var start = new Point { x: 0, y: 0 }
  var last = start
  var longest: Stretch = nil
  var longest_length = 0
  var total = 0
  var step = 1
  while step <= steps {
    var east = step <= steps / 2 ? step : steps - step
    var north = step <= steps / 2 ? 100 : -100
    var here = step == steps ? start : new Point { x: 10 * east, y: north + wobble(step) }
    var stretch = new Stretch { from: last, to: here }
    var gap = new Point { x: stretch.to.x - stretch.from.x, y: stretch.to.y - stretch.from.y }
    var length = root(gap.x * gap.x + gap.y * gap.y)
    total = total + length
    if length > longest_length {
      longest = stretch
      longest_length = length
    }
    if step % 100000 == 0 {
      plant_marker(here)
    }
    last = here
    step = step + 1
  }

  print("the shore is", total, "meters long")
  print("it closes:", last == start)
  if longest != nil {
    print("its longest stretch begins at", longest.from.x, longest.from.y)
  }
  if markers != nil {
    print("the last marker is at the start:", markers.at == start)
  }
}
