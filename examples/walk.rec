// A walk that's measured by small helpers. Try it with and without --through-calls.
record Point { x: int, y: int }
global far: Point
fn sub(a: Point, b: Point): Point { return new Point { x: a.x - b.x, y: a.y - b.y } }
fn norm2(a: Point): int { return a.x * a.x + a.y * a.y }
fn at(i: int): Point { return new Point { x: i, y: i * i % 17 } }
fn main(n: int) {
  var last = at(0)
  var total = 0
  var i = 1
  while i <= n {
    var here = at(i)
    total = total + norm2(sub(here, last))
    if i % 100000 == 0 { far = here }
    last = here
    i = i + 1
  }
  print(total)
}
