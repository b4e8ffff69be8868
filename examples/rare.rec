record Point { x: int, y: int }

global kept: Point

fn main(n: int) {
  var p = new Point { x: n, y: 2 }
  if n > 100 {
    kept = p
    kept.x = 100
  }
  print(p.x, p == kept)
}
