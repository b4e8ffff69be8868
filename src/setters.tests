import ./checker

test "a call may set the globals that any function it can reach assigns to, and no others" {
  program = checker.read_program(`
    record P { x: int }
    global a: int
    global b: int
    global p: P
    fn main() { above() reads() }
    fn above() { print(ping(1)) }
    fn ping(n: int): int { return pong(n) }
    fn pong(n: int): int { while n > 0 { if n == 1 { a = ping(0) } } return below() }
    fn below(): int { b = 1 return 0 }
    fn reads() { var c = a + b p.x = c }
    `)
  setters = find(program, Set.of(["a", "b", "p"]))
  found = program.globals.keys().map(global => {
    program.functions.keys().filter(name => setters.may_set(name, global)).sorted().join(" ")
  })

  expect found == ["above main ping pong", "above below main ping pong", ""]
}
