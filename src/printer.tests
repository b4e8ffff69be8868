import ./parser

fn reprinted(source: Str) -> Text { print(parser.parse(source)) }

test "a program in the printer's layout comes back as it was" {
  source = """
    record Empty \{}
    record Point \{ x: int, next: Point }

    global kept: Point

    fn f(n: int, ok: bool): Point \{
      var p: Point = nil
      while not (n < 0) and ok \{
        var step = -(n - 1) * (2 + 3) - (4 - 5)
        if step == 1 \{
          break
        } else if (n < 1) == ok \{
          continue
        } else \{
          print("step", step, (ok ? p : kept).x)
        }
        p.next.x = ok ? (ok ? 1 : 2) : ok ? 3 : 4
      }
      g()
      return new Point \{ x: 1, next: f(n, false) }
    }

    fn g() \{
      return
    }

    """
  expect reprinted(source) == source
}

test "brackets and comments that change nothing are dropped" {
  expect reprinted("fn f() \{ a = (1 * 2) + (3) // why\n}") == "fn f() \{\n  a = 1 * 2 + 3\n}\n"
}

test "a variable that's read outside the block that sets it is declared at the top" {
  var program = parser.parse(`fn f() { if c { var a: int = 1 } }`)
  program.functions["f"].body.push(:print([Expr(:local("a"))]))
  expect print(program) == "fn f() \{\n  var a = 0\n  if c \{\n    a = 1\n  }\n  print(a)\n}\n"
}

// Each of these goes round an expression, which takes the place of the #.
const wrappers: List<Text> = [
  "not #",
  "- #",
  "c ? # : 0",
  "c ? 0 : #",
  "(#) ? 0 : 1",
  "# == 0",
  "# + 1",
  "0 - (#)",
  "(#).x",
  "f(#)",
  "new P \{ x: # }",
]

fn nested(wrapper: Str, depth: Size) -> Text {
  (before, some(after)) = wrapper.cut('#') else panic("each wrapper has a #")
  "fn f() \{ a = {before.repeat(depth)}a{after.repeat(depth)} }"
}

fn is_accepted(source: Str) -> Bool {
  _ = parser.parse(source) catch _ { return false }
  true
}

test "the deepest expression that's accepted, of any shape, can be printed and read back" {
  set_time_limit(120s)
  wrapper = wrappers[each(0..wrappers.size)].replace("#", wrappers[each(0..wrappers.size)])
  depths = List.filled_by(1000, depth => depth)
  deepest = depths.partition_point(depth => is_accepted(nested(wrapper, depth))) - 1
  printed = reprinted(nested(wrapper, deepest))
  expect reprinted(printed) == printed
}
