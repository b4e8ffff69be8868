// Returns where and why a source is refused.
fn refusal(source: Str) -> Text {
  _ = parse(source) catch e { return "{e.at}: {e.message}" }
  "accepted"
}

fn first_value(source: Str) -> Expr {
  :assign(_, value) = parse(source).functions["main"].body[0] else panic("not an assignment")
  value
}

test "operators bind by their levels, and from the left" {
  sum = first_value("fn main() \{ var a = 1 - 2 - 3 * 4 }")
  expect sum.kind == :binary(:minus)
  expect sum.operands.map(operand => operand.kind) == [:binary(:minus), :binary(:times)]
}

test "a name that isn't in scope is taken for a global" {
  expect first_value("fn main(n: int) \{ var a = n }").kind == :local("n")
  expect first_value("fn main() \{ var a = a }").kind == :global("a")
}

test "a bracket on a new line isn't a call" {
  expect parse("fn main(p: P) \{ var a = p\n(p).x = 1 }").functions["main"].body.size == 2
}

test "each mistake is reported where it is" {
  expect refusal("main") == "0: expected `record`, `global` or `fn`"
  expect refusal(`fn f() {`) == "8: expected `}`"
  expect refusal(`fn f() { 1 }`) == "9: expected a statement"
  expect refusal(`fn f() { a = }`) == "13: expected a value"
  expect refusal(`fn f() { break }`) == "9: this isn't inside a loop"
  expect refusal(`fn f() { print("a) }`) == "15: this text has no closing quote"
  expect refusal("fn f() \{ print(\"a\nb\") }") == "15: this text has no closing quote"
  expect refusal(`fn f() { print(1 2) }`) == "17: expected `,` or `)`"
  expect refusal(`fn f(a: int) { var a = 1 }`) == "19: `a` is already declared"
  expect refusal(`record R { a: int, a: int }`) == "19: `a` is already declared"
  expect refusal(`fn while() {}`) == "3: expected a name"
  expect refusal(`fn f() { a = 9223372036854775808 }`)
    == "13: this isn't a number that fits in 64 bits"
  expect refusal(`fn f() { if true { var a: int = 1 } var a: bool = true }`)
    == "40: `a` has another type earlier in this function"
}

test "deep nesting is refused, whatever is nested" {
  for body in [
    "a = " + "(".repeat(5000),
    "a = 1" + " + 1".repeat(5000),
    "a = a" + ".b".repeat(5000),
    `if a { `.repeat(5000),
    `if a {} else `.repeat(5000),
  ] {
    expect refusal(`fn f() { ` + body).ends_with("this is nested more than 1000 deep")
  }
}

test "brackets can be nested 1,000 deep, apart from the operators between them" {
  with_brackets = "(-".repeat(999) + "(1)" + ")".repeat(999)
  expect refusal("fn f() \{ a = {with_brackets} }") == "accepted"
  expect refusal("fn f() \{ a = ({with_brackets}) }").ends_with("nested more than 1000 deep")
  expect refusal("fn f() \{ a = -{with_brackets} }").ends_with("nested more than 1000 deep")
}

// Characters that a text can't hold, and their codes.
const unprintable: List<(Text, Text)> = [
  ("\u{0}", "0000"),
  ("\t", "0009"),
  ("\r", "000D"),
  ("\u{1b}", "001B"),
  ("\u{7f}", "007F"),
  ("\u{85}", "0085"),
  ("\u{200f}", "200F"),
  ("\u{2028}", "2028"),
  ("\u{202e}", "202E"),
]

test "a text is only said to have no closing quote if its line has none" {
  (character, code) = unprintable[each(0..unprintable.size)]
  start = "fn f() \{ print(\"{each("", "a", "é // ")}"
  line = "{start}{character}{each("", "b", "\t", "// ")}"
  expect refusal("{line}\") }") == "{start.size}: a text can't hold U+{code}"
  for rest in ["", ") }", "\n\") }", "\r\n\") }"] {
    expect refusal(line + rest) == "15: this text has no closing quote"
    expect refusal(start + rest) == "15: this text has no closing quote"
  }
}
