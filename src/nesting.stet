// An inlined call still counts toward the limit on nested calls. Only a real call can reach that
// limit, so the new program calls a function that does nothing but nest as deep as the original
// did.
import ./locals { Locals }
import ./syntax { Expr, Function, Program, Statement, local }

// Returns a name for that function.
pub fn free_name(program: Program) -> Text {
  // It never takes the place of one of the program's own.
  claim not program.functions.has(result)

  var name: Text = "nest", suffix = 1
  while program.functions.has(name) {
    suffix += 1
    name = "nest{suffix}"
  }

  name
}

// Returns `fn nest(depth: int) { if depth > 1 { nest(depth - 1) } }`.
pub fn function(program: Program, name: Str) -> Function {
  var locals = Locals(program, Map())
  depth = locals.add("depth", :int)
  with_one = [local(depth), Expr(:number(1))]
  deeper = call(name, Expr(:binary(:minus), with_one))
  body: List<Statement> = [:branch(Expr(:binary(:greater), with_one), [deeper], [])]
  Function { parameters: [depth], result: none, locals: locals.slots, body, at: 0 }
}

// Returns a statement that nests `depth` calls.
pub fn call(name: Str, take depth: Expr) -> Statement { :call(Expr(:call(name), [depth])) }
