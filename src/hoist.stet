// Moves parts of a function's expressions into statements, keeping the order in which they run.
// Afterwards:
// - a `new` is never compared, and its fields are never used, before a variable holds it
// - `?:` never chooses between records
// - no record is passed to a call that `and`, `or` or `?:` might skip
// - a call that's to be inlined is a whole statement, or all that's assigned to a variable
//
// So whatever a statement hands over, it hands over every time that it completes.
import ./locals { Locals }
import ./syntax { Expr, Function, Program, Statement, Type, local, set }

type Hoister {
  locals: Locals,
  inlined: read Set<Text>,
  reuses: Bool,
  variables: Map<(Text, Type, Int), Text> = Map(),  // the first, second and so on of each kind
  in_use: Map<(Text, Type), Int> = Map(),  // how many of each kind the current statement has taken
}

// `inlined` has the functions whose calls are to be inlined. With `reuses`, each statement uses
// again the variables that were added for earlier ones.
pub fn hoist(
  program: Program,
  function: Function,
  inlined: Set<Text> = Set(),
  reuses: Bool = false,
) -> Function {
  var hoister = Hoister { locals: Locals(program, function.locals), inlined, reuses }
  body = hoister.block(function.body)
  Function { ..function, locals: hoister.locals.slots, body }
}

fn Hoister.block(edit self, statements: [Statement]) -> List<Statement> {
  var out = List<Statement>()
  for each in statements {
    if @reuses { @in_use.clear() }
    last = @statement(each, edit out)
    out.push(last)
  }

  out
}

// This and the functions below add to `out` whatever has to run before the thing that they return.
fn Hoister.statement(edit self, original: Statement, edit out: List<Statement>) -> Statement {
  match original {
    :assign(target, expr) if target.kind is :local(name) and chooses_record(@locals, expr) => {
      [condition, yes, no] = expr.operands else panic("a choice has three operands")
      @statement(:branch(condition, [set(name, yes)], [set(name, no)]), edit out)
    }
    :assign(target, expr) if target.kind is :local(_) and expr.kind is :call(_) =>
      :assign(target, @call(expr, edit out))
    :assign(target, expr) => {
      owner_count = target.operands.size
      parts = @operands(target.operands + [expr], edit out, named: owner_count)
      :assign(Expr(target.kind, parts[..owner_count], target.at), parts[owner_count])
    }
    :call(call) => :call(@call(call, edit out))
    :print(items) => :print(@operands(items, edit out))
    :branch(condition, yes, no) => {
      test = @value(condition, edit out)
      :branch(test, @block(yes), @block(no))
    }
    :repeat(condition, body, key) => {
      part = @apart(condition)
      syntax.loop_after(part.prelude, part.value, @block(body), key)
    }
    :leave(some(expr), at) => :leave(@value(expr, edit out), at)
    :leave(none, _) | :break_loop | :continue_loop => original
    :inlined(_) | :leave_inlined | :forget(_) => panic(syntax.out_of_turn)
  }
}

// Returns a variable that's only needed until the current statement's own operands have been used.
fn Hoister.variable(edit self, wanted: Str, type: Type, is_for_call: Bool = false) -> Text {
  kind: (Text, Type) = (wanted, type)
  @in_use.increment(kind)
  @variables.get_or_insert_by(
    (kind.0, kind.1, @in_use[kind]),
    () => @locals.add(wanted, type, is_for_call),
  )
}

fn chooses_record(locals: Locals, expr: Expr) -> Bool {
  expr.kind is :choice and locals.is_record(expr)
}

// An expression, and what has to run before it.
data Part { prelude: List<Statement>, value: Expr }

fn Hoister.apart(edit self, expr: Expr) -> Part {
  var prelude = List<Statement>()
  last = @value(expr, edit prelude)
  Part { prelude, value: last }
}

fn Part.needs_branch(self, locals: Locals) -> Bool {
  not @prelude.is_empty()
    or @value.contains(
      expr => expr.kind is :call(_) and expr.operands.any(it => locals.is_record(it))
    )
}

fn Part.into(take self, name: Str) -> List<Statement> { @prelude + [set(name, @value)] }

fn Hoister.value(edit self, expr: Expr, edit out: List<Statement>) -> Expr {
  match expr.kind {
    :binary(:both | :either) => {
      left = @value(expr.operands[0], edit out)
      right = @apart(expr.operands[1])
      if not right.needs_branch(@locals) { return Expr(expr.kind, [left, right.value], expr.at) }
      name = @variable("test", :bool)
      goes_on = if expr.kind is :binary(:both) { local(name) } else { syntax.negation(local(name)) }
      out.push(set(name, left))
      out.push(:branch(goes_on, right.into(name), []))
      local(name)
    }
    :choice => {
      condition = @value(expr.operands[0], edit out)
      yes = @apart(expr.operands[1])
      no = @apart(expr.operands[2])
      if not (chooses_record(@locals, expr)
          or yes.needs_branch(@locals)
          or no.needs_branch(@locals)) {
        return Expr(:choice, [condition, yes.value, no.value], expr.at)
      }

      type = @locals.type_of(expr)
      name = @variable("chosen", type)
      out.push(:branch(condition, yes.into(name), no.into(name)))
      local(name)
    }
    :call(function) if @inlined.has(function) => {
      call = @call(expr, edit out)
      name = @variable("{function}_result", @locals.type_of(expr), is_for_call: true)
      out.push(set(name, call))
      local(name)
    }
    else => {
      named = if expr.kind is :field(_) | :binary(_) { expr.operands.size } else { 0 }
      Expr(expr.kind, @operands(expr.operands, edit out, named), expr.at)
    }
  }
}

fn Hoister.call(edit self, call: Expr, edit out: List<Statement>) -> Expr {
  Expr(call.kind, @operands(call.operands, edit out), call.at)
}

// The first `named` operands are put in variables if they're a `new`.
fn Hoister.operands(
  edit self,
  exprs: [Expr],
  edit out: List<Statement>,
  named: Int = 0,
) -> List<Expr> {
  var done = List<Expr>(), held = 0
  for i, expr in exprs {
    var part = @apart(expr)
    if i < named and part.value.kind is :new(_, _) {
      part.value = @hold(copy part.value, edit part.prelude)
    }

    // The earlier operands have to be evaluated before this one's statements run.
    if not part.prelude.is_empty() {
      for earlier in held..i { done[earlier] = @hold(done[earlier], edit out) }
      held = i
      out.append(take part.prelude)
    }

    done.push(take part.value)
  }

  done
}

// Evaluates an expression now. Only a statement can change a local, so one needs no copy.
fn Hoister.hold(edit self, expr: Expr, edit out: List<Statement>) -> Expr {
  if expr.kind is :number(_) | :truth(_) | :nil | :text(_) | :local(_) { return expr }
  type = @locals.type_of(expr)
  name = @variable("held", type)
  out.push(set(name, expr))
  local(name)
}
