// Writes a function's inlined calls in the language's own statements, which have no way to jump to
// the end of one. The flag that it adds hides which paths can run, so the passes that follow paths
// all take a function as it was before this.
import ./checker
import ./locals { Locals }
import ./syntax { Expr, Function, Program, Statement, local, set }

pub fn lower(program: Program, function: Function) -> Function {
  var locals = Locals(program, function.locals)

  // It's only true while a call is leaving its loops, so all calls can share it.
  flag = locals.add("returned", :bool)
  body = block(function.body, flag)
  Function { ..function, locals: locals.slots, body }
}

// The innermost calls go first, so each `:leave_inlined` that's left belongs to the call around it.
fn block(statements: [Statement], flag: Str) -> List<Statement> {
  var out = List<Statement>()
  for statement in statements {
    match statement {
      :inlined(body) => out.append(ending(block(body, flag), flag))
      :branch(condition, yes, no) => out.push(:branch(condition, block(yes, flag), block(no, flag)))
      :repeat(condition, body, key) => out.push(:repeat(condition, block(body, flag), key))
      else => out.push(statement)
    }
  }

  out
}

fn leaves(block: [Statement]) -> Bool {
  syntax.has_statement(block, statement => statement is :leave_inlined)
}

// Rewrites statements that end a call, so that to run off their end is to leave it.
fn ending(statements: [Statement], flag: Str) -> List<Statement> {
  first = statements.find_where(statement => leaves([statement])) else return statements
  (before, rest) = (statements[..first], statements[first + 1..])
  if statements[first] is :leave_inlined { return before }

  // If just one arm goes on to the rest, the rest can move into it.
  if statements[first] is :branch(condition, yes, no) {
    (yes_goes_on, no_goes_on) = (checker.can_finish(yes), checker.can_finish(no))
    if rest.is_empty() or not (yes_goes_on and no_goes_on) {
      new_yes = ending(if yes_goes_on { yes + rest } else { yes }, flag)
      new_no = ending(if no_goes_on { no + rest } else { no }, flag)
      return before + [syntax.branch(condition, new_yes, new_no)]
    }
  }

  // Otherwise they go in a loop that runs once.
  var body = with_breaks(statements[first..], flag, in_loop: false)
  if checker.can_finish(body) { body.push(:break_loop) }
  is_flagged = syntax.has_expr(body, expr => expr.kind == :local(flag))
  var out = before + [:repeat(Expr(:truth(true)), body, syntax.no_key)]
  if is_flagged { out.push(set(flag, Expr(:truth(false)))) }
  out
}

// Leaves by `break`. From the call's own loops, the flag says to break out of the next loop too.
fn with_breaks(statements: [Statement], flag: Str, in_loop: Bool) -> List<Statement> {
  var out = List<Statement>()
  for statement in statements {
    match statement {
      :leave_inlined => {
        if in_loop { out.push(set(flag, Expr(:truth(true)))) }
        out.push(:break_loop)
      }
      :branch(condition, yes, no) => out.push(
        :branch(condition, with_breaks(yes, flag, in_loop), with_breaks(no, flag, in_loop))
      )
      :repeat(condition, body, key) if leaves(body) => {
        out.push(:repeat(condition, with_breaks(body, flag, in_loop: true), key))
        out.push(:branch(local(flag), [:break_loop], []))
      }
      else => out.push(statement)
    }
  }

  out
}
