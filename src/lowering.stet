// Writes a function's inlined calls in the language's own statements, which have no way to jump to
// the end of one. This comes last, since the flags that it adds would hide which paths can run.
import ./checker
import ./locals { Locals }
import ./syntax { Expr, Function, Program, Statement, local, set }

pub fn lower(program: Program, function: Function) -> Function {
  var locals = Locals(program, function.locals)
  body = block(edit locals, function.body)
  Function { ..function, locals: locals.slots, body }
}

// The innermost calls go first, so each `:leave_inlined` that's left belongs to the call around it.
fn block(edit locals: Locals, statements: [Statement]) -> List<Statement> {
  var out = List<Statement>()
  for statement in statements {
    match statement {
      :inlined(body) => out.append(ending(edit locals, block(edit locals, body)))
      :branch(condition, yes, no) =>
        out.push(:branch(condition, block(edit locals, yes), block(edit locals, no)))
      :repeat(condition, body, key) => out.push(:repeat(condition, block(edit locals, body), key))
      else => out.push(statement)
    }
  }

  out
}

fn leaves(block: [Statement]) -> Bool {
  var is_found = false
  syntax.for_each_statement(block, statement => if statement is :leave_inlined { is_found = true })
  is_found
}

// Rewrites statements that end a call, so that to run off their end is to leave it.
fn ending(edit locals: Locals, statements: [Statement]) -> List<Statement> {
  first = statements.find_where(statement => leaves([statement])) else return statements
  (before, rest) = (statements[..first], statements[first + 1..])
  if statements[first] is :leave_inlined { return before }

  // If just one arm goes on to the rest, the rest can move into it.
  if statements[first] is :branch(condition, yes, no) {
    (yes_goes_on, no_goes_on) = (checker.can_finish(yes), checker.can_finish(no))
    if rest.is_empty() or not (yes_goes_on and no_goes_on) {
      new_yes = ending(edit locals, if yes_goes_on { yes + rest } else { yes })
      new_no = ending(edit locals, if no_goes_on { no + rest } else { no })
      return before + [syntax.branch(condition, new_yes, new_no)]
    }
  }

  // Otherwise they go in a loop that runs once.
  var flag: Text? = none
  var body = with_breaks(edit locals, statements[first..], edit flag, in_loop: false)
  if checker.can_finish(body) { body.push(:break_loop) }
  if flag is some(name) { body.insert(0, set(name, Expr(:truth(false)))) }
  before + [:repeat(Expr(:truth(true)), body, 0)]
}

// Leaves by `break`. From the call's own loops, a flag says to break out of the next loop too.
fn with_breaks(
  edit locals: Locals,
  statements: [Statement],
  edit flag: Text?,
  in_loop: Bool,
) -> List<Statement> {
  var out = List<Statement>()
  for statement in statements {
    match statement {
      :leave_inlined => {
        if in_loop and flag is some(name) { out.push(set(name, Expr(:truth(true)))) }
        out.push(:break_loop)
      }
      :branch(condition, yes, no) => {
        new_yes = with_breaks(edit locals, yes, edit flag, in_loop)
        out.push(:branch(condition, new_yes, with_breaks(edit locals, no, edit flag, in_loop)))
      }
      :repeat(condition, body, key) if leaves(body) => {
        name: Text = flag else locals.add("returned", :bool)
        flag = name
        out.push(:repeat(condition, with_breaks(edit locals, body, edit flag, in_loop: true), key))
        out.push(:branch(local(name), [:break_loop], []))
      }
      else => out.push(statement)
    }
  }

  out
}
