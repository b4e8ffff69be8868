// Puts the bodies of small functions in place of their calls, so that the records which pass
// through them never leave the caller.
import ./calls { Survey }
import ./hoist
import ./locals { Locals }
import ./nesting
import ./substitution { substituted }
import ./syntax { Expr, Function, Program, Statement, Type, local, set }

type Inliner {
  locals: Locals,
  survey: read Survey,
  nest: Text?,  // the function that stands in for each inlined call, if those have to be counted
  variables: Map<(Text, Text?), Text> = Map(),  // the latest copy of each function's variables
  loop_count: Size = 0,
}

// The function whose statements are being copied. The outermost one keeps its names.
data Frame {
  depth: Int = 0,                  // how many inlined calls it's inside
  names: Map<Text, Expr> = Map(),  // the variable that stands for each of its own
  result: Text? = none,            // the variable that gets what it returns
}

// Returns a hoisted function with an `:inlined` statement for each call that's seen through. If
// those calls have to be counted, `nest` is the name of the function that nesting.stet adds.
pub fn inline_calls(
  program: Program,
  hoisted: Function,
  survey: Survey,
  take nest: Text?,
) -> Function {
  var inliner = Inliner { locals: Locals(program, hoisted.locals), survey, nest }
  body = inliner.block(hoisted.body, Frame {})
  Function { ..hoisted, locals: inliner.locals.slots, body }
}

// Returns the functions to inline at this depth. A call that stayed inside an inlined one would be
// nested less deeply than it was, so none does where calls are counted.
fn Inliner.inlined_at(self, depth: Int) -> read Set<Text> {
  if depth > 0 and @nest is not none { @survey.small } else { @survey.record_helpers }
}

fn Inliner.is_inlined(self, expr: Expr, frame: Frame) -> Bool {
  expr.kind is :call(name) and @inlined_at(frame.depth).has(name)
}

fn Inliner.block(edit self, block: [Statement], frame: Frame) -> List<Statement> {
  var out = List<Statement>()
  for statement in block { @statement(statement, frame, edit out) }
  out
}

fn Inliner.statement(edit self, statement: Statement, frame: Frame, edit out: List<Statement>) {
  names = frame.names
  out.push(match statement {
    :assign(target, call) if @is_inlined(call, frame) => {
      :local(result) = substituted(target, names).kind else panic("the call was hoisted")
      @call(call, result, frame)
    }
    :call(call) if @is_inlined(call, frame) => @call(call, none, frame)
    :assign(target, value) => :assign(substituted(target, names), substituted(value, names))
    :call(call) => :call(substituted(call, names))
    :print(items) => :print(items.map(item => substituted(item, names)))
    :branch(condition, yes, no) =>
      :branch(substituted(condition, names), @block(yes, frame), @block(no, frame))
    :repeat(condition, body, _) => {
      // Two copies of a loop need different keys.
      @loop_count += 1
      key = @loop_count
      :repeat(substituted(condition, names), @block(body, frame), key)
    }
    :leave(value, _) if frame.depth > 0 => {
      if value is some(expr) and frame.result is some(result) {
        out.push(set(result, substituted(expr, names)))
      }

      :leave_inlined
    }
    :leave(_, _) | :break_loop | :continue_loop => statement
    :inlined(_) | :leave_inlined | :forget(_) => panic(syntax.out_of_turn)
  })
}

// The call's value goes in `wanted`, which only changes as the call ends.
fn Inliner.call(edit self, call: Expr, wanted: Text?, caller: Frame) -> Statement {
  :call(name) = call.kind else panic("this is only given calls")
  var frame = Frame { depth: caller.depth + 1, result: wanted }
  callee = hoist.hoist(@locals.program, @locals.program.functions[name], @inlined_at(frame.depth))
  if wanted is none and callee.result is some(slot) {
    frame.result = @variable(name, none, slot.type)
  }

  var body = List<Statement>()
  for i, parameter in callee.parameters {
    argument = substituted(call.operands[i], caller.names)
    if argument.kind is :local(_) and not assigns(callee.body, parameter) {
      // Neither can change during the call, so the caller's variable can serve for both.
      frame.names[parameter] = argument
    } else {
      own = @variable(name, parameter, callee.locals[parameter].type)
      frame.names[parameter] = local(own)
      body.push(set(own, argument))
    }
  }

  if @nest is some(nest) { body.push(nesting.call(nest, Expr(:number(frame.depth)))) }
  for variable, slot in callee.locals {
    if not frame.names.has(variable) {
      frame.names[variable] = local(@variable(name, variable, slot.type))
    }
  }

  :inlined(body + @block(callee.body, frame))
}

// Returns a variable that stands for one of a function's own, or else for its unwanted result.
// Where a million calls may be open, all copies of a function share theirs, to keep each call's
// memory small. Elsewhere each has its own, which the rewriter can forget sooner.
fn Inliner.variable(edit self, function: Str, original: Text?, type: Type) -> Text {
  key: (Text, Text?) = (function, original)
  if @nest is none or not @variables.has(key) {
    @variables[key] = @locals.add("{function}_{original else "result"}", type, is_for_call: true)
  }

  @variables[key]
}

fn assigns(block: [Statement], variable: Str) -> Bool {
  syntax.has_statement(block, statement => {
    statement is :assign(target, _) and target.kind == :local(variable)
  })
}
