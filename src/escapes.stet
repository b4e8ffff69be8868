// Builds the real record, where a dissolved one is stored or handed elsewhere.
part of rewriter

// Builds the record that an expression names, and any that the expression hands over on the way.
// A `new` is left as it is, since its record is needed at once.
fn Rewriter.hand_over(edit self, expr: Expr) {
  if expr.kind is :new(_, _) {
    for operand in expr.operands { @hand_over(operand) }
  } else if @places.of(expr) is some(place) {
    @build(place)
  } else {
    @build_within(expr)
  }
}

// Builds the records that an expression hands over, but not the one that it names.
fn Rewriter.build_within(edit self, expr: Expr) {
  for operand in expr.operands {
    if expr.kind is :call(_) or (expr.kind is :new(_, _) and @is_too_large(operand)) {
      @hand_over(operand)
    } else {
      @build_within(operand)
    }
  }
}

fn Rewriter.is_too_large(self, expr: Expr) -> Bool {
  @places.locals.type_of(expr) is :record(record)
    and not places.is_small(@places.locals.program, record)
}

fn Rewriter.build(edit self, target: PlaceId) {
  place = copy @places.get(target)
  @split_on(target, (edit arm, is_dissolved) => if is_dissolved {
    for _, inner in place.inner { arm.build(inner) }
    values = place.fields.map((_, variable) => local(variable))
    arm.out.push(set(place.variable, Expr(:new(place.record, place.fields.keys()), values)))
    arm.for_each_alias(target, (edit same, alias) => same.assign_real(alias, local(place.variable)))
    arm.out.push(set(place.id, Expr(:number(0))))
    arm.facts.clear(target)
  })
}
