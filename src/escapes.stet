// Builds the real record, where a dissolved one is stored or handed elsewhere.
part of rewriter

// Builds the record that an expression names, and any that the expression hands over on the way.
fn Rewriter.hand_over(edit self, expr: Expr, escape: Escape) {
  @build_within(expr)
  @build_named(expr, escape)
}

// Builds the records that an expression hands over, but not the one that it names. They're taken in
// the order of a run, so that each is explained by the first way in which it escapes.
fn Rewriter.build_within(edit self, expr: Expr) {
  for operand in expr.operands { @build_within(operand) }
  for i, operand in expr.operands {
    route: Route? = match expr.kind {
      :call(function) => :passed(function)
      :new(_, fields) => @unnestable(fields[i], operand)
      else => none
    }

    if route is some(way) { @build_named(operand, Escape { route: way, at: expr.at }) }
  }
}

// Builds the record that an expression names, once `build_within` has seen the expression. A `new`
// is left as it is, since its record is needed at once.
fn Rewriter.build_named(edit self, expr: Expr, escape: Escape) {
  if expr.kind is :new(record, fields) {
    @fate(expr.at).escapes.add(escape)
    for i, operand in expr.operands {
      if @unnestable(fields[i], operand) is none {
        @build_named(operand, along_with(record, escape))
      }
    }
  } else if @places.of(expr) is some(place) {
    @build(place, escape)
  }
}

// Returns the route by which a value escapes, if it can't stay dissolved in any record's field.
fn Rewriter.unnestable(self, field: Str, value: Expr) -> Route? {
  :record(record) = @places.locals.type_of(value) else return none
  if places.is_small(@places.locals.program, record) { none } else { :unnestable(field, record) }
}

fn along_with(record: Str, escape: Escape) -> Escape {
  if escape.inside is none { Escape { ..escape, inside: record } } else { escape }
}

fn Rewriter.fate(edit self, site: Site) -> edit Fate { @fates.get_or_insert(site, Fate {}) }

// A `new`'s origin is its index in `fates`.
fn Rewriter.origin(self, site: Site) -> Origin {
  @fates.position(site) else panic("it has been given a fate")
}

fn Rewriter.fate_from(edit self, origin: Origin) -> edit Fate { @fates.value_at(origin) }

fn Rewriter.build(edit self, target: PlaceId, escape: Escape) {
  place = copy @places.get(target)
  for origin in @facts.origins_of(target) { @fate_from(origin).escapes.add(escape) }
  @split_on(target, (edit arm, is_dissolved) => if is_dissolved {
    for _, inner in place.inner { arm.build(inner, along_with(place.record, escape)) }
    values = place.fields.map((_, variable) => local(variable))
    creation = Expr(:new(place.record, place.fields.keys()), values)
    arm.out.append(writes.build(arm.reader(), target, creation))
    arm.note_built(target)
  })
}

// The target is no longer dissolved, and nor are its aliases, in the runs where they shared its id.
fn Rewriter.note_built(edit self, target: PlaceId) {
  // The places inside an alias keep their ids, but stand for nothing once it holds a real record.
  for alias in @facts.aliases(target) {
    for inner in @places.get(alias).inner.values() {
      if @facts.link(alias, target) is :always {
        @forget(inner)
      } else {
        for place in @places.tree(inner) { @facts.doubt(place) }
      }
    }
  }

  @facts.build(target)
}
