// Reads the notation, by recursive descent. README.md describes it.
import ./dice
import ./procedure { Change, Choice, Comparison, End, FaceTest, Number, Operator, Pool, Term }
import ./tokens { Mistake, Token }

type Parser { tokens: List<Token>, at: Size = 0 }

// An expression, before it's known whether a number or a pool is needed.
type Value = number(Number) | pool(Pool)

fn Value.into_number(take self) -> Number {
  match take self {
    :number(number) => number
    :pool(pool) => :total(pool)
  }
}

fn chain(take first: Number, operator: Operator, take operand: Number) -> Value {
  :number(:chain(first, [Term { operator, operand }]))
}

pub fn parse(source: Str) -> Number fails Mistake {
  var parser = Parser { tokens: tokens.split(source) }
  number = parser.number() catch TooDeep(_) { fail parser.mistake("this is nested too deeply") }
  if parser.next().kind is not :end { fail parser.expected("the end of the line") }
  number
}

fn Parser.next(self) -> read Token { @tokens[@at] }

fn Parser.eat(edit self, text: Str) -> Bool {
  if @next().text != text { return false }
  @at += 1
  true
}

fn Parser.need(edit self, text: Str) {
  if not @eat(text) { fail @expected("`{text}`") }
}

fn Parser.mistake(self, message: Str) -> Mistake { Mistake { offset: @next().offset, message } }

fn Parser.expected(self, wanted: Str) -> Mistake {
  found = match @next().kind {
    :end => "the end"
    :line_end => "the end of the line"
    :number | :word | :die | :symbol => "`{@next().text}`"
  }

  @mistake("expected {wanted}, but found {found}")
}

// `start` is the value's first token.
fn Parser.need_pool(self, take value: Value, start: Size) -> Pool {
  :pool(pool) = take value else fail Mistake {
    offset: @tokens[start].offset,
    message: "this is a number, but dice are needed",
  }

  pool
}

fn Parser.number(edit self) -> Number { @expression().into_number() }

fn Parser.pool(edit self) -> Pool {
  start = @at
  value = @expression()
  @need_pool(value, start)
}

// The functions from here to `atom` go from the loosest operator to the tightest.
fn Parser.expression(edit self) -> Value {
  first = @conjunction()
  if @next().text != "or" { return first }

  var options: List<Number> = [first.into_number()]
  while @eat("or") { options.push(@conjunction().into_number()) }
  :number(:any_of(options))
}

fn Parser.conjunction(edit self) -> Value {
  first = @negation()
  if @next().text != "and" { return first }

  var conditions: List<Number> = [first.into_number()]
  while @eat("and") { conditions.push(@negation().into_number()) }
  :number(:all_of(conditions))
}

fn Parser.negation(edit self) -> Value {
  max_depth 100

  if @eat("not") {
    return chain(@negation().into_number(), :compare(:equal), :literal(0))
  }

  left = @sum()
  comparison = @comparison() else return left
  right = @sum()
  chain(left.into_number(), :compare(comparison), right.into_number())
}

fn Parser.comparison(edit self) -> Comparison? {
  for comparison in Comparison.all {
    if @eat(comparison.symbol) { return comparison }
  }

  none
}

fn Parser.sum(edit self) -> Value {
  first = @product()
  var terms = List<Term>()
  loop {
    operator: Operator = if @eat("+") { :add } else if @eat("-") { :subtract } else { break }
    terms.push(Term { operator, operand: @product().into_number() })
  }

  if terms.is_empty() { first } else { :number(:chain(first.into_number(), terms)) }
}

fn Parser.product(edit self) -> Value {
  first = @signed()
  var terms = List<Term>()
  loop {
    operator: Operator = if @eat("*") { :multiply } else if @eat("/") { :divide } else { break }
    terms.push(Term { operator, operand: @signed().into_number() })
  }

  if terms.is_empty() { first } else { :number(:chain(first.into_number(), terms)) }
}

fn Parser.signed(edit self) -> Value {
  if @eat("-") { chain(:literal(0), :subtract, @joined().into_number()) } else { @joined() }
}

fn Parser.joined(edit self) -> Value {
  start = @at
  first = @changed()
  if @next().text != "with" { return first }

  var pools: List<Pool> = [@need_pool(first, start)]
  while @eat("with") {
    next_start = @at
    value = @changed()
    pools.push(@need_pool(value, next_start))
  }

  :pool(:joined(pools))
}

fn Parser.changed(edit self) -> Value {
  start = @at
  value = @primary()
  var changes = List<Change>()
  while @change() is some(change) { changes.push(change) }

  is_counted = @eat("count")
  if is_counted { changes.push(:keep(:showing(@face_test()))) }
  if changes.is_empty() { return value }

  pool = Pool.changed(@need_pool(value, start), changes)
  if is_counted { :number(:size(pool)) } else { :pool(pool) }
}

fn Parser.change(edit self) -> Change? {
  if @eat("keep") { return :keep(@explicit_choice()) }
  if @eat("drop") { return :drop(@explicit_choice()) }
  if @eat("explode") { return :explode(@face_test()) }
  if not @eat("reroll") { return none }

  choice = @choice()
  if choice is :showing(test) and @eat("repeatedly") { return :reroll_repeatedly(test) }
  :reroll(choice)
}

// Players would read `keep 3` as three dice and not as the threes, so it has to say which.
fn Parser.explicit_choice(edit self) -> Choice {
  if @is_at_atom() {
    fail @expected("`highest`, `lowest` or a comparison such as `>= 5`")
  }

  @choice()
}

fn Parser.choice(edit self) -> Choice {
  end = End.from_name(@next().text) else return :showing(@face_test())
  @at += 1
  :ranked(end, if @is_at_atom() { @atom().into_number() } else { :literal(1) })
}

fn Parser.face_test(edit self) -> FaceTest {
  if @eat("max") { return :top_face }
  if @comparison() is some(comparison) { return :compared(comparison, @atom().into_number()) }
  if not @is_at_atom() { fail @expected("which faces, such as `6`, `>= 5` or `max`") }
  :compared(:equal, @atom().into_number())
}

fn Parser.primary(edit self) -> Value {
  if @eat("min") { return @extreme(:smaller) }
  if @eat("max") { return @extreme(:larger) }
  if @eat("size") { return :number(:size(@pool_argument())) }
  if @eat("matches") { return :number(:matches(@pool_argument())) }

  count = if @next().kind is :die { Value.number(:literal(1)) } else { @atom() }
  if @next().kind is not :die { return count }

  @at += 1
  offset = @next().offset
  sides = @atom().into_number()
  if sides is :literal(n) and dice.Sides.of(n) is none {
    fail Mistake { offset, message: "a die has from 1 to {dice.max_sides.with_commas()} sides" }
  }

  :pool(:rolled(count.into_number(), sides))
}

fn Parser.extreme(edit self, operator: Operator) -> Value {
  @need("(")
  first = @number()
  if @next().text != "," { fail @expected("`,` and another number") }

  var terms = List<Term>()
  while @eat(",") { terms.push(Term { operator, operand: @number() }) }
  @need(")")
  :number(:chain(first, terms))
}

fn Parser.pool_argument(edit self) -> Pool {
  @need("(")
  pool = @pool()
  @need(")")
  pool
}

fn Parser.is_at_atom(self) -> Bool { @next().kind is :number or @next().text == "(" }

fn Parser.atom(edit self) -> Value {
  if @eat("(") {
    value = @expression()
    @need(")")
    return value
  }

  if @next().kind is not :number { fail @expected("a number, dice or a name") }
  whole = @next().text.to_int() else fail @mistake("this number is too large")
  number = i32.of(whole) else fail @mistake("this number is too large")
  @at += 1
  :number(:literal(number))
}
