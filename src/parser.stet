// Reads the notation, by recursive descent. README.md describes it.
import ./dice
import ./procedure { Change, Choice, Clause, Comparison, End, FaceTest, Number, Operator }
import ./procedure { Pool, Procedure, Statement, Term }
import ./scope { Scope, Variable }
import ./tokens { Mistake, Token }

const keywords = "if else while repeat result restart pool and or not with keep drop reroll "
  + "repeatedly explode compound count highest lowest min max size matches"

pub type Parser {
  pub readonly tokens: List<Token>,
  pub readonly at: Size = 0,
  pub scope: Scope = Scope(),
}

pub fn Parser.new(source: Str) -> Parser { Parser { tokens: tokens.split(source) } }

// An expression, before it's known whether a number or a pool is needed.
type Value = number(Number) | pool(Pool) | name(Variable)

fn Value.into_number(take self) -> Number {
  match take self {
    :number(number) => number
    :pool(pool) => :total(pool)
    :name(variable) => variable.as_number()
  }
}

fn chain(take first: Number, operator: Operator, take operand: Number) -> Value {
  :number(:chain(first, [Term { operator, operand }]))
}

pub fn negative(take number: Number) -> Number {
  :chain(:literal(0), [Term { operator: :subtract, operand: number }])
}

pub fn parse(source: Str) -> Procedure fails Mistake {
  var parser = Parser(source)
  parser.procedure([], (edit here) => here.line(is_outermost: true))
}

// Reads all of the source, as what follows some first lines. `read_line` reads each line that's
// outside every block.
pub fn Parser.procedure(
  edit self,
  take first_lines: List<Statement>,
  read_line: fn(edit Parser) -> Statement fails Mistake | TooDeep,
) -> Procedure {
  var body = first_lines
  written = @lines(read_line) catch TooDeep(_) { fail @mistake("this is nested too deeply") }
  body.append(written)
  if @next().kind is not :end { fail @mistake("this closes no block") }
  if not always_finishes(body) { fail @mistake("a roll could get here without a `result`") }

  Procedure { body, number_slots: @scope.number_slots, pool_slots: @scope.pool_slots }
}

fn always_finishes(body: [Statement]) -> Bool {
  body.any(statement => match statement {
    :finish(_, _) | :restart => true
    :choose(branches, otherwise) =>
      branches.all(branch => always_finishes(branch.body)) and always_finishes(otherwise)
    :repeat_while(clause) => clause.head is :literal(n) and n != 0  // There's no other way out.
    :set_number(_, _, _) | :set_pool(_, _, _) | :repeat_times(_) => false
  })
}

fn Parser.next(self) -> read Token { @tokens[@at] }

fn Parser.eat(edit self, text: Str) -> Bool {
  if @next().text != text { return false }
  @at += 1
  true
}

pub fn Parser.need(edit self, text: Str) {
  if not @eat(text) { fail @expected("`{text}`") }
}

fn Parser.mistake_at(self, token: Size, message: Str) -> Mistake {
  Mistake { offset: @tokens[token].offset, message }
}

fn Parser.mistake(self, message: Str) -> Mistake { @mistake_at(@at, message) }

fn Parser.expected(self, wanted: Str) -> Mistake {
  found = match @next().kind {
    :end => "the end"
    :line_end => "the end of the line"
    :number | :word | :die | :symbol => "`{@next().text}`"
  }

  @mistake("expected {wanted}, but found {found}")
}

// `start` is the value's first token.
fn Parser.need_pool(self, take value: Value, start: Size) -> Pool {
  match take value {
    :pool(pool) => pool
    :name(variable) if variable.pool_slot() is some(slot) => :variable(slot)
    :name(_) => fail @mistake_at(
      start,
      "this name holds only a total. To keep its dice, declare it with `pool`",
    )
    :number(_) => fail @mistake_at(start, "this is a number, but dice are needed")
  }
}

// Players write `reroll 1 or 2` and `roll == 19 or 20`, which as two conditions would always hold.
// `word` is the `and` or `or` that the value is a side of.
fn Parser.need_condition(self, take value: Value, word: Size) -> Number {
  match take value {
    :number(number) if not is_plain_numbers(number) => number
    :name(variable) if variable.number_slot() is some(slot) => :variable(slot)
    :number(_) | :pool(_) | :name(_) => fail @mistake_at(
      word,
      "each side of `{@tokens[word].text}` must be a whole condition, and not just dice or numbers."
        + " Write `roll == 19 or roll == 20`, or to pick several faces, `reroll <= 2`",
    )
  }
}

// Whether a number is worked out with no dice and no name.
fn is_plain_numbers(number: Number) -> Bool {
  match number {
    :literal(_) => true
    :chain(first, terms) =>
      is_plain_numbers(first) and terms.all(term => is_plain_numbers(term.operand))
    :variable(_) | :total(_) | :size(_) | :matches(_) => false
    :all_of(_) | :any_of(_) => false  // Their own sides have been checked.
  }
}

// Rulebooks write a range of faces as `19-20`, which would subtract. In `10-2d6`, the second number
// counts dice.
fn Parser.refuse_range(self) {
  [first, minus, second, after, ..] = @tokens[@at..] else return
  is_joined = minus.text == "-" and first.touches(minus) and minus.touches(second)
  if is_joined and first.kind is :number and second.kind is :number and after.kind is not :die {
    fail @mistake(
      "a range needs a comparison, as in `reroll <= 2` or `roll >= 19`,"
        + " and a subtraction needs spaces around its `-`"
    )
  }
}

fn is_name_token(token: Token) -> Bool {
  token.kind is :word and not keywords.words().has(token.text)
}

pub fn is_name(text: Str) -> Bool {
  first = tokens.split(text)[0] catch _ { return false }
  is_name_token(first) and first.text == text
}

fn Parser.is_at_name(self) -> Bool { is_name_token(@next()) }

fn Parser.text_since(self, start: Size) -> Text { tokens.quote(@tokens[start..@at]) }

fn Parser.skip_line_ends(edit self) {
  while @next().kind is :line_end { @at += 1 }
}

fn Parser.is_at_block_end(self) -> Bool { @next().kind is :end or @next().text == "}" }

fn Parser.lines(
  edit self,
  read_line: fn(edit Parser) -> Statement fails Mistake | TooDeep,
) -> List<Statement> {
  max_depth 100

  var body = List<Statement>()
  @skip_line_ends()
  while not @is_at_block_end() {
    if body.last() is some(:finish(_, _) | :set_number(_, _, _) | :set_pool(_, _, _)) {
      @refuse_leading_minus()
    }

    body.push(read_line(edit self))
    @end_line()
  }

  body
}

// A `-` is the only operator that can also begin a line, where it may be meant for the line above.
fn Parser.refuse_leading_minus(self) {
  if @next().text == "-" and @tokens[@at - 1].text == "\n" {
    fail @mistake(
      "this `-` begins a new line. To subtract, write it on the line above."
        + " For a negative result, put `result` first"
    )
  }
}

fn Parser.end_line(edit self) {
  if not @is_at_block_end() and @next().kind is not :line_end {
    fail @expected("the end of the line")
  }

  @skip_line_ends()
}

pub fn Parser.line(edit self, is_outermost: Bool) -> Statement {
  @statement() else @bare_result(is_outermost)
}

// Returns none if what comes next can only be an expression.
fn Parser.statement(edit self) -> Statement? {
  start = @at
  if @eat("if") { return @branches() }
  if @eat("while") { return :repeat_while(@clause()) }
  if @eat("repeat") { return :repeat_times(@clause()) }
  if @eat("pool") { return @assignment(start, declares_pool: true) }
  if @eat("result") {
    number = @number()
    return :finish(number, @text_since(start))
  }

  if @tokens.get(@at + 1)?.text == "=" { return @assignment(start, declares_pool: false) }

  // This comes last, so that `restart = 1` is refused for its name.
  if @eat("restart") { :restart } else { none }
}

// The last line of a procedure can leave out the word `result`.
fn Parser.bare_result(edit self, is_outermost: Bool) -> Statement {
  start = @at
  number = @number()
  if @is_at_block_end() or @next().kind is :line_end {
    if not is_outermost or @tokens[@at..].any(token => token.kind is not :line_end | :end) {
      fail @mistake_at(start, "this value isn't used. Give it a name, or put `result` before it")
    }
  }

  :finish(number, "result {@text_since(start)}")
}

// A new name comes into scope after its value, so that nothing is read before it's set.
fn Parser.assignment(edit self, start: Size, declares_pool: Bool) -> Statement {
  if not @is_at_name() { fail @expected("a name that isn't a word of the notation") }
  name = @next().text
  known = @scope.get(name)
  if declares_pool and known is some(:number(_)) { fail @mistake("`{name}` is already a number") }

  @at += 1
  @need("=")
  if declares_pool or known is some(:pool(_)) {
    pool = @pool()
    slot = if known is some(:pool(slot)) { slot } else { @scope.add_pool(name) }
    return :set_pool(slot, pool, @text_since(start))
  }

  number = @number()
  slot = if known is some(:number(slot)) { slot } else { @scope.add_number(name) }
  :set_number(slot, number, @text_since(start))
}

fn Parser.branches(edit self) -> Statement {
  var branches: List<Clause> = [@clause()]
  while @eat_else() {
    if not @eat("if") { return :choose(branches, @block()) }
    branches.push(@clause())
  }

  :choose(branches, [])
}

// An `else` may be on the line after its brace.
fn Parser.eat_else(edit self) -> Bool {
  start = @at
  @skip_line_ends()
  if @eat("else") { return true }
  @at = start
  false
}

// Reads what follows an `if`, a `while` or a `repeat` that has just been eaten.
fn Parser.clause(edit self) -> Clause {
  start = @at - 1
  head = @number()
  text = @text_since(start)
  Clause { head, text, body: @block() }
}

fn Parser.block(edit self) -> List<Statement> {
  @need("\{")
  outer_names = @scope.size()
  body = @lines((edit here) => here.line(is_outermost: false))
  @scope.truncate(outer_names)
  @need("}")
  body
}

pub fn Parser.number(edit self) -> Number { @expression().into_number() }

fn Parser.pool(edit self) -> Pool {
  start = @at
  value = @expression()
  @need_pool(value, start)
}

// The functions from here to `atom` go from the loosest operator to the tightest.
fn Parser.expression(edit self) -> Value {
  first = @conjunction()
  if @next().text != "or" { return first }

  var options: List<Number> = [@need_condition(first, @at)]
  while @eat("or") {
    word = @at - 1
    value = @conjunction()
    options.push(@need_condition(value, word))
  }

  :number(:any_of(options))
}

fn Parser.conjunction(edit self) -> Value {
  first = @negation()
  if @next().text != "and" { return first }

  var conditions: List<Number> = [@need_condition(first, @at)]
  while @eat("and") {
    word = @at - 1
    value = @negation()
    conditions.push(@need_condition(value, word))
  }

  :number(:all_of(conditions))
}

fn Parser.negation(edit self) -> Value {
  max_depth 100

  if @eat("not") {
    return chain(@negation().into_number(), :compare(:equal), :literal(0))
  }

  left = @sum()
  comparison = @comparison() else return left
  @refuse_range()
  right = @sum()
  chain(left.into_number(), :compare(comparison), right.into_number())
}

fn Parser.comparison(edit self) -> Comparison? {
  for comparison in Comparison.all {
    if @eat(comparison.symbol) { return comparison }
  }

  none
}

fn Parser.sum(edit self) -> Value {
  first = @product()
  var terms = List<Term>()
  loop {
    operator: Operator = if @eat("+") { :add } else if @eat("-") { :subtract } else { break }
    terms.push(Term { operator, operand: @product().into_number() })
  }

  if terms.is_empty() { first } else { :number(:chain(first.into_number(), terms)) }
}

fn Parser.product(edit self) -> Value {
  first = @signed()
  var terms = List<Term>()
  loop {
    operator: Operator = if @eat("*") { :multiply } else if @eat("/") { :divide } else { break }
    terms.push(Term { operator, operand: @signed().into_number() })
  }

  if terms.is_empty() { first } else { :number(:chain(first.into_number(), terms)) }
}

fn Parser.signed(edit self) -> Value {
  if @eat("-") { :number(negative(@joined().into_number())) } else { @joined() }
}

fn Parser.joined(edit self) -> Value {
  start = @at
  first = @changed()
  if @next().text != "with" { return first }

  var pools: List<Pool> = [@need_pool(first, start)]
  while @eat("with") {
    next_start = @at
    value = @changed()
    pools.push(@need_pool(value, next_start))
  }

  :pool(:joined(pools))
}

fn Parser.changed(edit self) -> Value {
  start = @at
  value = @primary()
  var changes = List<Change>()
  while @change() is some(change) { changes.push(change) }

  is_counted = @eat("count")
  if is_counted { changes.push(:keep(:showing(@face_test()))) }
  if changes.is_empty() { return value }

  pool = Pool.changed(@need_pool(value, start), changes)
  if is_counted { :number(:size(pool)) } else { :pool(pool) }
}

fn Parser.change(edit self) -> Change? {
  if @eat("keep") { return :keep(@explicit_choice()) }
  if @eat("drop") { return :drop(@explicit_choice()) }
  if @eat("explode") { return :explode(@face_test()) }
  if @eat("compound") { return :compound(@face_test()) }
  if not @eat("reroll") { return none }

  choice = @choice()
  if choice is :showing(test) and @eat("repeatedly") { return :reroll_repeatedly(test) }
  :reroll(choice)
}

// Players would read `keep 3` as three dice and not as the threes, so it has to say which.
fn Parser.explicit_choice(edit self) -> Choice {
  if @is_at_atom() {
    fail @expected("`highest`, `lowest` or a comparison such as `>= 5`")
  }

  @choice()
}

fn Parser.choice(edit self) -> Choice {
  end = End.from_name(@next().text) else return :showing(@face_test())
  @at += 1
  :ranked(end, if @is_at_atom() { @atom().into_number() } else { :literal(1) })
}

fn Parser.face_test(edit self) -> FaceTest {
  if @eat("max") { return :top_face }

  comparison = @comparison()
  if comparison is none and not @is_at_atom() {
    fail @expected("which faces, such as `6`, `>= 5` or `max`")
  }

  @refuse_range()
  :compared(comparison else :equal, @atom().into_number())
}

fn Parser.primary(edit self) -> Value {
  if @eat("min") { return @extreme(:smaller) }
  if @eat("max") { return @extreme(:larger) }
  if @eat("size") { return :number(:size(@pool_argument())) }
  if @eat("matches") { return :number(:matches(@pool_argument())) }

  count = if @next().kind is :die { Value.number(:literal(1)) } else { @atom() }
  if @next().kind is not :die { return count }

  @at += 1
  start = @at
  sides = @atom().into_number()
  if sides is :literal(n) and dice.Sides.of(n) is none {
    fail @mistake_at(start, "a die has from 1 to {dice.max_sides.with_commas()} sides")
  }

  :pool(:rolled(count.into_number(), sides))
}

fn Parser.extreme(edit self, operator: Operator) -> Value {
  @need("(")
  first = @number()
  if @next().text != "," { fail @expected("`,` and another number") }

  var terms = List<Term>()
  while @eat(",") { terms.push(Term { operator, operand: @number() }) }
  @need(")")
  :number(:chain(first, terms))
}

fn Parser.pool_argument(edit self) -> Pool {
  @need("(")
  pool = @pool()
  @need(")")
  pool
}

fn Parser.is_at_atom(self) -> Bool {
  @next().kind is :number or @next().text == "(" or @is_at_name()
}

fn Parser.atom(edit self) -> Value {
  if @eat("(") {
    value = @expression()
    @need(")")
    return value
  }

  if @is_at_name() { return @variable() }
  if @next().kind is not :number { fail @expected("a number, dice or a name") }
  whole = @next().text.to_int() else fail @mistake("this number is too large")
  number = i32.of(whole) else fail @mistake("this number is too large")
  @at += 1
  :number(:literal(number))
}

fn Parser.variable(edit self) -> Value {
  name = @next().text
  variable = @scope.get(name)
    else fail @mistake("`{name}` has no value here. Set it first, in this block or around it")
  @at += 1
  :name(variable)
}
