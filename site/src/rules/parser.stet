// Reads a formula by recursive descent. From the loosest to the tightest, the operators are:
// `or`, `and`, `not`, comparisons, `+` and `-`, `*` and `/`, a sign, `^`, and `??`.
import ./formula { Formula, Part, Step, Term, max_parts }
import ./functions { Function }
import ./number
import ./operators { Binary }
import ./tokens { Mistake, Span, Token }

// The page draws each part inside the one that uses it, and a browser's stack limits how deeply.
const max_height = 40
const too_deep = "This is nested too deeply."

type Parser { tokens: List<Token>, features: [Text], built: Formula, at: Size = 0 }

// `features` are the names that the formula may use.
pub fn parse(text: Str, features: [Text]) -> Formula fails Mistake {
  var parser = Parser { tokens: tokens.split(text), features, built: Formula(text) }
  if parser.next().kind == :end { fail parser.mistake("Write a formula to score the results.") }

  parser.terms() catch TooDeep(_) { fail parser.mistake(too_deep) }
  if parser.next().kind != :end { fail parser.mistake(advice_on_leftover(parser.next().text)) }
  parser.built
}

// Whether the text could be read if the data had every feature that it names.
pub fn is_well_formed(text: Str) -> Bool {
  _ = parse(text, tokens.split(text).map(token => token.text)) catch _ { return false }
  true
}

fn advice_on_leftover(text: Str) -> Text {
  if comparison_for(text) is not none or text is "and" | "or" {
    return "Put a condition in parentheses, or between “if” and “then”."
  }

  if text is ")" | "," | "then" | "else" { return "This “{text}” doesn't belong to anything." }
  "An operator such as + or * has to come before “{text}”."
}

table comparison_for(symbol: Str) -> Binary? {
  "<"  => :below
  "<=" => :at_most
  ">"  => :above
  ">=" => :at_least
  "==" => :equal
  "!=" => :unequal
  else => none
}

fn Parser.terms(edit self) fails Mistake | TooDeep {
  loop {
    is_subtracted = not @eat("+") and @eat("-")
    start = @start()
    part = @product()
    @built.add_term(Term { part, is_subtracted, span: @span_from(start) })
    if @next().text is not "+" | "-" { return }
  }
}

fn Parser.expression(edit self) -> Size fails Mistake | TooDeep {
  start = @start()
  var left = @conjunction()
  while @eat("or") {
    right = @conjunction()
    left = @add(:either(left, right), start)
  }

  left
}

fn Parser.conjunction(edit self) -> Size fails Mistake | TooDeep {
  start = @start()
  var left = @comparison()
  while @eat("and") {
    right = @comparison()
    left = @add(:both(left, right), start)
  }

  left
}

fn Parser.comparison(edit self) -> Size fails Mistake | TooDeep {
  max_depth 60

  start = @start()
  if @eat("not") {
    condition = @comparison()
    return @add(:unary(:invert, condition), start)
  }

  left = @sum()
  operator = comparison_for(@next().text) else return left
  @at += 1
  right = @sum()
  if comparison_for(@next().text) is not none { fail @mistake("Join two comparisons with “and”.") }
  @add(:binary(operator, left, right), start)
}

fn Parser.sum(edit self) -> Size fails Mistake | TooDeep {
  start = @start()
  var left = @product()
  loop {
    operator: Binary = if @eat("+") { :add } else if @eat("-") { :subtract } else { return left }
    right = @product()
    left = @add(:binary(operator, left, right), start)
  }
}

fn Parser.product(edit self) -> Size fails Mistake | TooDeep {
  start = @start()
  var left = @factor()
  loop {
    operator: Binary = if @eat("*") { :multiply } else if @eat("/") { :divide } else { return left }
    right = @factor()
    left = @add(:binary(operator, left, right), start)
  }
}

fn Parser.factor(edit self, is_stand_in: Bool = false) -> Size fails Mistake | TooDeep {
  max_depth 60

  start = @start()
  if @eat("-") {
    operand = @factor(is_stand_in: is_stand_in)
    return @add(:unary(:negate, operand), start)
  }

  base = @fallback()

  // A power here would be part of the stand-in, though `x ?? 1 ^ 2` raises the whole fallback.
  if is_stand_in and @next().text == "^" {
    fail @mistake(
      "Use parentheses to say what “^” applies to, as in (x ?? -1) ^ 2 or x ?? -(1 ^ 2)."
    )
  }

  if not @eat("^") { return base }
  exponent = @factor()
  @add(:binary(:power, base, exponent), start)
}

fn Parser.fallback(edit self) -> Size fails Mistake | TooDeep {
  start = @start()
  var preferred = @atom()
  while @eat("??") {
    otherwise = if @next().text == "-" { @factor(is_stand_in: true) } else { @atom() }
    preferred = @add(:fallback(preferred, otherwise), start)
  }

  preferred
}

fn Parser.atom(edit self) -> Size fails Mistake | TooDeep {
  if @eat("(") {
    inner = @expression()
    @insist_on(")")
    return inner
  }

  if @next().kind == :number { return @constant() }
  if @next().text == "if" { return @choice() }
  if not tokens.is_name(@next().text) { fail @mistake("A number or a feature has to come here.") }
  if @tokens[@at + 1].text == "(" { return @call() }

  start = @start()
  name = @feature_name()
  @add(:feature(name), start)
}

fn Parser.constant(edit self) -> Size fails Mistake {
  start = @start()
  value = number.read(@next().text)
    else fail @mistake("Write a number with up to four decimal places, and up to 100 billion.")
  @at += 1
  @add(:constant(value), start)
}

// The `else` branch ends at the next + or -, so that a condition can be one term among others.
fn Parser.choice(edit self) -> Size fails Mistake | TooDeep {
  start = @start()
  @insist_on("if")
  condition = @expression()
  @insist_on("then")
  if_true = @sum()
  @insist_on("else")
  if_false = @product()
  @add(:choice(condition, if_true, if_false), start)
}

fn Parser.call(edit self) -> Size fails Mistake | TooDeep {
  start = @start()
  if @eat("has") {
    @insist_on("(")
    name = @feature_name()
    @insist_on(")")
    return @add(:has(name), start)
  }

  function = Function.from_name(@next().text)
    else fail @unknown("function", Function.all.map(it => Text(it.name)))
  @at += 1
  @insist_on("(")
  var arguments: List<Size> = [@expression()]
  while @eat(",") { arguments.push(@expression()) }
  @insist_on(")")

  step = function.call(arguments)
    else fail Mistake { span: @span_from(start), message: "Write it like {function.example}." }
  @add(step, start)
}

fn Parser.feature_name(edit self) -> Text fails Mistake {
  name = copy @next().text
  if not tokens.is_name(name) { fail @mistake("A feature has to come here.") }
  if not @features.has(name) { fail @unknown("feature", @features) }
  @at += 1
  name
}

// Adds a part that runs from `start` to the last token that was read.
fn Parser.add(edit self, take step: Step, start: Size) -> Size fails Mistake {
  if @built.parts.size == max_parts { fail @mistake("A formula can have up to {max_parts} parts.") }

  if @height_of(step) > max_height { fail Mistake { span: @span_from(start), message: too_deep } }

  // allow(slow-guard): a part has three inputs at most.
  @built.add_part(Part { step, span: @span_from(start) })
}

fn Parser.height_of(self, step: Step) -> Int {
  1 + (step.inputs().map(input => @height_of(@built.parts[input].step)).max() else 0)
}

fn Parser.next(self) -> read Token { @tokens[@at] }
fn Parser.start(self) -> Size { @next().span.start }
fn Parser.span_from(self, start: Size) -> Span { Span { start, end: @tokens[@at - 1].span.end } }

fn Parser.eat(edit self, text: Str) -> Bool {
  is_next = @next().text == text
  if is_next { @at += 1 }
  is_next
}

fn Parser.insist_on(edit self, text: Str) fails Mistake {
  if not @eat(text) { fail @mistake("“{text}” has to come here.") }
}

fn Parser.mistake(self, message: Str) -> Mistake { Mistake { span: @next().span, message } }

// Suggests a known name that begins the same way as the next token.
fn Parser.unknown(self, kind: Str, known: [Text]) -> Mistake {
  name = @next().text
  similar = known.first_where(it => it.lower_ascii().starts_with(name.lower_ascii().first_bytes(3)))
  suggestion = if similar is some(other) { " Did you mean {other}?" } else { "" }
  @mistake("There's no {kind} called {name}.{suggestion}")
}
