// Random formulas as plain trees, and what the page should show for them. Of the real code, this
// uses only the operators and the printing of a number, which have checks of their own.
import random { Rng }

import ./dataset { Result }
import ./number { Number, Value }
import ./operators { Answer, Binary, Unary }

pub type Tree =
  | constant(Value)
  | feature(Text)
  | has(Text)
  | unary(Unary, Tree)
  | binary(Binary, Tree, Tree)
  | fallback(Tree, Tree)
  | both(Tree, Tree)
  | either(Tree, Tree)
  | choice(Tree, Tree, Tree)

pub data Term { is_subtracted: Bool, tree: Tree }

// Between them, these have a zero, a negative number, a cell that rounds to zero, and every way to
// lack a feature.
pub const csv: Str = """
  search,title,grade,x,y
  q,Both,0,2,0
  q,No x,1,,-1.5
  q,No y,2,0.3,
  q,Neither,3,,
  q,Tiny y,1,0.0001,-0.00004
  """

const tiny_cell = ("Tiny y", "y")

const constants: List<Value> = [0, 0.5, 1, 2, 400_000]

pub fn random_terms(seed: Int) -> List<Term> {
  var rng = random.new(seed), terms = List<Term>()
  for _ in 0..rng.between(1, 3) {
    terms.push(Term { is_subtracted: rng.chance(0.3), tree: random_tree(edit rng, 3) })
  }

  terms
}

fn random_tree(edit rng: Rng, height: Int) -> Tree {
  if height == 0 or rng.chance(0.2) {
    name = if rng.chance(0.5) { "x" } else { "y" }
    return match rng.below(7) {
      0 => :has(name)
      1..=3 => :feature(name)
      else => :constant(constants[rng.below(constants.size)])
    }
  }

  a = random_tree(edit rng, height - 1)
  b = random_tree(edit rng, height - 1)
  match rng.below(12) {
    0 | 1 => :unary(Unary.all[rng.below(Unary.all.size)], a)
    2 | 3 => :fallback(a, b)
    4 => :both(a, b)
    5 => :either(a, b)
    6 => :choice(a, b, random_tree(edit rng, height - 1))
    else => :binary(Binary.all[rng.below(Binary.all.size)], a, b)
  }
}

pub fn text_of(terms: [Term]) -> Text {
  terms.map(it => "{if it.is_subtracted { "-" } else { "+" }} {it.tree.text(:product)}").join("\n")
}

// From the loosest to the tightest.
type Binding =
  | choice
  | either
  | both
  | invert
  | comparison
  | sum
  | product
  | sign
  | power
  | fallback
  | atom

// This has only the parentheses that it needs to bind as tightly as `least`.
fn Tree.text(self, least: Binding) -> Text {
  (binding, text): (Binding, Text) = match self {
    :constant(value) => (:atom, number.plain(value))
    :feature(name) => (:atom, name)
    :has(name) => (:atom, "has({name})")
    :unary(:negate, a) => (:sign, "-{a.text(:sign)}")
    :unary(:invert, a) => (:invert, "not {a.text(:invert)}")
    :unary(function, a) => (:atom, "{function.name}({a.text(:choice)})")
    :binary(:add, a, b) => (:sum, "{a.text(:sum)} + {b.text(:product)}")
    :binary(:subtract, a, b) => (:sum, "{a.text(:sum)} - {b.text(:product)}")
    :binary(:multiply, a, b) => (:product, "{a.text(:product)} * {b.text(:sign)}")
    :binary(:divide, a, b) => (:product, "{a.text(:product)} / {b.text(:sign)}")
    :binary(:power, a, b) => (:power, "{a.text(:fallback)} ^ {b.text(:sign)}")
    :binary(operator, a, b) if comparison_symbol(operator) is some(symbol) =>
      (:comparison, "{a.text(:sum)} {symbol} {b.text(:sum)}")
    :binary(function, a, b) => (:atom, "{function.name}({a.text(:choice)}, {b.text(:choice)})")
    :fallback(a, b) => (:fallback, "{a.text(:fallback)} ?? {b.text(:atom)}")
    :both(a, b) => (:both, "{a.text(:both)} and {b.text(:invert)}")
    :either(a, b) => (:either, "{a.text(:either)} or {b.text(:both)}")
    :choice(a, b, c) =>
      (:choice, "if {a.text(:choice)} then {b.text(:sum)} else {c.text(:product)}")
  }

  if Int(binding) < Int(least) { "({text})" } else { text }
}

table comparison_symbol(operator: Binary) -> Str? {
  :below    => "<"
  :at_most  => "<="
  :above    => ">"
  :at_least => ">="
  :equal    => "=="
  :unequal  => "!="
  else      => none
}

// What's written above one part, whose text is `source`.
pub data Note { source: Text, label: Text, is_needed: Bool }

// One result's breakdown. A part's note comes before those of its inputs, and a constant has none.
pub data Sheet { notes: List<Note> = [], shares: List<Number?> = [] }

pub fn Sheet.new(terms: [Term], found: Result) -> Sheet {
  var sheet = Sheet {}
  for term in terms {
    share: Number? = match sheet.note(term.tree, found, true) {
      :number(value) => if term.is_subtracted { -value } else { value }
      else => none
    }

    sheet.shares.push(share)
  }

  sheet
}

pub fn Sheet.total(self) -> Number? {
  var total: Number = 0
  for share in @shares { total += try share }
  total
}

// How many results have a score, and a ≈0 in one term that isn't struck out.
pub fn count_tiny(term: Term, terms: [Term], results: [Result]) -> Int {
  results.count(
    found => Sheet(terms, found).total() is not none
      and Sheet([term], found).notes.any(it => it.label == "≈0" and it.is_needed)
  )
}

type Worth = number(Value) | missing | bad

fn Sheet.note(edit self, tree: Tree, found: Result, is_needed: Bool) -> Worth {
  at = @notes.size
  (worth, label) = @evaluate(tree, found, is_needed)
  if tree is not :constant(_) {
    @notes.insert(at, Note { source: tree.text(:choice), label, is_needed })
  }

  worth
}

fn Sheet.evaluate(edit self, tree: Tree, found: Result, is_needed: Bool) -> (Worth, Text) {
  match tree {
    :constant(value) => passed_on(:number(value))
    :feature(name) if found.title == tiny_cell.0 and name == tiny_cell.1 => (:number(0), "≈0")
    :feature(name) if found.features.get(name) is some(value) => passed_on(:number(value))
    :feature(_) => (:missing, "missing")
    :has(name) => yes_or_no(:number(if found.features.has(name) { 1 } else { 0 }))
    :unary(operator, a) => match @note(a, found, is_needed) {
      :number(x) =>
        answered(operator.apply(x), operator == :invert, is_zero_for_one(operator, F64(x)))
      failure => passed_on(failure)
    }
    :binary(operator, a, b) => match (@note(a, found, is_needed), @note(b, found, is_needed)) {
      (:number(x), :number(y)) => answered(
        operator.apply(x, y),
        comparison_symbol(operator) is not none,
        is_zero_for_two(operator, F64(x), F64(y)),
      )
      (:bad, _) | (_, :bad) => passed_on(:bad)
      else => passed_on(:missing)
    }
    :fallback(a, b) => {
      preferred = @note(a, found, is_needed)
      stand_in = @note(b, found, is_needed and preferred == :missing)
      passed_on(if preferred == :missing { stand_in } else { preferred })
    }
    :both(a, b) | :either(a, b) => {
      left = @note(a, found, is_needed)
      goes_on = if tree is :both(_, _) { left.is_yes() } else { left.is_no() }
      right = @note(b, found, is_needed and goes_on)
      yes_or_no(if goes_on { right } else { left })
    }
    :choice(a, b, c) => {
      condition = @note(a, found, is_needed)
      if_yes = @note(b, found, is_needed and condition.is_yes())
      if_no = @note(c, found, is_needed and condition.is_no())
      passed_on(
        if condition.is_yes() { if_yes } else if condition.is_no() { if_no } else { condition }
      )
    }
  }
}

fn Worth.is_yes(self) -> Bool { self is :number(value) and value != 0 }
fn Worth.is_no(self) -> Bool { self == :number(0) }

fn passed_on(worth: Worth) -> (Worth, Text) {
  if worth is :number(value) { (worth, number.plain(value)) } else { (worth, "no value") }
}

fn yes_or_no(worth: Worth) -> (Worth, Text) {
  if worth.is_yes() { return (:number(1), "yes (1)") }
  if worth.is_no() { (:number(0), "no (0)") } else { passed_on(worth) }
}

// These work the answer out again without rounding it. Where it can be too small for a float, they
// take its logarithm, which is only endlessly low for a true zero.
fn is_zero_for_one(operator: Unary, x: F64) -> Bool {
  (if operator is :log | :ln { x.ln() } else { x }) == 0.0
}

fn is_zero_for_two(operator: Binary, x: F64, y: F64) -> Bool {
  match operator {
    :add => x + y == 0.0
    :subtract => x - y == 0.0
    :multiply => x * y == 0.0
    :divide => x / y == 0.0
    :saturate => x / (x + y) == 0.0
    :min => min(x, y) == 0.0
    :max => max(x, y) == 0.0
    :power => y * x.abs().ln() == -F64.infinity()
    :decay => -x / y == -F64.infinity()
    :gauss => -(x / y).powi(2) == -F64.infinity()
    else => false
  }
}

fn answered(answer: Answer, is_condition: Bool, is_zero: Bool) -> (Worth, Text) {
  match answer {
    :value(value) if is_condition => yes_or_no(:number(value))
    :value(value) if value != 0 => passed_on(:number(value))
    :value(_) | :tiny => (:number(0), if is_zero { "0" } else { "≈0" })
    :undefined(:too_large) => (:bad, "too large")
    :undefined(_) => (:bad, "undefined")
  }
}
