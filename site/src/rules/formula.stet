// A formula that has been read. It's a sum of terms, and each term is a tree of parts. The parts
// are kept in one list, each after those that it uses, so one pass works them all out, and a
// position in that list names the same part for every result.
import ./number { Value }
import ./operators { Binary, Unary }
import ./tokens { Span }

pub const max_parts = 400

// What a part does. Each Size is the position of an earlier part.
pub type Step =
  | constant(Value)
  | feature(Text)
  | has(feature: Text)
  | unary(Unary, Size)
  | binary(Binary, Size, Size)
  | fallback(preferred: Size, otherwise: Size)
  | both(Size, Size)
  | either(Size, Size)
  | choice(condition: Size, if_true: Size, if_false: Size)

// In the order that they're written.
pub fn Step.inputs(self) -> List<Size> {
  match self {
    :constant(_) | :feature(_) | :has(_) => []
    :unary(_, a) => [a]
    :binary(_, a, b) | :fallback(a, b) | :both(a, b) | :either(a, b) => [a, b]
    :choice(a, b, c) => [a, b, c]
  }
}

pub fn Step.is_condition(self) -> Bool {
  match self {
    :has(_) | :both(_, _) | :either(_, _) | :unary(:invert, _) => true
    :binary(operator, _, _) => operator.is_comparison()
    else => false
  }
}

// A part's span leaves out any parentheses around it, and a term's includes them.
pub data Part { step: Step, span: Span }
pub data Term { part: Size, is_subtracted: Bool, span: Span }

pub type Formula {
  pub readonly text: Text,
  pub readonly parts: List<Part> = [],
  pub readonly terms: List<Term> = [],
}
  claim every i in 0..@parts.size {
    every input in @parts[i].step.inputs() { input < i }
  }
  claim every term in @terms { term.part < @parts.size }
  // This keeps a score from overflowing.
  claim @terms.size <= max_parts

pub fn Formula.new(text: Str) -> Formula { Formula { text } }

// Returns the new part's position.
pub fn Formula.add_part(edit self, take part: Part) -> Size {
  require part.step.inputs().all(input => input < @parts.size)

  @parts.push(part)
  @parts.size - 1
}

pub fn Formula.add_term(edit self, term: Term) {
  require term.part < @parts.size, @terms.size < max_parts

  @terms.push(term)
}

// The position of the term that a part is in. A term's parts come after those of the one before.
pub fn Formula.term_of(self, part: Size) -> Size {
  @terms.partition_point(term => term.part < part)
}

// The positions of the constants, in the order that they're written.
pub fn Formula.constant_parts(self) -> List<Size> {
  List<Size>.filled_by(@parts.size, part => part).filter(part => @parts[part].step is :constant(_))
}

pub fn Formula.constant(self, part: Size) -> Value {
  :constant(value) = @parts[part].step else panic("the part has to be a constant")
  value
}

// The text of a span on one line, without its comments.
pub fn Formula.quote(self, span: Span) -> Text {
  code = @text[span.start..span.end].lines().map(line => line.cut('#').0).join(" ")
  code.words().list().join(" ")
}

pub fn Formula.quote_term(self, term: Term) -> Text {
  if term.is_subtracted { "- {@quote(term.span)}" } else { @quote(term.span) }
}

// `??` binds tightest, so only a negative stand-in needs parentheses, as in `x ?? (-1) ^ 2`.
pub fn Formula.text_with_fallback(self, feature_part: Size, stand_in: Value) -> Text {
  end = @parts[feature_part].span.end
  written = if stand_in < 0 { "({number.plain(stand_in)})" } else { number.plain(stand_in) }
  "{@text[..end]} ?? {written}{@text[end..]}"
}
