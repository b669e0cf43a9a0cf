const features: List<Text> = ["a", "b", "c", "clicks", "age_days", "title_match", "body_match"]

fn tree(read: Formula, part: Size) -> Text {
  step = read.parts[part].step
  label = match step {
    :constant(_) | :feature(_) | :has(_) => return read.quote(read.parts[part].span)
    :unary(operator, _) => operator.name
    :binary(operator, _, _) => operator.name
    :fallback(_, _) => "??"
    :both(_, _) => "and"
    :either(_, _) => "or"
    :choice(_, _, _) => "if"
  }

  "({label} {step.inputs().map(input => tree(read, input)).join(" ")})"
}

fn shape(text: Str) -> Text {
  read = parse(text, features)
  read.terms.map(it => "{if it.is_subtracted { "-" } else { "+" }}{tree(read, it.part)}").join(" ")
}

// Returns the text that a mistake points at, and its message.
fn complaint(text: Str) -> Text {
  _ = parse(text, features) catch e { return "[{text[e.span.start..e.span.end]}] {e.message}" }
  "no mistake"
}

test "the outermost sum is split into terms" {
  expect shape("a + 2 * b - c") == "+a +(multiply 2 b) -c"
  expect shape("-a + -b") == "-a +(negate b)"
  expect shape("a - (b - c - 1)") == "+a -(subtract (subtract b c) 1)"
}

test "operators bind as they do in mathematics" {
  expect shape("a / b * c") == "+(multiply (divide a b) c)"
  expect shape("2 * -a ^ b ^ c") == "+(multiply 2 (negate (power a (power b c))))"
  expect shape("(a or not b < 1 + c and c)") == "+(or a (and (invert (below b (add 1 c))) c))"
}

test "a fallback or a condition doesn't swallow the terms after it" {
  expect shape("2 * a ?? b ?? -1 + c") == "+(multiply 2 (?? (?? a b) (negate 1))) +c"
  expect shape("if has(a) then a + 1 else 2 * b + c") == "+(if has(a) (add a 1) (multiply 2 b)) +c"
  expect shape("if a then 1 else if b then 2 else 3") == "+(if a 1 (if b 2 3))"
}

test "a power after a negative stand-in needs parentheses" {
  expect complaint("a ?? -1 ^ 2")
    == "[^] Use parentheses to say what “^” applies to, as in (x ?? -1) ^ 2 or x ?? -(1 ^ 2)."
}

test "a negative stand-in reads as it would in parentheses, or is refused before a power" {
  stand_in =
    each("-", "- -") + each("1", "b", "(b + 1)", "(b ^ 2)", "log(b)", "has(b)", "b ?? 1", "b ?? -1")
  (before, after) = each(("", ""), ("2 ^ ", ""), ("-c ?? ", ""), ("max(c, ", ")"))
  operator = each("^", "*", "/", "+", "-", "<", "and")
  bare = "({before}a ?? {stand_in} {operator} c ^ 2{after})"
  if operator == "^" {
    expect complaint(bare).starts_with("[^] Use parentheses")
  } else {
    expect shape(bare) == shape("({before}a ?? ({stand_in}) {operator} c ^ 2{after})")
  }
}

test "a power needs no parentheses where the stand-in has no minus of its own" {
  expect shape("a ?? 1 ^ -b ^ 2") == "+(power (?? a 1) (negate (power b 2)))"
  expect shape("2 * -a ?? 1 ^ 2") == "+(multiply 2 (negate (power (?? a 1) 2)))"
}

test "each function's example calls the operator of its name" {
  function = each(Function.all)
  expect shape(function.example).starts_with("+({function.name.replace("cap", "min")} ")
}

test "a term is quoted on one line, without comments" {
  read = parse("1 + (a # first\n  + b) * 2", features)
  expect read.quote(read.terms[1].span) == "(a + b) * 2"
}

test "a mistake says where it is and what to do" {
  expect complaint("# only a note") == "[] Write a formula to score the results."
  expect complaint("2 * clicsk")
    == "[clicsk] There's no feature called clicsk. Did you mean clicks?"
  expect complaint("has(zip)") == "[zip] There's no feature called zip."
  expect complaint("decy(a, 1)") == "[decy] There's no function called decy. Did you mean decay?"
  expect complaint("1 + cap(a)") == "[cap(a)] Write it like cap(clicks, 500)."
  expect complaint("2 a") == "[a] An operator such as + or * has to come before “a”."
  expect complaint("a + * b") == "[*] A number or a feature has to come here."
  expect complaint("(a + b") == "[] “)” has to come here."
  expect complaint("a)") == "[)] This “)” doesn't belong to anything."
  expect complaint("if a then 1") == "[] “else” has to come here."
  expect complaint("a > 1") == "[>] Put a condition in parentheses, or between “if” and “then”."
  expect complaint("(1 < a <= 2)") == "[<=] Join two comparisons with “and”."
  expect complaint("0.00001").starts_with("[0.00001] Write a number with up to four")
}

test "a huge formula is refused" {
  expect complaint(each("(", "-", "(not ", "2^").repeat(5000)).ends_with("nested too deeply.")
  expect complaint("a" + "*a".repeat(39)) == "no mistake"
  expect complaint("a" + "*a".repeat(40)).ends_with("nested too deeply.")
  expect complaint("+a".repeat(400)) == "no mistake"
  expect complaint("+a".repeat(401)).ends_with("up to 400 parts.")
}

const pieces: List<Text> = [
  "a", "2", "+", "-", "*", "^", "(", ")", ",", "??", "<", "if", "then", "else", "not", "cap", "has",
]

test "no run of tokens makes the parser panic" (picks: List<u8>) {
  expect not complaint(picks.map(pick => pieces[pick % pieces.size]).join(" ")).is_empty()
}

test "adding a fallback leaves the rest of the formula as it was" {
  read = parse("a ^ 2 + a", features)
  expect shape(read.text_with_fallback(0, 3)) == "+(power (?? a 3) 2) +a"
  expect shape(read.text_with_fallback(0, -3)) == "+(power (?? a (negate 3)) 2) +a"
}
