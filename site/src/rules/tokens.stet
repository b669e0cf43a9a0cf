// Splits the text of a formula into numbers, words and symbols.

// A stretch of a formula's text, in bytes.
pub data Span { start: Size, end: Size }

pub data Mistake { span: Span, message: Text }

pub type Kind = number | word | symbol | end
pub data Token { kind: Kind, text: Text, span: Span }

const blanks = ascii_set(" \t\r\n")
const number_bytes = ascii_set("0123456789.")
const word_bytes = ascii_set_where(c => c is 'a'..='z' | 'A'..='Z' | '0'..='9' | '_' | '.')
const keywords: List<Text> = ["if", "then", "else", "and", "or", "not"]

// The longer symbols come first, so that "<=" isn't read as "<".
const symbols: List<Text> = [
  "<=", ">=", "==", "!=", "??", "<", ">", "+", "-", "*", "/", "^", "(", ")", ",",
]

// Whether a formula could use this as the name of a feature.
pub fn is_name(text: Str) -> Bool {
  first = text.bytes.first() else return false
  not number_bytes.has(first) and text.bytes.all(c => word_bytes.has(c)) and not keywords.has(text)
}

// The last token is always an `end`, just after the one before it.
pub fn split(text: Str) -> List<Token> fails Mistake {
  var tokens = List<Token>(), at = skip_blanks(text, 0)
  while at < text.size {
    (kind, end) = measure(text, at)
    tokens.push(Token { kind, text: text[at..end], span: Span { start: at, end } })
    at = skip_blanks(text, end)
  }

  last = tokens.last()?.span.end else 0
  tokens.push(Token { kind: :end, text: "", span: Span { start: last, end: last } })
  tokens
}

// A comment, which runs from # to the end of its line, counts as blank.
fn skip_blanks(text: Str, from: Size) -> Size {
  var at = text.bytes.skip(from, blanks)
  while text[at..].starts_with("#") {
    line_size = text.bytes[at..].find('\n') else return text.size
    at = text.bytes.skip(at + line_size, blanks)
  }

  at
}

// Returns the kind of the token that begins at `start`, and where it ends.
fn measure(text: Str, start: Size) -> (Kind, Size) fails Mistake {
  if number_bytes.has(text[start]) { return (:number, text.bytes.skip(start, number_bytes)) }
  if word_bytes.has(text[start]) { return (:word, text.bytes.skip(start, word_bytes)) }

  rest = text[start..]
  if symbols.first_where(it => rest.starts_with(it)) is some(symbol) {
    return (:symbol, start + symbol.size)
  }

  stray = "{rest.chars.first() else panic("the caller has seen that there's more text")}"
  fail Mistake { span: Span { start, end: start + stray.size }, message: advice_on(stray) }
}

fn advice_on(stray: Str) -> Text {
  match stray {
    "=" => "To compare two values, write ==."
    "&" => "To join two conditions, write “and”."
    "|" => "To allow either of two conditions, write “or”."
    "!" => "To reverse a condition, write “not”."
    "?" => "Write ?? for a fallback, or if … then … else … for a condition."
    else => "A formula can't have “{stray}” in it."
  }
}
