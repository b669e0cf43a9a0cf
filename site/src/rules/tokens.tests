fn texts(text: Str) -> List<Text> { split(text).map(token => token.text) }

expect texts("1.5*age_2<=x??3") == ["1.5", "*", "age_2", "<=", "x", "??", "3", ""]
expect texts("# café\na # b\n# c") == ["a", ""]
expect split("a  # note")[1].span == Span { start: 1, end: 1 }

expect split("2 × a") fails Mistake {
  span: Span { start: 2, end: 4 },
  message: "A formula can't have “×” in it.",
}

expect is_name("bm25") and not is_name("2x") and not is_name("if") and not is_name("a b")

test "any text is split or refused, and spans are where they say" (text: Text) {
  tokens = split(text) catch mistake {
    expect not text[mistake.span.start..mistake.span.end].is_empty()
    return
  }

  for token in tokens { expect text[token.span.start..token.span.end] == token.text }
}
