// Formulas work in decimals with four places, and the page shows every place. So a value on the
// screen is the very value that the next step used, and a tie on the screen is a real tie.
pub type Number = Decimal(4)

pub const largest: Number = 100_000_000_000

// A feature, a constant or the value of a part of a formula. The limit leaves room to add up
// hundreds of terms, and keeps all four places within what a float can hold.
pub type Value = Number where -largest <= it <= largest

pub fn read(text: Str) -> Value? { Value.of(try Number.read(text)) }

// Writes a number in full, without the zeros at the end of its fraction.
pub fn plain(number: Number) -> Text {
  var text = "{number}"
  while text.ends_with("0") { text.truncate(text.size - 1) }
  if text.ends_with(".") { text.truncate(text.size - 1) }
  text
}

// Like `plain`, with a plus sign before a positive number.
pub fn signed(number: Number) -> Text {
  if number > 0 { "+{plain(number)}" } else { plain(number) }
}
