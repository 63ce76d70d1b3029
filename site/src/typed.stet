// Reads the numbers that she types. A field that's tied to a number would do that by itself, but
// when it refuses one it can't say what's allowed.
import unicode

// Its digits may be in any script. Commas may mark the thousands, as they do on the page.
pub fn whole_number(typed: Str) -> Int? {
  var spelled = ""
  for letter in unicode.trim(typed).chars {
    if unicode.digit_value(letter) is some(digit) {
      spelled.add("{digit}")
    } else {
      spelled.push_char(letter)
    }
  }

  number = try spelled.replace(",", "").to_int()
  if spelled.has(',') and spelled != number.with_commas() { none } else { number }
}

pub fn refusal(what: Str, low: Int, high: Int) -> Text {
  "For {what}, enter a whole number from {low.with_commas()} to {high.with_commas()}."
}
