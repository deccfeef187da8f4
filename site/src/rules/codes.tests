import ./layout { Edit, edited, like_breakfast }

pub const breakfast_code =
  "lemonade.430.1000-cherryade.185.680-ginger_beer.835.240-cream_soda.740.800-still"

// These are well formed, but couldn't have been laid out.
pub const unlawful_codes: List<Text> = [
  "lemonade.430.1000-cherryade.500.500-still",   // in the air
  "lemonade.430.1000-cherryade.100.680-still",   // against the jam
  "lemonade.430.1000-cherryade.625.1000-still",  // too close
  "lemonade.430.1000-cherryade.185.680-cherryade.740.800-still",
  "cherryade.185.680-cream_soda.740.800-still",
]

test "a layout's code lists its coasters in the drinks' order, and then its air" {
  expect write(like_breakfast()) == breakfast_code and parse(breakfast_code) == like_breakfast()
  var layout = Layout()
  layout.switch(:steam, true)
  expect write(layout) == "lemonade.430.1000-steam"
  layout.switch(:breeze, true)
  expect write(layout) == "lemonade.430.1000-both"
  layout.switch(:steam, false)
  expect write(layout) == "lemonade.430.1000-breeze"
}

test "any layout's code reads back, and no part of it does that's cut short" (edits: List<Edit>) {
  code = write(edited(edits))
  expect parse(code) == edited(edits)
  for size in 0..code.size { expect parse(code.first_bytes(size)) is none }
}

test "the order of a code's coasters makes no difference" {
  expect parse("cream_soda.740.800-ginger_beer.835.240-lemonade.430.1000-cherryade.185.680-still")
    == like_breakfast()
}

test "a code that couldn't have been laid out is refused" {
  expect parse("lemonade.430.1000-cherryade.630.1000-still") is not none
  for code in unlawful_codes { expect parse(code) is none }
  for code in ["still", "lemonade.431.1000-still", "lemonade.430.1000-lemonade.430.1000-still"] {
    expect parse(code) is none
  }
}

test "a code of two megabytes, which is all that an address can hold, is refused" {
  expect parse("cherryade.185.680-lemonade.430.1000-".repeat(58_000) + "still") is none
}

test "a code that's garbled is refused" {
  for code in [
    "lemonade.430.1000-still-still", "lemonade.430.1000--still", "lemonade.430-still",
    "lemonade.430.1000.5-still", "cola.430.1000-still", "lemonade.430.1000-stillé",
    "lemonade.430.1000-limeade.9223372036854775805.1000-still",
    "lemonade.99999999999999999999.1000-still",
  ] {
    expect parse(code) is none
  }
}
