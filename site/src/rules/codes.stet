// A layout as one line of text, such as "lemonade.430.1000-cherryade.185.680-steam". That's how
// it's kept, what a link holds and what its record is filed under, so it mustn't change.
import ./air { Air }
import ./drinks { Drink }
import ./layout { Layout, Placing }
import ./spots { Spot, is_open }

spec fn is_code_of(code: [u8], layout: Layout) -> Bool {
  words = code.parts('-')
  words.size == layout.placings.size + 1
    and (every i, placing in layout.placings { words[i] == write_placing(placing) })
    and words[layout.placings.size] == layout.air.name
}

pub fn write(layout: Layout) -> Text {
  claim is_code_of(result, layout)

  joined(layout.placings.map(write_placing), layout.air.name)
}

// The words, with a hyphen after each, and then `last`.
fn joined(words: [Text], last: Str) -> Text {
  proved require not last.has('-') and every word in words { not word.has('-') }
  claim result.parts('-').size == words.size + 1 and result.parts('-')[words.size] == last
  claim every i, word in words { result.parts('-')[i] == word }

  first = words.first() else return last
  rest = joined(words[1..], last)
  "{first}-{rest}"
}

fn write_placing(placing: Placing) -> Text {
  claim parse_placing(result) == placing
  claim if is_open(placing.spot) { not result.has('-') }

  "{placing.drink.name}.{placing.spot.x}.{placing.spot.y}"
}

// It's none unless the whole code can be read, and is of a layout that could have been laid out.
pub fn parse(code: Str) -> Layout? {
  claim every layout: Layout {
    if is_code_of(code, layout) { identical(result, some(layout)) }
  }

  words = code.split('-').list()

  // No air's name begins another's, so a code that's cut short never reads.
  air = try Air.from_name(try words.last())
  var placings = List<Placing>()
  for i, word in words[..words.size - 1] {
    invariant placings.size == i and every j in 0..i { parse_placing(words[j]) == placings[j] }

    placings.push(try parse_placing(word))
  }

  Layout.of(placings, air)
}

fn parse_placing(word: Str) -> Placing? {
  (name, some(spot)) = word.cut('.') else return none
  (x, some(y)) = spot.cut('.') else return none
  Placing { drink: try Drink.from_name(name), spot: Spot { x: try x.to_int(), y: try y.to_int() } }
}

// A code reads back as exactly the layout that it was written from.
pub proof fn reads_back(layout: Layout) {
  claim if write(layout) returns code {
    if parse(code) returns parsed { identical(parsed, some(layout)) }
  }
}

pub proof fn only_one_layout(one: Layout, other: Layout) {
  claim (write(one) == write(other)) == identical(one, other)
}
