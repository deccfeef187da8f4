// Reads the pixels of a PNG file that the page has saved, since a test can't ask the browser to.
pub type Picture { pub readonly width: Int, pub readonly height: Int, depth: Int, rows: List<u8> }

pub fn Picture.read(file: [u8]) -> Picture {
  // A canvas is saved with 8 bits for each color, with or without an alpha, and isn't interlaced.
  require file[24] == 8 and file[25] is 2 | 6 and file[28] == 0

  var packed = List<u8>(), at = 8
  while at < file.size {
    size = number_at(file, at)
    if file[at + 4..].starts_with("IDAT") { packed.extend(file[at + 8..at + 8 + size]) }
    at += size + 12
  }

  var picture = Picture {
    width: number_at(file, 16),
    height: number_at(file, 20),
    depth: if file[25] == 6 { 4 } else { 3 },
    rows: inflated(packed[2..]),
  }

  picture.unfilter()
  picture
}

fn number_at(file: [u8], at: Int) -> Int { Int(file.be32(at) else panic("the file is cut short")) }

pub fn Picture.color_at(self, x: Int, y: Int) -> (Int, Int, Int) {
  at = y * @row_size() + 1 + x * @depth
  (Int(@rows[at]), Int(@rows[at + 1]), Int(@rows[at + 2]))
}

fn Picture.row_size(self) -> Int { 1 + @width * @depth }

// A row's first byte says how each of the others was guessed from its neighbors.
fn Picture.unfilter(edit self) {
  (size, depth) = (@row_size(), @depth)
  for start in 0..@rows.size by size {
    for at in start + 1..start + size {
      has_left = at - depth > start
      left = if has_left { Int(@rows[at - depth]) } else { 0 }
      up = if start > 0 { Int(@rows[at - size]) } else { 0 }
      corner = if has_left and start > 0 { Int(@rows[at - size - depth]) } else { 0 }
      @rows[at] = @rows[at] +% u8(guess(@rows[start], left, up, corner))
    }
  }
}

fn guess(filter: u8, left: Int, up: Int, corner: Int) -> Int {
  match filter {
    0 => 0
    1 => left
    2 => up
    3 => (left + up) / 2
    else => [left, up, corner].min_by(it => (left + up - corner - it).abs()) else panic("none")
  }
}

// The rest is DEFLATE, as in RFC 1951.
type Bits { bytes: [u8], used: Int = 0 }

fn Bits.next(edit self, count: Int) -> Int {
  var value = 0
  for place in 0..count {
    value += ((Int(@bytes[@used / 8]) >> (@used % 8)) & 1) << place
    @used += 1
  }

  value
}

// A Huffman code, as the symbols that have each length.
type Code { symbols: List<List<Int>> }

fn Code.new(lengths: [Int]) -> Code {
  var symbols = List.filled(16, List<Int>())
  for symbol, length in lengths { symbols[length].push(symbol) }
  Code { symbols }
}

fn Bits.symbol(edit self, code: Code) -> Int {
  var index = 0
  for length in 1..16 {
    index = index * 2 + @next(1)
    if index < code.symbols[length].size { return code.symbols[length][index] }
    index -= code.symbols[length].size
  }

  panic("no symbol has that code")
}

// A block's two codes: one for bytes and lengths, and one for distances.
fn Bits.codes(edit self) -> (Code, Code) {
  (literals, distances, listed) = (@next(5) + 257, @next(5) + 1, @next(4) + 4)
  order = [16, 17, 18, 0, 8, 7, 9, 6, 10, 5, 11, 4, 12, 3, 13, 2, 14, 1, 15]
  var first_lengths = List.filled(19, 0), lengths = List<Int>()
  for symbol in order[..listed] { first_lengths[symbol] = @next(3) }
  first_code = Code(first_lengths)
  while lengths.size < literals + distances {
    (count, length) = match @symbol(first_code) {
      16 => (3 + @next(2), lengths[lengths.size - 1])
      17 => (3 + @next(3), 0)
      18 => (11 + @next(7), 0)
      symbol => (1, symbol)
    }

    lengths.grow_by(count, length)
  }

  (Code(lengths[..literals]), Code(lengths[literals..]))
}

fn fixed_codes() -> (Code, Code) {
  lengths = List.filled(144, 8) + List.filled(112, 9) + List.filled(24, 7) + List.filled(8, 8)
  (Code(lengths), Code(List.filled(30, 5)))
}

// Lengths and distances come in groups, each of which takes one more extra bit than the last.
fn Bits.amount(edit self, symbol: Int, group: Int) -> Int {
  if symbol < group { return symbol }
  extra = symbol / group - 1
  ((group + symbol % group) << extra) + @next(extra)
}

fn Bits.copy_block(edit self, edit out: List<u8>) {
  @used = @used.ceil_div(8) * 8
  (size, _) = (@next(16), @next(16))
  for _ in 0..size { out.push(u8(@next(8))) }
}

fn Bits.unpack_block(edit self, edit out: List<u8>, literals: Code, distances: Code) {
  loop {
    symbol = @symbol(literals)
    if symbol == 256 { return }
    if symbol < 256 {
      out.push(u8(symbol))
    } else {
      length = if symbol == 285 { 258 } else { 3 + @amount(symbol - 257, 4) }
      distance = 1 + @amount(@symbol(distances), 2)
      for _ in 0..length { out.push(out[out.size - distance]) }
    }
  }
}

fn inflated(packed: [u8]) -> List<u8> {
  var bits = Bits { bytes: packed }, out = List<u8>()
  loop {
    (is_last, kind) = (bits.next(1) == 1, bits.next(2))
    if kind == 0 {
      bits.copy_block(edit out)
    } else {
      (literals, distances) = if kind == 1 { fixed_codes() } else { bits.codes() }
      bits.unpack_block(edit out, literals, distances)
    }

    if is_last { return out }
  }
}

// A saved picture may have neither of these kinds of block. These two were made by zlib.
test "stored and fixed blocks are read" {
  expect inflated([1, 4, 0, 251, 255, 102, 105, 122, 122]).utf8() == "fizz"
  expect inflated([75, 203, 172, 170, 82, 72, 131, 17, 0]).utf8() == "fizz fizz fizz"
}
