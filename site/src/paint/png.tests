// Reads a picture that the page has saved, for tests. It follows RFC 2083 and RFC 1951, and takes
// only what a canvas writes: 8 bits a channel, with or without alpha, and not interlaced.
import cursor/low_bits { Reader }

pub type Picture { pub readonly width: Int, channels: Int, bytes: List<u8> }

pub fn Picture.read(png: [u8]) -> Picture {
  width = Int(png.be32(16) else panic("a PNG has a header"))
  channels = if png[25] == 6 { 4 } else { 3 }
  var packed = List<u8>(), at = 8
  while png.be32(at) is some(size) {
    if png[at + 4..].starts_with("IDAT") { packed.extend(png[at + 8..at + 8 + size]) }
    at += size + 12
  }

  Picture { width, channels, bytes: unfiltered(inflated(packed[2..]), width * channels, channels) }
}

// As 0xRRGGBB.
pub fn Picture.color(self, x: Int, y: Int) -> Int {
  at = (y * @width + x) * @channels
  (Int(@bytes[at]) << 16) | (Int(@bytes[at + 1]) << 8) | Int(@bytes[at + 2])
}

// Each row begins with the number of the rule that guesses its bytes from their neighbors.
fn unfiltered(rows: [u8], stride: Int, channels: Int) -> List<u8> {
  var bytes = List<u8>()
  for row in rows.chunks(stride + 1) {
    for i in 0..stride {
      at = bytes.size
      left = if i >= channels { Int(bytes[at - channels]) } else { 0 }
      above = if at >= stride { Int(bytes[at - stride]) } else { 0 }
      corner = if i >= channels and at >= stride { Int(bytes[at - stride - channels]) } else { 0 }
      guess = match row[0] {
        0 => 0
        1 => left
        2 => above
        3 => (left + above) / 2
        else => [left, above, corner].min_by(near => (left + above - corner - near).abs()) else 0
      }

      bytes.push(u8.wrap(row[i + 1] + guess))
    }
  }

  bytes
}

// A Huffman code. Each key is a symbol's bits, after a leading 1.
type Code { symbols: Map<Int, Int> }

fn Code.new(lengths: [Int]) -> Code {
  var symbols = Map<Int, Int>(), key = 1
  for length in 1..=15 {
    key *= 2
    for symbol, own in lengths {
      if own != length { continue }
      symbols[key] = symbol
      key += 1
    }
  }

  Code { symbols }
}

fn Code.read(self, edit bits: Reader) -> Int {
  var key = 1
  loop {
    key = 2 * key + bits.unsigned(1)
    if @symbols.get(key) is some(symbol) { return symbol }
  }
}

fn inflated(packed: [u8]) -> List<u8> {
  var bits = low_bits.reader(packed), bytes = List<u8>()
  loop {
    is_last = bits.unsigned(1) == 1
    match bits.unsigned(2) {
      0 => {
        _ = bits.align()
        for _ in 0..(bits.unsigned(32) & 0xffff) { bytes.push(u8(bits.unsigned(8))) }
      }
      1 => unpack(edit bits, edit bytes, Code(fixed_lengths), Code(List.filled(30, 5)))
      else => {
        (symbols, distances) = read_codes(edit bits)
        unpack(edit bits, edit bytes, symbols, distances)
      }
    }

    if is_last { return bytes }
  }
}

const fixed_lengths =
  List.filled(144, 8) + List.filled(112, 9) + List.filled(24, 7) + List.filled(8, 8)

const length_order = [16, 17, 18, 0, 8, 7, 9, 6, 10, 5, 11, 4, 12, 3, 13, 2, 14, 1, 15]

fn read_codes(edit bits: Reader) -> (Code, Code) {
  symbol_count = bits.unsigned(5) + 257
  total = symbol_count + bits.unsigned(5) + 1
  var own_lengths = List.filled(19, 0)
  for i in 0..bits.unsigned(4) + 4 { own_lengths[length_order[i]] = bits.unsigned(3) }

  code = Code(own_lengths)
  var lengths = List<Int>()
  while lengths.size < total {
    (length, times) = match code.read(edit bits) {
      16 => (lengths[lengths.size - 1], 3 + bits.unsigned(2))
      17 => (0, 3 + bits.unsigned(3))
      18 => (0, 11 + bits.unsigned(7))
      plain => (plain, 1)
    }

    lengths.grow_by(times, length)
  }

  (Code(lengths[..symbol_count]), Code(lengths[symbol_count..]))
}

// A symbol is a byte, the end of the block, or the length of a run of earlier bytes to repeat.
fn unpack(edit bits: Reader, edit bytes: List<u8>, symbols: Code, distances: Code) {
  loop {
    symbol = symbols.read(edit bits)
    if symbol == 256 { return }
    if symbol < 256 {
      bytes.push(u8(symbol))
      continue
    }

    length = if symbol == 285 { 258 } else { 3 + read_amount(edit bits, symbol - 257, 4) }
    distance_symbol = distances.read(edit bits)
    distance = 1 + read_amount(edit bits, distance_symbol, 2)
    for _ in 0..length { bytes.push(bytes[bytes.size - distance]) }
  }
}

// After the first two groups of symbols, each group is followed by one more bit than the last.
fn read_amount(edit bits: Reader, symbol: Int, group: Int) -> Int {
  extra = symbol / group - 1
  if extra <= 0 { symbol } else { ((group + symbol % group) << extra) + bits.unsigned(extra) }
}
