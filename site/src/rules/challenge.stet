// A challenge is somebody's arrangement, packed into a code that fits in a link.
import ./arrangement { Arrangement }
import ./coloring { Coloring }
import ./placement { Placement }

pub data Challenge { secret: Arrangement, coloring: Coloring }

// The coloring comes last, so a code that has been cut short can't pass for another plant's.
pub fn Challenge.code(self) -> Text {
  claim result.bytes == written(@secret) + @coloring.name.bytes

  // The prover doesn't take this for granted inside `written`.
  claim every placed in @secret { placed.code().hex(1) returns _ }

  var code = ""
  for placed in @secret { code.add("{placed.code().hex(1)}-") }
  code + @coloring.name
}

pub fn Challenge.from_code(code: Str) -> Challenge? {
  // No link, however it was made, brings an empty puzzle or a copy that's outside the rules.
  claim if result is some(found) {
    1 <= found.secret.size <= 8 and found.secret.all(placed => 10 <= placed.size <= 90)
  }

  claim terminates
  claim never panics

  (numbers, some(color_name)) = code.cut_last('-') else return none
  secret = try read_placements(numbers)
  if secret.is_empty() { return none }
  Challenge { secret: try Arrangement.of(secret), coloring: try Coloring.from_name(color_name) }
}

fn read_placements(numbers: Str) -> List<Placement>? {
  spec parts = numbers.bytes.parts('-')
  claim if result is some(found) {
    found.size == parts.size
      and every i in 0..parts.size { read_placement(parts[i]) == some(found[i]) }
  } else {
    any part in parts { read_placement(part) is none }
  }

  var secret = List<Placement>()
  for number in numbers.split('-') { secret.push(try read_placement(number)) }

  secret
}

fn read_placement(digits: [u8]) -> Placement? { Placement.from_code(try digits.parse_digits(16)) }

// A friend gets the very copies and colors that were sent.
pub proof fn code_reads_back(sent: Challenge) {
  require not sent.secret.is_empty()
  claim Challenge.from_code(sent.code()) == some(sent)

  splits_into_numbers(sent.secret)
}

spec fn digits_of(placed: Placement) -> [u8] { placed.code().hex(1).bytes }

spec fn written(secret: [Placement]) -> [u8] {
  secret.flat_map(placed => digits_of(placed) + ['-'])
}

proof fn digits_read_back(placed: Placement) {
  claim read_placement(digits_of(placed)) == some(placed) and not digits_of(placed).has('-')
}

// Without its last dash, what's written splits into a number for each copy. This goes by induction
// on the last copy.
proof fn splits_into_numbers(secret: [Placement]) {
  require not secret.is_empty()
  require every placed in secret { placed.code().hex(1) returns _ }

  spec all = written(secret)
  claim all.size > 0 and all[all.size - 1] == '-'
  spec parts = all[..all.size - 1].parts('-')
  claim parts.size == secret.size
  claim every i in 0..secret.size {
    parts[i].size <= Size.max_items() and read_placement(parts[i]) == some(secret[i])
  }

  spec earlier = secret[..secret.size - 1]
  spec last = secret[secret.size - 1]
  digits_read_back(last)
  if not earlier.is_empty() {
    splits_into_numbers(earlier)
    spec start = written(earlier)[..written(earlier).size - 1]
    prove all[..all.size - 1] == start + ['-'] + digits_of(last)
  }
}
