// A challenge is somebody's arrangement, packed into a code that fits in a link.
import ./arrangement { Arrangement }
import ./coloring { Coloring }
import ./placement { Placement }

pub data Challenge { secret: Arrangement, coloring: Coloring }

// The coloring comes last, so a code that has been cut short can't pass for another plant's.
pub fn Challenge.code(self) -> Text {
  var code = ""
  for placed in @secret { code.add("{placed.code().hex(1)}-") }
  code + @coloring.name
}

pub fn Challenge.from_code(code: Str) -> Challenge? {
  // No link, however it was made, brings an empty puzzle or a copy that's as large as the whole.
  claim if result is some(found) {
    1 <= found.secret.size <= 8 and found.secret.all(placed => placed.size < 100)
  }

  (numbers, some(color_name)) = code.cut_last('-') else return none
  var secret = List<Placement>()
  for number in numbers.split('-') {
    secret.push(try Placement.from_code(try number.parse_digits(16)))
  }

  if secret.is_empty() { return none }
  Challenge { secret: try Arrangement.of(secret), coloring: try Coloring.from_name(color_name) }
}
