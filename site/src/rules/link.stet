// What follows the # in a made puzzle's link. README.md gives its form.
import codec
import crc
import ./made { MadePuzzle, remake }
import ./route { read_route_code, route_code }

const label = "puzzle="

pub fn fragment_for(made: MadePuzzle) -> Text {
  seal("{route_code(made.route())}:{made.level.title}")
}

// The checksum has a fixed length and comes last, so no link is the beginning of another.
fn seal(contents: Str) -> Text {
  "{label}{codec.base64_url(contents)}.{Int(crc.crc32(0, contents)).hex(8)}"
}

// Whether the fragment is a puzzle's, even one that has been cut off within its label.
pub fn is_for_puzzle(fragment: Str) -> Bool {
  fragment.starts_with(label) or (not fragment.is_empty() and label.starts_with(fragment))
}

pub fn read_fragment(fragment: Str) -> MadePuzzle? {
  (encoded, _) = (try fragment.strip_prefix(label)).cut('.')
  bytes = try codec.from_base64_exact(encoded, codec.base64_url_safe)
  contents = try bytes.utf8()
  if seal(contents) != fragment { return none }

  (code, name) = contents.cut(':')
  remake(try name, try read_route_code(code))
}
