// The addresses of the screens that are about one gauge or one model.
import codec

pub fn gauge(tag: Str) -> Href { "/gauges/{segment(tag)}" }
pub fn review(tag: Str) -> Href { "/reviews/{segment(tag)}" }
pub fn model(name: Str) -> Href { "/models/{segment(name)}" }

// A name such as ".." or "A/." can't go in a path, so it's written as a ~ and its bytes in hex.
fn segment(name: Str) -> Text {
  plain: Href = "/{name}"
  if plain.is_valid() and not name.starts_with("~") { name } else { "~{codec.hex(name)}" }
}

// The tag or the model that a part of an address stands for.
pub fn name_in(part: Str) -> Text { unescaped(part) else part }

fn unescaped(part: Str) -> Text? {
  bytes = try codec.from_hex(try part.strip_prefix("~"))
  try bytes.utf8()
}

test "every name has a link that leads back to it" (name: Text) {
  expect gauge(name).is_valid() and name_in(segment(name)) == name
}
