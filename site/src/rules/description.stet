// What a gauge is called, and what it is.
import unicode

// The model is that of the first unit to serve under the tag.
pub data Description { service: Text, system: Text, model: Text }

// Returns none if the system or the model is blank, since gauges are grouped by those.
pub fn Description.tidied(self) -> Description? {
  (system, model) = (unicode.trim(@system), unicode.trim(@model))
  if system.is_empty() or model.is_empty() { return none }
  Description { service: unicode.trim(@service), system, model }
}

// A tag is kept in capitals, so that pi-1 and PI-1 are one gauge. It can't be blank, or only dots.
pub fn read_tag(typed: Str) -> Text? {
  tag = unicode.upper(unicode.trim(typed))
  if tag.bytes.all(byte => byte == '.') { none } else { tag }
}
