// Writes the `Components:` lines of both layouts.

import json

// Writes a paragraph under the line that lists its components.
pub fn headed_paragraph(components: [Text], text: Str) -> Text {
  spec heading = "Components: " + components.map(name => listed_name(name)).join(", ")
  claim result == heading + "\n" + text + "\n"

  "{components_line(components)}{text}\n"
}

pub fn components_line(components: [Text]) -> Text {
  claim result == "Components: " + components.map(name => listed_name(name)).join(", ") + "\n"

  "Components: {components.map(name => listed_name(name)).join(", ")}\n"
}

// A name is quoted if it could be taken for two names or for none, or could add a line of its own.
fn listed_name(name: Str) -> Text {
  claim result == name or result == json.quote(name)
  claim not result.has('\n')

  is_unclear = name.is_blank() or name.has(',') or name.has('"') or name.has_controls()
  if is_unclear { json.quote(name) } else { name }
}
