// Reads the fragments of an unpacked bundle.

import io

// Some notice text, and the component that it came from. A component may have several fragments.
pub data Fragment { component: Text, text: Text }

// Returns a fragment for each file in the folder or below it, in order of their paths.
pub fn read_fragments(folder: Path) -> List<Fragment> {
  var fragments = List<Fragment>()
  for entry in io.walk(folder, enter: name => not is_hidden(name)) {
    if is_hidden(entry.name) or entry.stat.kind is :folder { continue }
    fragments.push(Fragment { component: component_of(entry.name), text: read_file(entry.path) })
  }

  fragments
}

// Archivers and version control leave files such as .DS_Store and .git behind.
fn is_hidden(name: Str) -> Bool { name.split('/').any(part => part.starts_with(".")) }

// A component is named by the folder that holds its fragment, or at the top by the file itself.
fn component_of(name: Str) -> Str { name.cut_last('/').0 }

// A walk's path follows a link only as far as it stays in the bundle.
fn read_file(path: Path) -> Text {
  stat = io.stat(path) else fail io.error(path, :missing)

  // Reading a pipe would wait forever.
  if stat.kind is not :file { fail io.error(path, :not_file) }
  io.read_text(path)
}
