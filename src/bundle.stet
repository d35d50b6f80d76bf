// Reads the fragments of an unpacked bundle.

import file_details
import io

// Some notice text, and the component that it came from. A component may have several fragments.
pub data Fragment { component: Text, text: Text }

// `left_out` has the paths of the hidden files and folders. Both lists are in order of their paths.
pub data Bundle { fragments: List<Fragment>, left_out: List<Text> }

// Reads a fragment from each file in the folder or below it, and lists what's hidden.
pub fn read_bundle(folder: Path) -> Bundle {
  // Each of the walk's files becomes a fragment with the text that was read, or the call fails.
  claim if succeeds {
    any walk(_, walked) returned entries {
      listed = entries.filter(entry => is_fragment(entry))
      walked == folder and result.fragments.size == listed.size and every at, file in listed {
        fragment = result.fragments[at]
        fragment.component == component_of(file.name)
          and any read_file(_, _, opened) returned text { opened == file and text == fragment.text }
      }
    }
  }

  // Whatever isn't a fragment, or a folder to look in, is listed as left out. Nothing else is.
  claim if succeeds {
    any walk(_, walked) returned entries {
      walked == folder and result.left_out.is_sorted() and every path: Text {
        result.left_out.has(path) == any entry in entries {
          not is_fragment(entry)
            and (not entry.is_folder() or has_leading_dot(entry.name))
            and path == listed_path(entry)
        }
      }
    }
  }

  // A file with a NUL isn't text.
  claim if succeeds {
    every fragment in result.fragments { not fragment.text.has(0) }
  }

  // Nothing else is read.
  claim never uses files except [io.Folder.open_to_read, walk, read_file]
  claim before read_file(_, _, file) {
    any walk(_, walked) returned entries {
      walked == folder and entries.has(file) and is_fragment(file)
    }
  }

  // It's all read from below the folder that was named.
  claim before read_file(below, _, _) {
    any io.Folder.open_to_read(named) returned opened {
      named == folder and identical(opened, below)
    }
  }

  top = io.Folder.open_to_read(folder)
  found = walk(top, folder)
  listed = found.filter(entry => is_fragment(entry))
  var fragments = List<Fragment>()
  for done, file in listed {
    invariant fragments.size == done and every at in 0..done {
      fragments[at].component == component_of(listed[at].name)
        and any read_file(_, _, opened) returned text {
          opened == listed[at] and text == fragments[at].text
        }
    }

    fragments.push(Fragment {
      component: component_of(file.name),
      text: read_file(top, folder, file),
    })
  }

  hidden = found.filter(entry => is_hidden(entry.name))
  Bundle { fragments, left_out: hidden.map(entry => listed_path(entry)).sorted() }
}

// `name` is the path below the bundle. `stat` is none if the entry is gone or may not be looked up.
data Entry { name: Text, path: Path, stat: io.Stat? }

fn Entry.is_folder(self) -> Bool { @stat is some(stat) and stat.kind is :folder }

fn Entry.is_file(self) -> Bool { @stat is some(stat) and stat.kind is :file }

// Lists the folder and those below it that aren't hidden, in order of name, and follows no link.
// `top` is that folder, opened. `io.walk` won't do, since it fails if it may not look up an entry,
// even one that's hidden.
fn walk(top: io.Folder, folder: Path) -> List<Entry> {
  claim never uses files except [io.Folder.list_names, io.Folder.stat]

  var entries = entries_in(top, folder, ""), done = 0
  while done < entries.size {
    entry = entries[done]
    if entry.is_folder() and not is_hidden(entry.name) {
      entries.append(entries_in(top, folder, entry.name))
    }

    done += 1
  }

  entries.sorted_by(entry => entry.name[..])
}

fn entries_in(top: io.Folder, folder: Path, parent: Str) -> List<Entry> {
  top.list_names(parent).map(own_name => {
    name = if parent.is_empty() { own_name } else { "{parent}/{own_name}" }
    path = folder.inside(name) else fail top.error(parent, :invalid)
    stat = top.stat(name) catch io.Error { reason: :denied, .. } { none }
    Entry { name, path, stat }
  })
}

fn is_fragment(entry: Entry) -> Bool {
  // Only a hidden file is left out, since any other guess from a name could lose a notice.
  claim result == (not entry.is_folder() and not has_leading_dot(entry.name))

  not is_hidden(entry.name) and not entry.is_folder()
}

// Files such as .env and .git/config can hold secrets, and a notice is public.
fn is_hidden(name: Str) -> Bool {
  claim result == has_leading_dot(name)

  name.split('/').any(part => part.starts_with("."))
}

spec fn has_leading_dot(name: [u8]) -> Bool {
  any part in name.parts('/') { part.size > 0 and part[0] == '.' }
}

fn listed_path(entry: Entry) -> Text {
  if entry.is_folder() { "{entry.name}/" } else { entry.name }
}

// A component is named by the folder that holds its fragment, or at the top by the file itself.
fn component_of(name: Str) -> Str { name.cut_last('/').0 }

fn read_file(top: io.Folder, folder: Path, file: Entry) -> Text {
  // No link is followed below an open folder. So whatever the bundle has become, the text is from
  // the file with this very name, which isn't hidden.
  claim never uses files except [io.Folder.read_text, link_target]
  claim before io.Folder.read_text(below, name, _) {
    identical(below, top) and not has_leading_dot(name)
  }

  claim if succeeds {
    any io.Folder.read_text(_, name, _) returned text {
      result == text and (name == file.name or not file.is_file())
    }
  }

  claim if succeeds { not result.has(0) }

  name = if file.is_file() { file.name } else { link_target(folder, file) }

  // A link mustn't bring a hidden file into the notice under another name.
  if is_hidden(name) { fail io.error(file.path, :denied) }
  text = top.read_text(name) catch e { fail io.error(file.path, e.reason) }

  // UTF-16 with no byte order mark can pass for UTF-8, with a NUL beside each letter.
  if text.has(0) { fail io.error(file.path, :not_utf8) }
  text
}

// Returns the path below the bundle of the file that an entry leads to. A link is followed only as
// far as it stays in the bundle.
fn link_target(folder: Path, entry: Entry) -> Text {
  claim never uses files except [io.stat, file_details.resolve_inside_text]

  stat = io.stat(entry.path) else fail io.error(entry.path, :missing)
  if stat.kind is not :file { fail io.error(entry.path, :not_file) }
  file_details.resolve_inside_text(folder, entry.name, :follow) catch e {
    fail io.error(entry.path, e.reason)
  }
}
