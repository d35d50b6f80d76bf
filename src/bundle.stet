// Reads the fragments of an unpacked bundle.

import io

// Some notice text, and the component that it came from. A component may have several fragments.
pub data Fragment { component: Text, text: Text }

// `left_out` has the paths of the hidden files and folders. Both lists are in order of their paths.
pub data Bundle { fragments: List<Fragment>, left_out: List<Text> }

// Reads a fragment from each file in the folder or below it, and lists what's hidden.
pub fn read_bundle(folder: Path) -> Bundle {
  // Each of the walk's files becomes a fragment with the text that was read, or the call fails.
  claim if succeeds {
    any walk(walked) returned entries {
      listed = entries.filter(entry => is_fragment(entry))
      walked == folder and result.fragments.size == listed.size and every at, file in listed {
        fragment = result.fragments[at]
        fragment.component == component_of(file.name)
          and any read_file(opened, _) returned text { opened == file and text == fragment.text }
      }
    }
  }

  // Whatever isn't a fragment, or a folder to look in, is listed as left out. Nothing else is.
  claim if succeeds {
    any walk(walked) returned entries {
      walked == folder and result.left_out.is_sorted() and every path: Text {
        result.left_out.has(path) == any entry in entries {
          not is_fragment(entry)
            and (not entry.is_folder() or has_leading_dot(entry.name))
            and path == listed_path(entry)
        }
      }
    }
  }

  // A file with a NUL isn't text.
  claim if succeeds {
    every fragment in result.fragments { not fragment.text.has(0) }
  }

  // Nothing else is read.
  claim never uses files except [walk, read_file]
  claim before read_file(file, _) {
    any walk(walked) returned entries {
      walked == folder and entries.has(file) and is_fragment(file)
    }
  }

  found = walk(folder)
  listed = found.filter(entry => is_fragment(entry))
  visible = Set.of(listed.filter_map(file => file.stat).map(stat => file_id(stat)))
  var fragments = List<Fragment>()
  for done, file in listed {
    invariant fragments.size == done and every at in 0..done {
      fragments[at].component == component_of(listed[at].name)
        and any read_file(opened, _) returned text {
          opened == listed[at] and text == fragments[at].text
        }
    }

    fragments.push(Fragment { component: component_of(file.name), text: read_file(file, visible) })
  }

  hidden = found.filter(entry => is_hidden(entry.name))
  Bundle { fragments, left_out: hidden.map(entry => listed_path(entry)).sorted() }
}

// `name` is the path below the bundle. `stat` is none if the entry is gone or may not be looked up.
data Entry { name: Text, path: Path, stat: io.Stat? }

fn Entry.is_folder(self) -> Bool { @stat is some(stat) and stat.kind is :folder }

fn Entry.is_file(self) -> Bool { @stat is some(stat) and stat.kind is :file }

// Lists the folder and those below it that aren't hidden, in order of name, and follows no link.
// `io.walk` won't do, since it fails if it may not look up an entry, even one that's hidden.
fn walk(folder: Path) -> List<Entry> {
  claim never uses files except [io.list_names, io.stat_no_follow]

  var entries = entries_in(folder, folder, ""), done = 0
  while done < entries.size {
    entry = entries[done]
    if entry.is_folder() and not is_hidden(entry.name) {
      entries.append(entries_in(folder, entry.path, "{entry.name}/"))
    }

    done += 1
  }

  entries.sorted_by(entry => entry.name[..])
}

fn entries_in(bundle: Path, folder: Path, prefix: Str) -> List<Entry> {
  io.list_names(folder).map(own_name => {
    name = "{prefix}{own_name}"
    path = bundle.inside(name) else fail io.error(folder, :invalid)
    stat = io.stat_no_follow(path) catch io.Error { reason: :denied, .. } { none }
    Entry { name, path, stat }
  })
}

fn is_fragment(entry: Entry) -> Bool {
  // Only a hidden file is left out, since any other guess from a name could lose a notice.
  claim result == (not entry.is_folder() and not has_leading_dot(entry.name))

  not is_hidden(entry.name) and not entry.is_folder()
}

// Files such as .env and .git/config can hold secrets, and a notice is public.
fn is_hidden(name: Str) -> Bool {
  claim result == has_leading_dot(name)

  name.split('/').any(part => part.starts_with("."))
}

spec fn has_leading_dot(name: [u8]) -> Bool {
  any part in name.parts('/') { part.size > 0 and part[0] == '.' }
}

fn listed_path(entry: Entry) -> Text {
  if entry.is_folder() { "{entry.name}/" } else { entry.name }
}

// A component is named by the folder that holds its fragment, or at the top by the file itself.
fn component_of(name: Str) -> Str { name.cut_last('/').0 }

// Two names lead to the same file if their ids are equal.
data FileId { device: Int, inode: Int }

fn file_id(stat: io.Stat) -> FileId { FileId { device: stat.device, inode: stat.inode } }

fn read_file(file: Entry, visible: Set<FileId>) -> Text {
  claim if succeeds {
    any io.read_text(from, _) returned text { from == file.path and result == text }
  }

  claim if succeeds { not result.has(0) }

  if not file.is_file() { check_target(file.path, visible) }
  text = io.read_text(file.path)

  // UTF-16 with no byte order mark can pass for UTF-8, with a NUL beside each letter.
  if text.has(0) { fail io.error(file.path, :not_utf8) }
  text
}

// Fails unless the path leads to one of these files. A walk's path follows a link only as far as it
// stays in the bundle.
fn check_target(path: Path, visible: Set<FileId>) {
  stat = io.stat(path) else fail io.error(path, :missing)

  // Reading a pipe would wait forever.
  if stat.kind is not :file { fail io.error(path, :not_file) }

  // A link mustn't bring a hidden file into the notice under another name.
  if not visible.has(file_id(stat)) { fail io.error(path, :denied) }
}
