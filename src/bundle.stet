// Reads the fragments of an unpacked bundle.

import file_details
import io
import system

// Some notice text, and the component that it came from. A component may have several fragments.
pub data Fragment { component: Text, text: Text }

// `left_out` has the paths of the hidden files and folders. Both lists are in order of their paths.
pub data Bundle { fragments: List<Fragment>, left_out: List<Text> }

// Reads a fragment from each file in the folder or below it, and lists what's hidden.
pub fn read_bundle(path: Path) -> Bundle {
  // Each of the walk's files becomes a fragment with the text that was read, or the call fails.
  claim if succeeds {
    any walk(walked) returned entries {
      listed = entries.filter(entry => is_fragment(entry))
      walked.path == path and result.fragments.size == listed.size and every at, file in listed {
        fragment = result.fragments[at]
        fragment.component == component_of(file.name)
          and any read_file(_, opened) returned text { opened == file and text == fragment.text }
      }
    }
  }

  // Whatever isn't a fragment, or a folder to look in, is listed as left out. Nothing else is.
  claim if succeeds {
    any walk(walked) returned entries {
      walked.path == path and result.left_out.is_sorted() and every listed: Text {
        result.left_out.has(listed) == any entry in entries {
          not is_fragment(entry)
            and (not entry.is_folder() or has_leading_dot(entry.name))
            and listed == listed_path(entry)
        }
      }
    }
  }

  // A file with a NUL isn't text.
  claim if succeeds {
    every fragment in result.fragments { not fragment.text.has(0) }
  }

  // Nothing else is read.
  claim never uses files except [io.Folder.open_to_read, walk, read_file]
  claim before read_file(_, file) {
    any walk(walked) returned entries {
      walked.path == path and entries.has(file) and is_fragment(file)
    }
  }

  // It's all read from below the folder that was named.
  claim before read_file(below, _) {
    any io.Folder.open_to_read(named) returned opened {
      named == path and below.path == path and identical(opened, below.folder)
    }
  }

  bundle = OpenBundle { folder: io.Folder.open_to_read(path), path }
  found = walk(bundle)
  listed = found.filter(entry => is_fragment(entry))
  var fragments = List<Fragment>()
  for done, file in listed {
    invariant fragments.size == done and every at in 0..done {
      fragments[at].component == component_of(listed[at].name)
        and any read_file(_, opened) returned text {
          opened == listed[at] and text == fragments[at].text
        }
    }

    fragments.push(Fragment { component: component_of(file.name), text: read_file(bundle, file) })
  }

  hidden = found.filter(entry => is_hidden(entry.name))
  Bundle { fragments, left_out: hidden.map(entry => listed_path(entry)).sorted() }
}

// Everything is listed and read through `folder`, which follows no link and never leads outside.
// That's what keeps secrets out of the notice, even if the bundle changes during the call.
//
// `path` is how the caller named that folder, and how a failure names it. Only `link_target` may
// look anything up by it. What that finds is just a name, which is then checked and read like any
// other.
data OpenBundle { folder: io.Folder, path: Path }

// `name` is the path below the bundle. `stat` is none if the entry is gone or may not be looked up.
data Entry { name: Text, stat: io.Stat? }

fn Entry.is_folder(self) -> Bool { @stat is some(stat) and stat.kind is :folder }

fn Entry.is_file(self) -> Bool { @stat is some(stat) and stat.kind is :file }

// Lists the bundle's folder and those below it that aren't hidden, in order of name. `io.walk`
// won't do, since it fails if it may not look up an entry, even one that's hidden.
fn walk(bundle: OpenBundle) -> List<Entry> {
  claim never uses files except [io.Folder.list_names, io.Folder.stat]

  var entries = entries_in(bundle, ""), done = 0
  while done < entries.size {
    entry = entries[done]
    if entry.is_folder() and not is_hidden(entry.name) {
      entries.append(entries_in(bundle, entry.name))
    }

    done += 1
  }

  entries.sorted_by(entry => entry.name[..])
}

fn entries_in(bundle: OpenBundle, parent: Str) -> List<Entry> {
  bundle.folder.list_names(parent).map(own_name => {
    name = if parent.is_empty() { own_name } else { "{parent}/{own_name}" }
    stat = bundle.folder.stat(name) catch io.Error { reason: :denied, .. } { none }
    Entry { name, stat }
  })
}

fn is_fragment(entry: Entry) -> Bool {
  // Only a hidden file is left out, since any other guess from a name could lose a notice.
  claim result == (not entry.is_folder() and not has_leading_dot(entry.name))

  not is_hidden(entry.name) and not entry.is_folder()
}

// Files such as .env and .git/config can hold secrets, and a notice is public.
fn is_hidden(name: Str) -> Bool {
  claim result == has_leading_dot(name)

  name.split('/').any(part => part.starts_with("."))
}

spec fn has_leading_dot(name: [u8]) -> Bool {
  any part in name.parts('/') { part.size > 0 and part[0] == '.' }
}

fn listed_path(entry: Entry) -> Text {
  if entry.is_folder() { "{entry.name}/" } else { entry.name }
}

// A component is named by the folder that holds its fragment, or at the top by the file itself.
fn component_of(name: Str) -> Str { name.cut_last('/').0 }

fn read_file(bundle: OpenBundle, file: Entry) -> Text {
  // No link is followed below an open folder. So whatever the bundle has become, the text is from
  // the file with this very name, which isn't hidden.
  claim never uses files except [io.Folder.read_text, link_target]
  claim before io.Folder.read_text(below, name, _) {
    identical(below, bundle.folder) and not has_leading_dot(name)
  }

  claim if succeeds {
    any io.Folder.read_text(_, name, _) returned text {
      result == text and (name == file.name or not file.is_file())
    }
  }

  claim if succeeds { not result.has(0) }

  name = if file.is_file() { file.name } else { link_target(bundle, file) }

  // A link mustn't bring a hidden file into the notice under another name.
  if is_hidden(name) { fail failure_at(bundle, file, :denied) }
  text = bundle.folder.read_text(name) catch e { fail failure_at(bundle, file, e.reason) }

  // UTF-16 with no byte order mark can pass for UTF-8, with a NUL beside each letter.
  if text.has(0) { fail failure_at(bundle, file, :not_utf8) }
  text
}

// Returns the name of the file that an entry leads to. A link is followed only as far as it stays
// in the bundle. This has to go by the bundle's path, since a link's target may be an absolute one.
fn link_target(bundle: OpenBundle, entry: Entry) -> Text {
  claim never uses files except [io.stat, file_details.resolve_inside_text]

  stat = io.stat(full_path(bundle, entry)) else fail failure_at(bundle, entry, :missing)
  if stat.kind is not :file { fail failure_at(bundle, entry, :not_file) }
  file_details.resolve_inside_text(bundle.path, entry.name, :follow) catch e {
    fail failure_at(bundle, entry, e.reason)
  }
}

// A failure names the entry that was listed, even if it's a link and the fault is in its target.
fn failure_at(bundle: OpenBundle, entry: Entry, reason: system.FsError) -> io.Error {
  io.error(full_path(bundle, entry), reason)
}

fn full_path(bundle: OpenBundle, entry: Entry) -> Path {
  bundle.path.inside(entry.name) else fail bundle.folder.error(entry.name, :invalid)
}
