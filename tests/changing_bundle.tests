// Changes a bundle at each point in a call, as an unfinished unpacking might.

import file_details
import io
import sim
import system { FakeDisk }
import /notice_merger { merge_bundle }

with Fs, Disk, FileInfo, FileControl = FakeDisk.new()

// The secrets have the same names as the fragments, so that a link to their folder can pass for it.
fn write_files(top: Str) {
  for folder in ["bundle/z", "bundle/.git", "outside/z"] {
    text = if folder == "bundle/z" { "old" } else { "SECRET" }
    Fs.write_file("{top}/{folder}/LICENSE", text)
    Fs.write_file("{top}/{folder}/docs/NOTICE", text)
  }

  file_details.make_symlink("z/LICENSE", system.any_path("{top}/bundle/link"))
}

fn replace_with_link(top: Str, name: Str, target: Str) {
  path = system.any_path("{top}/{name}")
  io.rename(path, system.any_path("{top}/gone"))
  file_details.make_symlink(system.any_path(target), path)
}

// Returns the exit code of a process that merges the bundle, which is 0 if all is well.
fn merge_old_text_or_fail(top: Str) -> u8 {
  notice = merge_bundle("{top}/bundle") catch _ { return 0 }
  if notice.text == "Components: link, z, z/docs\nold\n" { 0 } else { 1 }
}

test "whenever a name becomes a link to a secret, the call gives the old text or fails" {
  (name, target) = each(
    ("bundle/z/LICENSE", "../.git/LICENSE"),
    ("bundle/z/LICENSE", "../../outside/z/LICENSE"),
    ("bundle/z/docs", "../.git/docs"),
    ("bundle/z", ".git"),
    ("bundle/z", "../outside/z"),
    ("bundle/link", ".git/LICENSE"),
    ("bundle", "outside"),
  )

  // The first operation is the one that finds the bundle.
  var operation = 2
  loop {
    top = "run{operation}"
    write_files(top)
    (code, change) = sim.pause_at_file_operation(
      operation,
      1s,
      () => sim.process(() => merge_old_text_or_fail(top)),
      _ => replace_with_link(top, name, target) catch e { panic("{e}") },
    )

    expect code == 0
    if change is none { break }
    operation += 1
  }

  // The changes were spread over the whole call, which succeeds if nothing changes.
  expect operation > 10
  expect merge_bundle("run{operation}/bundle") succeeds
}
