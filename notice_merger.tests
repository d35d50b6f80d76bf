import file_details
import sim
import system { FakeDisk }
import /tests/helpers { fragment }

test "the notice lists each paragraph's components" {
  notice = merge([
    fragment("alpha", "Copyright (c) 2015-2017 Acme\n\nUse freely,\nwith no warranty.\n"),
    fragment("beta", "Copyright (c) 2016, 2018 Acme\r\n\r\nUse freely,\r\nwith no warranty."),
    fragment("gamma", "Copyright (c) 2020 Acme\n\n\nCopyright (c) 2015-present Acme\n"),
  ])

  expect notice.text == """
    Components: alpha, beta, gamma
    Copyright (c) 2015-2018, 2020 Acme

    Components: alpha, beta
    Use freely,
    with no warranty.

    Components: gamma
    Copyright (c) 2015-present Acme

    """
  expect notice.paragraphs.map(paragraph => paragraph.unreadable_years)
    == [[], [], ["2015-present"]]
}

test "a component is listed once, however often it has a paragraph" {
  notice = merge([fragment("b", "MIT\n\nMIT"), fragment("a", "MIT"), fragment("b", "MIT")])
  expect notice.text == "Components: b, a\nMIT\n"
}

test "a paragraph with an unreadable list is printed once, and gains no year" {
  text = "Copyright 2015-present Acme\nCopyright @ Bob"
  notice = merge([
    fragment("a", text.replace("@", "2017, 2016")),
    fragment("b", text.replace("@", "2016-2017")),
    fragment("c", text.replace("@", "2018")),
  ])

  expect notice.paragraphs.map(paragraph => paragraph.text)
    == [text.replace("@", "2016-2017"), text.replace("@", "2018")]
  expect notice.paragraphs.map(paragraph => paragraph.components) == [["a", "b"], ["c"]]
  expect notice.paragraphs.all(paragraph => paragraph.unreadable_years == ["2015-present"])
}

test "a no-break space around a list is kept, and doesn't stop the merge" {
  text = "Copyright_(c)_@_Acme".replace("_", each("\u{a0}", "\u{202f}"))
  notice = merge([
    fragment("a", text.replace("@", "2012")),
    fragment("b", text.replace("@", "2013")),
    fragment("c", "Copyright (c) 2014 Acme"),
  ])

  both = text.replace("@", "2012-2013")
  expect notice.text == "Components: a, b\n{both}\n\nComponents: c\nCopyright (c) 2014 Acme\n"
  expect notice.paragraphs.all(paragraph => paragraph.unreadable_years == [])
}

test "a no-break space inside a list makes it unreadable" {
  space = each("\u{a0}", "\u{202f}")
  (long, short) = ("2010{space}–{space}2020", "2015{space}–{space}2020")
  texts: List<Text> = ["©{space}{long} Acme", "©{space}{short} Acme"]
  notice = merge([fragment("a", texts[0]), fragment("b", texts[1])])
  expect notice.paragraphs.map(paragraph => paragraph.text) == texts
  expect notice.paragraphs.map(paragraph => paragraph.unreadable_years) == [[long], [short]]
}

test "no text makes an empty notice" {
  expect merge([]) == Notice { text: "", paragraphs: [], left_out: [] }
  expect merge([fragment("a", " \n")]) == Notice { text: "", paragraphs: [], left_out: [] }
}

test "a component's name can't pass for other names or add a line" {
  notice = merge([fragment("a, b", "MIT"), fragment("c\n\nGPL", "MIT"), fragment("", "MIT")])
  expect notice.text == `Components: "a, b", "c\n\nGPL", ""` + "\nMIT\n"
}

test "a fragment that's handed in is taken as it is, even with a NUL" {
  expect merge([fragment("a", "M\u{0}IT")]).text == "Components: a\nM\u{0}IT\n"
}

// ## Bundles

fn disk_with_bundle() -> FakeDisk {
  var disk = FakeDisk.new()
  disk.write_file("bundle/zlib/NOTICE", "© 2016 Acme\n\nMIT\n")
  disk.write_file("bundle/zlib/LICENSE", "MIT\n")
  disk.write_file("bundle/@scope/left/COPYING", "© 2015 Acme\n")
  disk.write_file("bundle/loose.txt", "© 2018 Acme\n")
  disk.write_file("bundle/.git/config", "[core]\n")
  disk.write_file("bundle/zlib/.DS_Store", [0xff, 0])
  disk
}

with Fs, Disk, FileInfo, FileControl = disk_with_bundle()

const bundle_notice = """
  Components: @scope/left, loose.txt, zlib
  © 2015-2016, 2018 Acme

  Components: zlib
  MIT

  """

test "every file that isn't hidden is a fragment of its folder's component" {
  expect merge_bundle(each("bundle", "bundle/", "./bundle")).text == bundle_notice
}

test "a folder that isn't there is a failure, and not an empty notice" {
  expect merge_bundle("elsewhere") fails io.Error { reason: :missing, .. }
  expect merge_bundle("bundle/loose.txt") fails io.Error { reason: :not_folder, .. }
}

test "a fragment that isn't UTF-8 fails the call, which names it" {
  Fs.write_file("bundle/old/NOTICE", [0xa9, ' ', '1', '9', '9', '9'])
  expect merge_bundle("bundle") fails io.Error { reason: :not_utf8, path: "bundle/old/NOTICE", .. }
}

test "a failure's path has no extra dot if the folder's name ends with one" {
  Fs.write_file("bundle/old/NOTICE", "M\u{0}IT")
  expect merge_bundle("bundle/.") fails io.Error { path: "bundle/old/NOTICE", .. }
}

test "a file with a NUL anywhere fails the call, which names it" {
  Fs.write_file("bundle/old/NOTICE", each("\u{0}MIT", "M\u{0}IT", "MIT\n\n\u{0}"))
  expect merge_bundle("bundle") fails io.Error { reason: :not_utf8, path: "bundle/old/NOTICE", .. }
}

test "whatever the disk does, the notice is whole or the call fails" {
  simulate(() => {
    notice = merge_bundle("bundle") catch _ { return }
    expect notice.text == bundle_notice
    expect notice.left_out == [".git/", "zlib/.DS_Store"]
  })
}

test "a file or a folder that may not be read fails the call" {
  path = each("bundle/zlib/NOTICE", "bundle/@scope/left")
  Fs.denied.push(path)
  expect merge_bundle("bundle") fails io.Error { reason: :denied, .. }
}

test "what's hidden is listed but never read, so it can't fail the call" {
  denied = each(".git/config", ".git", "zlib/.DS_Store")
  Fs.denied.push("bundle/{denied}")
  notice = merge_bundle("bundle")
  expect notice.text == bundle_notice

  // Nothing tells that an entry is a folder if it may not even be looked up.
  expect notice.left_out == [if denied == ".git" { ".git" } else { ".git/" }, "zlib/.DS_Store"]
}

// A dash sorts before the slash that ends a folder's path, and a letter sorts after it.
table Name     | spelling: Str {
  plain        | "a"
  dashed       | "a-b"
  inner_dot    | "a.b"
  hidden       | ".a"
  hidden_dash  | ".a-b"
  hidden_other | ".ab"
}

type Folders = List<Name> where it.size <= 3

test "each file is in the notice, or is listed itself or by its folder" (
  files: List<(Folders, Name)>,
) {
  Fs.folders["drawn"] = true
  var texts = Set<Text>(), hidden = Set<Text>()
  for (folders, name) in files {
    parts = folders.map(folder => "{folder.spelling}/") + ["{name.spelling}.txt"]
    path = parts.join("")
    Fs.write_file("drawn/{path}", path)
    if parts.find_where(part => part.starts_with(".")) is some(at) {
      hidden.add(parts[..at + 1].join(""))
    } else {
      texts.add(path)
    }
  }

  notice = merge_bundle("drawn")
  expect notice.paragraphs.map(paragraph => paragraph.text) == texts.keys().sorted()
  expect notice.left_out == hidden.keys().sorted()
}

test "a link is followed just if the file that it ends at isn't hidden" (
  folders: Folders,
  name: Name,
  step: Name,
) {
  target = folders.map(folder => "{folder.spelling}/").join("") + "{name.spelling}.txt"
  Fs.write_file("drawn/{target}", "text")
  file_details.make_symlink(system.any_path(target), "drawn/{step.spelling}.link")
  file_details.make_symlink(system.any_path("{step.spelling}.link"), "drawn/link")
  if "/{target}".contains("/.") {
    expect merge_bundle("drawn") fails io.Error { reason: :denied, .. }
  } else {
    expect merge_bundle("drawn").paragraphs[0].components.has("link")
  }
}

// ## Bundles laid out by license

test "a bundle is laid out by license just as its fragments are" {
  fragments = [
    fragment("a", "MIT License\n\nCopyright 2015 Ann\n\nUse freely."),
    fragment("b", "Copyright 2018 Ann\n\nKeep this notice."),
    fragment("c", "MIT License\n\nCopyright Cy\n\nUse freely."),
    fragment("d", "MIT License\n\nCopyright 2017, 2016 Ann\n\nUse freely."),
  ]

  for one in fragments { Fs.write_file("four/{one.component}/LICENSE", one.text) }
  expect merge_bundle_by_license("four") == merge_by_license(fragments)
}

test "a component's files may be in several sections" {
  Fs.write_file("several/a/COPYING", "COPYRIGHT Bob\n\nTerms.")
  Fs.write_file("several/a/LICENSE", "Terms.")
  Fs.write_file("several/a/NOTICE", "© 2015 Ann")
  Fs.write_file("several/b/NOTICE", "© 2016 Ann")
  Fs.write_file("several/c/LICENSE", "")
  expect merge_bundle_by_license("several").text
    == "=== Components: a\n\nCOPYRIGHT Bob\n\nTerms.\n\n\n"
      + "=== Components: a, b\n\n© 2015-2016 Ann\n"
}

test "by license too, a hidden file is left out and a NUL fails the call" {
  Fs.write_file("bare/.env", "not for the notice")
  expect merge_bundle_by_license("bare")
    == NoticeByLicense { text: "", sections: [], left_out: [".env"] }

  Fs.write_file("bare/a/LICENSE", "M\u{0}IT")
  expect merge_bundle_by_license("bare") fails io.Error {
    reason: :not_utf8,
    path: "bare/a/LICENSE",
    ..,
  }
}

test "whatever the disk does, the notice by license is whole or the call fails" {
  simulate(() => {
    notice = merge_bundle_by_license("bundle") catch _ { return }
    expect notice.text
      == "=== Components: @scope/left, loose.txt\n\n© 2015, 2018 Acme\n\n\n"
        + "=== Components: zlib\n\n© 2016 Acme\n\nMIT\n"
    expect notice.left_out == [".git/", "zlib/.DS_Store"]
  })
}
