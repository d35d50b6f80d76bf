part of spacing

// A stretch with no space in it is just as it was.
proof fn stretch_is_kept(original: [u8], plain: Respaced, start: Int, end: Int) {
  require is_respaced(original, plain)
  require 0 <= start <= end <= plain.text.size, every at in start..end { plain.text[at] != ' ' }
  decreases end - start
  claim plain.origin(end) == plain.origin(start) + end - start
  claim original[plain.origin(start)..plain.origin(end)] == plain.text[start..end]

  if start < end { stretch_is_kept(original, plain, start, end - 1) }
}

pub proof fn a_list_stays_whole(original: [u8], plain: Respaced, start: Int, end: Int) {
  require is_respaced(original, plain)
  require is_whole(plain.text, start, end)
  claim is_whole(original, plain.origin(start), plain.origin(end))

  if no_break_size(plain.text, end) > 0 {
    stretch_is_kept(original, plain, end, end + no_break_size(plain.text, end))
  }
}

// No mark has a space in it.
pub proof fn respacing_makes_no_mark(original: [u8], plain: Respaced) {
  require is_respaced(original, plain)
  require mentions_copyright(plain.text)
  claim mentions_copyright(original)

  prove every end in 0..=plain.text.size {
    if ends_in_mark(plain.text[..end]) or ends_in(plain.text[..end], "(c)") {
      mentions_copyright(original)
    }
  } by {
    // Whichever mark ends here, it's in the original too.
    word_is_kept(original, plain, end, "copyright")
    word_is_kept(original, plain, end, "copyrighted")
    word_is_kept(original, plain, end, "copyrighttext")
    word_is_kept(original, plain, end, "copr.")
    word_is_kept(original, plain, end, "&copy;")
    word_is_kept(original, plain, end, "©")
    word_is_kept(original, plain, end, "Ⓒ")
    word_is_kept(original, plain, end, "(c)")
  }
}

proof fn word_is_kept(original: [u8], plain: Respaced, end: Int, word: [u8]) {
  require is_respaced(original, plain)
  require 0 <= end <= plain.text.size, not word.has(' ')
  claim if ends_in(plain.text[..end], word) { ends_in(original[..plain.origin(end)], word) }

  if ends_in(plain.text[..end], word) { stretch_is_kept(original, plain, end - word.size, end) }
}
