// Turns no-break spaces into plain ones, in a copy of the text that's only for searching.

import ./list_rules { ends_in, ends_in_mark, is_whole, mentions_copyright, no_break_size }

part proofs/spacing

// `origins` has the original position of each byte of `text` and of its end, if any have moved.
pub data Respaced { text: List<u8>, origins: List<Size>? }

pub fn Respaced.origin(self, at: Size) -> Size {
  if @origins is some(origins) { origins[at] } else { at }
}

// Each no-break space became one plain space, and every other byte is as it was.
pub spec fn is_respaced(original: [u8], plain: Respaced) -> Bool {
  if plain.origins is some(origins) {
    is_respaced_up_to(original, original.size, plain.text, origins)
  } else {
    plain.text == original and every at in 0..original.size { no_break_size(original, at) == 0 }
  }
}

spec fn is_respaced_up_to(original: [u8], end: Int, text: [u8], origins: [Size]) -> Bool {
  origins.size == text.size + 1
    and origins[0] == 0
    and origins[text.size] == end
    and end <= original.size
    and (every j in 0..origins.size {
      every i in 0..j { origins[i] < origins[j] }
    })
    and every at, byte in text {
      size = no_break_size(original, origins[at])
      origins[at + 1] == origins[at] + max(size, 1)
        and byte == if size > 0 { ' ' } else { original[origins[at]] }
    }
}

pub fn with_plain_spaces(original: [u8]) -> Respaced {
  claim is_respaced(original, result)

  if not original.contains("\u{a0}") and not original.contains("\u{202f}") {
    return Respaced { text: copy original, origins: none }
  }

  var text = List<u8>(), origins: List<Size> = [0], at = 0
  while at < original.size {
    invariant is_respaced_up_to(original, at, text, origins)
    decreases original.size - at

    size = leading_no_break_size(original[at..])
    text.push(if size > 0 { ' ' } else { original[at] })
    at += max(size, 1)
    origins.push(at)
  }

  Respaced { text, origins }
}

fn leading_no_break_size(text: [u8]) -> Int {
  claim result == no_break_size(text, 0)

  if text.starts_with("\u{a0}") { 2 } else if text.starts_with("\u{202f}") { 3 } else { 0 }
}
