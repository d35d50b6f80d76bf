// Draws the words and signs that follow a year list, and works out from those pieces, and not from
// their text, whether NOTES.md's rule on ranges takes them for part of the list.

import random
import /src/paragraphs { Paragraph }

type Kind = name | other_word | time_word | year | dash | full_stop | sign | space | line_break

data Piece { kind: Kind, spelling: Text }

fn Piece.is_word(self) -> Bool { @kind is :name | :other_word | :time_word | :year }

table spellings(kind: Kind) -> Str {
  :name       => "Acme|March|Åsa|Tom|Dates"
  :other_word => "3|年|г|by|and|ndash|12345|To2"
  :time_word  => "to|To|TO|onwards|Onwards|PRESENT|till|THROUGH|date|ff"
  :year       => "2020|1999|2020年"
  :dash       => "-|--|–|—|−|~|&ndash;|&mdash;"
  :full_stop  => "."
  :sign       => "*|**|_|”|,|;|(|)|/|©|#"
  :space      => " |  |\t|\u{a0}"
  :line_break => "\n"
}

fn draw(edit rng: random.Rng, kinds: [Kind]) -> Piece {
  kind = kinds[rng.below(kinds.size)]
  choices = spellings(kind).split('|').list()
  Piece { kind, spelling: choices[rng.below(choices.size)] }
}

// Up to five words, each after one or more other pieces.
fn draw_tail(edit rng: random.Rng) -> List<Piece> {
  var tail: List<Piece> = [draw(edit rng, [:space, :space, :space, :line_break])]
  for done in 0..=rng.below(5) {
    for _ in 0..rng.below(3) + min(done, 1) {
      tail.push(draw(edit rng, [:space, :space, :dash, :dash, :sign, :full_stop, :line_break]))
    }

    tail.push(draw(edit rng, [:name, :name, :other_word, :time_word, :year]))
  }

  tail
}

fn first_line(pieces: [Piece]) -> [Piece] {
  pieces[..pieces.find_where(piece => piece.kind is :line_break) else pieces.size]
}

fn words_of(pieces: [Piece]) -> List<Piece> { pieces.filter(piece => piece.is_word()) }

fn leading_signs(tail: [Piece]) -> [Piece] {
  tail[..tail.find_where(piece => piece.is_word()) else tail.size]
}

fn begins_with_time_word(tail: [Piece]) -> Bool {
  words_of(tail)[0].kind is :time_word
    and not leading_signs(tail).any(sign => sign.kind is :full_stop)
}

// The hyphen in "© 1999-2020" is the one dash that doesn't count.
fn is_in_marked_range(tail: [Piece], at: Int) -> Bool {
  lead = tail[..max(at - 1, 0)].last_where(
    piece => piece.kind is not :space and piece.spelling != "," and piece.spelling != "("
  )

  lead?.spelling == "©"
    and tail[at - 1].spelling is "1999" | "2020"
    and tail[at].spelling == "-"
    and tail[at + 1].kind is :year
}

fn has_dash_and_year(tail: [Piece]) -> Bool {
  for at, piece in first_line(tail) {
    if piece.kind is not :dash or words_of(tail[..at]).size >= 2 { continue }
    if is_in_marked_range(tail, at) { continue }
    var after = first_line(tail[at + 1..])
    if after.all(other => other.kind is :space) { after = first_line(tail[at + after.size + 2..]) }
    if words_of(after).first_items(3).any(word => word.kind is :year) { return true }
  }

  false
}

// The other rules take in a word with no capital from A to Z, or one before a long number.
// They count words by their spaces.
fn is_clear_of_other_rules(tail: [Piece]) -> Bool {
  first = words_of(tail)[0]
  first.kind is :name
    and first.spelling[0] is 'A'..='Z'
    and not tail.any(piece => piece.spelling == "12345")
    and leading_signs(tail).count(piece => piece.kind is :dash | :sign) <= 1
    and tail.split_where(piece => piece.kind is :space).all(run => words_of(run).size <= 1)
}

test "the rule on ranges decides whether a list goes on, whatever follows it" (seed: u64) {
  var rng = random.new(seed), misread = List<Text>()
  for _ in 0..100 {
    tail = draw_tail(edit rng)
    text = "Copyright 2012, 2010" + tail.map(piece => piece.spelling).join("")
    is_range = begins_with_time_word(tail) or has_dash_and_year(tail)

    // A longer list is unreadable, or is read with its whole range, as in "2010 - 2020".
    is_taken_for_range = Paragraph.parse(text).lists[0].written != "2012, 2010"
    if is_taken_for_range != is_range and (is_range or is_clear_of_other_rules(tail)) {
      misread.push(text)
    }
  }

  expect misread == []
}
