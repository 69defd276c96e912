// When two texts count as the same spelling. That depends on what's being asked:
//
// - `on_paper`: could a reader tell them apart? It's for homographs and a variant's copies.
// - `fold`: are they the same but for case? It's for headings, translations and sorting.
// - `pieces`: does one have the other's words, whatever the punctuation? It finds secrets in a
//   text, duplicates and the names of links. marks.stet's `label_pieces` also splits at quotation
//   marks.
// - `Alphabet.spell`: are they the same word, if a declared letter such as a: counts? Only that
//   frees a restricted spelling. It's in declared_letters.stet, with `has_word` and `likeness`.
// - `bare`: might a speaker recognize one inside the other? It only raises a line to check.
//
// A ref is matched with an id or a headword exactly, by none of these.
import unicode

// Removes the differences that come from typing: case, how an accent was entered, the shape of an
// apostrophe, and invisible characters. Each accent becomes a character of its own.
pub fn fold(text: Str) -> Text { on_paper(unicode.fold_full(unicode.nfd(text))) }

// Removes the differences that a reader can't go by. Those are the same, except for case.
pub fn on_paper(text: Str) -> Text {
  var seen = ""
  for c in unicode.nfd(text).chars {
    if is_apostrophe(c) {
      seen.push('\'')
    } else if not unicode.is_default_ignorable(c) {
      seen.push_char(c)
    }
  }

  seen
}

// Splits folded text into runs of letters, runs of digits and apostrophes, and drops the rest.
pub fn pieces(text: Str) -> List<Text> {
  var found = List<Text>(), previous = CharKind.other, last = ' '
  for c in fold(text).chars {
    // A symbol such as ≠ folds to another symbol and an accent, which isn't part of the next word.
    if previous is :other and is_accent(c) and is_symbol(last) { continue }
    last = c

    kind = kind_of(c)
    if kind == previous and kind is :letter | :digit {
      found[found.size - 1].push_char(c)
    } else if kind is not :other {
      found.push("{c}")
    }

    previous = kind
  }

  found
}

// Drops case, accents and hyphens. The spaces stay, so each word keeps its position.
pub fn bare(text: Str) -> Text {
  var kept = ""
  for c in fold(text).chars {
    if not (is_accent(c) or is_hyphen(c)) { kept.push_char(c) }
  }

  kept
}

// A word that's all in capitals stays whole, so "isTABUHere" is "is TABU Here".
pub fn split_before_capitals(name: Str) -> Text {
  chars = name.char_list()
  var split = ""
  for at, c in chars {
    if at > 0 and unicode.is_upper(c) {
      starts_word = chars.get(at + 1) is some(next) and unicode.is_lower(next)
      if starts_word or not unicode.is_upper(chars[at - 1]) { split.push(' ') }
    }

    split.push_char(c)
  }

  split
}

pub fn is_letter(c: Char) -> Bool { kind_of(c) is :letter }

type CharKind = letter | digit | apostrophe | other

fn kind_of(c: Char) -> CharKind {
  if is_apostrophe(c) { return :apostrophe }
  if unicode.is_letter(c) or is_accent(c) { return :letter }
  if unicode.is_digit(c) { :digit } else { :other }
}

// These include the modifier letter and the saltillo, which are used for a glottal stop.
pub fn is_apostrophe(c: Char) -> Bool {
  c is '\'' | '‘' | '’' | '\u{2bb}' | '\u{2bc}' | '\u{a78b}' | '\u{a78c}'
}

pub fn is_hyphen(c: Char) -> Bool { c is '-' | '\u{2010}' | '\u{2011}' }

pub fn is_accent(c: Char) -> Bool {
  unicode.category(c) is :nonspacing_mark | :spacing_mark | :enclosing_mark
}

fn is_symbol(c: Char) -> Bool {
  unicode.category(c) is :math_symbol | :modifier_symbol | :other_symbol
}

pub fn is_letter_or_digit(c: Char) -> Bool {
  (unicode.is_letter(c) or unicode.is_digit(c)) and not is_apostrophe(c)
}

expect fold("Na’Ā\u{ad}") == "na'a\u{304}"
expect pieces("‘Nakur2_lap-é.") == ["'", "nakur", "2", "lap", "e\u{301}"]
