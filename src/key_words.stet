// Chooses the words that a translation is filed under.
import unicode
import ./spelling

// Words and phrases, such as "the" and "kind of", that nobody would look a phrase up by.
pub type SmallWords { phrases: List<List<Text>> }

pub fn SmallWords.of(phrases: [Text]) -> SmallWords {
  SmallWords {
    phrases: phrases.map(phrase => split_words(phrase).map(word => spelling.fold(word))),
  }
}

// Leaves out small words and remarks in parentheses, unless there'd be nothing left.
pub fn choose(translation: Str, small_words: SmallWords) -> List<Text> {
  claim not result.is_empty()

  words = split_words(with_remarks_as(' ', translation))
  for choice in [small_words.removed_from(words), words, split_words(translation)] {
    if not choice.is_empty() { return without_repeats(choice) }
  }

  [translation]
}

// Whether the text only holds a place, as "..." does.
pub fn is_placeholder(text: Str) -> Bool { not text.chars.any(spelling.is_letter_or_digit) }

// Spaces separate words. A remark isn't counted, and nor is the comma in "fish (big), small".
pub fn count_words(text: Str) -> Int {
  with_remarks_as('(', text)
    .words()
    .filter(word => not word.has('(') or word.chars.any(is_word_char)).size
}

fn SmallWords.removed_from(self, words: [Text]) -> List<Text> {
  folded = words.map(word => spelling.fold(word))
  var kept = List<Text>(), small_until = 0
  for at, word in words {
    for phrase in @phrases {
      if folded[at..].first_items(phrase.size) == phrase {
        small_until = max(small_until, at + phrase.size)
      }
    }

    if at >= small_until { kept.push(word) }
  }

  kept
}

fn without_repeats(words: [Text]) -> List<Text> {
  var seen = Set<Text>(), kept = List<Text>()
  for word in words {
    if seen.add(spelling.fold(word)) { kept.push(word) }
  }

  kept
}

// Replaces each character of a remark in parentheses.
fn with_remarks_as(filler: Char, text: Str) -> Text {
  var outside = "", depth = 0
  for c in text.chars {
    if c == '(' { depth += 1 }
    outside.push_char(if depth == 0 { c } else { filler })
    if c == ')' and depth > 0 { depth -= 1 }
  }

  outside
}

// A hyphen, an apostrophe or an invisible character inside a word is part of it, but a possessive
// 's isn't.
fn split_words(text: Str) -> List<Text> {
  unicode
    .split_where(text, c => not (is_word_char(c) or is_joiner(c)))
    .map(word => unicode.trim_where(word, c => not is_word_char(c)))
    .map(word => copy word.trim_suffix("'s").trim_suffix("’s"))
    .filter(word => not word.is_empty())
}

fn is_joiner(c: Char) -> Bool {
  c == '-' or spelling.is_apostrophe(c) or unicode.is_default_ignorable(c)
}

fn is_word_char(c: Char) -> Bool { spelling.is_letter_or_digit(c) or spelling.is_accent(c) }
