// Tells apart the words that differ just in a declared letter that's written with punctuation or a
// digit, as ta, ta: and ta? may. spelling.stet says when to use this.
part of alphabet

// Two texts are the same word or phrase if this is equal. Only `words` has the punctuation that's
// part of a declared letter, so ta and ta: have the same pieces.
pub data Spelling { pieces: List<Text>, words: List<Text> }

pub fn Alphabet.spell(self, text: Str) -> Spelling {
  claim result.pieces == spelling.pieces(text)

  Spelling { pieces: spelling.pieces(text), words: @words(text) }
}

// Splits folded text at all that's neither a letter nor part of a declared one.
fn Alphabet.words(self, text: Str) -> List<Text> {
  symbols = @symbols(text)
  var words: List<Text> = [""], declared_until = 0
  for at, written in split_symbols(text, _ => true) {
    if @first_letter(symbols[at..]) is some(letter) {
      declared_until = max(declared_until, at + letter.symbols.size)
    }

    is_in_word = at < declared_until or written.chars.all(spelling.is_letter)
    if is_in_word { words[words.size - 1].add(written) } else { words.push("") }
  }

  words.filter(word => not word.is_empty())
}

// Whether the text has one of a Spelling's `words`, with no letter straight before or after it.
pub fn has_word(text: Str, word: Str) -> Bool {
  chars = spelling.fold(text).char_list()
  wanted = word.char_list()
  any at in 0..chars.size {
    chars[at..].first_items(wanted.size) == wanted
      and not spelling.is_letter(chars[..at].last_where(c => not spelling.is_accent(c)) else ' ')
      and not spelling.is_letter(chars.get(at + wanted.size) else ' ')
  }
}

// What a headword is to a word whose pieces it has.
pub type Likeness =
  | same_word
  | another_word  // it differs just in declared letters
  | longer        // it has other pieces too, as a phrase does

// A headword isn't a sentence, so if ? is a letter, the headword ta? is another word than ta.
pub fn Alphabet.likeness(self, headword: Str, word: Spelling) -> Likeness {
  spelled = @spell(headword)
  if spelled.words.join("") != word.words.join("")
      and letter_runs(headword) == letter_runs(word.pieces.join(" ")) {
    return :another_word
  }

  if spelled.pieces == word.pieces { :same_word } else { :longer }
}

// The pieces that are made of letters.
fn letter_runs(text: Str) -> List<Text> {
  spelling.pieces(text).filter(piece => piece.chars.all(spelling.is_letter))
}
