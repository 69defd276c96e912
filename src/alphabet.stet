// Alphabetical order, in which a letter may be written with several characters, as ng is.
import unicode
import ./spelling

part declared_letters

// One character with its accents, folded.
type Symbol = Text

// One way to write the letter at position `rank` of the alphabet.
data Letter { symbols: List<Symbol>, rank: Size } where not symbols.is_empty()

pub type Alphabet {
  names: List<Text>,  // each letter as the community wrote it, by rank
  letters: List<Letter>,
  accented: Set<Symbol>,  // the letters' symbols that have accents, with each accent added in turn
}
  claim every letter in @letters { letter.rank < @names.size }

pub type BadAlphabet = empty | blank_letter(Text) | comma(Text) | repeated(Text)

pub BadAlphabet is Shown {
  fn text(self) -> Text {
    match self {
      :empty => "the alphabet has no letters"
      :blank_letter(name) => "a letter is missing in \"{name}\""
      :comma(name) => "put only spaces after a letter, and not the comma in \"{name}\""
      :repeated(name) => "the letter \"{name}\" is in the alphabet twice"
    }
  }
}

// Compare two keys with <. A key has the ranks of a text's letters, and then the folded text, which
// settles a tie between spellings such as a and á.
pub type SortKey = (List<Int>, Text)

const space_rank = -1

// Reads letters with spaces between them. Those that share a place are joined by /, as in "a/ā b".
pub fn Alphabet.parse(declaration: Str) -> Alphabet {
  names = unicode.words(declaration).map(name => copy name)
  if names.is_empty() { fail BadAlphabet.empty }

  var letters = List<Letter>(), accented = Set<Symbol>()
  for rank, name in names {
    if name.has(',') { fail BadAlphabet.comma(name) }
    for written in name.split('/') {
      symbols = split_symbols(written, symbol => {
        accented.add(symbol)
        true
      })

      if symbols.is_empty() { fail BadAlphabet.blank_letter(name) }
      if letters.any(letter => letter.symbols == symbols and letter.rank != rank) {
        fail BadAlphabet.repeated(written)
      }

      letters.push(Letter { symbols, rank })
    }
  }

  Alphabet { names, letters, accented }
}

pub fn Alphabet.a_to_z() -> Alphabet {
  Alphabet.parse("a b c d e f g h i j k l m n o p q r s t u v w x y z") catch _ {
    panic("a to z is an alphabet")
  }
}

// Keeps an accent only if `is_letter` accepts the symbol that it would make.
fn split_symbols(text: Str, is_letter: fn(Str) -> Bool) -> List<Symbol> {
  var symbols = List<Symbol>()
  for c in spelling.fold(text).chars {
    if spelling.is_accent(c) and edit symbols.last() is some(last) {
      if is_letter("{last}{c}") { last.push_char(c) }
    } else {
      symbols.push("{c}")
    }
  }

  symbols
}

// The letter that `symbols` begin with.
fn Alphabet.first_letter(self, symbols: [Symbol]) -> Letter? {
  claim (result is none) == @letters.all(letter => not begins_with(symbols, letter))
  claim if result is some(found) { @letters.has(found) and begins_with(symbols, found) }

  // A declared pair is never read as the shorter letter that it starts with.
  claim if result is some(found) {
    every letter in @letters {
      if begins_with(symbols, letter) { letter.symbols.size <= found.symbols.size }
    }
  }

  @letters.filter(letter => begins_with(symbols, letter)).max_by(letter => letter.symbols.size)
}

fn begins_with(symbols: [Symbol], letter: Letter) -> Bool {
  claim result == letter.symbols.is_prefix_of(symbols)

  letter.symbols.size <= symbols.size and symbols[..letter.symbols.size] == letter.symbols
}

fn Alphabet.symbols(self, text: Str) -> List<Symbol> {
  split_symbols(text, symbol => @accented.has(symbol))
}

// The ranks of the symbols from `at` on. A declared letter has one rank however many symbols it
// takes, and none of those symbols is read again.
spec fn Alphabet.reading(self, symbols: [Symbol], at: Int, is_first: Bool) -> [Int] {
  decreases symbols.size - at

  if not (0 <= at < symbols.size) { return [] }
  if @first_letter(symbols[at..]) is some(letter) {
    return [letter.rank] + @reading(symbols, at + letter.symbols.size, false)
  }

  match @undeclared_rank(symbols[at], is_first) {
    some(rank) => [rank] + @reading(symbols, at + 1, false)
    none => @reading(symbols, at + 1, is_first)
  }
}

fn Alphabet.ranks(self, text: Str) -> List<Int> {
  claim result == @reading(@symbols(text), 0, true)

  symbols = @symbols(text)
  var ranks = List<Int>(), at = 0
  while at < symbols.size {
    invariant ranks + @reading(symbols, at, ranks.is_empty()) == @reading(symbols, 0, true)

    if @first_letter(symbols[at..]) is some(letter) {
      ranks.push(letter.rank)
      at += letter.symbols.size
      continue
    }

    if @undeclared_rank(symbols[at], ranks.is_empty()) is some(rank) { ranks.push(rank) }
    at += 1
  }

  ranks
}

// A space comes before every letter, and a letter or a digit that the alphabet lacks comes after.
// Other punctuation has no rank, but it keeps the letters on either side of it apart.
fn Alphabet.undeclared_rank(self, symbol: Symbol, is_first: Bool) -> Int? {
  // Nothing else is ever taken for a declared letter.
  claim if result is some(rank) { not (0 <= rank < @names.size) }

  c = symbol.chars.first() else panic("a symbol has a character")
  if spelling.is_letter_or_digit(c) { return @names.size + Int(c) }
  if c == ' ' and not is_first { space_rank } else { none }
}

pub fn Alphabet.sort_key(self, text: Str) -> SortKey {
  claim result.0 == @reading(@symbols(text), 0, true)

  (@ranks(text), spelling.fold(text))
}

// The letter that `text` is filed under. It's empty if the text is all punctuation.
pub fn Alphabet.initial(self, text: Str) -> Text {
  rank = @ranks(text).first() else return ""
  if rank < @names.size { @names[rank] } else { "{Char(u32(rank - @names.size))}" }
}
