// Which labels in a LIFT file are marks of restriction.
import unicode
import ./lift { Label }
import ./spelling

// A mark is a word or a phrase, kept as its pieces, or a label's name and whole value.
pub type Marks { phrases: List<List<Text>>, pairs: List<Pair> }

// The name is kept as its pieces, and the value is folded. Neither has quotation marks.
data Pair { name: List<Text>, value: Text }

// The piece for a single quotation mark, which may be a glottal stop instead.
const quote = "'"

// The piece that stands between a value's items.
const separator = ";"

const usual_marks: List<Text> = [
  "restricted", "restriction", "restrictions", "publish = no", "publish = false", "publish = 0",
  "do-not-publish", "DoNotPublishIn",  // how FieldWorks keeps an entry out of a publication
]

// One that's written as "access = 2" is also a phrase, since a note may say just that.
pub fn Marks.only(names: [Text]) -> Marks {
  Marks {
    phrases: names.map(name => read_phrase(name)).filter(phrase => not phrase.is_empty()),
    pairs: names.filter_map(name => {
      (before, after) = name.cut('=')
      Pair { name: without_quotes(label_pieces(before)), value: whole_value(try after) }
    }),
  }
}

pub fn Marks.usual_and(names: [Text]) -> Marks { Marks.only(usual_marks + names) }

fn read_phrase(mark: Str) -> List<Text> {
  chars = spelling.fold(mark).char_list()
  is_quoted = chars is [first, .., last] and is_quotation_mark(first) and is_quotation_mark(last)
  label_pieces(
    if is_quoted { unicode.trim_where(spelling.fold(mark), is_quotation_mark) } else { mark }
  )
}

fn without_quotes(words: [Text]) -> List<Text> { words.filter(piece => piece != quote) }

fn whole_value(value: Str) -> Text {
  unicode.words(unicode.split_where(spelling.fold(value), is_quotation_mark).join("")).join(" ")
}

pub fn Marks.found_in(self, labels: [Label]) -> Bool {
  labels.any(
    label => @in_value(label) or @in_name(label.name, label.value) or @in_split_name(label)
  )
}

// A letter that looks like a quotation mark may be either, so the value is read both ways.
fn Marks.in_value(self, label: Label) -> Bool {
  items = split_items(label.value)
  @in_items(items.map(item => label_pieces(item)), label.is_trait)
    or label.value.chars.any(is_quoting_letter)
      and @in_items(items.map(item => spelling.pieces(item)), label.is_trait)
}

// A note can use a mark's word in passing, so in any value but a trait's the mark has to come
// first, or to stand alone as it does in "sacred, restricted".
fn Marks.in_items(self, items: [List<Text>], is_trait: Bool) -> Bool {
  value = items.join([separator])
  @occurrences(value).any(((start, end)) => {
    before = value[..start]
    if is_trait { return not (before.last() is some("not" | "no" | "non")) }
    before.all(piece => piece == quote or piece == separator)
      or is_edge(before.last_where(piece => piece != quote))
        and is_edge(value[end..].first_where(piece => piece != quote))
  })
}

fn is_edge(piece: read Text?) -> Bool { piece is none or piece == separator }

fn Marks.in_name(self, name: Str, value: Str) -> Bool {
  words = label_pieces(name)
  unquoted = without_quotes(words)
  not @occurrences(words).is_empty() and not is_no(label_pieces(value))
    or @pairs.any(pair => pair.name == unquoted and pair.value == whole_value(value))
}

fn Marks.in_split_name(self, label: Label) -> Bool {
  split = spelling.split_before_capitals(label.name)
  split != label.name and @in_name(split, label.value)
}

// A longer value, such as "no women", is a restriction.
fn is_no(value: [Text]) -> Bool { value is [word] and word is "no" | "false" | "0" }

// Where each phrase starts and ends among the pieces.
fn Marks.occurrences(self, text: [Text]) -> List<(Size, Size)> {
  var found = List<(Size, Size)>()
  for start, piece in text {
    for phrase in @phrases {
      if phrase.first() == piece and end_of(phrase, text, start) is some(end) {
        found.push((start, end))
      }
    }
  }

  found
}

// Punctuation inside a phrase doesn't hide it, as in "men - only" or "publish = 'no'".
fn end_of(phrase: [Text], text: [Text], start: Size) -> Size? {
  var at = start
  for wanted in phrase {
    at += try text[at..].find_where(
      piece => piece == wanted or piece != quote and piece != separator
    )
    if text[at] != wanted { return none }
    at += 1
  }

  at
}

// Splits a value into its items or sentences. Each keeps the punctuation that comes before it.
fn split_items(value: Str) -> List<Text> {
  chars = spelling.on_paper(value).char_list()
  var items: List<Text> = [""]
  for at, c in chars {
    // A hyphen is typed for a dash if it's doubled, or has a space beside it.
    is_dash = spelling.is_hyphen(c)
      and [chars.get(at - 1), chars.get(at + 1)].any(
        beside => beside is some(other) and (other == ' ' or spelling.is_hyphen(other))
      )
    if is_dash or is_separator(c) { items.push("") }
    items[items.size - 1].push_char(c)
  }

  items
}

fn is_separator(c: Char) -> Bool {
  match unicode.category(c) {
    :dash_punctuation => not spelling.is_hyphen(c)
    :open_punctuation | :close_punctuation => not (c is '‚' | '„')
    else => c is ',' | ';' | ':' | '.' | '!' | '?' | '/' | '−' | '<' | '>' | '|' | '¦' | '‖' | '｜'
  }
}

// As spelling.pieces, but a letter that looks like a quotation mark is read as one, so that it
// can't hide a mark.
fn label_pieces(text: Str) -> List<Text> {
  spelling.pieces(unicode.split_where(text, is_quoting_letter).join(quote))
}

// Unicode calls these letters, but they look like quotation marks.
fn is_quoting_letter(c: Char) -> Bool {
  c is '\u{2b9}'..='\u{2bf}' | '\u{2ca}' | '\u{2cb}' | '\u{2ee}'
}

fn is_quotation_mark(c: Char) -> Bool {
  c is '\'' | '"' | '`' | '´' | '‚' | '„' | '\u{2032}' | '\u{2033}'
    or unicode.category(c) is :initial_punctuation | :final_punctuation
    or is_quoting_letter(c)
}
