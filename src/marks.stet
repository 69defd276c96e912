// Which labels in a LIFT file are marks of restriction.
import unicode
import ./lift { Label }
import ./spelling

// A mark is a word or a phrase, kept as its pieces, or a label's name and whole value.
pub type Marks { phrases: List<List<Text>>, pairs: List<Pair> }

// The name is kept as its pieces, and the value is folded.
data Pair { name: List<Text>, value: Text }

const usual_marks: List<Text> = [
  "restricted", "restriction", "restrictions", "publish = no", "publish = false", "publish = 0",
  "do-not-publish", "DoNotPublishIn",  // how FieldWorks keeps an entry out of a publication
]

// One that's written as "access = 2" is also a phrase, since a note may say just that.
pub fn Marks.only(names: [Text]) -> Marks {
  Marks {
    phrases: names.map(name => spelling.pieces(name)).filter(phrase => not phrase.is_empty()),
    pairs: read_pairs(names),
  }
}

pub fn Marks.usual_and(names: [Text]) -> Marks { Marks.only(usual_marks + names) }

fn read_pairs(marks: [Text]) -> List<Pair> {
  marks.filter_map(mark => {
    (name, value) = mark.cut('=')
    Pair { name: spelling.pieces(name), value: spelling.fold(unicode.words(try value).join(" ")) }
  })
}

pub fn Marks.found_in(self, labels: [Label]) -> Bool {
  labels.any(
    label => @in_value(label) or @in_name(label.name, label.value) or @in_split_name(label)
  )
}

// What separates a value's items or sentences.
const separators = ascii_set(",;:.!?/()")

// A note can use a mark's word in passing, so in any value but a trait's the mark has to come
// first, or to stand alone as it does in "sacred, restricted".
fn Marks.in_value(self, label: Label) -> Bool {
  value = spelling.pieces(label.value)
  @phrases.any(phrase => {
    if not contains(value, phrase) { return false }
    items = label.value.split_in(separators).map(item => spelling.pieces(item))
    if label.is_trait {
      affirms(value, phrase) or items.any(item => begins_with(item, phrase))
    } else {
      begins_with(value, phrase) or items.has(phrase)
    }
  })
}

fn Marks.in_name(self, name: Str, value: Str) -> Bool {
  words = spelling.pieces(name)
  @phrases.any(phrase => contains(words, phrase)) and not is_no(spelling.pieces(value))
    or @pairs.any(pair => pair.name == words and pair.value == spelling.fold(value))
}

fn Marks.in_split_name(self, label: Label) -> Bool {
  split = spelling.split_before_capitals(label.name)
  split != label.name and @in_name(split, label.value)
}

// A longer value, such as "no women", is a restriction.
fn is_no(value: [Text]) -> Bool { value is [word] and word is "no" | "false" | "0" }

// Whether the phrase is anywhere but straight after a word that denies it.
fn affirms(pieces: [Text], phrase: [Text]) -> Bool {
  for at in 0..pieces.size {
    is_denied = at > 0 and pieces[at - 1] is "not" | "no" | "non"
    if not is_denied and begins_with(pieces[at..], phrase) { return true }
  }

  false
}

fn begins_with(pieces: [Text], phrase: [Text]) -> Bool { pieces.first_items(phrase.size) == phrase }

fn contains(pieces: [Text], phrase: [Text]) -> Bool {
  for at in 0..pieces.size {
    if begins_with(pieces[at..], phrase) { return true }
  }

  false
}
