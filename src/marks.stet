// Which labels in a LIFT file are marks of restriction.
import ./lift { Label }
import ./spelling

// Each mark is a word or a phrase, kept as its pieces.
pub type Marks { phrases: List<List<Text>> }

// The last two are how FieldWorks keeps an entry out of a publication.
const usual_marks: List<Text> = [
  "restricted", "restriction", "restrictions", "do-not-publish", "DoNotPublishIn",
]

pub fn Marks.only(names: [Text]) -> Marks {
  Marks {
    phrases: names.map(name => spelling.pieces(name)).filter(phrase => not phrase.is_empty()),
  }
}

pub fn Marks.usual_and(names: [Text]) -> Marks { Marks.only(usual_marks + names) }

pub fn Marks.found_in(self, labels: [Label]) -> Bool { labels.any(label => @matches(label)) }

// What separates a value's items or sentences.
const separators = ascii_set(",;:.!?/()")

// A mark may be anywhere in a label's name. But a note can use the same word in passing, so in a
// value it has to come first, or to stand alone as it does in "sacred, restricted".
fn Marks.matches(self, label: Label) -> Bool {
  name = spelling.pieces(label.name)
  value = spelling.pieces(label.value)
  @phrases.any(phrase => {
    begins_with(value, phrase)
      or contains(value, phrase) and stands_alone(label.value, phrase)
      or contains(name, phrase) and not is_no(value)
  })
}

fn stands_alone(value: Str, phrase: [Text]) -> Bool {
  value.split_in(separators).any(item => spelling.pieces(item) == phrase)
}

// A longer value, such as "no women", is a restriction.
fn is_no(value: [Text]) -> Bool { value is [word] and word is "no" | "false" | "0" }

fn begins_with(pieces: [Text], phrase: [Text]) -> Bool { pieces.first_items(phrase.size) == phrase }

fn contains(pieces: [Text], phrase: [Text]) -> Bool {
  for at in 0..pieces.size {
    if begins_with(pieces[at..], phrase) { return true }
  }

  false
}
