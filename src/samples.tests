// Short ways to write LIFT records in tests, to choose among them and to read the book.
import html
import random { Rng }
import ./alphabet { Alphabet }
import ./dictionary { Dictionary }
import ./lift { Entry, Form, Label, MainLink, Relation, Sense }
import ./marks { Marks }
import ./restriction { Screened }

pub fn local(text: Str) -> List<Form> { [Form { language: "qaa", text }] }

pub fn english(text: Str) -> List<Form> { [Form { language: "en", text }] }

pub fn restricted() -> List<Label> { [Label { name: "restricted", value: "true" }] }

pub fn see(target: Str) -> List<Relation> { [Relation { kind: "see", target }] }

// The sense's id is its gloss.
pub fn sense(gloss: Str) -> Sense { Sense { ids: [gloss], glosses: english(gloss) } }

// The entry's id is its headword.
pub fn word(headword: Str, glosses: [Text] = []) -> Entry {
  Entry { ids: [headword], headwords: local(headword), senses: glosses.map(gloss => sense(gloss)) }
}

pub fn variant_of(main: Str, headword: Str) -> Entry {
  Entry { ..word(headword), variant_of: [MainLink { target: main }] }
}

fn sample_alphabet() -> Alphabet { Alphabet.parse("a e i k n ng o s u") }

pub fn screened(entries: [Entry], ordinary: [Text] = []) -> Screened {
  restriction.screen(entries, Marks.usual_and([]), ordinary, sample_alphabet())
}

pub fn compiled(entries: [Entry]) -> Dictionary {
  dictionary.compile(screened(entries), sample_alphabet())
}

pub fn pick<T: Copy>(choices: [T], edit rng: Rng) -> T {
  rng.choice(choices) else panic("no choice")
}

// The lines that a reader sees on a page.
pub fn visible_lines(page: Str) -> List<Text> {
  var text = ""
  for token in html.tokens(page.cut_text("<body>").1 else page) {
    if token is :text(words) { text.add(words) }
  }

  text.lines().map(line => line.words().list().join(" ")).filter(line => not line.is_empty())
}
