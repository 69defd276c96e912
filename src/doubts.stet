// Finds the printed entries that may show a restricted word. Only a speaker can judge those.
import extra/multi_search { Searcher }
import ./alphabet { Alphabet, Spelling }
import ./lift { Entry }
import ./secrets { Secrets }
import ./spelling

// A shorter secret would be inside too many other words.
const min_secret_chars = 5

pub type Doubts {
  restricted_words: Secrets,
  bare_secrets: Searcher,
  alphabet: Alphabet,
  ordinary_words: Set<Spelling>,      // each excuses a headword that's just that word
  ordinary_phrases: Set<List<Text>>,  // their pieces, which excuse a near spelling in a text
  longest_ordinary: Size,
}

// `secrets` has the restricted words that aren't also the headword of a printed entry.
pub fn Doubts.of(
  take restricted_words: Secrets,
  secrets: [Text],
  ordinary: [Text],
  alphabet: Alphabet,
) -> Doubts {
  long =
    secrets.map(word => spelling.bare(word)).filter(word => word.char_count() >= min_secret_chars)
  bare_secrets = multi_search.compile(
    long.map(word => word.bytes),
    :overlapping,
    ignore_case: false,
  ) else panic("the secrets are too many to search for")
  phrases = ordinary.map(word => spelling.pieces(word))
  longest_ordinary = phrases.map(phrase => phrase.size).max() else 0
  ordinary_words = Set.of(ordinary.map(word => alphabet.spell(word)))
  Doubts {
    restricted_words,
    bare_secrets,
    alphabet,
    ordinary_words,
    ordinary_phrases: Set.of(phrases),
    longest_ordinary,
  }
}

pub fn Doubts.headwords_among(self, printed: [Entry]) -> List<Text> {
  printed.filter_map(entry => if @apply_to(entry) { copy entry.headwords[0].text } else { none })
}

fn Doubts.apply_to(self, entry: Entry) -> Bool {
  entry.headwords.any(form => @is_look_alike(form.text) or @is_near(form.text))
    or entry.variants.any(variant => variant.forms.any(form => @is_near(form.text)))
    or entry.senses.any(sense => {
      sense.examples.any(example => example.forms.any(form => @is_near(form.text)))
    })
}

fn Doubts.is_look_alike(self, headword: Str) -> Bool {
  @restricted_words.could_be(headword) and not @ordinary_words.has(@alphabet.spell(headword))
}

// Whether the text contains a bare secret, other than inside an ordinary spelling.
fn Doubts.is_near(self, text: Str) -> Bool {
  searched = spelling.bare(text)
  var is_found = false
  @bare_secrets.each_end(searched, (end, index) => {
    if is_found { return }
    start = end - @bare_secrets.needle_size(index)
    is_found = not @is_ordinary_at(text, word_at(searched, start), word_at(searched, end))
  })

  is_found
}

// Whether an ordinary spelling covers the text's words from `first` to `last`.
fn Doubts.is_ordinary_at(self, text: Str, first: Size, last: Size) -> Bool {
  words = text.split(' ').list()
  for from in max(last + 1 - @longest_ordinary, 0)..=first {
    for to in last..min(from + @longest_ordinary, words.size) {
      if @ordinary_phrases.has(spelling.pieces(words[from..=to].join(" "))) { return true }
    }
  }

  false
}

fn word_at(text: [u8], offset: Size) -> Size { text[..offset].count(byte => byte == ' ') }
