// Finds restricted words where other entries spell them out, as an example sentence may.
import ./lift { Entry, Example, Form, Reversal, Sense, Variant }
import ./spelling

// Each restricted word or phrase is kept as its pieces, and filed under the first of them.
pub type Secrets { by_first_piece: Map<Text, List<List<Text>>> }

// Whether `word` is one of the secrets.
pub spec fn Secrets.has(self, word: Str) -> Bool { @has_phrase(spelling.pieces(word)) }

spec fn Secrets.has_phrase(self, phrase: List<Text>) -> Bool {
  not phrase.is_empty() and @by_first_piece.get(phrase[0]) is some(filed) and filed.has(phrase)
}

// Whether `word` is spelled like one of `ordinary`, or is all punctuation.
pub spec fn is_exempt(word: Str, ordinary: [Text]) -> Bool {
  spelling.pieces(word).is_empty()
    or any other in ordinary { spelling.pieces(other) == spelling.pieces(word) }
}

// A spelling that's also an ordinary word isn't secret, since nobody could tell which was meant.
pub fn Secrets.of(restricted: [Text], ordinary: [Text]) -> Secrets {
  claim every word in restricted { result.has(word) or is_exempt(word, ordinary) }

  exempt = Set.of(ordinary.map(word => spelling.pieces(word)))
  phrases = restricted
    .map(word => spelling.pieces(word))
    .filter(phrase => not phrase.is_empty() and not exempt.has(phrase))
  Secrets { by_first_piece: phrases.group_by(phrase => phrase[0]) }
}

pub fn Secrets.includes(self, word: Str) -> Bool {
  claim result == @has(word)

  phrase = spelling.pieces(word)
  phrase.first() is some(first) and @by_first_piece.get(first) is some(filed) and filed.has(phrase)
}

// Only whole words count, whatever their case and the punctuation around them.
pub fn Secrets.found_in(self, text: Str) -> Bool {
  // No secret is missed, wherever it is in the text.
  claim result or every from in 0..spelling.pieces(text).size {
    every phrase: List<Text> {
      not (@has_phrase(phrase) and spelling.pieces(text)[from..].first_items(phrase.size) == phrase)
    }
  }

  if @by_first_piece.is_empty() { return false }
  pieces = spelling.pieces(text)
  for at, piece in pieces {
    phrases = @by_first_piece.get(piece) else continue
    if phrases.any(phrase => pieces[at..].first_items(phrase.size) == phrase) { return true }
  }

  false
}

fn Secrets.in_texts(self, texts: [Text]) -> Bool { texts.any(text => @found_in(text)) }

fn Secrets.in_forms(self, forms: [Form]) -> Bool { forms.any(form => @found_in(form.text)) }

pub spec fn Secrets.are_absent_from_frame(self, entry: Entry) -> Bool {
  every form in entry.headwords { not @found_in(form.text) }
    and every dialect in entry.dialects { not @found_in(dialect) }
    and every link in entry.variant_of {
      every dialect in link.dialects { not @found_in(dialect) }
    }
    and every sense in entry.senses {
      not @found_in(sense.word_class) and every dialect in sense.dialects { not @found_in(dialect) }
    }
}

// Whether a secret is in a part that the entry can't be printed without. Dropping a dialect's name,
// for instance, would offer the word for every dialect.
pub fn Secrets.in_frame_of(self, entry: Entry) -> Bool {
  claim result or @are_absent_from_frame(entry)

  @in_forms(entry.headwords)
    or @in_texts(entry.dialects)
    or entry.variant_of.any(link => @in_texts(link.dialects))
    or entry.senses.any(sense => @found_in(sense.word_class) or @in_texts(sense.dialects))
}

// This covers all the text that the book takes from an entry, apart from its language tags.
pub spec fn Secrets.are_absent_from(self, entry: Entry) -> Bool {
  @are_absent_from_frame(entry)
    and every relation in entry.relations { not @found_in(relation.kind) }
    and every variant in entry.variants {
      every form in variant.forms { not @found_in(form.text) }
        and every dialect in variant.dialects { not @found_in(dialect) }
    }
    and every sense in entry.senses {
      every form in sense.glosses { not @found_in(form.text) }
        and every reversal in sense.reversals { @are_absent_from_reversal(reversal) }
        and every form in sense.definitions { not @found_in(form.text) }
        and every relation in sense.relations { not @found_in(relation.kind) }
        and every example in sense.examples {
          every form in example.forms { not @found_in(form.text) }
            and every form in example.translations { not @found_in(form.text) }
        }
    }
}

spec fn Secrets.are_absent_from_reversal(self, reversal: Reversal) -> Bool {
  every form in reversal.forms { not @found_in(form.text) } and every main in reversal.mains {
    every form in main { not @found_in(form.text) }
  }
}

// Removes every other part that has a secret.
pub fn Secrets.removed_from(self, entry: Entry) -> Entry {
  claim if @are_absent_from_frame(entry) { @are_absent_from(result) }

  Entry {
    ..entry,
    variants: entry.variants.filter(variant => not @in_variant(variant)),
    senses: entry.senses.map(sense => @removed_from_sense(sense)),
    relations: entry.relations.filter(relation => not @found_in(relation.kind)),
  }
}

fn Secrets.removed_from_sense(self, sense: Sense) -> Sense {
  rest = Sense {
    ..sense,
    glosses: sense.glosses.filter(form => not @found_in(form.text)),
    reversals: sense.reversals.filter(reversal => not @in_reversal(reversal)),
    definitions: sense.definitions.filter(form => not @found_in(form.text)),
    examples: sense.examples.filter(example => not @in_example(example)),
    relations: sense.relations.filter(relation => not @found_in(relation.kind)),
  }

  Sense { ..rest, is_emptied: rest.is_blank() and not sense.is_blank() }
}

fn Secrets.in_variant(self, variant: Variant) -> Bool {
  @in_forms(variant.forms) or @in_texts(variant.dialects)
}

fn Secrets.in_reversal(self, reversal: Reversal) -> Bool {
  @in_forms(reversal.forms) or reversal.mains.any(main => @in_forms(main))
}

fn Secrets.in_example(self, example: Example) -> Bool {
  @in_forms(example.forms) or @in_forms(example.translations)
}
