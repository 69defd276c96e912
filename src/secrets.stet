// Finds restricted words where other entries spell them out, as an example sentence may.
import ./alphabet { Alphabet, Spelling, has_word }
import ./lift { Entry, Example, Form, Reversal, Sense, Variant }
import ./marks { Marks }
import ./promises { avoids, has_no_mark }
import ./spelling

// A restricted word or phrase. It's usually found by its pieces alone, so ta gives ta: away. But if
// an ordinary word has those pieces too, a text also needs this one's declared letters.
data Secret { spelling: Spelling, needs_letters: Bool }

// Each secret is filed under the first of its pieces.
pub type Secrets { alphabet: Alphabet, by_first_piece: Map<Text, List<Secret>> }

// Whether `word` is one of the secrets.
pub spec fn Secrets.has(self, word: Str) -> Bool {
  @has_secret(Secret { spelling: @alphabet.spell(word), needs_letters: false })
    or @has_look_alike(word)
}

// Whether `word` is a secret that only its declared letters tell from an ordinary word.
pub spec fn Secrets.has_look_alike(self, word: Str) -> Bool {
  @has_secret(Secret { spelling: @alphabet.spell(word), needs_letters: true })
}

spec fn Secrets.has_secret(self, secret: Secret) -> Bool {
  not secret.spelling.pieces.is_empty()
    and @by_first_piece.get(secret.spelling.pieces[0]) is some(filed)
    and filed.has(secret)
}

// Whether `word` is spelled like one of `ordinary`, or is all punctuation.
pub spec fn is_exempt(word: Str, ordinary: [Text], alphabet: Alphabet) -> Bool {
  spelling.pieces(word).is_empty()
    or any other in ordinary { alphabet.spell(other) == alphabet.spell(word) }
}

// A spelling that's also an ordinary word isn't secret, since nobody could tell which was meant.
pub fn Secrets.of(restricted: [Text], ordinary: [Text], alphabet: Alphabet) -> Secrets {
  claim every word in restricted { result.has(word) or is_exempt(word, ordinary, alphabet) }
  claim every word in restricted {
    if result.has_look_alike(word) {
      any other in ordinary { spelling.pieces(other) == spelling.pieces(word) }
    }
  }

  exempt = Set.of(ordinary.map(word => alphabet.spell(word)))
  look_alikes = Set.of(ordinary.map(word => spelling.pieces(word)))
  secrets = restricted
    .map(word => alphabet.spell(word))
    .filter(spelled => not spelled.pieces.is_empty() and not exempt.has(spelled))
    .map(spelled => Secret { spelling: spelled, needs_letters: look_alikes.has(spelled.pieces) })
  prove every secret in secrets {
    secret.needs_letters == look_alikes.has(secret.spelling.pieces)
  }

  Secrets { alphabet, by_first_piece: secrets.group_by(secret => secret.spelling.pieces[0]) }
}

pub fn Secrets.includes(self, word: Str) -> Bool {
  claim result == @has(word)

  spelled = @alphabet.spell(word)
  spelled.pieces.first() is some(first)
    and @by_first_piece.get(first) is some(filed)
    and filed.any(secret => secret.spelling == spelled)
}

// Whether the text has the secret's pieces in a row, and its declared letters if it needs them.
spec fn Secrets.shows(self, text: Str, secret: Secret) -> Bool {
  wanted = secret.spelling.pieces
  @has_secret(secret)
    and any from in 0..spelling.pieces(text).size {
      spelling.pieces(text)[from..].first_items(wanted.size) == wanted
    }
    and (not secret.needs_letters or every word in secret.spelling.words { has_word(text, word) })
}

// Only whole words count, whatever their case and the punctuation around them. That includes
// what could be a declared letter, as in "nakur?".
fn Secrets.any_in(self, text: Str, counts: fn(Spelling) -> Bool) -> Bool {
  claim result or every secret: Secret { not (@shows(text, secret) and counts(secret.spelling)) }

  if @by_first_piece.is_empty() { return false }
  pieces = spelling.pieces(text)
  for at, piece in pieces {
    filed = @by_first_piece.get(piece) else continue
    is_found = filed.any(secret => {
      pieces[at..].first_items(secret.spelling.pieces.size) == secret.spelling.pieces
        and secret.has_needed_letters_in(text)
        and counts(secret.spelling)
    })

    if is_found { return true }
  }

  false
}

fn Secret.has_needed_letters_in(self, text: Str) -> Bool {
  not @needs_letters or @spelling.words.all(word => has_word(text, word))
}

pub fn Secrets.found_in(self, text: Str) -> Bool {
  // No secret is missed, wherever it is in the text.
  claim result or every secret: Secret { not @shows(text, secret) }

  @any_in(text, _ => true)
}

// As `found_in`, but a headword that differs from a secret just in declared letters doesn't have
// it.
fn Secrets.in_headword(self, headword: Str) -> Bool {
  claim result or every secret: Secret {
    if @shows(headword, secret) {
      @alphabet.likeness(headword, secret.spelling) is :another_word
    }
  }

  @any_in(headword, secret => @alphabet.likeness(headword, secret) is not :another_word)
}

// Whether the whole headword could be taken for a secret.
pub fn Secrets.could_be(self, headword: Str) -> Bool {
  @any_in(headword, secret => @alphabet.likeness(headword, secret) is not :longer)
}

fn Secrets.in_texts(self, texts: [Text]) -> Bool { texts.any(text => @found_in(text)) }

fn Secrets.in_forms(self, forms: [Form]) -> Bool { forms.any(form => @found_in(form.text)) }

pub spec fn Secrets.are_absent_from_frame(self, entry: Entry) -> Bool {
  every form in entry.headwords { not @in_headword(form.text) }
    and every dialect in entry.dialects { not @found_in(dialect) }
    and every link in entry.variant_of {
      every dialect in link.dialects { not @found_in(dialect) }
    }
    and every sense in entry.senses {
      not @found_in(sense.word_class) and every dialect in sense.dialects { not @found_in(dialect) }
    }
}

// Whether a secret is in a part that the entry can't be printed without. Dropping a dialect's name,
// for instance, would offer the word for every dialect.
pub fn Secrets.in_frame_of(self, entry: Entry) -> Bool {
  claim result or @are_absent_from_frame(entry)

  entry.headwords.any(form => @in_headword(form.text))
    or @in_texts(entry.dialects)
    or entry.variant_of.any(link => @in_texts(link.dialects))
    or entry.senses.any(sense => @found_in(sense.word_class) or @in_texts(sense.dialects))
}

// This covers all the text that the book takes from an entry, apart from its language tags.
pub spec fn Secrets.are_absent_from(self, entry: Entry) -> Bool {
  @are_absent_from_frame(entry)
    and every relation in entry.relations { not @found_in(relation.kind) }
    and every variant in entry.variants {
      every form in variant.forms { not @found_in(form.text) }
        and every dialect in variant.dialects { not @found_in(dialect) }
    }
    and every sense in entry.senses {
      every form in sense.glosses { not @found_in(form.text) }
        and every reversal in sense.reversals { @are_absent_from_reversal(reversal) }
        and every form in sense.definitions { not @found_in(form.text) }
        and every relation in sense.relations { not @found_in(relation.kind) }
        and every example in sense.examples {
          every form in example.forms { not @found_in(form.text) }
            and every form in example.translations { not @found_in(form.text) }
        }
    }
}

spec fn Secrets.are_absent_from_reversal(self, reversal: Reversal) -> Bool {
  every form in reversal.forms { not @found_in(form.text) } and every main in reversal.mains {
    every form in main { not @found_in(form.text) }
  }
}

// Removes every other part that has a secret.
pub fn Secrets.removed_from(self, entry: Entry) -> Entry {
  claim if @are_absent_from_frame(entry) { @are_absent_from(result) }

  // It brings back nothing that was taken out for another reason.
  claim every marks: Marks {
    if has_no_mark(entry, marks) { has_no_mark(result, marks) }
  }

  claim every ids: Set<Text> {
    if avoids(entry, ids) { avoids(result, ids) }
  }

  Entry {
    ..entry,
    variants: entry.variants.filter(variant => not @in_variant(variant)),
    senses: entry.senses.map(sense => @removed_from_sense(sense)),
    relations: entry.relations.filter(relation => not @found_in(relation.kind)),
  }
}

fn Secrets.removed_from_sense(self, sense: Sense) -> Sense {
  rest = Sense {
    ..sense,
    glosses: sense.glosses.filter(form => not @found_in(form.text)),
    reversals: sense.reversals.filter(reversal => not @in_reversal(reversal)),
    definitions: sense.definitions.filter(form => not @found_in(form.text)),
    examples: sense.examples.filter(example => not @in_example(example)),
    relations: sense.relations.filter(relation => not @found_in(relation.kind)),
  }

  Sense { ..rest, is_emptied: rest.is_blank() and not sense.is_blank() }
}

fn Secrets.in_variant(self, variant: Variant) -> Bool {
  @in_forms(variant.forms) or @in_texts(variant.dialects)
}

fn Secrets.in_reversal(self, reversal: Reversal) -> Bool {
  @in_forms(reversal.forms) or reversal.mains.any(main => @in_forms(main))
}

fn Secrets.in_example(self, example: Example) -> Bool {
  @in_forms(example.forms) or @in_forms(example.translations)
}
