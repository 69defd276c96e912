// Removes what the community has restricted. The rest of the program sees only what's left.
import ./alphabet { Alphabet }
import ./doubts { Doubts }
import ./lift { Entry, Form, Sense, Variant }
import ./link_kinds { Link }
import ./marks { Marks }
import ./promises {
  avoids, has_every_marked_id, has_every_variant, has_no_mark, has_variants_in, is_defined_word,
  is_marked_spelling, is_marked_whole,
}
import ./restricted_variants { RestrictedVariants }
import ./secrets { Secrets, is_exempt }
import ./spelling
import ./ties { Restricted }

part omissions

// Something that wasn't marked, but was left out because it has a restricted word.
pub type Omission = entry(position: Size) | part_of(headword: Text)

// Only `screen` can make one, so a book can't be made from entries that haven't been screened.
pub type Screened {
  pub readonly entries: List<Entry>,
  pub readonly omissions: List<Omission>,
  pub readonly doubtful: List<Text> = [],  // the headwords of the entries to check
  pub readonly restricted_count: Int,      // of whole entries
  hidden: Set<Text>,                       // the names that no link in the book may give
  secrets: Secrets,
}

// The entries' ids aren't screened, so ask this before printing one.
pub fn Screened.is_secret(self, text: Str) -> Bool { @secrets.found_in(text) }

// Only a word that's listed as ordinary, or that the book gives a meaning, can free a spelling. It
// has to be the same word, and one that differs in a declared letter frees just its own.
spec fn is_kept_secret(
  text: Text,
  screened: Screened,
  ordinary: [Text],
  alphabet: Alphabet,
) -> Bool {
  (screened.secrets.has(text) or is_exempt(text, ordinary, alphabet) or any word: Text {
    is_defined_word(word, screened.entries) and alphabet.spell(word) == alphabet.spell(text)
  })
    and (not screened.secrets.has_look_alike(text) or any word: Text {
      (ordinary.has(word) or is_defined_word(word, screened.entries))
        and spelling.pieces(word) == spelling.pieces(text)
    })
}

spec fn keeps_marked_spellings(
  screened: Screened,
  entries: [Entry],
  marks: Marks,
  ordinary: [Text],
  alphabet: Alphabet,
) -> Bool {
  every text: Text {
    if any entry in entries { is_marked_spelling(text, entry, marks) } {
      is_kept_secret(text, screened, ordinary, alphabet)
    }
  }
}

// `ordinary` lists the spellings that may be printed even though a restricted entry has them too.
pub fn screen(entries: [Entry], marks: Marks, ordinary: [Text], alphabet: Alphabet) -> Screened {
  claim every kept in result.entries { has_no_mark(kept, marks) }

  claim every kept in result.entries { avoids(kept, result.hidden) }
  claim has_every_marked_id(result.hidden, entries, marks)
  claim has_every_variant(result.hidden, entries)
  claim keeps_marked_spellings(result, entries, marks, ordinary, alphabet)
  claim every kept in result.entries { result.secrets.are_absent_from(kept) }

  links = List.filled_by(entries.size, at => link_kinds.links_in(entries[at], at, marks))
  restricted = Restricted.find(entries, links, marks)
  var hidden = restricted.ids()
  aliases = restricted.aliases(entries)
  written = restricted_spellings(entries, restricted, hidden.union(aliases), marks)
  spellings = written.flat_map(words => words)
  prove every text: Text {
    if any entry in entries { is_marked_spelling(text, entry, marks) } { spellings.has(text) }
  }

  restricted_words = Secrets.of(spellings, ordinary, alphabet)
  variants = RestrictedVariants.of(entries, written, aliases, restricted_words)

  // A restricted spelling is freed if the book gives it a meaning. Keeping one spelling secret may
  // take away the meaning of another, or a homograph, so this goes on until none is lost.
  var freed = look_alikes(entries, restricted, restricted_words)
  loop {
    secrets = Secrets.of(spellings, ordinary + copy freed, alphabet)
    screened = leave_out(entries, links, restricted, marks, hidden, secrets, variants)
    still_freed = defined_among(freed, screened.entries)
    telltales = telltale_headwords(entries, screened.entries)
    if still_freed == freed and telltales.all(word => hidden.has(word)) {
      prove every text in spellings { is_kept_secret(text, screened, ordinary, alphabet) }

      still_secret = spellings.filter(word => secrets.includes(word))
      doubts = Doubts.of(restricted_words, still_secret, ordinary, alphabet)
      doubtful = doubts.headwords_among(screened.entries)
      return Screened { ..screened, doubtful }
    }

    freed = still_freed
    hidden.extend(telltales)
  }
}

// The headwords that several entries have, but no two that are kept. To list a reference to one as
// broken for that reason would show that another word was left out.
fn telltale_headwords(entries: [Entry], kept: [Entry]) -> List<Text> {
  holders = kept.filter_map(entry => entry.shared_headword).group_by(word => word)
  shared = entries.filter_map(entry => entry.shared_headword)
  shared.filter(word => (holders.get(word)?.size else 0) < 2)
}

fn defined_among(words: [Text], kept: [Entry]) -> List<Text> {
  claim every word in result { is_defined_word(word, kept) }

  defined = Set.of(kept.flat_map(entry => defined_words(entry)))
  words.filter(word => defined.has(word))
}

// The headwords of unrestricted entries that have a restricted spelling.
fn look_alikes(entries: [Entry], restricted: Restricted, restricted_words: Secrets) -> List<Text> {
  var words = List<Text>()
  for at, entry in entries {
    if not restricted.has_entry(at) { words.extend(defined_words(entry)) }
  }

  words.filter(word => restricted_words.found_in(word))
}

// An entry's headwords, unless nothing in it says what they mean.
fn defined_words(entry: Entry) -> List<Text> {
  claim every word in result {
    any sense in entry.senses { sense.is_defined() }
      and any form in entry.headwords { form.text == word }
  }

  if entry.senses.any(sense => sense.is_defined()) { texts_of(entry.headwords) } else { [] }
}

// For each entry, the restricted spellings that are written in it. `names` has the ids and the
// aliases of what's restricted.
fn restricted_spellings(
  entries: [Entry],
  restricted: Restricted,
  names: Set<Text>,
  marks: Marks,
) -> List<List<Text>> {
  proved require every at, entry in entries {
    restricted.has_entry(at) or not is_marked_whole(entry, marks)
  }

  claim result.size == entries.size
  claim every at, entry in entries {
    every text: Text {
      if is_marked_spelling(text, entry, marks) { result[at].has(text) }
    }
  }

  List.filled_by(
    entries.size,
    at => spellings_in(entries[at], restricted.has_entry(at), names, marks),
  )
}

fn spellings_in(entry: Entry, is_restricted: Bool, hidden: Set<Text>, marks: Marks) -> List<Text> {
  proved require is_restricted or not is_marked_whole(entry, marks)
  claim every text: Text {
    if is_marked_spelling(text, entry, marks) { result.has(text) }
  }

  var spellings = List<Text>()
  if is_restricted {
    spellings = texts_of(entry.headwords) + texts_of(entry.stems)
  }

  for variant in entry.variants {
    if is_restricted or is_withheld(variant, marks, hidden) {
      spellings.extend(texts_of(variant.forms))
    }
  }

  spellings
}

fn texts_of(forms: [Form]) -> List<Text> {
  claim every form in forms { result.has(form.text) }

  forms.map(form => form.text)
}
