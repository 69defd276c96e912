// Removes what the community has restricted. The rest of the program sees only what's left.
import ./alphabet { Alphabet }
import ./copies { Copies }
import ./doubts { Doubts }
import ./lift { Entry, Form, Sense, Variant }
import ./link_kinds { Link }
import ./marks { Marks }
import ./promises {
  avoids, has_every_marked_id, has_every_variant, has_no_mark, has_variants_in, is_defined_word,
  is_marked_spelling, is_marked_whole,
}
import ./secrets { Secrets, is_exempt }
import ./spelling
import ./ties { Restricted }

// Something that wasn't marked, but was left out because it has a restricted word.
pub type Omission = entry(position: Size) | part_of(headword: Text)

// Only `screen` can make one, so a book can't be made from entries that haven't been screened.
pub type Screened {
  pub readonly entries: List<Entry>,
  pub readonly omissions: List<Omission>,
  pub readonly doubtful: List<Text> = [],  // the headwords of the entries to check
  pub readonly restricted_count: Int,      // of whole entries
  hidden: Set<Text>,                       // the ids of what was removed
  secrets: Secrets,
}

// The entries' ids aren't screened, so ask this before printing one.
pub fn Screened.is_secret(self, text: Str) -> Bool { @secrets.found_in(text) }

// Only a word that's listed as ordinary, or that the book gives a meaning, can free a spelling. It
// has to be the same word, and one that differs in a declared letter frees just its own.
spec fn is_kept_secret(
  text: Text,
  screened: Screened,
  ordinary: [Text],
  alphabet: Alphabet,
) -> Bool {
  (screened.secrets.has(text) or is_exempt(text, ordinary, alphabet) or any word: Text {
    is_defined_word(word, screened.entries) and alphabet.spell(word) == alphabet.spell(text)
  })
    and (not screened.secrets.has_look_alike(text) or any word: Text {
      (ordinary.has(word) or is_defined_word(word, screened.entries))
        and spelling.pieces(word) == spelling.pieces(text)
    })
}

spec fn keeps_marked_spellings(
  screened: Screened,
  entries: [Entry],
  marks: Marks,
  ordinary: [Text],
  alphabet: Alphabet,
) -> Bool {
  every text: Text {
    if any entry in entries { is_marked_spelling(text, entry, marks) } {
      is_kept_secret(text, screened, ordinary, alphabet)
    }
  }
}

// `ordinary` lists the spellings that may be printed even though a restricted entry has them too.
pub fn screen(
  entries: [Entry],
  marks: Marks,
  ordinary: [Text] = [],
  alphabet: Alphabet = Alphabet.a_to_z(),
) -> Screened {
  claim every kept in result.entries { has_no_mark(kept, marks) }

  claim every kept in result.entries { avoids(kept, result.hidden) }
  claim has_every_marked_id(result.hidden, entries, marks)
  claim has_every_variant(result.hidden, entries)
  claim keeps_marked_spellings(result, entries, marks, ordinary, alphabet)
  claim every kept in result.entries { result.secrets.are_absent_from(kept) }

  links = List.filled_by(entries.size, at => link_kinds.links_in(entries[at], at, marks))
  restricted = Restricted.find(entries, links, marks)
  var hidden = restricted.ids()
  aliases = restricted.aliases(entries)
  withheld = hidden.union(aliases)
  spellings = secret_spellings(entries, restricted, withheld, marks)
  restricted_words = Secrets.of(spellings, ordinary, alphabet)
  written = List.filled_by(entries.size, at => {
    spellings_in(entries[at], restricted.has_entry(at), withheld, marks)
  })

  copies = Copies.of(entries, written, aliases, restricted_words)

  // A restricted spelling is an ordinary word if the book gives it a meaning. Keeping one spelling
  // secret may take away the meaning of another, or a homograph, so this goes on until none is
  // lost.
  var shared = look_alikes(entries, restricted, restricted_words)
  loop {
    secrets = Secrets.of(spellings, ordinary + copy shared, alphabet)
    screened = leave_out(entries, links, restricted, marks, hidden, secrets, copies)
    defined = defined_among(shared, screened.entries)
    unshared = no_longer_shared(entries, screened.entries)
    if defined == shared and unshared.all(word => hidden.has(word)) {
      prove every text in spellings { is_kept_secret(text, screened, ordinary, alphabet) }

      doubts =
        Doubts.of(restricted_words, spellings.filter(word => secrets.includes(word)), ordinary)
      doubtful = doubts.headwords_among(screened.entries)
      return Screened { ..screened, doubtful }
    }

    shared = defined
    hidden.extend(unshared)
  }
}

// The headwords that several entries have, but no two that are kept. To list a reference to one as
// broken for that reason would show that another word was left out.
fn no_longer_shared(entries: [Entry], kept: [Entry]) -> List<Text> {
  holders = kept.filter_map(entry => entry.shared_headword).group_by(word => word)
  shared = entries.filter_map(entry => entry.shared_headword)
  shared.filter(word => (holders.get(word)?.size else 0) < 2)
}

fn defined_among(words: [Text], kept: [Entry]) -> List<Text> {
  claim every word in result { is_defined_word(word, kept) }

  defined = Set.of(kept.flat_map(entry => defined_words(entry)))
  words.filter(word => defined.has(word))
}

// The headwords of unrestricted entries that have a restricted spelling.
fn look_alikes(entries: [Entry], restricted: Restricted, restricted_words: Secrets) -> List<Text> {
  var words = List<Text>()
  for at, entry in entries {
    if not restricted.has_entry(at) { words.extend(defined_words(entry)) }
  }

  words.filter(word => restricted_words.found_in(word))
}

// An entry's headwords, unless nothing in it says what they mean.
fn defined_words(entry: Entry) -> List<Text> {
  claim every word in result {
    any sense in entry.senses { sense.is_defined() }
      and any form in entry.headwords { form.text == word }
  }

  if entry.senses.any(sense => sense.is_defined()) { texts_of(entry.headwords) } else { [] }
}

// Leaves out the restricted entries, and all that would show a mark, a hidden id or a secret.
fn leave_out(
  entries: [Entry],
  links: [List<Link>],
  restricted: Restricted,
  marks: Marks,
  restricted_ids: Set<Text>,
  secrets: Secrets,
  copies: Copies,
) -> Screened {
  proved require every at, entry in entries {
    restricted.has_entry(at) or not is_marked_whole(entry, marks)
  }

  claim identical(result.secrets, secrets) and result.hidden.has_all(restricted_ids)
  claim has_every_variant(result.hidden, entries)
  claim every kept in result.entries { has_no_mark(kept, marks) }
  claim every kept in result.entries { avoids(kept, result.hidden) }
  claim every kept in result.entries { secrets.are_absent_from(kept) }

  var hidden = restricted_ids
  is_revealing = find_revealing(entries, links, secrets, copies)
  hide_chosen(entries, is_revealing, edit hidden)

  var kept = List<Entry>(), omissions = List<Omission>()
  for at, entry in entries {
    if restricted.has_entry(at) or not entry.is_printable() { continue }
    if is_revealing[at] or is_tied(entry, hidden) {
      omissions.push(:entry(at))
      continue
    }

    (cleaned, had_secret) =
      clean(at, restricted.removed_from(at, entry), marks, hidden, secrets, copies)
    if had_secret { omissions.push(:part_of(entry.headwords[0].text)) }
    kept.push(cleaned)
  }

  emptied = Set.of(kept.flat_map(entry => emptied_ids(entry)))
  var unlinked = List<Entry>()
  for entry in kept {
    prove has_no_mark(entry, marks) and avoids(entry, hidden) and secrets.are_absent_from(entry)
    unlinked.push(without_emptied_references(entry, emptied))
  }

  restricted_count = restricted.entry_count()
  Screened { entries: unlinked, omissions, restricted_count, hidden, secrets }
}

fn emptied_ids(entry: Entry) -> List<Text> {
  entry.senses.filter(sense => sense.is_emptied).flat_map(sense => sense.ids)
}

// The references to and from a meaning that has lost all its text would pass to its word, and so
// seem to be about the word's other meanings.
fn without_emptied_references(entry: Entry, emptied: Set<Text>) -> Entry {
  claim every marks: Marks {
    if has_no_mark(entry, marks) { has_no_mark(result, marks) }
  }

  claim every ids: Set<Text> {
    if avoids(entry, ids) { avoids(result, ids) }
  }

  claim every secrets: Secrets {
    if secrets.are_absent_from(entry) { secrets.are_absent_from(result) }
  }

  senses = entry.senses.map(sense => Sense {
    ..sense,
    relations: sense.relations.filter(
      relation => not (sense.is_emptied or emptied.has(relation.target))
    ),
  })

  relations = entry.relations.filter(relation => not emptied.has(relation.target))
  Entry { ..entry, senses, relations }
}

fn secret_spellings(
  entries: [Entry],
  restricted: Restricted,
  hidden: Set<Text>,
  marks: Marks,
) -> List<Text> {
  proved require every at, entry in entries {
    restricted.has_entry(at) or not is_marked_whole(entry, marks)
  }

  claim every entry in entries {
    every text: Text {
      if is_marked_spelling(text, entry, marks) { result.has(text) }
    }
  }

  var spellings = List<Text>()
  for at, entry in entries {
    spellings.extend(spellings_in(entry, restricted.has_entry(at), hidden, marks))
  }

  spellings
}

fn spellings_in(entry: Entry, is_restricted: Bool, hidden: Set<Text>, marks: Marks) -> List<Text> {
  proved require is_restricted or not is_marked_whole(entry, marks)
  claim every text: Text {
    if is_marked_spelling(text, entry, marks) { result.has(text) }
  }

  var spellings = List<Text>()
  if is_restricted {
    spellings = texts_of(entry.headwords) + texts_of(entry.stems)
  }

  for variant in entry.variants {
    if is_restricted or is_withheld(variant, marks, hidden) {
      spellings.extend(texts_of(variant.forms))
    }
  }

  spellings
}

fn texts_of(forms: [Form]) -> List<Text> {
  claim every form in forms { result.has(form.text) }

  forms.map(form => form.text)
}

// Says of each entry whether printing it would give a restricted word away. An id usually spells
// its headword, so even a broken link can show whose variant or compound it is.
fn find_revealing(
  entries: [Entry],
  links: [List<Link>],
  secrets: Secrets,
  copies: Copies,
) -> List<Bool> {
  claim result.size == entries.size
  claim every at, entry in entries { result[at] or secrets.are_absent_from_frame(entry) }

  known = Set.of(entries.flat_map(entry => if entry.is_printable() { entry.all_ids() } else { [] }))
  List.filled_by(entries.size, at => {
    entry = entries[at]
    secrets.in_frame_of(entry) or copies.has_entry(at, entry) or links[at].any(link => {
      link.depends_on_target() and not known.has(link.target) and secrets.found_in(link.target)
    })
  })
}

fn hide_chosen(entries: [Entry], is_chosen: [Bool], edit hidden: Set<Text>) {
  claim hidden.has_all(old hidden)
  claim has_every_variant(hidden, entries)

  for at, entry in entries {
    if is_chosen[at] { hidden.extend(entry.owned_ids()) }
  }

  spread(entries, edit hidden)
}

// Returns what may be printed of an entry, and whether an unmarked part of it had a secret.
fn clean(
  at: Size,
  entry: Entry,
  marks: Marks,
  hidden: Set<Text>,
  secrets: Secrets,
  copies: Copies,
) -> (Entry, Bool) {
  proved require not marks.found_in(entry.labels), secrets.are_absent_from_frame(entry)
  proved require not has_any(hidden, entry.ids), not has_any(hidden, entry.main_ids())
  claim has_no_mark(result.0, marks)
  claim avoids(result.0, hidden)
  claim secrets.are_absent_from(result.0)

  unmarked = public_part(entry, marks, hidden)
  cleaned = without_secrets(copies.removed_from(at, unmarked), secrets)
  has_changed = cleaned != unmarked
  (cleaned, has_changed)
}

fn without_secrets(entry: Entry, secrets: Secrets) -> Entry {
  claim if secrets.are_absent_from_frame(entry) { secrets.are_absent_from(result) }
  claim every marks: Marks {
    if has_no_mark(entry, marks) { has_no_mark(result, marks) }
  }

  claim every ids: Set<Text> {
    if avoids(entry, ids) { avoids(result, ids) }
  }

  secrets.removed_from(entry)
}

// Whether this is the same word as something hidden: a copy with the same id, or a variant of it.
fn is_tied(entry: Entry, hidden: Set<Text>) -> Bool {
  has_any(hidden, entry.ids)
    or has_any(hidden, entry.main_ids())
    or entry.loses_every_meaning(sense => is_tied_sense(sense, hidden))
    or has_any(hidden, entry.pointed_ids())
}

fn is_tied_sense(sense: Sense, hidden: Set<Text>) -> Bool {
  has_any(hidden, sense.ids) or has_any(hidden, sense.main_ids)
}

fn has_any(hidden: Set<Text>, ids: [Text]) -> Bool { ids.any(id => hidden.has(id)) }

// Hides the variants of what's hidden, then their variants, and so on.
fn spread(entries: [Entry], edit hidden: Set<Text>) {
  claim hidden.has_all(old hidden)
  claim has_every_variant(hidden, entries)

  loop {
    reached = entries.flat_map(entry => tied_ids(entry, hidden))
    if reached.all(id => hidden.has(id)) { return }
    hidden.extend(reached)
  }
}

fn tied_ids(entry: Entry, hidden: Set<Text>) -> List<Text> {
  claim if every id in result { hidden.has(id) } { has_variants_in(hidden, entry) }

  if is_tied(entry, hidden) { return entry.owned_ids() }
  entry.senses.filter(sense => is_tied_sense(sense, hidden)).flat_map(sense => sense.ids)
}

fn is_withheld(variant: Variant, marks: Marks, hidden: Set<Text>) -> Bool {
  marks.found_in(variant.labels) or variant.target is some(id) and hidden.has(id)
}

fn public_part(entry: Entry, marks: Marks, hidden: Set<Text>) -> Entry {
  claim if not marks.found_in(entry.labels) { has_no_mark(result, marks) }
  claim if not (has_any(hidden, entry.ids) or has_any(hidden, entry.main_ids())) {
    avoids(result, hidden)
  }

  senses = entry.senses
    .filter(sense => not marks.found_in(sense.labels) and not is_tied_sense(sense, hidden))
    .map(sense => Sense {
      ..sense,
      examples: sense.examples.filter(example => not marks.found_in(example.labels)),
      relations: sense.relations.filter(relation => not hidden.has(relation.target)),
    })

  variants = entry.variants.filter(variant => not is_withheld(variant, marks, hidden))
  relations = entry.relations.filter(relation => not hidden.has(relation.target))
  Entry { ..entry, senses, variants, relations }
}
