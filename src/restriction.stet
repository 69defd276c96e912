// Removes what the community has restricted. The rest of the program sees only what's left.
import ./lift { Entry, Form, Sense, Variant }
import ./marks { Marks }
import ./secrets { Secrets }

// Something that wasn't marked, but was left out because it has a restricted word.
pub type Omission = entry(position: Size) | part_of(headword: Text)

// Only `screen` can make one, so a book can't be made from entries that haven't been screened.
pub type Screened {
  pub readonly entries: List<Entry>,
  pub readonly omissions: List<Omission>,
  secrets: Secrets,
}

// The entries' ids aren't screened, so ask this before printing one.
pub fn Screened.is_secret(self, text: Str) -> Bool { @secrets.found_in(text) }

// `ordinary` lists the spellings that may be printed even though a restricted entry has them too.
pub fn screen(entries: [Entry], marks: Marks, ordinary: [Text] = []) -> Screened {
  var hidden = Set.of(entries.flat_map(entry => marked_ids(entry, marks)))
  spread(entries, edit hidden)
  is_restricted = entries.map(entry => is_marked(entry, marks) or is_tied(entry, hidden))
  secrets = find_secrets(entries, is_restricted, marks, ordinary)

  // An entry that would give a restricted word away is hidden in the same way.
  known_ids =
    Set.of(entries.flat_map(entry => entry.ids + entry.senses.flat_map(sense => sense.ids)))
  is_revealing = entries.map(entry => reveals(entry, secrets, known_ids))
  for at, entry in entries {
    if is_revealing[at] { hidden.extend(owned_ids(entry)) }
  }

  spread(entries, edit hidden)

  var kept = List<Entry>(), omissions = List<Omission>()
  for at, entry in entries {
    if is_restricted[at] or not entry.is_printable() { continue }
    if is_revealing[at] or is_tied(entry, hidden) {
      omissions.push(:entry(at))
      continue
    }

    unmarked = public_part(entry, marks, hidden)
    cleaned = secrets.removed_from(unmarked)
    if cleaned != unmarked { omissions.push(:part_of(entry.headwords[0].text)) }
    kept.push(cleaned)
  }

  Screened { entries: kept, omissions, secrets }
}

// The headword of an unrestricted entry is an ordinary word, if that entry has a meaning of its
// own.
fn find_secrets(
  entries: [Entry],
  is_restricted: [Bool],
  marks: Marks,
  ordinary: [Text],
) -> Secrets {
  var secret = List<Form>(), public = List<Form>()
  for at, entry in entries {
    if is_restricted[at] {
      secret.extend(entry.headwords + entry.stems)
    } else if entry.is_printable() and entry.senses.any(sense => not sense.is_blank()) {
      public.extend(entry.headwords)
    }

    for variant in entry.variants {
      if is_restricted[at] or marks.found_in(variant.labels) { secret.extend(variant.forms) }
    }
  }

  Secrets.of(secret.map(form => form.text), ordinary + public.map(form => form.text))
}

// An id usually spells its headword, so a variant's broken link can still show whose variant it is.
fn reveals(entry: Entry, secrets: Secrets, known_ids: Set<Text>) -> Bool {
  secrets.in_frame_of(entry)
    or entry.variant_of.any(id => not known_ids.has(id) and secrets.found_in(id))
}

// Whether anything in the file has this mark.
pub fn is_used(mark: Text, entries: [Entry]) -> Bool {
  marks = Marks.only([mark])
  entries.any(entry => {
    marks.found_in(entry.labels)
      or entry.variants.any(variant => marks.found_in(variant.labels))
      or entry.senses.any(sense => {
        marks.found_in(sense.labels)
          or sense.examples.any(example => marks.found_in(example.labels))
      })
  })
}

// Marking all of an entry's meanings restricts the word itself.
fn is_marked(entry: Entry, marks: Marks) -> Bool {
  marks.found_in(entry.labels) or loses_every_meaning(entry, sense => marks.found_in(sense.labels))
}

fn loses_every_meaning(entry: Entry, is_hidden: fn(Sense) -> Bool) -> Bool {
  entry.senses.any(is_hidden) and entry.senses.all(sense => is_hidden(sense) or sense.is_blank())
}

// The ids that this entry's own marks hide.
fn marked_ids(entry: Entry, marks: Marks) -> List<Text> {
  if is_marked(entry, marks) { return owned_ids(entry) }
  entry.senses.filter(sense => marks.found_in(sense.labels)).flat_map(sense => sense.ids)
    + variant_targets(entry.variants.filter(variant => marks.found_in(variant.labels)))
}

// The ids that are hidden along with this entry.
fn owned_ids(entry: Entry) -> List<Text> {
  entry.ids + entry.senses.flat_map(sense => sense.ids) + variant_targets(entry.variants)
}

fn variant_targets(variants: [Variant]) -> List<Text> {
  variants.filter_map(variant => variant.target)
}

// Whether this is the same word as something hidden: a copy with the same id, or a variant of it.
fn is_tied(entry: Entry, hidden: Set<Text>) -> Bool {
  has_any(hidden, entry.ids)
    or has_any(hidden, entry.variant_of)
    or loses_every_meaning(entry, sense => has_any(hidden, sense.ids))
}

fn has_any(hidden: Set<Text>, ids: [Text]) -> Bool { ids.any(id => hidden.has(id)) }

// Hides the variants of what's hidden, then their variants, and so on.
fn spread(entries: [Entry], edit hidden: Set<Text>) {
  loop {
    reached = entries.flat_map(entry => if is_tied(entry, hidden) { owned_ids(entry) } else { [] })
    if reached.all(id => hidden.has(id)) { return }
    hidden.extend(reached)
  }
}

fn public_part(entry: Entry, marks: Marks, hidden: Set<Text>) -> Entry {
  senses = entry.senses
    .filter(sense => not marks.found_in(sense.labels) and not has_any(hidden, sense.ids))
    .map(sense => Sense {
      ..sense,
      examples: sense.examples.filter(example => not marks.found_in(example.labels)),
      relations: sense.relations.filter(relation => not hidden.has(relation.target)),
    })

  variants = entry.variants.filter(variant => {
    not marks.found_in(variant.labels) and not (variant.target is some(id) and hidden.has(id))
  })

  relations = entry.relations.filter(relation => not hidden.has(relation.target))
  Entry { ..entry, senses, variants, relations }
}
