// Removes what the community has restricted. The rest of the program sees only what's left.
import ./lift { Entry, Sense, Variant }
import ./marks { Marks }

// Only `screen` can make one, so a book can't be made from entries that haven't been screened.
pub type Screened { pub readonly entries: List<Entry> }

pub fn screen(entries: [Entry], marks: Marks) -> Screened {
  var hidden = Set<Text>()
  for entry in entries { hidden.extend(marked_ids(entry, marks)) }
  spread(entries, edit hidden)

  kept = entries.filter(entry => not is_marked(entry, marks) and not is_tied(entry, hidden))
  Screened { entries: kept.map(entry => public_part(entry, marks, hidden)) }
}

// Whether anything in the file has this mark.
pub fn is_used(mark: Text, entries: [Entry]) -> Bool {
  marks = Marks.only([mark])
  entries.any(entry => {
    marks.found_in(entry.labels)
      or entry.variants.any(variant => marks.found_in(variant.labels))
      or entry.senses.any(sense => {
        marks.found_in(sense.labels)
          or sense.examples.any(example => marks.found_in(example.labels))
      })
  })
}

// Marking all of an entry's meanings restricts the word itself.
fn is_marked(entry: Entry, marks: Marks) -> Bool {
  marks.found_in(entry.labels) or loses_every_meaning(entry, sense => marks.found_in(sense.labels))
}

fn loses_every_meaning(entry: Entry, is_hidden: fn(Sense) -> Bool) -> Bool {
  entry.senses.any(is_hidden) and entry.senses.all(sense => is_hidden(sense) or sense.is_blank())
}

// The ids that this entry's own marks hide.
fn marked_ids(entry: Entry, marks: Marks) -> List<Text> {
  if is_marked(entry, marks) { return owned_ids(entry) }
  entry.senses.filter(sense => marks.found_in(sense.labels)).flat_map(sense => sense.ids)
    + variant_targets(entry.variants.filter(variant => marks.found_in(variant.labels)))
}

// The ids that are hidden along with this entry.
fn owned_ids(entry: Entry) -> List<Text> {
  entry.ids + entry.senses.flat_map(sense => sense.ids) + variant_targets(entry.variants)
}

fn variant_targets(variants: [Variant]) -> List<Text> {
  variants.filter_map(variant => variant.target)
}

// Whether this is the same word as something hidden: a copy with the same id, or a variant of it.
fn is_tied(entry: Entry, hidden: Set<Text>) -> Bool {
  has_any(hidden, entry.ids)
    or has_any(hidden, entry.variant_of)
    or loses_every_meaning(entry, sense => has_any(hidden, sense.ids))
}

fn has_any(hidden: Set<Text>, ids: [Text]) -> Bool { ids.any(id => hidden.has(id)) }

// Hides the variants of what's hidden, then their variants, and so on.
fn spread(entries: [Entry], edit hidden: Set<Text>) {
  loop {
    reached = entries.flat_map(entry => if is_tied(entry, hidden) { owned_ids(entry) } else { [] })
    if reached.all(id => hidden.has(id)) { return }
    hidden.extend(reached)
  }
}

fn public_part(entry: Entry, marks: Marks, hidden: Set<Text>) -> Entry {
  senses = entry.senses
    .filter(sense => not marks.found_in(sense.labels) and not has_any(hidden, sense.ids))
    .map(sense => Sense {
      ..sense,
      examples: sense.examples.filter(example => not marks.found_in(example.labels)),
      relations: sense.relations.filter(relation => not hidden.has(relation.target)),
    })

  variants = entry.variants.filter(variant => {
    not marks.found_in(variant.labels) and not (variant.target is some(id) and hidden.has(id))
  })

  relations = entry.relations.filter(relation => not hidden.has(relation.target))
  Entry { ..entry, senses, variants, relations }
}
