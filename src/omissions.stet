// Takes out of the entries all that's restricted, and all that would give it away.
part of restriction

// Leaves out the restricted entries, and all that would show a mark, a hidden id or a secret.
fn leave_out(
  entries: [Entry],
  links: [List<Link>],
  restricted: Restricted,
  marks: Marks,
  already_hidden: Set<Text>,
  secrets: Secrets,
  variants: RestrictedVariants,
) -> Screened {
  proved require every at, entry in entries {
    restricted.has_entry(at) or not is_marked_whole(entry, marks)
  }

  claim identical(result.secrets, secrets) and result.hidden.has_all(already_hidden)
  claim has_every_variant(result.hidden, entries)
  claim every kept in result.entries { has_no_mark(kept, marks) }
  claim every kept in result.entries { avoids(kept, result.hidden) }
  claim every kept in result.entries { secrets.are_absent_from(kept) }

  var hidden = already_hidden
  is_revealing = find_revealing(entries, links, secrets, variants)
  for at, entry in entries {
    if is_revealing[at] { hidden.extend(entry.owned_ids()) }
  }

  hide_orphaned_variants(entries, edit hidden)

  var kept = List<Entry>(), omissions = List<Omission>()
  for at, entry in entries {
    if restricted.has_entry(at) or not entry.is_printable() { continue }
    if is_revealing[at] or is_hidden(entry, hidden) {
      omissions.push(:entry(at))
      continue
    }

    (cleaned, had_secret) =
      clean(at, restricted.removed_from(at, entry), marks, hidden, secrets, variants)
    if had_secret { omissions.push(:part_of(entry.headwords[0].text)) }
    kept.push(cleaned)
  }

  emptied = Set.of(kept.flat_map(entry => emptied_ids(entry)))
  var unlinked = List<Entry>()
  for entry in kept {
    prove has_no_mark(entry, marks) and avoids(entry, hidden) and secrets.are_absent_from(entry)
    unlinked.push(without_emptied_references(entry, emptied))
  }

  restricted_count = restricted.entry_count()
  Screened { entries: unlinked, omissions, restricted_count, hidden, secrets }
}

// Says of each entry whether printing it would give a restricted word away. An id usually spells
// its headword, so even a broken link can show whose variant or compound it is.
fn find_revealing(
  entries: [Entry],
  links: [List<Link>],
  secrets: Secrets,
  variants: RestrictedVariants,
) -> List<Bool> {
  claim result.size == entries.size
  claim every at, entry in entries { result[at] or secrets.are_absent_from_frame(entry) }

  known = Set.of(entries.flat_map(entry => if entry.is_printable() { entry.all_ids() } else { [] }))
  List.filled_by(entries.size, at => {
    entry = entries[at]
    secrets.in_frame_of(entry) or variants.has_entry(at, entry) or links[at].any(link => {
      link.depends_on_target() and not known.has(link.target) and secrets.found_in(link.target)
    })
  })
}

// An entry that would only show a secret isn't restricted itself, so ties.stet hasn't followed it.
// Its spelling, its duplicates and its compounds stay. But its variants would have nothing to point
// to, so this hides their ids, then those of their variants, and so on.
fn hide_orphaned_variants(entries: [Entry], edit hidden: Set<Text>) {
  claim hidden.has_all(old hidden)
  claim has_every_variant(hidden, entries)

  loop {
    reached = entries.flat_map(entry => ids_to_hide(entry, hidden))
    if reached.all(id => hidden.has(id)) { return }
    hidden.extend(reached)
  }
}

fn ids_to_hide(entry: Entry, hidden: Set<Text>) -> List<Text> {
  claim if every id in result { hidden.has(id) } { has_variants_in(hidden, entry) }

  if is_hidden(entry, hidden) { return entry.owned_ids() }
  entry.senses.filter(sense => is_hidden_sense(sense, hidden)).flat_map(sense => sense.ids)
}

// Whether this is the same word as something hidden: a copy with the same id, or a variant of it.
fn is_hidden(entry: Entry, hidden: Set<Text>) -> Bool {
  has_any(hidden, entry.ids)
    or has_any(hidden, entry.main_ids())
    or entry.loses_every_meaning(sense => is_hidden_sense(sense, hidden))
    or has_any(hidden, entry.pointed_ids())
}

fn is_hidden_sense(sense: Sense, hidden: Set<Text>) -> Bool {
  has_any(hidden, sense.ids) or has_any(hidden, sense.main_ids)
}

fn has_any(hidden: Set<Text>, ids: [Text]) -> Bool { ids.any(id => hidden.has(id)) }

// Returns what may be printed of an entry, and whether an unmarked part of it had a secret.
fn clean(
  at: Size,
  entry: Entry,
  marks: Marks,
  hidden: Set<Text>,
  secrets: Secrets,
  variants: RestrictedVariants,
) -> (Entry, Bool) {
  proved require not marks.found_in(entry.labels), secrets.are_absent_from_frame(entry)
  proved require not has_any(hidden, entry.ids), not has_any(hidden, entry.main_ids())
  claim has_no_mark(result.0, marks)
  claim avoids(result.0, hidden)
  claim secrets.are_absent_from(result.0)

  unmarked = public_part(entry, marks, hidden)
  cleaned = secrets.removed_from(variants.removed_from(at, unmarked))
  has_changed = cleaned != unmarked
  (cleaned, has_changed)
}

fn public_part(entry: Entry, marks: Marks, hidden: Set<Text>) -> Entry {
  claim if not marks.found_in(entry.labels) { has_no_mark(result, marks) }
  claim if not (has_any(hidden, entry.ids) or has_any(hidden, entry.main_ids())) {
    avoids(result, hidden)
  }

  senses = entry.senses
    .filter(sense => not marks.found_in(sense.labels) and not is_hidden_sense(sense, hidden))
    .map(sense => Sense {
      ..sense,
      examples: sense.examples.filter(example => not marks.found_in(example.labels)),
      relations: sense.relations.filter(relation => not hidden.has(relation.target)),
    })

  variants = entry.variants.filter(variant => not is_withheld(variant, marks, hidden))
  relations = entry.relations.filter(relation => not hidden.has(relation.target))
  Entry { ..entry, senses, variants, relations }
}

fn is_withheld(variant: Variant, marks: Marks, hidden: Set<Text>) -> Bool {
  marks.found_in(variant.labels) or variant.target is some(id) and hidden.has(id)
}

fn emptied_ids(entry: Entry) -> List<Text> {
  entry.senses.filter(sense => sense.is_emptied).flat_map(sense => sense.ids)
}

// The references to and from a meaning that has lost all its text would pass to its word, and so
// seem to be about the word's other meanings.
fn without_emptied_references(entry: Entry, emptied: Set<Text>) -> Entry {
  claim every marks: Marks {
    if has_no_mark(entry, marks) { has_no_mark(result, marks) }
  }

  claim every ids: Set<Text> {
    if avoids(entry, ids) { avoids(result, ids) }
  }

  claim every secrets: Secrets {
    if secrets.are_absent_from(entry) { secrets.are_absent_from(result) }
  }

  senses = entry.senses.map(sense => Sense {
    ..sense,
    relations: sense.relations.filter(
      relation => not (sense.is_emptied or emptied.has(relation.target))
    ),
  })

  relations = entry.relations.filter(relation => not emptied.has(relation.target))
  Entry { ..entry, senses, relations }
}
