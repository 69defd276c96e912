// Works out what else is restricted along with an entry or a meaning.
import ./lift { Entry, Form, Relation, Sense }
import ./spelling

// An entry or one of its senses, by its position in the file, since it may have no id.
pub data Part { entry: Size, sense: Size? = none }

// `ties` says what each part takes with it, apart from the rest of its own entry.
pub type Restricted { pub readonly parts: Set<Part>, ties: Map<Part, List<Part>> }

// Nothing is restricted at first.
pub fn Restricted.new(entries: [Entry]) -> Restricted {
  var ties = Map<Part, List<Part>>()
  for (from, to) in duplicate_ties(entries) + link_ties(entries) {
    ties.get_or_insert(from, []).push(to)
  }

  Restricted { parts: Set(), ties }
}

pub fn Restricted.has_entry(self, at: Size) -> Bool { @parts.has(Part { entry: at }) }

pub fn Restricted.entry_count(self) -> Int { @parts.count(part => part.sense is none) }

pub fn Restricted.add_entries(edit self, entries: [Entry], is_chosen: [Bool]) {
  claim @parts.has_all(old @parts)
  claim every at in 0..is_chosen.size { @has_entry(at) or not is_chosen[at] }

  for at in 0..is_chosen.size {
    if is_chosen[at] { @add(Part { entry: at }, entries) }
  }
}

pub fn Restricted.add_senses(edit self, entries: [Entry], is_chosen: fn(Sense) -> Bool) {
  claim @parts.has_all(old @parts)

  for at, entry in entries {
    for index, sense in entry.senses {
      if is_chosen(sense) { @add(Part { entry: at, sense: index }, entries) }
    }
  }
}

// Restricts a part, then all that goes with it, and so on.
fn Restricted.add(edit self, start: Part, entries: [Entry]) {
  claim @parts.has(start) and @parts.has_all(old @parts)

  var waiting: List<Part> = [start]
  while waiting.pop() is some(part) {
    invariant @parts.has(start) or waiting == [start]

    if not @parts.add(part) { continue }
    waiting.extend(@within_entry(part, entries[part.entry].senses))
    if @ties.get(part) is some(tied) { waiting.extend(tied) }
  }
}

// An entry takes its senses with it, and a sense its subsenses. The last meaning takes its entry.
fn Restricted.within_entry(self, part: Part, senses: [Sense]) -> List<Part> {
  all = List.filled_by(senses.size, sense => Part { ..part, sense })
  at = part.sense else return all
  if every index, sense in senses { sense.is_blank() or @parts.has(all[index]) } {
    return [Part { entry: part.entry }]
  }

  next = senses[at + 1..].find_where(sense => sense.depth <= senses[at].depth)
  all[at + 1..].first_items(next else senses.size)
}

// Removes the restricted senses of the entry at `at`.
pub fn Restricted.removed_from(self, at: Size, entry: Entry) -> Entry {
  var senses = List<Sense>()
  for index, sense in entry.senses {
    if not @parts.has(Part { entry: at, sense: index }) { senses.push(sense) }
  }

  Entry { ..entry, senses }
}

// Ties together the meanings of entries with one headword that share a translation or a definition.
fn duplicate_ties(entries: [Entry]) -> List<(Part, Part)> {
  var homographs = Map<List<Text>, List<Size>>()
  for at, entry in entries {
    for form in entry.headwords {
      homographs.get_or_insert(spelling.pieces(form.text), []).push(at)
    }
  }

  var ties = List<(Part, Part)>()
  for _, positions in homographs {
    if positions.size == 1 { continue }
    for _, same in meanings_by_text(entries, positions) {
      if same.all(part => part.entry == same[0].entry) { continue }

      // In a ring, each one reaches all the others.
      for at, part in same { ties.push((part, same[(at + 1) % same.size])) }
    }
  }

  ties
}

fn meanings_by_text(entries: [Entry], positions: [Size]) -> Map<Form, List<Part>> {
  var meanings = Map<Form, List<Part>>()
  for entry in positions {
    for index, sense in entries[entry].senses {
      reversals = sense.reversals.flat_map(reversal => reversal.forms)
      definitions = sense.definitions + lift.split_definitions(sense.definitions)
      for form in sense.translations() + reversals + definitions {
        meanings.get_or_insert(form.folded(), []).push(Part { entry, sense: index })
      }
    }
  }

  meanings
}

// Ties together the ends of a link between variants, and ties a compound to each of its parts.
fn link_ties(entries: [Entry]) -> List<(Part, Part)> {
  owners = parts_by_id(entries)
  var ties = List<(Part, Part)>()
  for (source, relation) in all_relations(entries) {
    // restriction.stet follows these, and only from the main entry to its variant.
    if relation.is_main_link { continue }
    targets = owners.get(relation.target) else continue
    if names_a_variant(relation.kind) {
      for target in targets {
        ties.extend([(source, printed_at(target, entries)), (target, printed_at(source, entries))])
      }
    } else if spelling.pieces(relation.kind) == ["made", "from"] {
      for target in targets { ties.push((target, Part { entry: source.entry })) }
    }
  }

  ties
}

fn names_a_variant(kind: Str) -> Bool {
  words = spelling.pieces(kind) + spelling.pieces(spelling.split_before_capitals(kind))
  words.any(word => word is "variant" | "variants")
}

// The references to and from a blank sense are its word's.
fn printed_at(part: Part, entries: [Entry]) -> Part {
  is_blank = part.sense is some(at) and entries[part.entry].senses[at].is_blank()
  if is_blank { Part { entry: part.entry } } else { part }
}

fn parts_by_id(entries: [Entry]) -> Map<Text, List<Part>> {
  var owners = Map<Text, List<Part>>()
  for at, entry in entries {
    for id in entry.ids { owners.get_or_insert(id, []).push(Part { entry: at }) }
    for index, sense in entry.senses {
      for id in sense.ids {
        owners.get_or_insert(id, []).push(Part { entry: at, sense: index })
      }
    }
  }

  owners
}

// Each relation in the file, and where it's written.
fn all_relations(entries: [Entry]) -> List<(Part, Relation)> {
  var relations = List<(Part, Relation)>()
  for at, entry in entries {
    for relation in entry.relations { relations.push((Part { entry: at }, relation)) }
    for index, sense in entry.senses {
      for relation in sense.relations {
        relations.push((Part { entry: at, sense: index }, relation))
      }
    }
  }

  relations
}
