// Works out what else is restricted along with an entry or a meaning.
import ./duplicates
import ./lift { Entry, Relation, Sense, Variant }
import ./parts { Part }
import ./spelling

// `ties` says what each part takes with it, apart from the rest of its own entry.
pub type Restricted {
  pub readonly parts: Set<Part>,
  ties: Map<Part, List<Part>>,
  by_alias: Map<Text, List<Part>>,
}

// Nothing is restricted at first.
pub fn Restricted.new(entries: [Entry]) -> Restricted {
  by_alias = parts.by_name(entries, part => part.aliases(entries))
  var ties = Map<Part, List<Part>>()
  for (from, to) in duplicates.ties(entries) + link_ties(entries) + alias_ties(entries, by_alias) {
    ties.get_or_insert(from, []).push(to)
  }

  Restricted { parts: Set(), ties, by_alias }
}

pub fn Restricted.has_entry(self, at: Size) -> Bool { @parts.has(Part { entry: at }) }

pub fn Restricted.entry_count(self) -> Int { @parts.count(part => part.sense is none) }

// The aliases that may mean something restricted.
pub fn Restricted.aliases(self) -> Set<Text> {
  Set.of(@by_alias.filter((_, owners) => owners.any(owner => @parts.has(owner))).keys())
}

// Says of each entry whether it may be a variant that's restricted through a headword that several
// entries have. If one of those is restricted already, the link is taken to mean that one.
pub fn Restricted.possible_variants(
  self,
  entries: [Entry],
  is_marked: fn(Variant) -> Bool,
) -> List<Bool> {
  var is_possible = List.filled(entries.size, false)
  if @by_alias.is_empty() { return is_possible }

  var links = List<(Size, Text)>()
  for (source, relation) in all_relations(entries) {
    if @parts.has(source) and not relation.is_main_link and names_a_variant(relation.kind) {
      links.push((source.entry, relation.target))
    }
  }

  for at, entry in entries {
    for variant in entry.variants {
      target = variant.target else continue
      if @has_entry(at) or is_marked(variant) { links.push((at, target)) }
    }
  }

  for (source, target) in links {
    owners = @by_alias.get(target) else continue
    others = owners.filter(owner => owner.entry != source and not entries[owner.entry].is_deleted)
    if others.any(other => @parts.has(other)) { continue }
    for other in others { is_possible[other.entry] = true }
  }

  is_possible
}

pub fn Restricted.add_entries(edit self, entries: [Entry], is_chosen: [Bool]) {
  claim @parts.has_all(old @parts)
  claim every at in 0..is_chosen.size { @has_entry(at) or not is_chosen[at] }

  for at in 0..is_chosen.size {
    if is_chosen[at] { @add(Part { entry: at }, entries) }
  }
}

pub fn Restricted.add_senses(edit self, entries: [Entry], is_chosen: fn(Sense) -> Bool) {
  claim @parts.has_all(old @parts)

  for at, entry in entries {
    for index, sense in entry.senses {
      if is_chosen(sense) { @add(Part { entry: at, sense: index }, entries) }
    }
  }
}

// Restricts a part, then all that goes with it, and so on.
fn Restricted.add(edit self, start: Part, entries: [Entry]) {
  claim @parts.has(start) and @parts.has_all(old @parts)

  var waiting: List<Part> = [start]
  while waiting.pop() is some(part) {
    invariant @parts.has(start) or waiting == [start]

    if not @parts.add(part) { continue }
    waiting.extend(@within_entry(part, entries[part.entry].senses))
    if @ties.get(part) is some(tied) { waiting.extend(tied) }
  }
}

// An entry takes its senses with it, and a sense its subsenses. The last meaning takes its entry.
fn Restricted.within_entry(self, part: Part, senses: [Sense]) -> List<Part> {
  all = List.filled_by(senses.size, sense => Part { ..part, sense })
  at = part.sense else return all
  if every index, sense in senses { sense.is_blank() or @parts.has(all[index]) } {
    return [Part { entry: part.entry }]
  }

  next = senses[at + 1..].find_where(sense => sense.depth <= senses[at].depth)
  all[at + 1..].first_items(next else senses.size)
}

// Removes the restricted senses of the entry at `at`.
pub fn Restricted.removed_from(self, at: Size, entry: Entry) -> Entry {
  var senses = List<Sense>()
  for index, sense in entry.senses {
    if not @parts.has(Part { entry: at, sense: index }) { senses.push(sense) }
  }

  Entry { ..entry, senses }
}

// Ties together the ends of a link between variants, and ties a compound to each of its parts.
fn link_ties(entries: [Entry]) -> List<(Part, Part)> {
  owners = parts.by_name(entries, part => copy part.ids(entries))
  var ties = List<(Part, Part)>()
  for (source, relation) in all_relations(entries) {
    // restriction.stet follows these, and only from the main entry to its variant.
    if relation.is_main_link { continue }
    targets = owners.get(relation.target) else continue
    if names_a_variant(relation.kind) {
      for target in targets {
        ties.extend([(source, target.printed_at(entries)), (target, source.printed_at(entries))])
      }
    } else if names_a_component(relation) {
      for target in targets { ties.push((target, Part { entry: source.entry })) }
    }
  }

  ties
}

// Ties a variant or a compound to all that its link may mean by an alias. These go just one way, so
// that a restricted word doesn't take its homographs with it.
fn alias_ties(entries: [Entry], by_alias: Map<Text, List<Part>>) -> List<(Part, Part)> {
  if by_alias.is_empty() { return [] }
  var links = List<(Part, Text)>()
  for at, entry in entries {
    for main in entry.main_ids() + entry.pointed_ids() { links.push((Part { entry: at }, main)) }
  }

  for (source, relation) in all_relations(entries) {
    if relation.is_main_link {
      links.push((source, relation.target))
    } else if names_a_variant(relation.kind) {
      links.push((source.printed_at(entries), relation.target))
    } else if names_a_component(relation) {
      links.push((Part { entry: source.entry }, relation.target))
    }
  }

  var ties = List<(Part, Part)>()
  for (source, target) in links {
    owners = by_alias.get(target) else continue
    for owner in owners { ties.push((owner, source)) }
  }

  ties
}

// Whether the entry has a link to a chosen id, of a kind that would pass a restriction on to the
// entry or one of its senses.
pub fn depends_on(entry: Entry, is_chosen: fn(Text) -> Bool) -> Bool {
  relations = entry.relations + entry.senses.flat_map(sense => sense.relations)
  entry.all_main_ids().any(is_chosen) or relations.any(relation => {
    is_chosen(relation.target) and (names_a_variant(relation.kind) or names_a_component(relation))
  })
}

fn names_a_component(relation: Relation) -> Bool {
  relation.is_component or spelling.pieces(relation.kind) == ["made", "from"]
}

fn names_a_variant(kind: Str) -> Bool {
  words = spelling.pieces(kind) + spelling.pieces(spelling.split_before_capitals(kind))
  words.any(word => word is "variant" | "variants")
}

// Each relation in the file, and where it's written.
fn all_relations(entries: [Entry]) -> List<(Part, Relation)> {
  var relations = List<(Part, Relation)>()
  for at, entry in entries {
    for relation in entry.relations { relations.push((Part { entry: at }, relation)) }
    for index, sense in entry.senses {
      for relation in sense.relations {
        relations.push((Part { entry: at, sense: index }, relation))
      }
    }
  }

  relations
}
