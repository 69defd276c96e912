// Works out all that's restricted, by following ties from what's marked.
import ./duplicates
import ./lift { Entry, Sense }
import ./link_kinds { Link }
import ./marked
import ./marks { Marks }
import ./parts { Part }
import ./promises { has_every_marked_id, is_marked_id, is_marked_whole }

// Something that can be restricted. Neither case can stand for the other, since a part may have no
// id, and a link may give an id that no part has.
type Node = part(Part) | id(Text)

// A restricted part's ids are restricted too, and so is every part that has a restricted id.
pub type Restricted { nodes: Set<Node> }

spec fn Restricted.has_marked_ids(self, entries: [Entry], marks: Marks) -> Bool {
  every entry in entries {
    every id: Text {
      if is_marked_id(id, entry, marks) { @nodes.has(:id(id)) }
    }
  }
}

// `links` has the links that are written in each entry.
pub fn Restricted.find(entries: [Entry], links: [List<Link>], marks: Marks) -> Restricted {
  claim every at, entry in entries { result.has_entry(at) or not is_marked_whole(entry, marks) }
  claim has_every_marked_id(result.ids(), entries, marks)

  ties = Ties.of(entries, links)
  var restricted = Restricted { nodes: Set() }
  restricted.add(marked_nodes(entries, marks), ties, entries)

  // These come last, since they go by which homographs are restricted for some other reason.
  loop {
    invariant restricted.has_marked_ids(entries, marks)

    possible = restricted.possible_variants(ties, entries)
    if possible.is_empty() { return restricted }
    restricted.add(possible, ties, entries)
  }
}

fn marked_nodes(entries: [Entry], marks: Marks) -> List<Node> {
  claim every entry in entries {
    every id: Text {
      if is_marked_id(id, entry, marks) { result.has(:id(id)) }
    }
  }

  claim every at, entry in entries {
    result.has(:part(Part { entry: at })) or not is_marked_whole(entry, marks)
  }

  var nodes = marked.all_marked_ids(entries, marks).keys().map(id => Node.id(id))
  for at, entry in entries {
    if marked.is_marked(entry, marks) { nodes.push(:part(Part { entry: at })) }
    for index, sense in entry.senses {
      if marks.found_in(sense.labels) { nodes.push(:part(Part { entry: at, sense: index })) }
    }
  }

  nodes
}

fn Restricted.has(self, part: Part) -> Bool { @nodes.has(:part(part)) }

pub fn Restricted.has_entry(self, at: Size) -> Bool { @has(Part { entry: at }) }

pub fn Restricted.entry_count(self) -> Int {
  @nodes.count(node => node is :part(part) and part.sense is none)
}

pub fn Restricted.ids(self) -> Set<Text> {
  claim every id: Text {
    if @nodes.has(:id(id)) { result.has(id) }
  }

  Set.of(@nodes.keys().filter_map(node => if node is :id(id) { copy id } else { none }))
}

// The aliases that may mean something restricted.
pub fn Restricted.aliases(self, entries: [Entry]) -> Set<Text> {
  var aliases = Set<Text>()
  for node in @nodes {
    if node is :part(part) { aliases.extend(part.aliases(entries)) }
  }

  aliases
}

// Removes the restricted senses of the entry at `at`.
pub fn Restricted.removed_from(self, at: Size, entry: Entry) -> Entry {
  var senses = List<Sense>()
  for index, sense in entry.senses {
    if not @has(Part { entry: at, sense: index }) { senses.push(sense) }
  }

  Entry { ..entry, senses }
}

// Restricts the nodes, then all that goes with them, and so on.
fn Restricted.add(edit self, start: [Node], ties: Ties, entries: [Entry]) {
  claim @nodes.has_all(old @nodes)
  claim every node in start { @nodes.has(node) }

  var waiting = start.filter(node => not @nodes.has(node))
  @nodes.extend(start)
  while waiting.pop() is some(node) {
    for next in @taken_with(node, ties, entries) {
      if @nodes.add(next) { waiting.push(next) }
    }
  }
}

fn Restricted.taken_with(self, node: Node, ties: Ties, entries: [Entry]) -> List<Node> {
  own = match node {
    :id(id) => ties.owners(id).map(owner => Node.part(owner))
    :part(part) => part.ids(entries).map(id => Node.id(id))
      + @within_entry(part, entries[part.entry].senses).map(other => Node.part(other))
  }

  if ties.takes.get(node) is some(tied) { own + tied } else { own }
}

// An entry takes its senses with it, and a sense its subsenses. The last meaning takes its entry.
fn Restricted.within_entry(self, part: Part, senses: [Sense]) -> List<Part> {
  all = List.filled_by(senses.size, sense => Part { ..part, sense })
  at = part.sense else return all
  if every index, sense in senses { sense.is_blank() or @has(all[index]) } {
    return [Part { entry: part.entry }]
  }

  next = senses[at + 1..].find_where(sense => sense.depth <= senses[at].depth)
  all[at + 1..].first_items(next else senses.size)
}

// The entries that may be a variant that's restricted through a headword that several entries have.
// If one of those is restricted already, the link is taken to mean that one.
fn Restricted.possible_variants(self, ties: Ties, entries: [Entry]) -> List<Node> {
  var possible = Set<Node>()
  for link in ties.unsure {
    if not (link.is_marked or @has(link.source)) { continue }
    others = ties.by_alias[link.target].filter(owner => {
      owner.entry != link.source.entry and not entries[owner.entry].is_deleted
    })

    if others.any(other => @has(other)) { continue }
    for other in others { possible.add(:part(other)) }
  }

  possible.keys()
}

// What passes from one entry to another, through duplicates and links.
data Ties {
  by_id: Map<Text, List<Part>>,
  by_alias: Map<Text, List<Part>>,
  takes: Map<Node, List<Node>> = Map(),  // what goes with each node
  unsure: List<Link> = [],               // those that would take their target, but give an alias
}

fn Ties.of(entries: [Entry], links: [List<Link>]) -> Ties {
  var ties = Ties {
    by_id: parts.by_name(entries, part => copy part.ids(entries)),
    by_alias: parts.by_name(entries, part => part.aliases(entries)),
  }

  for (from, to) in duplicates.ties(entries) { ties.tie(:part(from), :part(to)) }
  for written in links {
    for link in written {
      ties.tie_source_to_target(link, entries)
      ties.tie_target_to_source(link, entries)
    }
  }

  ties
}

fn Ties.owners(self, id: Str) -> List<Part> { @by_id.get(id) else [] }

fn Ties.tie(edit self, from: Node, take to: Node) { @takes.get_or_insert(from, []).push(to) }

// Makes the link's source go with its target, and with all that it may mean by an alias.
fn Ties.tie_source_to_target(edit self, link: Link, entries: [Entry]) {
  lost = link.kind.at_source.at(link.source, entries) else return
  if link.kind.joins_by_name or @by_id.has(link.target) { @tie(:id(link.target), :part(lost)) }
  for owner in copy (@by_alias.get(link.target) else return) { @tie(:part(owner), :part(lost)) }
}

// Makes the link's target go with its source. An alias is left to `possible_variants`, so that a
// restricted word doesn't take its homographs with it.
fn Ties.tie_target_to_source(edit self, link: Link, entries: [Entry]) {
  if link.kind.at_target is :nothing { return }
  if link.kind.joins_by_name { @tie(:part(link.source), :id(link.target)) }
  if @by_alias.has(link.target) { @unsure.push(link) }
  for lost in @owners(link.target).filter_map(owner => link.kind.at_target.at(owner, entries)) {
    @tie(:part(link.source), :part(lost))
  }
}
