// Lets a reference give a headword in place of an id. This is settled before anything is screened,
// so that such a link restricts just what it would with an id.
import ./lift { Entry }

// Where a reference gives a headword that's nobody's id, it becomes an id of the entry that has it.
// If several have it, it becomes an alias of each. A deleted entry's ids don't count.
pub fn as_ids(take entries: List<Entry>) -> List<Entry> {
  ids = Set.of(entries.flat_map(entry => if entry.is_deleted { [] } else { entry.all_ids() }))
  holders = entries.filter_map(entry => entry.headword()).group_by(word => word)
  given = Set.of(
    entries
      .flat_map(entry => entry.targets())
      .filter(name => holders.has(name) and not ids.has(name))
  )

  for edit entry in entries {
    if entry.is_deleted { give_up_ids(edit entry, given) }
    word = entry.headword() else continue
    if not given.has(word) { continue }
    if holders[word].size == 1 { entry.ids.push(word) } else { entry.aliases.push(word) }
  }

  entries
}

// They stay as aliases, since what was linked to a restricted word mustn't be printed just because
// that word was deleted.
fn give_up_ids(edit entry: Entry, given: Set<Text>) {
  entry.aliases = entry.ids.filter(id => given.has(id))
  entry.ids.retain(id => not given.has(id))
  for edit sense in entry.senses {
    sense.aliases = sense.ids.filter(id => given.has(id))
    sense.ids.retain(id => not given.has(id))
  }
}
