// Lets a reference give a headword in place of an id. This is settled before anything is screened,
// so that such a link restricts just what it would with an id.
import ./lift { Entry }

// Where a reference gives a headword that's nobody's id, it becomes an id of the entry that has it.
// If several have it, it becomes an alias of each.
pub fn as_ids(take entries: List<Entry>) -> List<Entry> {
  ids = Set.of(entries.flat_map(entry => entry.all_ids()))
  wanted = Set.of(entries.flat_map(entry => entry.targets()).filter(name => not ids.has(name)))
  holders = entries.filter_map(entry => entry.headword()).group_by(word => word)
  for edit entry in entries {
    word = entry.headword() else continue
    if not wanted.has(word) { continue }
    if holders[word].size == 1 { entry.ids.push(word) } else { entry.aliases.push(word) }
  }

  entries
}
