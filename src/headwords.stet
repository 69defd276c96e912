// Lets a reference give a headword in place of an id. This is settled before anything is screened,
// so that such a link restricts just what it would with an id.
import ./lift { Entry }

spec fn is_id(name: Text, entries: [Entry]) -> Bool {
  any entry in entries { has_id(entry, name) }
}

spec fn has_id(entry: Entry, name: Text) -> Bool {
  not entry.is_deleted
    and (entry.ids.has(name) or any sense in entry.senses { sense.ids.has(name) })
}

spec fn has_headword(entry: Entry, name: Text) -> Bool {
  not entry.is_deleted and entry.headwords.size > 0 and entry.headwords[0].text == name
}

spec fn is_given(name: Text, entries: [Entry]) -> Bool {
  any entry in entries { gives(entry, name) }
}

spec fn gives(entry: Entry, name: Text) -> Bool {
  any link in entry.variant_of { link.target == name }
    or any variant in entry.variants { variant.target == name }
    or any relation in entry.relations { relation.target == name }
    or any sense in entry.senses {
      any relation in sense.relations { relation.target == name }
    }
}

// Whether a link names the entry at `at` by its headword. An id always wins over a headword.
spec fn is_named(name: Text, at: Int, entries: [Entry]) -> Bool {
  0 <= at < entries.size
    and has_headword(entries[at], name)
    and is_given(name, entries)
    and not is_id(name, entries)
}

spec fn is_shared(name: Text, entries: [Entry]) -> Bool {
  entries.count(entry => has_headword(entry, name)) > 1
}

// Where a reference gives a headword that's nobody's id, it becomes an id of the entry that has it.
// If several have it, it's each one's shared headword. A deleted entry's ids don't count.
pub fn as_ids(take entries: List<Entry>) -> List<Entry> {
  claim result.size == (old entries).size
  claim every at, before in old entries {
    every name: Text {
      is_new = is_named(name, at, old entries)
      before.is_deleted
        or result[at].ids.has(name)
            == (before.ids.has(name) or is_new and not is_shared(name, old entries))
          and (result[at].shared_headword == name) == (is_new and is_shared(name, old entries))
    }
  }

  // Nothing else changes in an entry that can be printed, and a deleted one stays deleted.
  claim every at, before in old entries {
    after = result[at]
    if before.is_deleted {
      after.is_deleted
    } else {
      after == Entry { ..before, ids: after.ids, shared_headword: after.shared_headword }
    }
  }

  holders = count_headwords(entries)
  given = given_headwords(entries, holders)
  for edit entry in entries { add_name(edit entry, given, holders) }
  entries
}

fn count_headwords(entries: [Entry]) -> Map<Text, Int> {
  claim every name: Text {
    (result.get(name) else 0) == entries.count(entry => has_headword(entry, name))
  }

  var counts = Map<Text, Int>()
  for entry in entries { counts.increment(entry.headword() else continue) }
  counts
}

fn given_headwords(entries: [Entry], holders: Map<Text, Int>) -> Set<Text> {
  claim every name: Text {
    result.has(name) == (holders.has(name) and is_given(name, entries) and not is_id(name, entries))
  }

  ids = Set.of(entries.flat_map(entry => counted_ids(entry)))
  targets = entries.flat_map(entry => targets_in(entry))
  Set.of(targets.filter(name => not ids.has(name) and holders.has(name)))
}

fn counted_ids(entry: Entry) -> List<Text> {
  claim every name: Text { result.has(name) == has_id(entry, name) }

  if entry.is_deleted { [] } else { entry.all_ids() }
}

// What each of an entry's links gives, whatever its kind.
fn targets_in(entry: Entry) -> List<Text> {
  claim every name: Text { result.has(name) == gives(entry, name) }

  var targets = entry.main_ids() + entry.variant_ids() + entry.relations.map(each => each.target)
  for sense in entry.senses { targets.extend(sense.relations.map(each => each.target)) }
  targets
}

fn add_name(edit entry: Entry, given: Set<Text>, holders: Map<Text, Int>) {
  if entry.is_deleted { give_up_ids(edit entry, given) }
  entry.shared_headword = none
  word = entry.headword() else return
  if not given.has(word) { return }
  if holders[word] > 1 { entry.shared_headword = word } else { entry.ids.push(word) }
}

// They're remembered, since what was linked to a restricted word mustn't be printed just because
// that word was deleted.
fn give_up_ids(edit entry: Entry, given: Set<Text>) {
  entry.former_ids = entry.ids.filter(id => given.has(id))
  entry.ids.retain(id => not given.has(id))
  for edit sense in entry.senses {
    sense.former_ids = sense.ids.filter(id => given.has(id))
    sense.ids.retain(id => not given.has(id))
  }
}
