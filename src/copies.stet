// A variant may be written down more than once, such as inside its main entry and as an entry of
// its own. This finds the copies of a restricted one, even if an ordinary word has the same
// spelling.
import ./lift { Entry, Form }
import ./secrets { Secrets }
import ./spelling

// Entries are named by their positions in the file.
pub type Copies {
  families: List<Set<Size>>,            // each entry, and all that it's a variant of
  restricted: Set<(Size, List<Text>)>,  // an entry, and the pieces of a restricted variant of it
  restricted_words: Secrets,
}

// `spellings` has the restricted spellings that are written in each entry, and
// `restricted_aliases` the aliases of what's restricted. A copy stays unless it has one of
// `restricted_words`, which lacks those that are listed as ordinary.
pub fn Copies.of(
  entries: [Entry],
  spellings: [List<Text>],
  restricted_aliases: Set<Text>,
  take restricted_words: Secrets,
) -> Copies {
  direct = direct_mains(entries, restricted_aliases)
  families = List.filled_by(entries.size, at => family(at, direct))
  var restricted = Set<(Size, List<Text>)>()
  for at, words in spellings {
    for word in words {
      for main in families[at] { restricted.add((main, spelling.pieces(word))) }
    }
  }

  Copies { families, restricted, restricted_words }
}

// Whether the entry at `at` is a restricted variant of one of its main entries.
pub fn Copies.has_entry(self, at: Size, entry: Entry) -> Bool {
  @families[at].any(main => main != at and @has(main, entry.headwords))
}

// Removes the restricted variants that are written out in the entry at `at`.
pub fn Copies.removed_from(self, at: Size, entry: Entry) -> Entry {
  variants =
    entry.variants.filter(variant => { not @families[at].any(main => @has(main, variant.forms)) })

  Entry { ..entry, variants }
}

fn Copies.has(self, main: Size, forms: [Form]) -> Bool {
  forms.any(
    form => @restricted.has((main, spelling.pieces(form.text)))
      and @restricted_words.found_in(form.text)
  )
}

// For each entry, what it's a variant of, whichever end the link is written at.
fn direct_mains(entries: [Entry], restricted_aliases: Set<Text>) -> List<List<Size>> {
  var owners = Map<Text, List<Size>>()
  for at, entry in entries {
    for id in entry.all_ids() + entry.aliases() { owners.get_or_insert(id, []).push(at) }
  }

  var mains = List.filled(entries.size, List<Size>())
  for at, entry in entries {
    for id in entry.all_main_ids() { mains[at].extend(owners.get(id) else continue) }
    for id in entry.variants.filter_map(variant => variant.target) {
      named = owners.get(id) else continue
      for variant in named {
        // Such a link is taken to mean the restricted word, and not its homographs.
        if restricted_aliases.has(id) and entries[variant].aliases().has(id) { continue }
        mains[variant].push(at)
      }
    }
  }

  mains
}

fn family(start: Size, direct: [List<Size>]) -> Set<Size> {
  var found = Set.of([start]), waiting: List<Size> = [start]
  while waiting.pop() is some(at) {
    for main in direct[at] {
      if found.add(main) { waiting.push(main) }
    }
  }

  found
}
