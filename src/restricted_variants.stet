// A variant may be written down more than once, such as inside its main entry and as an entry of
// its own. This finds a restricted one in each place, even if an ordinary word has its spelling.
// Unlike variants.stet, which prints only what a link surely says, it takes all that one may mean.
import ./lift { Entry, Form }
import ./secrets { Secrets }
import ./spelling

// Entries are named by their positions in the file.
pub type RestrictedVariants {
  possible_mains: List<Set<Size>>,  // for each entry, itself and all that it may be a variant of
  restricted: Set<(Size, List<Text>)>,  // an entry, and the pieces of a restricted variant of it
  restricted_words: Secrets,
}

// `spellings` has the restricted spellings that are written in each entry, and
// `restricted_aliases` the aliases of what's restricted. A variant stays unless it has one of
// `restricted_words`, which lacks those that are listed as ordinary.
pub fn RestrictedVariants.of(
  entries: [Entry],
  spellings: [List<Text>],
  restricted_aliases: Set<Text>,
  take restricted_words: Secrets,
) -> RestrictedVariants {
  linked = linked_mains(entries, restricted_aliases)
  possible_mains = List.filled_by(entries.size, at => reachable_from(at, linked))
  var restricted = Set<(Size, List<Text>)>()
  for at, words in spellings {
    for word in words {
      for main in possible_mains[at] { restricted.add((main, spelling.pieces(word))) }
    }
  }

  RestrictedVariants { possible_mains, restricted, restricted_words }
}

// Whether the entry at `at` is a restricted variant of one of its main entries.
pub fn RestrictedVariants.has_entry(self, at: Size, entry: Entry) -> Bool {
  @possible_mains[at].any(main => main != at and @has(main, entry.headwords))
}

// Removes the restricted variants that are written out in the entry at `at`.
pub fn RestrictedVariants.removed_from(self, at: Size, entry: Entry) -> Entry {
  variants = entry.variants.filter(variant => {
    not @possible_mains[at].any(main => @has(main, variant.forms))
  })

  Entry { ..entry, variants }
}

fn RestrictedVariants.has(self, main: Size, forms: [Form]) -> Bool {
  forms.any(
    form => @restricted.has((main, spelling.pieces(form.text)))
      and @restricted_words.found_in(form.text)
  )
}

// For each entry, what its links may make it a variant of, whichever end they're written at.
fn linked_mains(entries: [Entry], restricted_aliases: Set<Text>) -> List<List<Size>> {
  var owners = Map<Text, List<Size>>()
  for at, entry in entries {
    for id in entry.all_ids() + entry.aliases() { owners.get_or_insert(id, []).push(at) }
  }

  var mains = List.filled(entries.size, List<Size>())
  for at, entry in entries {
    for id in entry.all_main_ids() { mains[at].extend(owners.get(id) else continue) }
    for id in entry.variant_ids() {
      named = owners.get(id) else continue
      for variant in named {
        // Such a link is taken to mean the restricted word, and not its homographs.
        if restricted_aliases.has(id) and entries[variant].aliases().has(id) { continue }
        mains[variant].push(at)
      }
    }
  }

  mains
}

fn reachable_from(start: Size, linked: [List<Size>]) -> Set<Size> {
  var found = Set.of([start]), waiting: List<Size> = [start]
  while waiting.pop() is some(at) {
    for main in linked[at] {
      if found.add(main) { waiting.push(main) }
    }
  }

  found
}
