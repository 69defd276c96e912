// The entries and senses of a file, and the names that links call them by.
import ./lift { Entry }

// An entry or one of its senses, by its position in the file, since it may have no id.
pub data Part { entry: Size, sense: Size? = none }

pub fn Part.ids(self, entries: [Entry]) -> [Text] {
  if @sense is some(at) { entries[@entry].senses[at].ids } else { entries[@entry].ids }
}

pub fn Part.aliases(self, entries: [Entry]) -> List<Text> {
  if @sense is some(at) { entries[@entry].senses[at].former_ids } else { entries[@entry].aliases() }
}

// The references to and from a blank sense are its word's.
pub fn Part.printed_at(self, entries: [Entry]) -> Part {
  is_blank = @sense is some(at) and entries[@entry].senses[at].is_blank()
  if is_blank { Part { entry: @entry } } else { self }
}

// Files each entry and sense under each of its names.
pub fn by_name(entries: [Entry], names_of: fn(Part) -> List<Text>) -> Map<Text, List<Part>> {
  var owners = Map<Text, List<Part>>()
  for at, entry in entries {
    senses = List.filled_by(entry.senses.size, sense => Part { entry: at, sense })
    for part in [Part { entry: at }] + senses {
      for name in names_of(part) { owners.get_or_insert(name, []).push(part) }
    }
  }

  owners
}
