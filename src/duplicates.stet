// Finds the meanings that are written down twice, in different entries with one headword.
import ./lift { Entry, Form }
import ./parts { Part }
import ./spelling

// Ties together those that share a translation or a definition. The first of each pair takes the
// second with it.
pub fn ties(entries: [Entry]) -> List<(Part, Part)> {
  var homographs = Map<List<Text>, List<Size>>()
  for at, entry in entries {
    for form in entry.headwords {
      homographs.get_or_insert(spelling.pieces(form.text), []).push(at)
    }
  }

  var pairs = List<(Part, Part)>()
  for _, positions in homographs {
    if positions.size == 1 { continue }
    for _, same in meanings_by_text(entries, positions) {
      if same.all(part => part.entry == same[0].entry) { continue }

      // In a ring, each one reaches all the others.
      for at, part in same { pairs.push((part, same[(at + 1) % same.size])) }
    }
  }

  pairs
}

fn meanings_by_text(entries: [Entry], positions: [Size]) -> Map<Form, List<Part>> {
  var meanings = Map<Form, List<Part>>()
  for entry in positions {
    for index, sense in entries[entry].senses {
      reversals = sense.reversals.flat_map(reversal => reversal.forms)
      definitions = sense.definitions + lift.split_definitions(sense.definitions)
      for form in sense.translations() + reversals + definitions {
        meanings.get_or_insert(form.folded(), []).push(Part { entry, sense: index })
      }
    }
  }

  meanings
}
