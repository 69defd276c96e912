// What the file's own marks restrict, before anything is passed on.
import ./lift { Entry }
import ./marks { Marks }
import ./promises { has_every_marked_id, is_marked_id, is_marked_whole }

// Whether anything in the file has this mark.
pub fn is_used(mark: Text, entries: [Entry]) -> Bool {
  marks = Marks.only([mark])
  entries.any(entry => {
    marks.found_in(entry.labels)
      or entry.variants.any(variant => marks.found_in(variant.labels))
      or entry.senses.any(sense => {
        marks.found_in(sense.labels)
          or sense.examples.any(example => marks.found_in(example.labels))
      })
  })
}

// Marking all of an entry's meanings restricts the word itself.
pub fn is_marked(entry: Entry, marks: Marks) -> Bool {
  claim result or not is_marked_whole(entry, marks)

  marks.found_in(entry.labels) or entry.loses_every_meaning(sense => marks.found_in(sense.labels))
}

pub fn all_marked_ids(entries: [Entry], marks: Marks) -> Set<Text> {
  claim has_every_marked_id(result, entries, marks)

  Set.of(entries.flat_map(entry => marked_ids(entry, marks)))
}

// The ids that this entry's own marks hide.
fn marked_ids(entry: Entry, marks: Marks) -> List<Text> {
  claim every id: Text {
    if is_marked_id(id, entry, marks) { result.has(id) }
  }

  if is_marked(entry, marks) { return entry.owned_ids() }
  entry.senses.filter(sense => marks.found_in(sense.labels)).flat_map(sense => sense.ids)
    + entry.variants
      .filter(variant => marks.found_in(variant.labels))
      .filter_map(variant => variant.target)
}
