// The terms in which the claims about restricted words are stated. None of this runs. Some of it
// looks like the code that it checks, but keep the two apart, or one slip would change both.
import ./lift { Entry }
import ./marks { Marks }

pub spec fn has_no_mark(entry: Entry, marks: Marks) -> Bool {
  not marks.found_in(entry.labels)
    and every variant in entry.variants { not marks.found_in(variant.labels) }
    and every sense in entry.senses {
      not marks.found_in(sense.labels)
        and every example in sense.examples { not marks.found_in(example.labels) }
    }
}

// Whether the entry uses none of these ids as its own, as its main entry's or in a reference.
pub spec fn avoids(entry: Entry, ids: Set<Text>) -> Bool {
  every id in entry.ids { not ids.has(id) }
    and every link in entry.variant_of { not ids.has(link.target) }
    and every variant in entry.variants {
      if variant.target is some(id) { not ids.has(id) }
    }
    and every relation in entry.relations { not ids.has(relation.target) }
    and every sense in entry.senses {
      every id in sense.ids { not ids.has(id) }
        and every id in sense.main_ids { not ids.has(id) }
        and every relation in sense.relations { not ids.has(relation.target) }
    }
}

// Whether `ids` has the entry's ids, those of its senses, and those of the variants that it names.
spec fn covers(ids: Set<Text>, entry: Entry) -> Bool {
  every id in entry.ids { ids.has(id) }
    and every sense in entry.senses {
      every id in sense.ids { ids.has(id) }
    }
    and every variant in entry.variants {
      if variant.target is some(id) { ids.has(id) }
    }
}

pub spec fn has_every_marked_id(ids: Set<Text>, entries: [Entry], marks: Marks) -> Bool {
  every entry in entries {
    every id: Text {
      if is_marked_id(id, entry, marks) { ids.has(id) }
    }
  }
}

// Whether the id is that of a marked entry, sense or variant, or of a part of a marked entry.
pub spec fn is_marked_id(id: Text, entry: Entry, marks: Marks) -> Bool {
  is_whole = is_marked_whole(entry, marks)
  is_whole and entry.ids.has(id)
    or any sense in entry.senses {
      (is_whole or marks.found_in(sense.labels)) and sense.ids.has(id)
    }
    or any variant in entry.variants {
      (is_whole or marks.found_in(variant.labels)) and variant.target == id
    }
}

// Whether the entry has a mark itself, or on each of its senses.
pub spec fn is_marked_whole(entry: Entry, marks: Marks) -> Bool {
  marks.found_in(entry.labels)
    or not entry.senses.is_empty() and every sense in entry.senses { marks.found_in(sense.labels) }
}

// Whether `ids` has the variants of all that it has, whichever end the link is written at.
pub spec fn has_every_variant(ids: Set<Text>, entries: [Entry]) -> Bool {
  every entry in entries { has_variants_in(ids, entry) }
}

pub spec fn has_variants_in(ids: Set<Text>, entry: Entry) -> Bool {
  if any link in entry.variant_of { ids.has(link.target) } or any id in entry.ids { ids.has(id) } {
    covers(ids, entry)
  } else {
    every sense in entry.senses {
      if any main in sense.main_ids { ids.has(main) } {
        every id in sense.ids { ids.has(id) }
      }
    }
  }
}

// Whether the text is one of the spellings of a marked entry or of a marked variant.
pub spec fn is_marked_spelling(text: Text, entry: Entry, marks: Marks) -> Bool {
  is_marked_whole(entry, marks)
      and (any form in entry.headwords { form.text == text }
        or any form in entry.stems { form.text == text })
    or any variant in entry.variants {
      (is_marked_whole(entry, marks) or marks.found_in(variant.labels))
        and any form in variant.forms { form.text == text }
    }
}

// Whether the text is the headword of a kept entry that has a gloss or a definition.
pub spec fn is_defined_word(text: Text, kept: [Entry]) -> Bool {
  any entry in kept {
    any sense in entry.senses {
      not (sense.glosses.is_empty() and sense.definitions.is_empty())
    } and any form in entry.headwords { form.text == text }
  }
}
