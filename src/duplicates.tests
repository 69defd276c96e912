// ties.tests also compares duplicates in random files with a model.
import server/scenarios { run_command }
import ./commands { book_lines, command, expect_book, run_with_headings, word_xml, write_inputs }
import ./lift_xml {
  defined_sense_xml, entry_xml, marked_entry_xml, relation_xml, reversal_xml, sense_xml,
}
import ./main { with_tool }

test "an unmarked duplicate is restricted, and so its spelling is secret" with scenarios {
  with_tool(() => {
    write_inputs([
      marked_entry_xml("nakur", "mask; spirit"),
      word_xml("nakur", "Mask", id: "copy of nakur"),
      word_xml("nakur lap", "big mask"),
      word_xml("ngai", "tree"),
    ])
    expect_book(["ngai"], restricted: 2)
  })
}

test "a duplicate's other meanings stay" with scenarios {
  with_tool(() => {
    senses = sense_xml("mask", "<relation type='see' ref='lost'/>")
      + sense_xml("drum", "<relation type='see' ref='gone'/>")
    write_inputs([
      marked_entry_xml("nakur", "mask"),
      entry_xml("nakur", senses, id: "copy of nakur"),
    ])
    expect_book(["nakur"], restricted: 1)
    expect not book_lines().any(line => line.contains("mask"))
    expect run_command(command).stderr.contains("check nakur: it may show a restricted word")
  })
}

test "a duplicate is found by its reversal" with scenarios {
  with_tool(() => {
    carving = sense_xml("k.o.carving", reversal_xml("en", "Mask"))
    write_inputs([
      marked_entry_xml("nakur", "mask"),
      entry_xml("nakur", relation_xml("see", "gone") + carving, id: "copy of nakur"),
      word_xml("ngai", "tree"),
    ])
    expect_book(["ngai"], restricted: 2)
  })
}

test "a duplicate is found by a part of a definition, however long" with scenarios {
  with_tool(() => {
    post = "carved post that stands in the clearing"
    senses = [defined_sense_xml("Mask."), defined_sense_xml("a {post}"), sense_xml("drum")]
    write_inputs([
      marked_entry_xml("nakur", "mask", defined_sense_xml("A {post}; drum.")),
      entry_xml("nakur", senses.join("") + defined_sense_xml("Sand; beach."), id: "copy of nakur"),
    ])
    expect run_with_headings().stdout.lines() == [
      "Broken cross-references: 0",
      "Bislama finder: 0 of 1 meanings",
      "nakur: missing, no translation",
      "English finder: 1 of 1 meanings",
      "nakur: beach | Sand",
    ]
  })
}
