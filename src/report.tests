// The report that --headings prints. paper.tests also compares it with a model.
import server/scenarios
import ./commands { run_with_headings, write_inputs }
import ./lift_xml {
  defined_entry_xml, entry_xml, form_xml, relation_xml, reversal_xml, sense_xml, variant_xml,
}
import ./main { with_tool }

test "the report has both lists even if there are no meanings" with scenarios {
  with_tool(() => {
    write_inputs([])
    expect run_with_headings().stdout.lines() == [
      "Broken cross-references: 0",
      "Bislama finder: 0 of 0 meanings",
      "English finder: 0 of 0 meanings",
    ]
  })
}

test "the report has a finder's own order, and no control characters" with scenarios {
  with_tool(() => {
    sense = sense_xml("nga nu", reversal_xml("en", "o&#x9b;"))
    write_inputs([entry_xml("ta", sense)], "english alphabet: a n ng o u")
    expect run_with_headings().stdout.lines().last() == "ta: nu | nga | o\u{fffd}"
  })
}

test "the report follows the broken list, and has subsenses and meanings with only an example"
    with scenarios {
  with_tool(() => {
    south = variant_xml("ngei", ["South"])
    firewood = "<subsense><gloss lang='en'>firewood</gloss></subsense>"
    tree = sense_xml("tree", "<gloss lang='bi'>tri</gloss>{relation_xml("see", "gone")}{firewood}")
    write_inputs(
      [
        defined_entry_xml(
          "rara",
          "the month when mangoes ripen",
          "<gloss lang='bi'>manis blong mango</gloss>",
        ),
        entry_xml(
          "ngai",
          "{south}{tree}<sense><example>{form_xml("qaa", "Ngai lap.")}</example></sense>",
        ),
      ],
      "longest definition: 5\nbislama alphabet: a b d e f g h i j k l m n ng o p r s t u v w y",
    )
    expect run_with_headings().stdout.lines() == [
      "Broken cross-references: 1",
      "ngai, meaning 1: see \"gone\": no entry or sense has this id",
      "Bislama finder: 2 of 4 meanings",
      "ngai, meaning 2: missing, no translation",
      "ngai, meaning 3: missing, no translation",
      "ngai, meaning 1: tri",
      "rara: manis | mango",
      "English finder: 3 of 4 meanings",
      "ngai, meaning 3: missing, no translation",
      "ngai, meaning 1: tree",
      "ngai, meaning 2: firewood",
      "rara: mangoes | month | ripen | when",
    ]
  })
}
