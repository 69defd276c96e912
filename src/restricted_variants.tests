import ./families { Way, Written, family_file, write_variant }
import ./lift { Variant }
import ./lift_xml { entry_xml, homograph_xml, mark_xml, sense_xml }
import ./printing { print }
import ./samples { local, restricted, screened, sense, variant_of, word }

test "a variant that's marked in its main entry goes, even if its own entry has a meaning" {
  marked = Variant { forms: local("nesi"), labels: restricted() }
  own = Entry { ..variant_of("nasi", "nesi"), senses: [sense("eel")] }
  expect screened([Entry { ..word("nasi", ["fish"]), variants: [marked] }, own]).entries
    == [word("nasi", ["fish"])]
}

test "a variant whose own entry is marked isn't shown in its main entry, even if it has a homograph" {
  main = Entry { ..word("nasi", ["fish"]), variants: [Variant { forms: local("nesi") }] }
  own = Entry { ..variant_of("nasi", "nesi"), labels: restricted() }
  rope = Entry { ..word("nesi", ["rope"]), ids: ["2"] }
  expect screened([main, own, rope]).entries == [word("nasi", ["fish"]), rope]
}

test "a copy of a restricted variant stays if its spelling is listed as ordinary" {
  main = Entry { ..word("nasi", ["fish"]), variants: [Variant { forms: local("nesi") }] }
  own = Entry { ..variant_of("nasi", "nesi"), labels: restricted() }
  expect screened([main, own], ordinary: ["nesi"]).entries == [main]
}

test "a variant that's written down twice stays out, whichever is marked" {
  marked = write_variant(each(Way.all), "1", "ota", mark_xml)
  way = each(Way.all)
  blank = each("", "<sense/>")
  unmarked = write_variant(way, "2", "Ota", blank)

  // An unrelated word with that spelling is printed, and so is its variant.
  homograph = entry_xml("ota", sense_xml("reef", id: "3s"), id: "3")
    + entry_xml("OTA", "<relation type='main' ref='3'/>", id: "4")
  others = each("", homograph)

  // With a blank sense, a <variant ref> also takes out what it names, as it would if it were
  // marked.
  is_doubtful = blank != "" and way is :naming_main | :naming_sense | :naming_middle
  expected: List<Written> = if is_doubtful {
    [write_variant(way, "2", "Ota", blank + mark_xml)]
  } else {
    []
  }

  expect print(family_file([marked, unmarked], others)) == print(family_file(expected, others))
}

test "a copy of a marked variant stays out if it's linked by a headword that two entries have" {
  others = homograph_xml("tanu", "crab") + homograph_xml("ota", "reef")
  main = homograph_xml("tanu", "fish", "<variant><form>ota</form>{mark_xml}</variant>")
  unmarked = entry_xml("ota", "<relation type='main' ref='tanu'/>", id: "")
  expect print("<lift>{others}{main}{unmarked}</lift>") == print("<lift>{others}{main}</lift>")
}

test "a marked variant stays out if its main entry also names it by a headword that two have" {
  marked = "<variant><form>ota</form>{mark_xml}</variant>"
  main = homograph_xml("tanu", "fish", "{marked}<variant ref='ota'/>")
  expect print("<lift>{main}{entry_xml("ota", id: "")}{homograph_xml("ota", "reef")}</lift>")
    == print("<lift>{homograph_xml("tanu", "fish")}</lift>")
}
