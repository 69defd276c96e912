// What each kind of link passes on, and then what it does if it's broken.
import server/scenarios { run_command }
import ./commands { book_lines, command, expect_book, expect_broken, word_xml, write_inputs }
import ./families { Way, Written, family_file, write_variant }
import ./headwords
import ./lift { Lift }
import ./lift_xml {
  components_xml, entry_xml, mark_xml, marked_entry_xml, relation_xml, sense_xml, trait_xml,
  variant_xml,
}
import ./main { with_tool }
import ./printing { print }
import ./restriction { Omission }
import ./samples
import ./ties { Kind }

// The ids of the entries that are kept, where each has one relation and "nakur" is restricted.
fn kept_of(relations: [(Text, Text, Text)]) -> List<Text> {
  entries = relations.map(((word, kind, target)) => {
    mark = if word == "nakur" { "<trait name='restricted'/>" } else { "" }
    relation = "<relation type='{kind}' ref='{target}'/>"
    "<entry id='{word}'><citation><form>{word}</form></citation>{mark}{relation}</entry>"
  })

  screened = samples.screened(Lift.parse("<lift>{entries.join("")}</lift>"))
  screened.entries.map(entry => entry.ids[0])
}

test "a link restricts both ways if its type has the word variant, wherever and in any case" {
  word = each("variant", "Variant", "VARIANT", "vaRIant", "Variants")
  kind = "{each("", "free ", "Free-", "has_", "(")}{word}{each("", " form", "_2", ")")}"
  expect kept_of([("nakur", kind, "to"), ("to", "see", "lap"), ("from", kind, "nakur")]) == []
}

test "a link's type is also read as if split before its capitals" {
  expect kept_of([("nakur", each("DialectalVariant", "variantForm"), "to"), ("to", "", "")]) == []
}

test "a link of any other type restricts neither end" {
  kind = each("invariant", "Covariant", "variation", "varianten", "synonym", "")
  expect kept_of([("nakur", kind, "to"), ("to", "see", "lap"), ("from", kind, "nakur")])
    == ["to", "from"]
}

test "a link that says which word comes from which restricts just one way" {
  kind = each("variant-of", "Variant Of", "VARIANT_OF", "made from", "Made-From")
  expect kept_of([("nakur", kind, "to"), ("to", "see", "lap"), ("from", kind, "nakur")]) == ["to"]
}

test "a link that's named as a variant's restricts both of its ends" with scenarios {
  with_tool(() => {
    south = trait_xml("dialect", "South")
    write_inputs([
      marked_entry_xml("nakur", "mask", relation_xml("Dialectal Variant", "nikur")),
      word_xml("nikur", "mask", south),
      word_xml("nokur", "mask", relation_xml("variant", "nakur")),
      word_xml("ngai", "tree", relation_xml("Dialectal Variant", "ngei")),
      word_xml("ngei", "tree", south),
    ])
    expect_book(["ngai", "ngei"], restricted: 3)
    expect book_lines().has("ngai Eng tree Dialectal Variant ngei [South]")
  })
}

test "a restricted word's compound is restricted, but not its other parts" with scenarios {
  with_tool(() => {
    write_inputs([
      marked_entry_xml("nakur", "mask"),
      word_xml("nakurlap", "big mask", components_xml(["nakur", "lap"])),
      word_xml("lap", "big"),
      word_xml("ngai", "tree"),
      word_xml("ngailap", "banyan", components_xml(["ngai", "lap"])),
    ])
    expect_book(["lap", "ngai", "ngailap"], restricted: 2)
  })
}

test "however a restricted word's variant is linked, neither it nor a mention of it is printed" {
  variant = write_variant(each(Way.all), "1", "ota", "")
  mention = "<example><form><text>ko ota</text></form></example><relation type='see' ref='1'/>"
  file = family_file(
    [variant, Written { main: mark_xml }],
    entry_xml("nu", sense_xml("reef", mention, id: "2s"), id: "2"),
  )
  printed = print(file)
  expect printed.page
    == print("<lift>{entry_xml("nu", sense_xml("reef", id: "2s"), id: "2")}</lift>").page
}

test "a variant of a restricted word stays out if its link is in a sense, or to a deleted copy" {
  secret = entry_xml("ata", mark_xml + sense_xml("mask", id: "mask"), id: "ata_2")
  variant = each(
    entry_xml(
      "ito",
      sense_xml("mask", "<relation type='variant-of' ref='ata_2'/>", id: "1s"),
      id: "1",
    ),
    entry_xml("ito", "<relation type='main' ref='ata_1'/>", id: "1")
      + "<entry id='ata_1' dateDeleted='2020-01-01'/>",
  )
  expect print("<lift>{secret}{variant}</lift>") == print("<lift/>")
}

test "a link passes nothing on through a missing id, or a word that only shows a secret" {
  kind = each("Dialectal Variant", "made from")
  expect kept_of([("nakur", kind, "gone"), ("lap", kind, "gone")]) == ["lap"]
  expect kept_of([("nakur", "", ""), ("nakur lap", kind, "lap"), ("lap", kind, "nakur lap")])
    == ["lap"]
}

test "two links to one missing id pass a restriction on only if they say which is the variant" {
  nakur = marked_entry_xml("nakur", "mask", "<variant ref='gone'/>")
  for (kind, is_kept) in [("variant-of", false), ("Dialectal Variant", true), ("made from", true)] {
    lap = entry_xml("lap", relation_xml(kind, "gone") + sense_xml("big"))
    screened = samples.screened(Lift.parse("<lift>{nakur}{lap}</lift>"))
    expect (kind, screened.entries.size) == (kind, if is_kept { 1 } else { 0 })
  }
}

// What's kept of tamat, which has this link at the # of `place`, and the warnings.
fn tamat_with(link: Str, place: Str, target: Str) -> (List<Entry>, List<Omission>) {
  secret = """
    <entry id='1'>
      <citation><form>nakur</form></citation><variant><form>nekur</form></variant>
      <trait name='restricted'/>
    </entry>
    <entry id='nakur_2' dateDeleted='2020-01-01'/>
    """
  inside = place.replace("#", link.replace("#", target))
  tamat = "<entry><citation><form>tamat</form></citation>{inside}</entry>"
  entries = headwords.as_ids(Lift.parse("<lift>{tamat}{secret}</lift>"))
  screened = samples.screened(entries)
  (copy screened.entries, copy screened.omissions)
}

test "a broken link that spells a secret takes its entry just if a good one would restrict" {
  kinds = ["DialectalVariant", "variants", "Made-From", "main", "synonym", "derived from"]
  links = Kind.all.map(kind => copy kind.xml)
    + kinds.map(kind => "<relation type='{kind}' ref='#'/>")
    + ["<variant ref='#'/>"]
  ghost = "<gloss lang='en'>ghost</gloss>"
  place = each(
    "#",
    "#<sense/>",
    "#<sense>{ghost}</sense>",
    "<sense>#</sense>",
    "<sense>{ghost}#</sense><sense>{ghost}</sense>",
    "<sense>{ghost}<subsense>{ghost}#</subsense></sense>",
  )
  for link in links {
    whole = tamat_with(link, place, "gone").0[0]
    restricts = tamat_with(link, place, "1").0.all(kept => kept.senses.size < whole.senses.size)
    for target in ["nekur", "Nakur", "nakur_2"] {
      (kept, omissions) = tamat_with(link, place, target)
      expect (link, kept.is_empty()) == (link, restricts)
      expect omissions == if restricts { [:entry(0)] } else { [] }
    }
  }
}

test "a broken link that spells a restricted word takes its variant out, whatever broke it" {
  variant = write_variant(each(Way.all), "1", "ota", each("", "<sense/>"))
  if not variant.file.contains("ref='main'") { return }

  secret = entry_xml("ata", mark_xml, id: "ata_2")
  stale = each("", "<entry id='ata_1'/>", "<entry id='ata_1' dateDeleted='2020-01-01'/>")
  file = variant.file.replace("ref='main'", "ref='ata_1'")
  expect print("<lift>{secret}{stale}{file}</lift>") == print("<lift/>")
}

test "a variant or a compound goes if its broken link spells a restricted word" with scenarios {
  with_tool(() => {
    write_inputs([
      marked_entry_xml("nakur", "mask", variant_xml("nekur")),
      word_xml("tamat", "ghost", relation_xml("Dialectal Variant", "nekur")),
      word_xml("im", "house", relation_xml("made from", "Nakur")),
      word_xml("ata", "dancer", components_xml(["nekur"])),
      entry_xml("lap", relation_xml("see", "nekur") + sense_xml("big")),
      entry_xml("waka", relation_xml("made from", "gone") + sense_xml("canoe")),
    ])
    expect_broken([
      "lap: see (not shown): no entry or sense has this id",
      "waka: made from \"gone\": no entry or sense has this id",
    ])
    expect run_command(command).stderr.lines() == [
      "reverser: entry 2 of the file is left out, since it would show a restricted word",
      "reverser: entry 3 of the file is left out, since it would show a restricted word",
      "reverser: entry 4 of the file is left out, since it would show a restricted word",
      "reverser: entries left out as restricted: 1",
    ]
  })
}
