import random { Rng }
import server/scenarios { run_command, write_file }
import ./commands { book_lines, command, expect_book, word_xml, write_inputs }
import ./lift { Lift }
import ./lift_xml { form_xml, sense_xml, trait_xml }
import ./main { sample_lift, sample_settings, with_tool }
import ./samples { pick }

fn restricts(name: Str, value: Str) -> Bool {
  Marks.usual_and(["tabu", "men only"]).found_in([Label { name, value }])
}

test "the usual marks and the community's own restrict" {
  expect restricts("restricted", "true") and restricts("Restricted", "")
  expect restricts("restrictions", "no women") and restricts("access-restriction", "chiefs")
  expect restricts("do-not-publish-in", "Main Dictionary")
  expect restricts("status", "RESTRICTED") and restricts("", "Restricted: ask the chief")
  expect restricts("tabu", "yes") and restricts("access", "Men-only")
}

test "other labels don't" {
  expect not restricts("restricted", each("no", "False", "0"))
  expect not restricts("status", each("unrestricted", "confirmed", "men", ""))
  expect not restricts("", "Its use is restricted to the coast")
}

test "a mark that stands alone in a value restricts, whatever is around it" (
  before: Text,
  after: Text,
) {
  mark = each("restricted", "Men-only")
  (opening, closing) =
    each((", ", ","), ("; ", ";"), (". ", "."), (": ", "!"), ("/", "/"), (" (", ")"))
  expect restricts("access", "sacred {before}{opening}{mark}{closing}{after}")
}

test "a later part of a value that only uses the word doesn't restrict" {
  expect not restricts("usage", each("Rare; restricted to the coast", "open, not restricted"))
}

type Holder = in_trait | in_annotation | in_annotation_text | in_note | in_field

fn xml_restricts(holder: Holder, name: Str, text: Str, own: [Text] = ["men only"]) -> Bool {
  value = text.replace("'", "&apos;").replace("<", "&lt;")
  label = match holder {
    :in_trait => "<trait name='{name}' value='{value}'/>"
    :in_annotation => "<annotation name='{name}' value='{value}'/>"
    :in_annotation_text =>
      "<annotation name='{name}'><form><text>{value}</text></form></annotation>"
    :in_note => "<note type='{name}'><form><text>{value}</text></form></note>"
    :in_field => "<field type='{name}'><form><text>{value}</text></form></field>"
  }

  Marks.usual_and(own).found_in(Lift.parse("<lift><entry>{label}</entry></lift>")[0].labels)
}

table Word    | text: Str        | is_mark: Bool | is_denial: Bool {
  usual       | "Restricted"     | true          | false
  own         | "men only"       | true          | false
  with_denial | "do not publish" | true          | false
  english_not | "NOT"            | false         | true
  bislama_no  | "no"             | false         | true
  prefix      | "non"            | false         | true
  longer      | "unrestricted"   | false         | false
  near_denial | "knot"           | false         | false
  half_a_mark | "men"            | false         | false
}

test "a trait's value restricts just when it has a mark that isn't denied, and others if it's first" {
  words = [each(Word.all), each(Word.all), each(Word.all)]
  value = words.map(word => word.text).join(each(" ", "-"))
  has_mark = words[0].is_mark or [1, 2].any(at => words[at].is_mark and not words[at - 1].is_denial)
  for holder in Holder.all {
    expect xml_restricts(holder, "status", value)
      == if holder is :in_trait { has_mark } else { words[0].is_mark }
  }
}

test "a denial doesn't reach past punctuation" {
  separator = each(", ", "; ", ". ", ": ", "/", " (")
  expect xml_restricts(each(Holder.all), "public", "no{separator}restricted")
  expect xml_restricts(:in_trait, "public", "no{separator}restricted to chiefs")
}

test "a mark in a name restricts however its words are joined, unless the value says no" {
  mark = each("Restricted", "RESTRICTED", "Men Only", "Do Not Publish")
  words = "{each("", "is ", "SIL ", "é ")}{mark}{each("", " In Print")}"
  joint = each("", " ", "-", "_")

  // Nothing shows where one word in capitals ends and the next begins.
  if joint == "" and words.starts_with("SIL RESTRICTED") { return }
  for holder in Holder.all {
    expect xml_restricts(holder, words.replace(" ", joint), "true")

    // An annotation's text isn't its value.
    expect xml_restricts(holder, words.replace(" ", joint), "False")
      == (holder is :in_annotation_text)
  }
}

test "a name is still read as it's written" {
  expect xml_restricts(:in_trait, each("reSTRicted", "DoNotPublishIn", "donotpublishin"), "yes")
  expect not xml_restricts(:in_trait, each("isUnrestricted", "UNRESTRICTED"), "yes")
}

test "a name and a value restrict just the labels that have both, whole" {
  (name, has_name) = each(
    ("access level", true),
    ("ACCESS-LEVEL", true),
    ("accessLevel", true),
    ("access", false),
    ("old access level", false),
  )
  (value, has_value) = each(
    ("grade 2", true),
    ("Grade 2", true),
    ("grade", false),
    ("grade 2+", false),
    ("grade 2 or 3", false),
    ("", false),
  )
  mark = each("Access level = GRADE  2", "access level=grade 2")
  for holder in Holder.all {
    expect xml_restricts(holder, name, value, [mark]) == (has_name and has_value)
  }
}

test "publish is a mark just when its value says no" {
  holder = each(Holder.all)
  expect xml_restricts(holder, each("publish", "Publish"), each("no", "FALSE", "0"))
  expect not xml_restricts(holder, "publish", each("yes", "true", "1", "no doubt", ""))
  expect not xml_restricts(holder, "published", "no")
  expect xml_restricts(holder, "do-not-publish", "no") == (holder is :in_annotation_text)
}

test "a mark with an equals sign also restricts what spells it out" {
  expect xml_restricts(each(Holder.all), "status", "Access = 2", ["access = 2"])
}

const marks_as_typed: List<Text> = [
  "Restricted", "men only", "men - only", "do-not-publish", "publish = no", "Publish=FALSE",
  "publish = 0", "ta’bu",
]

const between_items: List<Text> = [
  ", ",
  ";",
  ". ",
  ": ",
  "/",
  " - ",
  "- ",
  " -",
  "--",
  " \u{2010} ",
  "–",
  "—",
  " ― ",
  " − ",
  " (",
  ") ",
  "[",
  "] ",
  " \{",
  "} ",
  " <",
  "> ",
  "|",
  " ¦ ",
]

const quotation_marks: List<(Text, Text)> = [
  ("'", "'"),
  ("‘", "’"),
  ("\"", "\""),
  ("“", "”"),
  ("‚", "‘"),
  ("„", "“"),
  ("« ", " »"),
  ("‹", "›"),
  ("`", "´"),
  ("''", "''"),
  ("\u{2bb}", "\u{2bc}"),
  ("\u{2bd}", "\u{2bc}"),
  ("\u{2ee}", "\u{2ee}"),
]

// An item of a value, with a mark at its #. The columns say where that restricts.
table Usage  | text: Str     | in_trait: Bool | when_first: Bool | when_later: Bool {
  alone      | "#"           | true           | true             | true
  leading    | "# to chiefs" | true           | true             | false
  in_passing | "use is #"    | true           | false            | false
  denied     | "not #"       | false          | false            | false
  hyphenated | "non-#"       | false          | false            | false
  refusal    | "No"          | false          | false            | false
  other      | "sacred"      | false          | false            | false
}

test "a value restricts by what its items say, however they're separated and quoted" (seed: u64) {
  var rng = random.new(seed)
  for _ in 0..10 {
    usages = List.filled_by(rng.between(1, 3), _ => pick(Usage.all, edit rng))
    var value = ""
    for at, usage in usages {
      if at > 0 { value.add(pick(between_items, edit rng)) }
      (opening, closing) = pick(quotation_marks, edit rng)
      mark = pick(marks_as_typed, edit rng)
      is_quoted = usage.in_trait and rng.chance(0.5)
      value.add(usage.text.replace("#", if is_quoted { opening + mark + closing } else { mark }))
    }

    for holder in Holder.all {
      expected = if holder is :in_trait {
        usages.any(usage => usage.in_trait)
      } else {
        usages[0].when_first or usages.any(usage => usage.when_later)
      }

      expect (value, xml_restricts(holder, "status", value, ["men only", "ta'bu"]))
        == (value, expected)
    }
  }
}

test "quotation marks hide no part of a mark, in the file or in the settings" {
  (opening, closing) = quotation_marks[each(0..quotation_marks.size)]
  for holder in Holder.all {
    expect xml_restricts(holder, "status", "publish = {opening}no{closing}")
    expect xml_restricts(holder, "publish", "{opening}no{closing}")
    expect xml_restricts(holder, "status", "tabu", ["{opening}tabu{closing}"])
    expect not xml_restricts(holder, "publish", "{opening}yes{closing}")
  }
}

test "a glottal stop in a mark isn't taken for a quotation mark" {
  expect not xml_restricts(each(Holder.all), "status", each("ai", "ta bu"), ["'ai", "ta'bu"])
}

test "an annotation's text doesn't undo its value, or take the place of it" {
  labels = Lift.parse("""
    <lift>
      <entry><annotation name='restricted' value='no'><form>Asked the chief</form></annotation></entry>
      <entry><annotation name='status' value='restricted'><form>no</form></annotation></entry>
      <entry><annotation name='status' value='checked'>Restricted</annotation></entry>
    </lift>
    """)
    .map(entry => entry.labels)
  expect labels.map(each => Marks.usual_and([]).found_in(each)) == [false, true, true]
}

test "a word that ends in no doesn't deny a mark, even with a letter like a quotation mark" {
  expect xml_restricts(:in_trait, "status", "ta\u{2bd}no restricted")
}

test "the usual marks restrict, whether or not the community has its own" with scenarios {
  mark = each(
    `<trait name="restricted" value="true"/>`,
    `<trait name="status" value="restricted"/>`,
    `<trait name="do-not-publish-in" value="Main Dictionary"/>`,
    `<trait name="DoNotPublishIn" value="Main Dictionary"/>`,
    `<note type="restrictions"><form lang="en"><text>Chiefs only</text></form></note>`,
    `<note><form lang="bi"><text>Jif nomo</text></form><form lang="en"><text>Restricted</text></form></note>`,
    `<trait name="access" value="sacred, restricted"/>`,
    `<restricted>true</restricted>`,
  )
  with_tool(() => {
    write_file("words.lift", sample_lift.replace(`<entry id="nu">`, `<entry id="nu">` + mark))
    for (text, count) in [(sample_settings, 2), ("alphabet: a n", 1)] {
      write_file("settings", text)
      expect run_command(command).stderr.ends_with("left out as restricted: {count}\n")
      expect not book_lines().any(line => line.contains("water") or line.contains("niu"))
    }
  })
}

test "a mark restricts later in a trait, after a capital, and as publish = false" with scenarios {
  with_tool(() => {
    write_inputs([
      word_xml("ata", "spirit", trait_xml("status", "highly restricted")),
      word_xml("bibi", "rite", trait_xml("isRestricted", "true")),
      word_xml("dule", "grade", trait_xml("publish", "false")),
      word_xml("kape", "crab", trait_xml("status", "not restricted")),
      word_xml("lap", "big", trait_xml("isRestricted", "false")),
      word_xml("matu", "coconut", trait_xml("publish", "true")),
      word_xml("ngai", "tree", "<note><form>Its use is restricted to the north</form></note>"),
    ])
    expect_book(["kape", "lap", "matu", "ngai"], restricted: 3)
  })
}

fn note_xml(text: Str) -> Text { "<note>{form_xml("en", text)}</note>" }

test "a mark restricts after a dash, a bracket or a bar, and in quotation marks" with scenarios {
  with_tool(() => {
    write_inputs(
      [
        word_xml("ata", "one", trait_xml("public", "No - restricted to chiefs")),
        word_xml("ita", "two", trait_xml("public", "no [restricted]")),
        word_xml("kape", "crab", trait_xml("public", "No—tabu")),
        word_xml("lap", "big", trait_xml("status", "non-restricted")),
        word_xml("muli", "orange", note_xml("Sacred | restricted")),
        word_xml("nakur", "mask", note_xml("‘Restricted’")),
        word_xml("nasi", "fish", note_xml("Sacred, 'restricted'")),
        word_xml("ngai", "tree", trait_xml("status", "not restricted - anyone may hear it")),
        word_xml("waka", "canoe", note_xml("It's restricted to the north - see the map")),
      ],
      "restricted marks: tabu",
    )
    expect_book(["lap", "ngai", "waka"], restricted: 6)
  })
}

test "a note or a trait's value restricts if it says not to publish" with scenarios {
  with_tool(() => {
    write_inputs([
      word_xml("ata", "one", note_xml("publish = no")),
      word_xml("ita", "two", note_xml("publish=false")),
      word_xml("kape", "crab", trait_xml("status", "publish = 0")),
      word_xml("lap", "big", note_xml("publish = yes")),
    ])
    expect_book(["lap"], restricted: 3)
  })
}

fn annotation_xml(text: Str) -> Text {
  "<annotation name='comment'>{form_xml("en", text)}</annotation>"
}

test "a mark restricts in an annotation's text" with scenarios {
  with_tool(() => {
    write_inputs([
      word_xml("nakur", "mask", annotation_xml("Restricted: men only")),
      word_xml("ngai", "tree", sense_xml("rite", annotation_xml("Restricted"))),
      word_xml("waka", "canoe", annotation_xml("Its use is restricted to the north")),
    ])
    expect_book(["ngai", "waka"], restricted: 1)
    expect book_lines().has("ngai Eng tree")
  })
}

test "the community's own mark may be a name and a value" with scenarios {
  with_tool(() => {
    write_inputs(
      [
        word_xml("ata", "spirit", trait_xml("Access", "2")),
        word_xml("bibi", "uncle", trait_xml("access", "2 or 3")),
        word_xml("dule", "earring", trait_xml("level", "2")),
        word_xml("kape", "rite", trait_xml("status", "bigfala tabu tumas")),
        word_xml("lap", "big", trait_xml("status", "i no tabu")),
      ],
      "restricted marks: access = 2, tabu",
    )
    expect_book(["bibi", "dule", "lap"], restricted: 2)
  })
}
