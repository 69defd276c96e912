// Which printed entries the editors are asked to check.
import server/scenarios { run_command }
import ./commands { book_lines, command, expect_book, word_xml, write_inputs }
import ./dictionary
import ./lift { Example, Sense, Variant }
import ./lift_xml { entry_xml, marked_entry_xml, relation_xml, sense_xml }
import ./main { with_tool }
import ./marks { Marks }
import ./report
import ./restriction { Screened }
import ./samples { english, local, restricted, sense, variant_of, word }

fn odd_alphabet() -> Alphabet { Alphabet.parse("a a: k n r t u ? ʼ") }

fn screen(entries: [Entry], ordinary: [Text] = []) -> Screened {
  restriction.screen(entries, Marks.usual_and([]), ordinary, odd_alphabet())
}

// The headwords that the warnings say to check.
fn to_check(entries: [Entry], ordinary: [Text] = []) -> List<Text> {
  screened = screen(entries, ordinary)
  lines = report.warnings(entries, screened, dictionary.compile(screened, odd_alphabet()), [])
  lines.filter_map(line => {
    copy try (try line.strip_prefix("check ")).strip_suffix(": it may show a restricted word")
  })
}

fn secret(spelling: Str) -> Entry {
  Entry { ..word(spelling, ["mask"]), ids: ["secret"], labels: restricted() }
}

fn with_example(example: Example) -> Entry {
  Entry { ..word("lap"), senses: [Sense { ..sense("big"), examples: [example] }] }
}

fn saying(text: Str) -> Entry { with_example(Example { forms: local(text) }) }

// What may be done to a letter without hiding it.
type Disguise = plain | capital | accent | hyphen | typeset_hyphen | soft_hyphen

fn disguised(letters: Str, disguises: [Disguise]) -> Text {
  var text = ""
  for at, letter in letters.char_list() {
    text.add(match disguises.get(at) else Disguise.plain {
      :plain => "{letter}"
      :capital => "{letter}".upper_ascii()
      :accent => "{letter}\u{301}"
      :hyphen => "{letter}-"
      :typeset_hyphen => "{letter}\u{2011}"
      :soft_hyphen => "{letter}\u{ad}"
    })
  }

  text
}

test "an example is to be checked just if it has all of a secret's five or more letters" (
  in_secret: [Disguise; 6],
  in_example: [Disguise; 9],
) {
  for letters in ["naku", "nakur", "nakuri", "na'ur", "na kur"] {
    for text in ["{letters}m", "ta{letters}", "ko {letters}m.", "tanakum", "nak urm"] {
      entries = [secret(disguised(letters, in_secret)), saying(disguised(text, in_example))]

      // A hyphen may leave the secret as a whole word, and then the example is left out.
      is_printed = screen(entries).omissions.is_empty()
      is_near = letters != "naku" and text.contains(letters)
      expect to_check(entries).size == if is_printed and is_near { 1 } else { 0 }
    }
  }
}

test "a near spelling counts in a headword, a variant or an example that's printed" {
  near = each("nakurku", "nákur", "Na-kur")
  lap = word("lap", ["big"])
  expect to_check([secret("nakur"), word(near)]) == [near]
  for entry in [
    Entry { ..lap, headwords: local("lap") + local(near) },
    Entry { ..lap, variants: [Variant { forms: local("lep") + local(near) }] },
    with_example(Example { forms: local("Ko.") + local("Ko {near}.") }),
  ] {
    expect to_check([secret("nakur"), entry]) == ["lap"]
  }

  for entry in [
    word("lap", [near]),
    with_example(Example { forms: local("Ko."), translations: english(near) }),
    with_example(Example { forms: local(near), labels: restricted() }),
    saying("{near} nakur"),
    Entry { ..lap, variants: [Variant { forms: local(near), labels: restricted() }] },
    Entry { ..word(near), is_deleted: true },
  ] {
    expect to_check([secret("nakur"), entry]) == []
  }
}

test "every spelling of a restricted word has its near spellings and its look-alikes" {
  hidden: List<Entry> = each(
    [Entry { ..secret("ata"), stems: local("nakur") }],
    [Entry { ..secret("ata"), variants: [Variant { forms: local("nakur") }] }],
    [secret("ata"), variant_of("secret", "nakur")],
    [Entry { ..word("ngai"), variants: [Variant { forms: local("nakur"), labels: restricted() }] }],
  )
  expect to_check(hidden + [saying("nakurku")]) == ["lap"]
  expect to_check(hidden + [Entry { ..word("Nakur", ["drum"]), ids: [] }]) == ["Nakur"]
}

test "a look-alike is to be checked however short it is, but its spelling is then no secret" {
  spelling = each("a", "nakur", "na-kur")
  others = [word(spelling, ["drum"]), word("{spelling} lap", ["big drum"]), saying("{spelling}ku")]
  expect to_check([secret(spelling)] + others) == [spelling]
}

test "each entry is named once, in the file's order" {
  twice = Entry { ..saying("nakurku"), variants: [Variant { forms: local("nákur") }] }
  expect to_check([word("tanakur"), twice, secret("nakur"), word("ngai"), saying("na-kur")])
    == ["tanakur", "lap", "lap"]
}

test "an ordinary spelling raises no doubt, whether it's the restricted one or the near one" {
  entries = [secret("nakur"), word("nakurku", ["yam"]), saying("Ko Nakurku, ko nakurku.")]
  expect to_check(entries, [each("Nakur", "nakurku")]) == []
  expect to_check(entries + [word("nakur", ["drum"])], ["nakur"]) == []
  expect to_check([secret("nakur"), saying("Ko nakurku lap.")], ["nakurku lap"]) == []
}

test "an ordinary spelling doesn't excuse any other" {
  text = each("nakurku nakurma", "nakurma nakurku", "nakurkuma", "na-kur", "nákur lap")
  expect to_check([secret("nakur"), saying(text)], ["nakurku", "na", "lap", "nakur ko"]) == ["lap"]
  expect to_check([secret("na kur"), saying("ná kur")], ["ná", "kur"]) == ["lap"]
}

test "a word that differs just in a declared letter is to be checked, unless it's listed" {
  (restricted_word, other) = each(("ta:", "ta"), ("ta", "ta:"), ("ta", "ta?"), ("ta", "ta’"))
  entries = [secret(restricted_word), word(other, ["cut"])]
  expect to_check(entries) == [other] and to_check(entries, [other]) == []
}

test "an example with a near spelling is printed, and the editors are told" with scenarios {
  with_tool(() => {
    example = "<example><form><text>Ná-kurku i lap.</text></form></example>"
    lap = entry_xml("lap", relation_xml("see", "gone") + sense_xml("big", example))
    write_inputs([marked_entry_xml("nakur", "mask"), lap, word_xml("ngai", "tree")])
    expect_book(["lap", "ngai"], restricted: 1)
    expect book_lines().has("lap Eng big • Ná-kurku i lap.")
    expect run_command(command).stderr.lines() == [
      "reverser: check lap: it may show a restricted word",
      "reverser: entries left out as restricted: 1",
    ]
  })
}
