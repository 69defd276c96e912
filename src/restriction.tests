import random
import server/scenarios
import ./commands { book_lines, run_with_headings, write_inputs }
import ./drafts
import ./lift { Example, MainLink, Reversal }
import ./lift_xml { entry_xml, form_xml, gloss_xml, mark_xml, relation_xml, sense_xml }
import ./main { with_tool }
import ./printing { print }
import ./samples { english, local, restricted, screened, see, sense, variant_of, word }

fn kept(entries: [Entry]) -> List<Entry> { screened(entries).entries }

fn secret_word() -> Entry { Entry { ..word("nakur", ["mask"]), labels: restricted() } }

fn secret_sense() -> Sense { Sense { ..sense("mask"), labels: restricted() } }

test "a marked entry goes, even if it has no id" {
  expect kept([secret_word(), word("nasi")]) == [word("nasi")]
  expect kept([Entry { ..secret_word(), ids: [], senses: [] }]).is_empty()
}

test "references to a marked entry or its senses go" {
  target = each("nakur", "mask")
  fish = Entry {
    ..word("nasi"),
    relations: see(target),
    variants: [Variant { forms: local("nikur"), target }],
    senses: [Sense { ..sense("fish"), relations: see(target) }],
  }

  expect kept([fish, secret_word()]) == [word("nasi", ["fish"])]
}

test "its variants go, however they're linked and in whatever order" {
  expect kept([
    variant_of("c", "d"),
    Entry { ..variant_of("a", "b"), variants: [Variant { target: "c" }] },
    word("c", ["face"]),
    variant_of("mask", "a"),
    Entry { ..word("nasi"), relations: see("d") },
    secret_word(),
  ]) == [word("nasi")]
}

test "an entry with no meanings goes if it names a marked entry as a variant" {
  pointer = Entry { ..word("nikur"), senses: [Sense {}], variants: [Variant { target: "nakur" }] }
  expect kept([pointer, secret_word(), word("nasi")]) == [word("nasi")]
}

test "the spelling in a link to a marked entry is restricted too" {
  fish = Entry {
    ..word("nasi"),
    variants: [Variant { forms: local("nikur"), target: "nakur" }],
    senses: [Sense { ..sense("fish"), examples: [Example { forms: local("ko nikur") }] }],
  }

  expect kept([fish, secret_word()]) == [word("nasi", ["fish"])]
}

test "a marked variant doesn't take its main entry with it" {
  expect kept([word("nasi"), Entry { ..variant_of("nasi", "nesi"), labels: restricted() }])
    == [word("nasi")]
}

test "an unmarked copy of a marked entry goes" {
  expect kept([word("nakur", ["face"]), secret_word()]).is_empty()
}

test "a marked sense, variant or example goes alone" {
  example = Example { forms: local("nasi lap"), labels: restricted() }
  fish = Entry {
    ..word("nasi"),
    variants: [Variant { forms: local("nesi"), labels: restricted() }],
    senses: [secret_sense(), Sense { ..sense("fish"), examples: [example] }],
  }

  expect kept([fish, variant_of("mask", "nosi")]) == [word("nasi", ["fish"])]
}

test "an entry goes if all of its meanings are marked" {
  expect kept([Entry { ..word("nakur"), senses: [secret_sense(), Sense {}] }]).is_empty()
}

test "text that has any spelling of a restricted word goes" {
  secret = Entry {
    ..secret_word(),
    stems: local("kur"),
    variants: [Variant { forms: local("nikur") }],
  }

  text = each("nakur", "a kur", "Nikur.", "nokur")
  mentions = Sense {
    ..sense("fish"),
    glosses: english("fish") + english(text),
    definitions: english(text),
    examples: [
      Example { forms: local(text) },
      Example { forms: local("lap"), translations: english(text) },
    ],
  }

  fish = Entry { ..word("nasi"), senses: [mentions], variants: [Variant { forms: local(text) }] }
  result = screened([fish, secret, variant_of("nakur", "nokur")])
  expect result.entries == [word("nasi", ["fish"])] and result.omissions == [:part_of("nasi")]
}

test "an entry that would give a restricted word away goes, with what leads to it" {
  revealing = each(
    Entry { ..word("lap"), headwords: local("nakur lap") },
    Entry { ..word("lap"), dialects: ["Nakur"] },
    Entry { ..word("lap"), variant_of: [MainLink { target: "nasi", dialects: ["Nakur"] }] },
    Entry { ..word("lap"), headwords: local("Nakur") },
    variant_of("nakur_old", "lap"),
  )
  fish = Entry { ..word("nasi"), relations: see("lap") }
  result = screened([fish, revealing, variant_of("lap", "lep"), secret_word()])
  expect result.entries == [word("nasi")] and result.omissions == [:entry(1), :entry(2)]
}

test "an ordinary word that's spelled like a restricted one stays" {
  homograph = Entry { ..word("nakur", ["a nakur tree"]), ids: ["2"] }
  expect kept([secret_word(), homograph]) == [homograph]
}

test "a deleted entry doesn't make a restricted spelling ordinary" {
  deleted = Entry { ..word("nakur", ["tree"]), ids: ["2"], is_deleted: true }
  expect kept([secret_word(), deleted, word("nasi", ["a nakur"])])[0].senses[0].is_blank()
}

test "an entry goes if each of its meanings is a copy of a marked one" {
  result = screened([word("nikur", ["mask"]), variant_of("nakur", "nokur"), secret_word()])
  expect result.entries == [] and result.restricted_count == 3
}

test "a reference to a meaning of an entry that's left out goes too" {
  fish = Entry { ..word("nasi"), relations: see("big") }
  revealing = Entry { ..word("nakur lap", ["big"]), ids: [] }
  expect kept([fish, revealing, secret_word()]) == [word("nasi")]
}

test "an entry that only says to see a restricted word doesn't make its spelling ordinary" {
  secret = Entry { ..secret_word(), variants: [Variant { forms: local("nikur") }] }
  fish = Entry {
    ..word("nasi"),
    senses: [Sense { ..sense("fish"), examples: [Example { forms: local("ko nikur") }] }],
  }

  expect kept([secret, word("nikur", ["see nakur"]), fish]) == [word("nasi", ["fish"])]
}

test "a look-alike that's explained only by another one goes with it" {
  spellings = ["nikur", "nokur"].map(text => Variant { forms: local(text) })
  secret = Entry { ..secret_word(), variants: spellings }
  result = screened([word("nokur", ["see nikur"]), word("nikur", ["see nakur"]), secret])
  expect result.entries == [] and result.omissions == [:entry(0), :entry(1)]
}

test "a meaning that's a variant of a restricted word goes alone, with what leads to it" {
  both = Entry {
    ..word("nasi"),
    senses: [Sense { ..sense("face"), main_ids: ["nakur"] }, sense("fish")],
  }

  rope = Entry { ..word("nosi"), relations: see("face") }
  expect kept([variant_of("face", "nesi"), both, rope, secret_word()])
    == [word("nasi", ["fish"]), word("nosi")]
}

test "a reversal goes whole if any form of it or of its mains has a restricted word" {
  mention = [Form { language: each("en", "bi", "fr"), text: "Nakur house" }]
  revealing = each(
    Reversal { forms: english("roof") + mention },
    Reversal { forms: english("roof"), mains: [mention, english("house")] },
    Reversal { forms: english("roof"), mains: [english("house"), [], mention] },
  )
  large = Reversal { forms: english("large"), mains: [english("size")] }
  lap = Entry { ..word("lap"), senses: [Sense { ..sense("big"), reversals: [revealing, large] }] }
  result = screened([lap, secret_word()])
  expect result.entries[0].senses == [Sense { ..sense("big"), reversals: [large] }]
  expect result.omissions == [:part_of("lap")]
}

// So nothing gives a restricted word away, not even a gap in the numbers or in the page's ids.
test "a book is the same as if what's restricted had never been written down" (seed: u64) {
  var rng = random.new(seed)
  public = drafts.random_drafts(edit rng)
  expect print(drafts.with_restricted(public, edit rng)) == print(drafts.lift_file(public))
}

test "a marked meaning and a marked variant go with all that's theirs, and leave no gap"
    with scenarios {
  with_tool(() => {
    ngoi = "<variant>{form_xml("qaa", "ngoi")}{mark_xml}</variant>"
    rite = sense_xml("rite", "{mark_xml}<subsense>{gloss_xml("en", "drum")}</subsense>", id: "rite")
    broken = relation_xml("see", "gone")
    write_inputs([
      entry_xml("ngai", ngoi + rite + sense_xml("tree") + sense_xml("canoe", broken)),
      entry_xml("ngei", relation_xml("variant-of", "rite") + broken),
      entry_xml("ngoi lap", sense_xml("log")),
      entry_xml("lap", relation_xml("see", "rite") + sense_xml("big")),
    ])
    result = run_with_headings()
    expect result.stdout.lines() == [
      "Broken cross-references: 1",
      "ngai, meaning 2: see \"gone\": no entry or sense has this id",
      "Bislama finder: 0 of 3 meanings",
      "lap: missing, no translation",
      "ngai, meaning 1: missing, no translation",
      "ngai, meaning 2: missing, no translation",
      "English finder: 3 of 3 meanings",
      "lap: big",
      "ngai, meaning 1: tree",
      "ngai, meaning 2: canoe",
    ]
    expect result.stderr.contains("entry 3 of the file is left out")
    page = book_lines().join(" ")
    expect not ["rite", "drum", "ngei", "ngoi"].any(gone => page.contains(gone))
  })
}
