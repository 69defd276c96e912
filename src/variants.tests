// How variants are printed: their chains, then their dialects, then their copies.
import random
import server/scenarios
import ./commands { book_lines, run_with_headings, write_inputs }
import ./drafts { Draft, DraftLink, DraftSense, Gloss, Id, Spelling }
import ./families { Way, family_file, write_variant }
import ./lift_xml { dialects_xml, entry_xml, relation_xml, sense_xml, variant_xml }
import ./main { with_tool }
import ./printing { articles_of, print, read_lines }
import ./samples { compiled, local, restricted, sense, variant_of, word }

// Writes each variant as "nesi[South]>nasi".
fn pointers(dictionary: Dictionary) -> Text {
  var lines = List<Text>()
  for article in dictionary.articles {
    for main in article.mains {
      main_name = name(dictionary.articles[main.place.article])
      lines.push("{name(article)}[{main.dialects.join(",")}]>{main_name}")
    }
  }

  lines.join(" ")
}

fn southern(text: Str) -> lift.Variant { lift.Variant { forms: local(text), dialects: ["South"] } }

fn link_in(dialect: Str, target: Str) -> lift.MainLink {
  lift.MainLink { target, dialects: [dialect] }
}

fn naming(headword: Str, target: Str, dialect: Str) -> Entry {
  Entry { ..word(headword, [dialect]), variants: [lift.Variant { target, dialects: [dialect] }] }
}

test "a chain of variants is followed to the main entry, and keeps its dialect" {
  main = Entry {
    ..word("nasi", ["fish"]),
    variants: [lift.Variant { target: "nesi", dialects: ["South"] }],
  }

  expect pointers(compiled([variant_of("nesi", "nisi"), word("nesi"), main]))
    == "nesi[South]>nasi nisi[South]>nasi"
}

test "a chain stops at a variant that has meanings of its own" {
  middle = Entry { ..variant_of("nasi", "nesi"), senses: [sense("eel")] }
  expect pointers(compiled([variant_of("nesi", "nisi"), middle, word("nasi", ["fish"])]))
    == "nesi[]>nasi nisi[]>nesi"
}

test "a variant can belong to one meaning" {
  dictionary = compiled([word("nasi", ["fish", "meat"]), variant_of("meat", "nesi")])
  expect dictionary.articles[0].variants == [Variant { article: 1, meaning: 1 }]
}

test "variants that go in a circle or lead nowhere are broken" {
  dictionary = compiled([
    variant_of("e", "a"),
    variant_of("a", "e"),
    variant_of("i", "i"),
    variant_of("gone", "o"),
    variant_of("o", "u"),
  ])
  expect pointers(dictionary) == ""
  expect dictionary.broken.map(broken => "{broken.target} {broken.fault}")
    == ["e dead_end", "a dead_end", "i dead_end", "gone missing", "o dead_end"]
}

test "a main entry whose meaning was left out is still the main entry" {
  main = Entry { ..word("nasi", ["a nakur"]), variants: [lift.Variant { target: "nesi" }] }
  secret = Entry { ..word("nakur"), labels: restricted() }
  expect pointers(compiled([main, word("nesi", ["eel"]), secret])) == "nesi[]>nasi"
}

test "a variant with a blank sense isn't taken for the main entry that it names" {
  link = "<variant ref='1'><trait name='dialect' value='South'/></variant>"
  file = entry_xml("nu", sense_xml("fish", id: "1s"), id: "1")
    + entry_xml("nga", "{link}<sense/>", id: "2")
  expect read_lines(print("<lift>{file}</lift>").page).last() == "item nu | also nga [South]"
}

test "a blank sense in a variant's entry changes nothing, however the variant is linked" {
  way = each(Way.all)
  expect print(family_file([write_variant(way, "1", "ota", "<sense/>")], ""))
    == print(family_file([write_variant(way, "1", "ota", "")], ""))
}

test "a variant of two words is each one's only in that link's dialect" {
  mains = [word("nasi", ["fish"]), word("nosi", ["rope"])]
  at_variant = Entry {
    ..word("nesi"),
    variant_of: [link_in("South", "nasi"), link_in("North", "nosi")],
  }

  dictionary = compiled(each(mains + [at_variant], [
    naming("nasi", "nesi", "South"),
    naming("nosi", "nesi", "North"),
    word("nesi"),
  ]))
  expect pointers(dictionary) == "nesi[South]>nasi nesi[North]>nosi"
  expect dictionary.articles.map(
    article => article.variants.flat_map(variant => variant.dialects).join(",")
  ) == ["South", "", "North"]
  expect dictionary.articles[1].dialects == ["South", "North"]
}

test "a link's dialect isn't given to the meanings of a variant that has its own" {
  eel = Entry {
    ..word("nesi", ["eel"]),
    dialects: ["North"],
    variant_of: [link_in("South", "nasi")],
  }

  dictionary = compiled([word("nasi", ["fish"]), eel])
  expect pointers(dictionary) == "nesi[South]>nasi"
  expect dictionary.dialects_at(Place { article: 1, meaning: 0 }) == ["North"]
}

test "a link that names no dialect doesn't get the dialect of its variant's other link" {
  northern = Entry { ..word("nasi", ["fish"]), dialects: ["North"] }
  both = Entry {
    ..word("nesi"),
    variant_of: [lift.MainLink { target: "nasi" }, link_in("South", "nosi")],
  }

  dictionary = compiled([northern, both, word("nosi", ["rope"])])
  expect pointers(dictionary) == "nesi[]>nasi nesi[South]>nosi"
  expect dictionary.articles[1].dialects == []
}

test "a link that names no dialect has those that its variant's own headword is written with" {
  eel = Entry { ..variant_of("nasi", "nesi"), senses: [sense("eel")], variants: [southern("nesi")] }
  expect pointers(compiled([word("nasi", ["fish"]), eel])) == "nesi[South]>nasi"
}

test "a dialect that's named only on a link to one word is never offered for another" (seed: u64) {
  var rng = random.new(seed)
  var all = drafts.random_drafts(edit rng)
  sense = DraftSense {
    glosses: [Gloss { language: :english, words: [:reef] }],
    dialects: [],
    see: none,
  }

  link = DraftLink { target: :id(Id { entry: all.size }), dialects: ["Islet"] }
  variant = rng.below(all.size)
  all[variant].mains.push(link)
  all.push(Draft {
    word: :nu,
    dialects: ["New"],
    senses: [sense],
    see: none,
    mains: [],
    variant: none,
    spellings: [],
  })

  for article in articles_of(all) {
    if article.dialects.has("New") { continue }
    expect article.variants.all(offered => not offered.dialects.has("Islet"))
  }
}

test "each spelling that's written in an entry gets an article that points to it" {
  dictionary = compiled([
    Entry {
      ..word("nasi", ["fish"]),
      headwords: local("nasi") + [Form { language: "qaa-x-old", text: "nassi" }],
      variants: [southern("nesi"), southern("nesi"), lift.Variant { forms: local("nasi") }],
    },
  ])
  expect pointers(dictionary) == "nassi[qaa-x-old]>nasi nesi[South]>nasi"
  expect dictionary.articles[0].variants.map(variant => variant.article) == [1, 2]
}

test "a variant that's also an entry is printed once" {
  main = Entry { ..word("nasi", ["fish"]), ids: ["nasi", "guid"], variants: [southern("nesi")] }
  minor = Entry { ..variant_of(each("nasi", "guid"), "nesi"), dialects: ["South"] }
  expect pointers(compiled([main, minor])) == "nesi[South]>nasi"
}

test "an entry comes before a variant's line with the same headword, whatever its order" {
  main = Entry { ..word("nasi", ["fish"]), variants: [southern("nesi")] }
  expect pointers(compiled([main, Entry { ..word("nesi", ["rope"]), order: 2 }]))
    == "nesi2[South]>nasi"
}

test "a copy adds its dialects to a variant's entry, but not to that entry's meanings or other links" {
  main = Entry { ..word("nasi", ["fish"]), variants: [southern("nesi")] }
  northern = Entry { ..variant_of("nasi", "nesi"), dialects: ["North"] }
  bare = Entry { ..northern, variant_of: northern.variant_of + [MainLink { target: "nosi" }] }
  dictionary = compiled([main, bare, word("nosi", ["rope"])])
  expect pointers(dictionary) == "nesi[North,South]>nasi nesi[North]>nosi"
  expect dictionary.articles[1].dialects == ["North", "South"]

  with_meaning = compiled([main, Entry { ..northern, senses: [sense("eel")] }])
  expect pointers(with_meaning) == "nesi[North,South]>nasi"
  expect with_meaning.dialects_at(Place { article: 1, meaning: 0 }) == ["North"]
}

test "two entries stay two, and each has the copies in its own dialect" {
  copies = [southern("nesi"), lift.Variant { forms: local("nesi"), dialects: ["Hills"] }]
  entries = ["North", "South"].map(dialect => {
    Entry { ..variant_of("nasi", "nesi"), ids: [], dialects: [dialect] }
  })

  expect pointers(compiled([Entry { ..word("nasi", ["fish"]), variants: copies }] + entries))
    == "nesi1[North,Hills]>nasi nesi2[South]>nasi"
}

test "variants of different words, or with different capitals, are different words" {
  nasi = Entry { ..word("nasi", ["fish"]), variants: [southern("nesi"), southern("Nesi")] }
  nosi = Entry { ..word("nosi", ["rope"]), variants: [southern("nesi")] }
  expect pointers(compiled([nasi, nosi])) == "Nesi[South]>nasi nesi1[South]>nasi nesi2[South]>nosi"
}

test "a writing system is one word with a variant, but gives its own headword no dialect" {
  others = ["nesi", "na\u{ad}si"].map(text => Form { language: "qaa-x-old", text })
  main = Entry { ..word("nasi", ["fish"]), variants: [southern("nesi")] }
  dictionary = compiled([Entry { ..main, headwords: local("nasi") + others }])
  expect pointers(dictionary) == "nesi[qaa-x-old,South]>nasi"
  expect dictionary.articles[0].dialects == []
}

test "a variant that's written down twice is one word" with scenarios {
  with_tool(() => {
    ngei = variant_xml("ngei", ["North"]) + variant_xml("ngei", ["South"])
    woka = variant_xml("waka", ["North"]) + variant_xml("woka", ["South"])
    write_inputs([
      entry_xml("ngai", ngei + sense_xml("tree")),
      entry_xml("waka", woka + sense_xml("canoe")),
      entry_xml(
        "nasi",
        variant_xml("nesi", ["South"]) + sense_xml("meat", dialects_xml(["North"])),
      ),
      entry_xml("nesi", relation_xml("variant-of", "nasi") + sense_xml("eel")),
    ])
    expect run_with_headings().stdout.lines().last_items(4)
      == ["nasi: meat", "nesi: eel", "ngai: tree", "waka: canoe"]
    expect book_lines()[2..11] == [
      "n",
      "nasi also nesi [South] [North] Eng meat",
      "nesi [South] variant of nasi Eng eel",
      "ng",
      "ngai also ngei [North, South] Eng tree",
      "ngei [North, South] variant of ngai",
      "w",
      "waka [North] also woka [South] Eng canoe",
      "woka [South] variant of waka [North]",
    ]
  })
}

test "a variant that's written down twice is one word, in any two ways but as two entries" {
  south = "<trait name='dialect' value='South'/>"
  inside = each(Way.in_main, Way.in_middle)
  way = each(Way.all)

  // A link that's inside a sense is printed as a plain reference.
  if way is :in_meaning | :with_subsense | :in_blank_sense { return }
  for (first, second) in [(south, ""), ("", south), (south, south)] {
    copies = [write_variant(inside, "1", "o'ta", first), write_variant(way, "2", "o’ta", second)]
    page = print(family_file(copies, "")).page
    expect not page.contains("<sub>")
    lines = read_lines(page).map(each => each.replace("’", "'"))
    expect lines[0].starts_with("o'ta [South] | variant of tanu")
    expect lines.has("item tanu | also o'ta [South] | also tinu") == (way is not :with_meaning)
  }
}

fn headwords_in(all: [Draft]) -> List<Text> { articles_of(all).map(article => article.headword) }

test "writing a word down again, in its own entry or its main one, never makes a homograph" (
  seed: u64,
) {
  var rng = random.new(seed)
  once = drafts.random_drafts(edit rng)
  var twice = copy once
  for at, draft in once {
    dialects: List<Text> = if rng.chance(0.5) { ["Islet"] } else { [] }
    for word in [draft.word] + draft.spellings.map(spelling => spelling.word) {
      twice[at].spellings.push(Spelling { word, dialects })
    }

    for main in draft.mains {
      :id(Id { entry, sense: none }) = main.target else continue
      if entry < once.size {
        twice[entry].spellings.push(Spelling { word: draft.word, dialects })
      }
    }
  }

  expect headwords_in(twice) == headwords_in(once)
}

test "a copy's dialect is on a variant's link, and not on its own meaning" with scenarios {
  with_tool(() => {
    write_inputs([
      entry_xml("nasi", variant_xml("nesi", ["South"]) + sense_xml("fish")),
      entry_xml(
        "nesi",
        dialects_xml(["North"]) + relation_xml("variant-of", "nasi") + sense_xml("eel"),
      ),
    ])
    expect run_with_headings().stdout.lines() == [
      "Broken cross-references: 0",
      "Bislama finder: 0 of 2 meanings",
      "nasi: missing, no translation",
      "nesi: missing, no translation",
      "English finder: 2 of 2 meanings",
      "nasi: fish",
      "nesi: eel",
    ]
    expect book_lines().has("nesi [North] variant [North, South] of nasi Eng eel")
    expect book_lines().has("nesi [North] variant [North, South] of nasi")
  })
}
