import ./lift
import ./samples { compiled, english, local, restricted, see, sense, variant_of, word }

fn name(article: Article) -> Text {
  if article.homograph is some(number) { "{article.headword}{number}" } else { article.headword }
}

fn names(entries: [Entry]) -> Text { compiled(entries).articles.map(each => name(each)).join(" ") }

test "articles are in the community's order" {
  expect names([word("nga"), word("nu"), word("oa"), word("Na")]) == "Na nu nga oa"
}

test "an entry that's deleted or has no headword isn't printed" {
  expect names([Entry { ..word("na"), is_deleted: true }, Entry {}, word("nu")]) == "nu"
}

test "homographs keep their order, and their numbers leave no gap for a restricted one" {
  first = Entry { ..word("nasi", ["fish"]), ids: ["1"], order: 1 }
  second = Entry { ..word("nasi", ["mask"]), ids: ["2"], order: 2, labels: restricted() }
  third = Entry { ..word("nasi", ["rope"]), ids: ["3"], order: 3 }
  expect names([third, word("Nasi"), second, first]) == "Nasi nasi1 nasi2"
  expect compiled([third, second, first]).articles[0].meanings[0].translations == english("fish")
  expect names([second, third]) == "nasi"
}

test "headwords that only look the same are numbered too" {
  expect names([word("na\u{200b}si"), word("nasi")]) == "na\u{200b}si1 nasi2"
  expect names([word("na\u{2bc}i"), word("na’i"), word("nai")]) == "na\u{2bc}i1 na’i2 nai"
}

test "each sense that isn't blank is a meaning, with each of its translations once" {
  senses = [sense("cut (rope; vine) ; chop;; chop"), Sense {}, sense("chop")]
  meanings = compiled([Entry { ..word("kasi"), senses }]).articles[0].meanings
  expect meanings.map(meaning => meaning.translations)
    == [english("cut (rope; vine)") + english("chop"), english("chop")]
}

test "a reference leads to an article, or to the right meaning past a blank sense" {
  senses = [Sense { ids: ["blank"] }, sense("fish"), sense("meat")]
  relations = see("nasi") + see("meat") + see("blank") + see("ika")
  dictionary = compiled([Entry { ..word("nasi"), senses }, Entry { ..word("ika"), relations }])
  expect dictionary.articles[0].references.map(reference => reference.place)
    == [Place { article: 1 }, Place { article: 1, meaning: 1 }]
  expect dictionary.broken.is_empty()
}

test "an id that an entry shares with its own blank sense isn't ambiguous" {
  shared = Entry { ..word("nasi"), senses: [Sense { ids: ["nasi"] }] }
  expect compiled([shared, Entry { ..word("ika"), relations: see("nasi") }]).broken == []
}

test "a reference to a missing, deleted or repeated id is broken, and isn't printed" {
  relations = see("gone") + see("") + see("nu") + see("oa")
  dictionary = compiled([
    Entry { ..word("ika"), senses: [Sense { ..sense("fish"), relations }] },
    Entry { ..word("nu"), is_deleted: true },
    word("oa"),
    word("oa"),
  ])
  expect dictionary.articles[0].meanings[0].references.is_empty()
  expect dictionary.broken.map(broken => "{broken.target} {broken.fault}")
    == ["gone missing", " missing", "nu missing", "oa ambiguous"]
  expect dictionary.broken.all(broken => broken.source == Place { article: 0, meaning: 0 })
}

// Writes each variant as "nesi[South]>nasi".
fn pointers(dictionary: Dictionary) -> Text {
  var lines = List<Text>()
  for article in dictionary.articles {
    for main in article.mains {
      main_name = name(dictionary.articles[main.place.article])
      lines.push("{name(article)}[{main.dialects.join(",")}]>{main_name}")
    }
  }

  lines.join(" ")
}

fn southern(text: Str) -> lift.Variant { lift.Variant { forms: local(text), dialects: ["South"] } }

test "each spelling that's written in an entry gets an article that points to it" {
  dictionary = compiled([
    Entry {
      ..word("nasi", ["fish"]),
      headwords: local("nasi") + [Form { language: "qaa-x-old", text: "nassi" }],
      variants: [southern("nesi"), southern("nesi"), lift.Variant { forms: local("nasi") }],
    },
  ])
  expect pointers(dictionary) == "nassi[qaa-x-old]>nasi nesi[South]>nasi"
  expect dictionary.articles[0].variants.map(variant => variant.article) == [1, 2]
}

test "a variant that's also an entry is printed once" {
  main = Entry { ..word("nasi", ["fish"]), ids: ["nasi", "guid"], variants: [southern("nesi")] }
  minor = Entry { ..variant_of(each("nasi", "guid"), "nesi"), dialects: ["South"] }
  expect pointers(compiled([main, minor])) == "nesi[South]>nasi"
}

test "a chain of variants is followed to the main entry, and keeps its dialect" {
  main = Entry {
    ..word("nasi", ["fish"]),
    variants: [lift.Variant { target: "nesi", dialects: ["South"] }],
  }

  expect pointers(compiled([variant_of("nesi", "nisi"), word("nesi"), main]))
    == "nesi[South]>nasi nisi[South]>nasi"
}

fn link_in(dialect: Str, target: Str) -> lift.MainLink {
  lift.MainLink { target, dialects: [dialect] }
}

fn naming(headword: Str, target: Str, dialect: Str) -> Entry {
  Entry { ..word(headword, [dialect]), variants: [lift.Variant { target, dialects: [dialect] }] }
}

test "a variant of two words is each one's only in that link's dialect" {
  mains = [word("nasi", ["fish"]), word("nosi", ["rope"])]
  at_variant = Entry {
    ..word("nesi"),
    variant_of: [link_in("South", "nasi"), link_in("North", "nosi")],
  }

  dictionary = compiled(each(mains + [at_variant], [
    naming("nasi", "nesi", "South"),
    naming("nosi", "nesi", "North"),
    word("nesi"),
  ]))
  expect pointers(dictionary) == "nesi[South]>nasi nesi[North]>nosi"
  expect dictionary.articles.map(
    article => article.variants.flat_map(variant => variant.dialects).join(",")
  ) == ["South", "", "North"]
  expect dictionary.articles[1].dialects == ["South", "North"]
}

test "a link's dialect isn't given to the meanings of a variant that has its own" {
  eel = Entry {
    ..word("nesi", ["eel"]),
    dialects: ["North"],
    variant_of: [link_in("South", "nasi")],
  }

  dictionary = compiled([word("nasi", ["fish"]), eel])
  expect pointers(dictionary) == "nesi[South]>nasi"
  expect dictionary.dialects_at(Place { article: 1, meaning: 0 }) == ["North"]
}

test "a chain stops at a variant that has meanings of its own" {
  middle = Entry { ..variant_of("nasi", "nesi"), senses: [sense("eel")] }
  expect pointers(compiled([variant_of("nesi", "nisi"), middle, word("nasi", ["fish"])]))
    == "nesi[]>nasi nisi[]>nesi"
}

test "a variant can belong to one meaning" {
  dictionary = compiled([word("nasi", ["fish", "meat"]), variant_of("meat", "nesi")])
  expect dictionary.articles[0].variants == [Variant { article: 1, meaning: 1 }]
}

test "variants that go in a circle or lead nowhere are broken" {
  dictionary = compiled([
    variant_of("e", "a"),
    variant_of("a", "e"),
    variant_of("i", "i"),
    variant_of("gone", "o"),
    variant_of("o", "u"),
  ])
  expect pointers(dictionary) == ""
  expect dictionary.broken.map(broken => "{broken.target} {broken.fault}")
    == ["e dead_end", "a dead_end", "i dead_end", "gone missing", "o dead_end"]
}

test "references to and from a meaning that was left out don't pass to the word's other meanings" {
  canoe = Sense { ..sense("canoe for nakur"), relations: see("oka") }
  dictionary = compiled([
    Entry { ..word("ngai"), senses: [sense("tree"), canoe] },
    Entry { ..word("oka", ["canoe"]), relations: see("canoe for nakur") },
    Entry { ..word("nakur"), labels: restricted() },
  ])
  expect dictionary.articles.map(article => article.references.size) == [0, 0]
  expect dictionary.broken == []
}

test "a main entry whose meaning was left out is still the main entry" {
  main = Entry { ..word("nasi", ["a nakur"]), variants: [lift.Variant { target: "nesi" }] }
  secret = Entry { ..word("nakur"), labels: restricted() }
  expect pointers(compiled([main, word("nesi", ["eel"]), secret])) == "nesi[]>nasi"
}

test "a link that names no dialect doesn't get the dialect of its variant's other link" {
  northern = Entry { ..word("nasi", ["fish"]), dialects: ["North"] }
  both = Entry {
    ..word("nesi"),
    variant_of: [lift.MainLink { target: "nasi" }, link_in("South", "nosi")],
  }

  dictionary = compiled([northern, both, word("nosi", ["rope"])])
  expect pointers(dictionary) == "nesi[]>nasi nesi[South]>nosi"
  expect dictionary.articles[1].dialects == []
}

test "an entry comes before a variant's line with the same headword, whatever its order" {
  main = Entry { ..word("nasi", ["fish"]), variants: [southern("nesi")] }
  expect pointers(compiled([main, Entry { ..word("nesi", ["rope"]), order: 2 }]))
    == "nesi2[South]>nasi"
}

test "a copy adds its dialects to a variant's entry, but not to that entry's meanings or other links" {
  main = Entry { ..word("nasi", ["fish"]), variants: [southern("nesi")] }
  northern = Entry { ..variant_of("nasi", "nesi"), dialects: ["North"] }
  bare = Entry { ..northern, variant_of: northern.variant_of + [MainLink { target: "nosi" }] }
  dictionary = compiled([main, bare, word("nosi", ["rope"])])
  expect pointers(dictionary) == "nesi[North,South]>nasi nesi[North]>nosi"
  expect dictionary.articles[1].dialects == ["North", "South"]

  with_meaning = compiled([main, Entry { ..northern, senses: [sense("eel")] }])
  expect pointers(with_meaning) == "nesi[North,South]>nasi"
  expect with_meaning.dialects_at(Place { article: 1, meaning: 0 }) == ["North"]
}

test "two entries stay two, and each has the copies in its own dialect" {
  copies = [southern("nesi"), lift.Variant { forms: local("nesi"), dialects: ["Hills"] }]
  entries = ["North", "South"].map(dialect => {
    Entry { ..variant_of("nasi", "nesi"), ids: [], dialects: [dialect] }
  })

  expect pointers(compiled([Entry { ..word("nasi", ["fish"]), variants: copies }] + entries))
    == "nesi1[North,Hills]>nasi nesi2[South]>nasi"
}

test "variants of different words, or with different capitals, are different words" {
  nasi = Entry { ..word("nasi", ["fish"]), variants: [southern("nesi"), southern("Nesi")] }
  nosi = Entry { ..word("nosi", ["rope"]), variants: [southern("nesi")] }
  expect pointers(compiled([nasi, nosi])) == "Nesi[South]>nasi nesi1[South]>nasi nesi2[South]>nosi"
}

test "a writing system is one word with a variant, but gives its own headword no dialect" {
  others = ["nesi", "na\u{ad}si"].map(text => Form { language: "qaa-x-old", text })
  main = Entry { ..word("nasi", ["fish"]), variants: [southern("nesi")] }
  dictionary = compiled([Entry { ..main, headwords: local("nasi") + others }])
  expect pointers(dictionary) == "nesi[qaa-x-old,South]>nasi"
  expect dictionary.articles[0].dialects == []
}

test "a link that names no dialect has those that its variant's own headword is written with" {
  eel = Entry { ..variant_of("nasi", "nesi"), senses: [sense("eel")], variants: [southern("nesi")] }
  expect pointers(compiled([word("nasi", ["fish"]), eel])) == "nesi[South]>nasi"
}
