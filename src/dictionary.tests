import ./lift
import ./samples { compiled, english, restricted, see, sense, word }

fn name(article: Article) -> Text {
  if article.homograph is some(number) { "{article.headword}{number}" } else { article.headword }
}

fn names(entries: [Entry]) -> Text { compiled(entries).articles.map(each => name(each)).join(" ") }

test "articles are in the community's order" {
  expect names([word("nga"), word("nu"), word("oa"), word("Na")]) == "Na nu nga oa"
}

test "an entry that's deleted or has no headword isn't printed" {
  expect names([Entry { ..word("na"), is_deleted: true }, Entry {}, word("nu")]) == "nu"
}

test "homographs keep their order, and their numbers leave no gap for a restricted one" {
  first = Entry { ..word("nasi", ["fish"]), ids: ["1"], order: 1 }
  second = Entry { ..word("nasi", ["mask"]), ids: ["2"], order: 2, labels: restricted() }
  third = Entry { ..word("nasi", ["rope"]), ids: ["3"], order: 3 }
  expect names([third, word("Nasi"), second, first]) == "Nasi nasi1 nasi2"
  expect compiled([third, second, first]).articles[0].meanings[0].translations == english("fish")
  expect names([second, third]) == "nasi"
}

test "headwords that only look the same are numbered too" {
  expect names([word("na\u{200b}si"), word("nasi")]) == "na\u{200b}si1 nasi2"
  expect names([word("na\u{2bc}i"), word("na’i"), word("nai")]) == "na\u{2bc}i1 na’i2 nai"
}

test "each sense that isn't blank is a meaning, with each of its translations once" {
  senses = [sense("cut (rope; vine) ; chop;; chop"), Sense {}, sense("chop")]
  meanings = compiled([Entry { ..word("kasi"), senses }]).articles[0].meanings
  expect meanings.map(meaning => meaning.translations)
    == [english("cut (rope; vine)") + english("chop"), english("chop")]
}

test "a reference leads to an article, or to the right meaning past a blank sense" {
  senses = [Sense { ids: ["blank"] }, sense("fish"), sense("meat")]
  relations = see("nasi") + see("meat") + see("blank") + see("ika")
  dictionary = compiled([Entry { ..word("nasi"), senses }, Entry { ..word("ika"), relations }])
  expect dictionary.articles[0].references.map(reference => reference.place)
    == [Place { article: 1 }, Place { article: 1, meaning: 1 }]
  expect dictionary.broken.is_empty()
}

test "an id that an entry shares with its own blank sense isn't ambiguous" {
  shared = Entry { ..word("nasi"), senses: [Sense { ids: ["nasi"] }] }
  expect compiled([shared, Entry { ..word("ika"), relations: see("nasi") }]).broken == []
}

test "a reference to a missing, deleted or repeated id is broken, and isn't printed" {
  relations = see("gone") + see("") + see("nu") + see("oa")
  dictionary = compiled([
    Entry { ..word("ika"), senses: [Sense { ..sense("fish"), relations }] },
    Entry { ..word("nu"), is_deleted: true },
    word("oa"),
    word("oa"),
  ])
  expect dictionary.articles[0].meanings[0].references.is_empty()
  expect dictionary.broken.map(broken => "{broken.target} {broken.fault}")
    == ["gone missing", " missing", "nu missing", "oa ambiguous"]
  expect dictionary.broken.all(broken => broken.source == Place { article: 0, meaning: 0 })
}

test "references to and from a meaning that was left out don't pass to the word's other meanings" {
  canoe = Sense { ..sense("canoe for nakur"), relations: see("oka") }
  dictionary = compiled([
    Entry { ..word("ngai"), senses: [sense("tree"), canoe] },
    Entry { ..word("oka", ["canoe"]), relations: see("canoe for nakur") },
    Entry { ..word("nakur"), labels: restricted() },
  ])
  expect dictionary.articles.map(article => article.references.size) == [0, 0]
  expect dictionary.broken == []
}
