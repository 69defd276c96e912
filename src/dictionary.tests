import ./marks { Marks }
import ./restriction
import ./samples { english, restricted, sense, word }

fn compiled(entries: [Entry]) -> Dictionary {
  screened = restriction.screen(entries, Marks.usual_and([]))
  compile(screened, Alphabet.parse("a e i k n ng o s u"))
}

fn name(article: Article) -> Text {
  if article.homograph is some(number) { "{article.headword}{number}" } else { article.headword }
}

fn names(entries: [Entry]) -> Text { compiled(entries).articles.map(each => name(each)).join(" ") }

test "articles are in the community's order" {
  expect names([word("nga"), word("nu"), word("oa"), word("Na")]) == "Na nu nga oa"
}

test "an entry that's deleted or has no headword isn't printed" {
  expect names([Entry { ..word("na"), is_deleted: true }, Entry {}, word("nu")]) == "nu"
}

test "homographs keep their order, and their numbers leave no gap for a restricted one" {
  first = Entry { ..word("nasi", ["fish"]), ids: ["1"], order: 1 }
  second = Entry { ..word("nasi", ["mask"]), ids: ["2"], order: 2, labels: restricted() }
  third = Entry { ..word("nasi", ["rope"]), ids: ["3"], order: 3 }
  expect names([third, word("Nasi"), second, first]) == "Nasi nasi1 nasi2"
  expect compiled([third, second, first]).articles[0].meanings[0].translations == english("fish")
  expect names([second, third]) == "nasi"
}

test "each sense that isn't blank is a meaning, with each of its translations once" {
  senses = [sense("cut (rope; vine) ; chop;; chop"), Sense {}, sense("chop")]
  meanings = compiled([Entry { ..word("kasi"), senses }]).articles[0].meanings
  expect meanings.map(meaning => meaning.translations)
    == [english("cut (rope; vine)") + english("chop"), english("chop")]
}
