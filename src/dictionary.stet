// The dictionary as it's printed: articles in alphabetical order, with numbered meanings.
import ./alphabet { Alphabet }
import ./language { Language }
import ./lift { Entry, Example, Form, MainLink, Relation, Sense }
import ./links { Broken, Links, Place }
import ./restriction { Screened }
import ./spelling

part rows, translations, variant_links, variants

pub data Reference { kind: Text, place: Place }

// The article of a variant. It's a variant for just one meaning of the main word, if that's given.
pub data Variant { article: Size, meaning: Size?, dialects: List<Text> = [] }

// What an article is a variant of. One word may stand for different words in different dialects.
pub data Main { place: Place, dialects: List<Text> }

pub data Meaning {
  word_class: Text,
  dialects: List<Text>,      // empty if it's used wherever its word is
  translations: List<Form>,  // from its glosses. A Bislama or English one has its Language's tag
  reversals: List<Reversal>,
  definitions: List<Form>,
  examples: List<Example>,
  references: List<Reference> = [],
}

pub data Article {
  headword: Text,
  homograph: Int? = none,  // counts from 1 among the articles that have this headword
  dialects: List<Text>,
  meanings: List<Meaning> = [],
  mains: List<Main> = [],
  variants: List<Variant> = [],
  references: List<Reference> = [],
}

// The number that's printed for the meaning at `place`. An article's only meaning has none.
pub fn Article.meaning_number(self, place: Place) -> Int? {
  // Two meanings of one article never have the same number.
  claim if @meanings.size > 1 and place.meaning is some(at) { result is some(n) and n == at + 1 }

  if @meanings.size > 1 { (try place.meaning) + 1 } else { none }
}

pub data Dictionary { articles: List<Article>, broken: List<Broken> }

// A meaning's own dialects, or else its word's. It's empty if neither names any.
pub fn Dictionary.dialects_at(self, place: Place) -> [Text] {
  claim if place.meaning is some(at)
      and not @articles[place.article].meanings[at].dialects.is_empty() {
    result == @articles[place.article].meanings[at].dialects
  } else {
    result == @articles[place.article].dialects
  }

  // A word without a label would be offered for every dialect.
  claim if result.is_empty() { @articles[place.article].dialects.is_empty() }

  article = @articles[place.article]
  if place.meaning is some(at) and not article.meanings[at].dialects.is_empty() {
    return article.meanings[at].dialects
  }

  article.dialects
}

// Whether articles whose headwords look the same all have numbers, and different ones.
spec fn can_be_told_apart(articles: [Article]) -> Bool {
  every later in 0..articles.size {
    every earlier in 0..later {
      if spelling.on_paper(articles[earlier].headword)
          == spelling.on_paper(articles[later].headword) {
        are_rising(articles[earlier].homograph, articles[later].homograph)
      }
    }
  }
}

spec fn are_rising(first: Int?, second: Int?) -> Bool {
  first is some(low) and second is some(high) and low < high
}

pub fn compile(screened: Screened, alphabet: Alphabet) -> Dictionary {
  claim can_be_told_apart(result.articles)

  entries = screened.entries
  var rows = List.filled_by(entries.size, source => Row { entry: entries[source], source })
  variant_links = VariantLinks.of(rows)
  add_written_variants(edit rows, variant_links)
  rows.sort_by(row => {
    word = headword(row.entry)
    (alphabet.sort_key(word), spelling.on_paper(word), row.source is none, row.entry.order)
  })

  var articles = rows.map(row => article_for(row.entry))
  var links = links_to(rows)
  for at, row in rows {
    for part in parts_of(row.entry, at) { add_references(edit articles[at], part, edit links) }
  }

  broken = links.broken + join_variants(rows, variant_links, edit articles)
  number_homographs(edit articles)
  Dictionary { articles, broken: broken.sorted_by(each => each.source.article) }
}

fn links_to(rows: [Row]) -> Links {
  var links = Links.new(Set.of(rows.filter_map(row => row.entry.shared_headword)))
  for at, row in rows {
    for part in parts_of(row.entry, at) { links.define(part.ids, part.place) }
  }

  links
}

// An entry or one of its senses, and where it's printed.
data Part { place: Place, ids: [Text], relations: [Relation] }

// A blank sense has no meaning of its own, so its article stands for it.
fn parts_of(entry: Entry, article: Size) -> List<Part> {
  claim result.size == entry.senses.size + 1 and result[0].place == Place { article }

  // A sense's place counts only the senses before it that are printed.
  claim every at, sense in entry.senses {
    part = result[at + 1]
    part.ids == sense.ids
      and part.relations == sense.relations
      and part.place.article == article
      and if part.place.meaning is some(meaning) {
        not sense.is_blank()
          and meaning == entry.senses[..at].count(earlier => not earlier.is_blank())
      } else {
        sense.is_blank()
      }
  }

  whole = Place { article }
  var parts: List<Part> = [Part { place: whole, ids: entry.ids, relations: entry.relations }]
  var meaning: Size = 0
  for sense in entry.senses {
    place = if sense.is_blank() { whole } else { Place { article, meaning } }
    parts.push(Part { place, ids: sense.ids, relations: sense.relations })
    if not sense.is_blank() { meaning += 1 }
  }

  parts
}

fn add_references(edit article: Article, part: Part, edit links: Links) {
  edit references = if part.place.meaning is some(at) {
    article.meanings[at].references
  } else {
    article.references
  }

  for reference in resolve_references(part, edit links) { references.push_unique(reference) }
}

fn resolve_references(part: Part, edit links: Links) -> List<Reference> {
  claim links.extends(old links)
  claim every reference in result {
    any relation in part.relations {
      relation.kind == reference.kind and links.names(relation.target, reference.place)
    }
  }

  // None is dropped without a word, unless it leads back to where it's written.
  claim every relation in part.relations {
    links.lists(part.place, relation.kind, relation.target)
      or links.names(relation.target, part.place)
      or any reference in result {
        relation.kind == reference.kind and links.names(relation.target, reference.place)
      }
  }

  var references = List<Reference>()
  for relation in part.relations {
    place = links.resolve(part.place, relation.kind, relation.target) else continue

    // FieldWorks lists a whole set of synonyms on each of its members, including that member.
    if place != part.place { references.push(Reference { kind: relation.kind, place }) }
  }

  references
}

fn headword(entry: Entry) -> Text { entry.headwords[0].text }

fn article_for(entry: Entry) -> Article {
  meanings = entry.senses.filter(sense => not sense.is_blank()).map(sense => meaning_for(sense))
  Article { headword: headword(entry), dialects: entry.dialects, meanings }
}

fn meaning_for(sense: Sense) -> Meaning {
  Meaning {
    word_class: sense.word_class,
    dialects: sense.dialects,
    translations: sense.translations(),
    reversals: reversals_for(sense),
    definitions: sense.definitions,
    examples: sense.examples,
  }
}

// The file's own numbers aren't used, since a gap in them would show where a word was restricted.
fn number_homographs(edit articles: List<Article>) {
  claim can_be_told_apart(articles)

  numbers = homograph_numbers(articles.map(article => spelling.on_paper(article.headword)))
  for at, number in numbers { articles[at].homograph = number }
}

fn homograph_numbers(words: [Text]) -> List<Int?> {
  claim result.size == words.size
  claim every later in 0..words.size {
    every earlier in 0..later {
      if words[earlier] == words[later] { are_rising(result[earlier], result[later]) }
    }
  }

  var counts = Map<Text, Int>(), numbers = List<Int>()
  for at, word in words {
    invariant every _, count in counts { count >= 1 }
    invariant every done in 0..at { 1 <= numbers[done] <= (counts.get(words[done]) else 0) }
    invariant every later in 0..at {
      every earlier in 0..later {
        if words[earlier] == words[later] { numbers[earlier] < numbers[later] }
      }
    }

    number = (counts.get(word) else 0) + 1
    counts[word] = number
    numbers.push(number)
  }

  List.filled_by(words.size, at => if counts[words[at]] > 1 { numbers[at] } else { none })
}
