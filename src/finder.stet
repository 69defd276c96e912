// The finder list, which leads from a translation back to the meanings that carry it.
import ./alphabet { Alphabet }
import ./dictionary { Article, Dictionary }
import ./key_words { SmallWords }
import ./language { Language }
import ./spelling

// How one language's finder list is arranged.
pub data Rules { language: Language, alphabet: Alphabet, small_words: SmallWords }

pub fn Rules.usual(language: Language) -> Rules {
  small_words = SmallWords.of(language.small_words())
  Rules { language, alphabet: Alphabet.a_to_z(), small_words }
}

// One line of the list. Each meaning has its own, so two meanings are never run together.
pub data Item { key_word: Text, translation: Text, article: Size, meaning: Size }

// The items are in order of their key words. Under each, the word by itself comes before its
// phrases, and the local words for one translation stay in the dictionary's order.
pub fn reverse_index(articles: [Article], rules: Rules) -> List<Item> {
  collect(articles, rules).sorted_by(item => {
    word = rules.alphabet.sort_key(item.key_word)
    translation = rules.alphabet.sort_key(item.translation)
    is_phrase = translation != word
    (word, is_phrase, translation)
  })
}

fn collect(articles: [Article], rules: Rules) -> List<Item> {
  var items = List<Item>()
  for article in 0..articles.size {
    for meaning in 0..articles[article].meanings.size {
      for form in articles[article].meanings[meaning].translations {
        if form.language != rules.language.tag { continue }
        for key_word in key_words.choose(form.text, rules.small_words) {
          items.push(Item { key_word, translation: form.text, article, meaning })
        }
      }
    }
  }

  items
}

pub data Heading { word: Text, items: [Item] }

// A heading has a capital only if all of its items do, as a name does.
pub fn headings(items: [Item]) -> List<Heading> {
  items.chunks_by(item => spelling.fold(item.key_word)).map(run => {
    word = run.map(item => item.key_word).max() else panic("a run has an item")
    Heading { word, items: run }
  })
}

// Another way to say an item's word, and the dialects that it's offered for.
pub data Alternative { article: Size, dialects: List<Text> }

// A variant that has meanings of its own is left out, since it's listed under those.
pub fn alternatives(dictionary: Dictionary, item: Item) -> List<Alternative> {
  main = dictionary.articles[item.article]
  main.variants.filter_map(variant => {
    article = dictionary.articles[variant.article]
    if variant.meaning is some(only) and only != item.meaning { return none }
    if not article.meanings.is_empty() { return none }
    dialects = try offered_for(article.dialects, main.meanings[item.meaning].dialects)
    Alternative { article: variant.article, dialects }
  })
}

// The dialects that have both a variant and a meaning, or none if they have no dialect in common.
// An empty list means that no dialect was named.
fn offered_for(variant: [Text], meaning: [Text]) -> List<Text>? {
  if variant.is_empty() or meaning.is_empty() { return copy variant }
  common = variant.filter(dialect => meaning.has(dialect))
  if common.is_empty() { none } else { common }
}
