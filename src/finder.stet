// The finder list, which leads from a translation back to the meanings that carry it.
import ./alphabet { Alphabet }
import ./dictionary { Article, Meaning }
import ./key_words { SmallWords }
import ./language { Language }
import ./lift { Form }
import ./links { Place }
import ./spelling

pub type WordLimit = Int where 0 <= it <= 20

// How one language's finder list is arranged.
pub data Rules {
  language: Language,
  alphabet: Alphabet,
  small_words: SmallWords,
  longest_definition: WordLimit = 4,
}

pub fn Rules.usual(language: Language) -> Rules {
  small_words = SmallWords.of(language.small_words())
  Rules { language, alphabet: Alphabet.a_to_z(), small_words }
}

// One line of the list. Each meaning has its own, so two meanings are never run together.
pub data Item { key_word: Text, translation: Text, article: Size, meaning: Size }

pub fn Item.place(self) -> Place { Place { article: @article, meaning: @meaning } }

// One language's list. The book and the reports are made from the same one.
pub data Finder { rules: Rules, items: List<Item> }

// Whether the item leads to a meaning that has the item's translation, in this language.
spec fn is_carried(item: Item, articles: [Article], language: Language) -> Bool {
  item.article < articles.size and is_carried_by(item, articles[item.article], language)
}

spec fn is_carried_by(item: Item, article: Article, language: Language) -> Bool {
  item.meaning < article.meanings.size
    and carries(article.meanings[item.meaning], item.translation, language)
}

spec fn carries(meaning: Meaning, text: Text, language: Language) -> Bool {
  any form in meaning.translations { form.language == language.tag and form.text == text }
    or any reversal in meaning.reversals {
      reversal.form.language == language.tag and reversal.form.text == text
    }
    or not is_translated(meaning, language) and any part in meaning.definition_parts() {
      part.language == language.tag and part.text == text and not key_words.is_placeholder(text)
    }
}

spec fn is_translated(meaning: Meaning, language: Language) -> Bool {
  any form in meaning.translations { form.language == language.tag }
    or any reversal in meaning.reversals { reversal.form.language == language.tag }
}

// Whether this part of one of the meaning's definitions has to be filed.
spec fn is_due(part: Form, meaning: Meaning, rules: Rules) -> Bool {
  part.language == rules.language.tag
    and not is_translated(meaning, rules.language)
    and not key_words.is_placeholder(part.text)
    and rules.longest_definition > 0
    and key_words.count_words(part.text) <= rules.longest_definition
}

spec fn is_listed(items: [Item], article: Int, meaning: Int, translation: Text) -> Bool {
  any item in items {
    item.article == article and item.meaning == meaning and item.translation == translation
  }
}

// Whether the meaning has the translation under this heading, case aside.
spec fn is_under(
  items: [Item],
  article: Int,
  meaning: Int,
  translation: Text,
  heading: Text,
) -> Bool {
  any item in items {
    item.article == article
      and item.meaning == meaning
      and spelling.fold(item.key_word) == spelling.fold(heading)
      and spelling.fold(item.translation) == spelling.fold(translation)
  }
}

spec fn lists_every_translation(items: [Item], articles: [Article], rules: Rules) -> Bool {
  every at, article in articles { lists_article(items, article, at, rules) }
}

spec fn lists_article(items: [Item], article: Article, at: Int, rules: Rules) -> Bool {
  every index, meaning in article.meanings { lists_meaning(items, meaning, at, index, rules) }
}

spec fn lists_meaning(items: [Item], meaning: Meaning, at: Int, index: Int, rules: Rules) -> Bool {
  every form in meaning.translations {
    if form.language == rules.language.tag { is_listed(items, at, index, form.text) }
  }
    and every part in meaning.definition_parts() {
      if is_due(part, meaning, rules) { is_listed(items, at, index, part.text) }
    }
    and lists_reversals(items, meaning, at, index, rules.language)
}

spec fn lists_reversals(
  items: [Item],
  meaning: Meaning,
  at: Int,
  index: Int,
  language: Language,
) -> Bool {
  every reversal in meaning.reversals {
    if reversal.form.language == language.tag {
      is_under(items, at, index, reversal.form.text, reversal.form.text)
        and every main in reversal.mains { is_under(items, at, index, reversal.form.text, main) }
    }
  }
}

// The items are in order of their key words. Under each, the word by itself comes before its
// phrases, and the local words for one translation stay in the dictionary's order.
pub fn reverse_index(articles: [Article], rules: Rules) -> List<Item> {
  claim every item in result { is_carried(item, articles, rules.language) }
  claim lists_every_translation(result, articles, rules)

  collect(articles, rules).sorted_by(item => {
    word = rules.alphabet.sort_key(item.key_word)
    translation = rules.alphabet.sort_key(item.translation)
    is_phrase = translation != word
    (word, is_phrase, translation)
  })
}

fn collect(articles: [Article], rules: Rules) -> List<Item> {
  claim every item in result { is_carried(item, articles, rules.language) }
  claim lists_every_translation(result, articles, rules)

  var items = List<Item>()
  for at, article in articles { items.extend(items_of_article(article, at, rules)) }

  items
}

fn items_of_article(article: Article, at: Size, rules: Rules) -> List<Item> {
  claim every item in result {
    item.article == at and is_carried_by(item, article, rules.language)
  }

  claim lists_article(result, article, at, rules)

  var items = List<Item>()
  for index, meaning in article.meanings {
    items.extend(items_of_meaning(meaning, at, index, rules))
  }

  items
}

fn items_of_meaning(meaning: Meaning, at: Size, index: Size, rules: Rules) -> List<Item> {
  claim every item in result {
    item.article == at
      and item.meaning == index
      and carries(meaning, item.translation, rules.language)
  }

  claim lists_meaning(result, meaning, at, index, rules)

  var items = under_key_words(meaning.translations, at, index, rules)
  parts = short_definitions(meaning, rules)
  prove every part in parts { carries(meaning, part.text, rules.language) }
  items.extend(under_key_words(parts, at, index, rules))
  prove every item in items { carries(meaning, item.translation, rules.language) }
  add_unless_repeated(edit items, under_reversals(meaning, at, index, rules))
  items
}

fn under_reversals(meaning: Meaning, at: Size, index: Size, rules: Rules) -> List<Item> {
  claim every item in result {
    item.article == at
      and item.meaning == index
      and carries(meaning, item.translation, rules.language)
  }

  claim lists_reversals(result, meaning, at, index, rules.language)

  var items = List<Item>()
  for reversal in meaning.reversals {
    if reversal.form.language != rules.language.tag { continue }
    item = Item {
      key_word: reversal.form.text,
      translation: reversal.form.text,
      article: at,
      meaning: index,
    }

    items.push(item)
    for key_word in reversal.mains { items.push(Item { ..item, key_word }) }
  }

  items
}

fn under_key_words(forms: [Form], at: Size, index: Size, rules: Rules) -> List<Item> {
  claim every item in result {
    item.article == at and item.meaning == index and any form in forms {
      form.language == rules.language.tag and form.text == item.translation
    }
  }

  claim every form in forms {
    if form.language == rules.language.tag { is_listed(result, at, index, form.text) }
  }

  var items = List<Item>()
  for form in forms {
    if form.language != rules.language.tag { continue }
    for key_word in key_words.choose(form.text, rules.small_words) {
      items.push(Item { key_word, translation: form.text, article: at, meaning: index })
    }
  }

  items
}

fn add_unless_repeated(edit items: List<Item>, more: [Item]) {
  claim (old items).is_prefix_of(items)
  claim every item in items { (old items).has(item) or more.has(item) }
  claim every item in more {
    is_under(items, item.article, item.meaning, item.translation, item.key_word)
  }

  for item in more {
    if not items.any(earlier => earlier.reads_as(item)) { items.push(item) }
  }
}

fn Item.reads_as(self, other: Item) -> Bool {
  @place() == other.place()
    and spelling.fold(@key_word) == spelling.fold(other.key_word)
    and spelling.fold(@translation) == spelling.fold(other.translation)
}

// The parts of a meaning's definitions that stand in for its glosses, if it has no other
// translation.
fn short_definitions(meaning: Meaning, rules: Rules) -> List<Form> {
  claim every part in result {
    meaning.definition_parts().has(part) and is_due(part, meaning, rules)
  }

  claim every part in meaning.definition_parts() {
    if is_due(part, meaning, rules) { result.has(part) }
  }

  tag = rules.language.tag
  has_other = meaning.translations.any(form => form.language == tag)
    or meaning.reversals.any(reversal => reversal.form.language == tag)

  // A part that's all remark has no words, but a limit of 0 doesn't file that either.
  if has_other or rules.longest_definition == 0 { return [] }
  meaning.definition_parts().filter(part => {
    part.language == tag
      and not key_words.is_placeholder(part.text)
      and key_words.count_words(part.text) <= rules.longest_definition
  })
}

pub data Heading { word: Text, items: [Item] }

// A heading has a capital only if all of its items do, as a name does.
pub fn headings(items: [Item]) -> List<Heading> {
  claim every item in items {
    any heading in result { heading.items.has(item) }
  }

  claim every heading in result {
    every item in heading.items {
      items.has(item) and spelling.fold(item.key_word) == spelling.fold(heading.word)
    }
  }

  runs = items.chunks_by(item => spelling.fold(item.key_word))
  prove runs.flat_map(run => run) == items
  runs.map(run => {
    word = run.map(item => item.key_word).max() else panic("a run has an item")
    Heading { word, items: run }
  })
}

// For each meaning that's in the list, the headings that lead to it, in the list's order.
pub fn words_by_meaning(headings: [Heading]) -> Map<Place, List<Text>> {
  claim every place, words in result {
    not words.is_empty() and every word in words {
      any heading in headings {
        heading.word == word and any item in heading.items { item.place() == place }
      }
    }
  }

  claim every heading in headings {
    every item in heading.items {
      result.get(item.place()) is some(words) and words.has(heading.word)
    }
  }

  var words = Map<Place, List<Text>>()
  for heading in headings {
    for item in heading.items {
      words.get_or_insert(item.place(), []).push_unique(heading.word)
    }
  }

  words
}
