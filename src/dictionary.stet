// The dictionary as it's printed: articles in alphabetical order, with numbered meanings.
import unicode
import ./alphabet { Alphabet }
import ./lift { Entry, Example, Form, Sense }
import ./restriction { Screened }

pub data Meaning {
  word_class: Text,
  dialects: List<Text>,  // empty if it's used wherever its word is
  translations: List<Form>,
  definitions: List<Form>,
  examples: List<Example>,
}

pub data Article {
  headword: Text,
  homograph: Int? = none,  // counts from 1 among the articles that have this headword
  dialects: List<Text>,
  meanings: List<Meaning> = [],
}

pub data Dictionary { articles: List<Article> }

pub fn compile(screened: Screened, alphabet: Alphabet) -> Dictionary {
  entries = screened.entries.filter(entry => entry.is_printable())
  var articles = entries
    .sorted_by(entry => (alphabet.sort_key(headword(entry)), headword(entry), entry.order))
    .map(entry => article_for(entry))
  number_homographs(edit articles)
  Dictionary { articles }
}

fn headword(entry: Entry) -> Text { entry.headwords[0].text }

fn article_for(entry: Entry) -> Article {
  meanings = entry.senses.filter(sense => not sense.is_blank()).map(sense => meaning_for(sense))
  Article { headword: headword(entry), dialects: entry.dialects, meanings }
}

fn meaning_for(sense: Sense) -> Meaning {
  var translations = List<Form>()
  for gloss in sense.glosses {
    for text in split_gloss(gloss.text) { translations.push_unique(Form { ..gloss, text }) }
  }

  Meaning {
    word_class: sense.word_class,
    dialects: sense.dialects,
    translations,
    definitions: sense.definitions,
    examples: sense.examples,
  }
}

// A gloss may hold several translations, with semicolons between them. One in parentheses is part
// of a remark.
fn split_gloss(gloss: Str) -> List<Text> {
  var parts: List<Text> = [""], depth = 0
  for c in gloss.chars {
    if c == '(' { depth += 1 } else if c == ')' and depth > 0 { depth -= 1 }
    if c == ';' and depth == 0 { parts.push("") } else { parts[parts.size - 1].push_char(c) }
  }

  parts.map(part => copy unicode.trim(part)).filter(part => not part.is_empty())
}

// The file's own numbers aren't used, since a gap in them would show where a word was restricted.
fn number_homographs(edit articles: List<Article>) {
  for at in 1..articles.size {
    if articles[at].headword != articles[at - 1].headword { continue }
    previous = articles[at - 1].homograph else 1
    articles[at - 1].homograph = previous
    articles[at].homograph = previous + 1
  }
}
