import unicode
import ./lift { Entry, Form, Reversal, Sense }
import ./report
import ./samples { compiled, english, sense, word }

// Writes each heading as "crab: coconut crab>nalau.1".
fn listed(
  entries: [Entry],
  language: Language = :english,
  longest_definition: WordLimit = 4,
) -> List<Text> {
  articles = compiled(entries).articles
  items = reverse_index(articles, Rules { ..Rules.usual(language), longest_definition })
  headings(items).map(heading => {
    lines = heading.items.map(item => {
      "{item.translation}>{articles[item.article].headword}.{item.meaning + 1}"
    })

    "{heading.word}: {lines.join(", ")}"
  })
}

test "phrases are grouped under their key words, after the word itself" {
  expect listed([word("nalau", ["coconut crab"]), word("kape", ["Crab; to pinch"])]) == [
    "coconut: coconut crab>nalau.1",
    "crab: Crab>kape.1, coconut crab>nalau.1",
    "pinch: to pinch>kape.1",
  ]
}

test "each meaning has its own item, and local words are in the community's order" {
  expect listed([word("nga", ["bank", "bank"]), word("nu", ["Vila", "bank"])])
    == ["bank: bank>nu.2, bank>nga.1, bank>nga.2", "Vila: Vila>nu.1"]
}

test "each language has its own list" {
  glosses = [("bis", "fis"), ("en", "fish"), ("en-AU", "fish"), ("fr", "poisson")].map(
    ((language, text)) => Form { language, text }
  )
  entries = [Entry { ..word("nasi"), senses: [Sense { glosses }] }]
  expect listed(entries, :bislama) == ["fis: fis>nasi.1"]
  expect listed(entries, :english) == ["fish: fish>nasi.1"]
}

test "a phrase is under every key word, and its own language says which words are small" {
  glosses = [Form { language: "bi", text: "smol fis blong rif" }]
  expect listed([Entry { ..word("nasi"), senses: [Sense { glosses }] }], :bislama)
    == ["fis", "rif", "smol"].map(key_word => "{key_word}: smol fis blong rif>nasi.1")
}

fn reversed(gloss: Str, reversals: [Reversal]) -> List<Text> {
  listed([Entry { ..word("nabang"), senses: [Sense { ..sense(gloss), reversals }] }])
}

test "a reversal and its main are each one heading, whatever words they have" {
  reversal = Reversal { forms: english("a fig; banyan"), mains: [english("kind of tree; plant")] }
  expect reversed("k.o.tree", [reversal]) == [
    "a fig; banyan: a fig; banyan>nabang.1",
    "kind of tree; plant: a fig; banyan>nabang.1",
    "tree: k.o.tree>nabang.1",
  ]
}

test "a reversal is under each form of the deepest main that has its language" {
  fig = [("en-AU", "fig"), ("bi", "nabanga"), ("eng", "ficus")].map(((language, text)) => Form {
    language,
    text,
  })

  mains = [english("tree"), fig, [], [Form { language: "bi", text: "tri" }]]
  expect reversed("banyan", [Reversal { forms: english("banyan"), mains }])
    == ["banyan", "ficus", "fig"].map(heading => "{heading}: banyan>nabang.1")
}

test "a reversal that repeats a gloss adds only the headings that the gloss lacks" {
  reversal = Reversal { forms: english("Fig tree"), mains: [english("Tree")] }
  expect reversed("fig tree", [reversal, reversal])
    == ["fig: fig tree>nabang.1", "Fig tree: Fig tree>nabang.1", "tree: fig tree>nabang.1"]
}

// What's filed of a meaning that has just this definition.
fn defined(definition: Str, longest: WordLimit) -> Text {
  senses = [Sense { definitions: [Form { language: "en-AU", text: definition }] }]
  listed([Entry { ..word("poe"), senses }], :english, longest).join(" | ").replace(">poe.1", "")
}

test defined {
  "Pig.", 4                           => "Pig: Pig"
  "pig .; pig; .; wait..", 4          => "pig: pig | wait: wait."
  "a kind of pig; a kind of a sow", 4 => "pig: a kind of pig"
  "a kind of a sow", 5                => "sow: a kind of a sow"
  "pig (wild; with tusks).", 1        => "pig: pig (wild; with tusks)"
  "(plural)", 1                       => "plural: (plural)"
  "(plural); pig", 0                  => ""
}

test "a definition with no letter or digit is filed and reported as none" (
  chars: List<Char>,
  longest: WordLimit,
) {
  text =
    chars.filter(c => not (unicode.is_letter(c) or unicode.is_digit(c))).map(c => "{c}").join("")
  dictionary =
    compiled([Entry { ..word("poe"), senses: [Sense { definitions: english("?{text}") }] }])
  rules = Rules { ..Rules.usual(:english), longest_definition: longest }
  list = Finder { rules, items: reverse_index(dictionary.articles, rules) }
  expect report.headings(dictionary, list)
    == "English finder: 0 of 1 meanings\npoe: missing, no translation\n"
}

test "one letter or digit, in any script, makes a part worth filing" {
  text = each("3", "ŋ", "٣", "豚")
  expect defined("...; {text}?; (?)", 1) == "{text}: {text}?"
}
