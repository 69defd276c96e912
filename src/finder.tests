import unicode
import server/scenarios { run_command, write_file }
import ./commands { book_lines, command, expect_refusal, run_with_headings, write_inputs }
import ./lift { Entry, Form, Reversal, Sense }
import ./lift_xml {
  defined_entry_xml, definition_xml, entry_xml, gloss_xml, main_xml, reversal_xml, sense_xml,
}
import ./main { with_tool }
import ./report
import ./samples { compiled, english, sense, word }

// Writes each heading as "crab: coconut crab>nalau.1".
fn listed(
  entries: [Entry],
  language: Language = :english,
  longest_definition: WordLimit = 4,
) -> List<Text> {
  articles = compiled(entries).articles
  items = reverse_index(articles, Rules { ..Rules.usual(language), longest_definition })
  headings(items).map(heading => {
    lines = heading.items.map(item => {
      "{item.translation}>{articles[item.article].headword}.{item.meaning + 1}"
    })

    "{heading.word}: {lines.join(", ")}"
  })
}

test "phrases are grouped under their key words, after the word itself" {
  expect listed([word("nalau", ["coconut crab"]), word("kape", ["Crab; to pinch"])]) == [
    "coconut: coconut crab>nalau.1",
    "crab: Crab>kape.1, coconut crab>nalau.1",
    "pinch: to pinch>kape.1",
  ]
}

test "each meaning has its own item, and local words are in the community's order" {
  expect listed([word("nga", ["bank", "bank"]), word("nu", ["Vila", "bank"])])
    == ["bank: bank>nu.2, bank>nga.1, bank>nga.2", "Vila: Vila>nu.1"]
}

test "each language has its own list" {
  glosses = [("bis", "fis"), ("en", "fish"), ("en-AU", "fish"), ("fr", "poisson")].map(
    ((language, text)) => Form { language, text }
  )
  entries = [Entry { ..word("nasi"), senses: [Sense { glosses }] }]
  expect listed(entries, :bislama) == ["fis: fis>nasi.1"]
  expect listed(entries, :english) == ["fish: fish>nasi.1"]
}

test "a phrase is under every key word, and its own language says which words are small" {
  glosses = [Form { language: "bi", text: "smol fis blong rif" }]
  expect listed([Entry { ..word("nasi"), senses: [Sense { glosses }] }], :bislama)
    == ["fis", "rif", "smol"].map(key_word => "{key_word}: smol fis blong rif>nasi.1")
}

fn reversed(gloss: Str, reversals: [Reversal]) -> List<Text> {
  listed([Entry { ..word("nabang"), senses: [Sense { ..sense(gloss), reversals }] }])
}

test "a reversal and its main are each one heading, whatever words they have" {
  reversal = Reversal { forms: english("a fig; banyan"), mains: [english("kind of tree; plant")] }
  expect reversed("k.o.tree", [reversal]) == [
    "a fig; banyan: a fig; banyan>nabang.1",
    "kind of tree; plant: a fig; banyan>nabang.1",
    "tree: k.o.tree>nabang.1",
  ]
}

test "a reversal is under each form of the deepest main that has its language" {
  fig = [("en-AU", "fig"), ("bi", "nabanga"), ("eng", "ficus")].map(((language, text)) => Form {
    language,
    text,
  })

  mains = [english("tree"), fig, [], [Form { language: "bi", text: "tri" }]]
  expect reversed("banyan", [Reversal { forms: english("banyan"), mains }])
    == ["banyan", "ficus", "fig"].map(heading => "{heading}: banyan>nabang.1")
}

test "a reversal that repeats a gloss adds only the headings that the gloss lacks" {
  reversal = Reversal { forms: english("Fig tree"), mains: [english("Tree")] }
  expect reversed("fig tree", [reversal, reversal])
    == ["fig: fig tree>nabang.1", "Fig tree: Fig tree>nabang.1", "tree: fig tree>nabang.1"]
}

// What's filed of a meaning that has just this definition.
fn defined(definition: Str, longest: WordLimit) -> Text {
  senses = [Sense { definitions: [Form { language: "en-AU", text: definition }] }]
  listed([Entry { ..word("poe"), senses }], :english, longest).join(" | ").replace(">poe.1", "")
}

test defined {
  "Pig.", 4                           => "Pig: Pig"
  "pig .; pig; .; wait..", 4          => "pig: pig | wait: wait."
  "a kind of pig; a kind of a sow", 4 => "pig: a kind of pig"
  "a kind of a sow", 5                => "sow: a kind of a sow"
  "pig (wild; with tusks).", 1        => "pig: pig (wild; with tusks)"
  "(plural)", 1                       => "plural: (plural)"
  "(plural); pig", 0                  => ""
}

test "a definition with no letter or digit is filed and reported as none" (
  chars: List<Char>,
  longest: WordLimit,
) {
  text =
    chars.filter(c => not (unicode.is_letter(c) or unicode.is_digit(c))).map(c => "{c}").join("")
  dictionary =
    compiled([Entry { ..word("poe"), senses: [Sense { definitions: english("?{text}") }] }])
  rules = Rules { ..Rules.usual(:english), longest_definition: longest }
  list = Finder { rules, items: reverse_index(dictionary.articles, rules) }
  expect report.headings(dictionary, list)
    == "English finder: 0 of 1 meanings\npoe: missing, no translation\n"
}

test "one letter or digit, in any script, makes a part worth filing" {
  text = each("3", "ŋ", "٣", "豚")
  expect defined("...; {text}?; (?)", 1) == "{text}: {text}?"
}

test "each finder list sorts a pair of its own as one letter, and has its own small words"
    with scenarios {
  (language, tag) = each(("bislama", "bi"), ("english", "en"))
  with_tool(() => {
    senses = sense_xml("nga; a nga; a nu ko", "<grammatical-info value='n'/>", language: tag)
      + sense_xml("Nga; nu", "<grammatical-info value='v'/>", language: tag)
    write_file("words.lift", "<lift>{entry_xml("ta", senses)}</lift>")
    write_file(
      "settings",
      "alphabet: a t\n{language} alphabet: a k n ng o u\n{language} small words: ko",
    )
    expect run_command(command).exit_code == 0
    expect book_lines()[5..] == [
      "a", "a", "a nu ko: ta 1 n", "a nga: ta 1 n",
      "n", "nu", "ta 2 v", "a nu ko: ta 1 n",
      "ng", "nga", "ta 1 n", "Nga: ta 2 v", "a nga: ta 1 n",
    ]
  })
}

test "a reversal is filed whole, in its form's language" with scenarios {
  with_tool(() => {
    banyan = "<gloss lang='bi'>nabanga</gloss>" + reversal_xml("en", "banyan")
    crabs = reversal_xml("en", "coconut crab")
      + reversal_xml("bi", "krab kokonas")
      + reversal_xml("fr", "crabe")
    write_inputs([
      entry_xml("nabang", sense_xml("k.o.tree", banyan)),
      entry_xml("m̃atu", sense_xml("crab", crabs)),
      entry_xml("kape", sense_xml("mud crab", reversal_xml("en", "crab; shellfish"))),
    ])
    expect run_with_headings().stdout.lines() == [
      "Broken cross-references: 0",
      "Bislama finder: 2 of 3 meanings",
      "kape: missing, no translation",
      "m̃atu: krab kokonas",
      "nabang: nabanga",
      "English finder: 3 of 3 meanings",
      "kape: crab | crab; shellfish | mud",
      "m̃atu: coconut crab | crab",
      "nabang: banyan | tree",
    ]
    expect book_lines().has("nabang Eng k.o.tree; banyan Bis nabanga")
  })
}

test "a reversal is also under its deepest main, unless its sense has nothing else" with scenarios {
  with_tool(() => {
    banyan = reversal_xml("en", "banyan", main_xml("en", "fig", main_xml("en", "Tree")))
    canoe = "<sense>{reversal_xml("en", "canoe")}</sense>"
    write_inputs([
      entry_xml("nabang", sense_xml("strangler", banyan)),
      entry_xml("ngai", sense_xml("tree", reversal_xml("en", "Tree")) + canoe),
      entry_xml("nasi", sense_xml("k.o.fish", reversal_xml("en", "mullet", main_xml("bi", "fis")))),
    ])
    expect run_with_headings().stdout.lines() == [
      "Broken cross-references: 0",
      "Bislama finder: 0 of 3 meanings",
      "nabang: missing, no translation",
      "nasi: missing, no translation",
      "ngai: missing, no translation",
      "English finder: 3 of 3 meanings",
      "nabang: banyan | strangler | tree",
      "nasi: fish | mullet",
      "ngai: tree",
    ]
    expect book_lines().has("ngai Eng tree")
    expect book_lines().last_items(3) == ["tree", "ngai", "banyan: nabang"]
  })
}

test "a short definition is filed in a language that has no gloss" with scenarios {
  with_tool(() => {
    journey = definition_xml("bi", "kambak long ples afta long wan longfala rod")
    write_inputs([
      defined_entry_xml("poe", "Pig.", definition_xml("bi", "pig")),
      defined_entry_xml("muli", "to go back; to come home again after a long journey", journey),
      defined_entry_xml("muli", "a kind of orange (with a thick green skin).", id: "copy of muli"),
      defined_entry_xml(
        "nu",
        "fresh stream",
        "<gloss lang='en'>water</gloss>" + definition_xml("bi", "wota blong dring"),
      ),
      defined_entry_xml("waka", "a canoe with a sail"),
    ])
    result = run_with_headings()
    expect result.stdout.lines() == [
      "Broken cross-references: 0",
      "Bislama finder: 2 of 5 meanings",
      "muli (1): missing, definition too long",
      "muli (2): missing, no translation",
      "waka: missing, no translation",
      "nu: dring | wota",
      "poe: pig",
      "English finder: 4 of 5 meanings",
      "waka: missing, definition too long",
      "muli (1): back | go",
      "muli (2): orange",
      "nu: water",
      "poe: Pig",
    ]
    expect result.stderr.contains("leave out 1 meaning with no Bislama or English gloss")
    expect book_lines().has("poe Eng Pig. Bis pig")
  })
}

test "a longest definition of 0 files none, and 21 is refused" with scenarios {
  with_tool(() => {
    poe = defined_entry_xml(
      "poe",
      "pig",
      definition_xml("bi", "pig") + reversal_xml("bi", "pigpig"),
    )
    write_inputs([poe], "longest definition: 21")
    expect_refusal(
      "{command} --headings",
      "settings: longest definition: expected a whole number from 0 to 20",
    )

    write_inputs([poe], "longest definition: 0")
    expect run_with_headings().stdout.lines() == [
      "Broken cross-references: 0",
      "Bislama finder: 1 of 1 meanings",
      "poe: pigpig",
      "English finder: 0 of 1 meanings",
      "poe: missing, definition too long",
    ]
  })
}

test "a placeholder in a definition is printed, but isn't filed or reported as one" with scenarios {
  with_tool(() => {
    write_inputs([
      entry_xml("a", sense_xml("?")),
      defined_entry_xml("lap", "big; ???"),
      defined_entry_xml("muli", "?; a kind of orange with a thick green skin"),
      defined_entry_xml("waka", "..."),
    ])
    result = run_with_headings()
    expect result.stdout.lines().last_items(5) == [
      "English finder: 2 of 4 meanings",
      "muli: missing, definition too long",
      "waka: missing, no translation",
      "a: ?",
      "lap: big",
    ]
    expect result.stderr.contains("leave out 2 meanings")
    expect book_lines().has("lap Eng big; ???") and book_lines().has("waka Eng ...")
  })
}

test "the community's small words replace the usual ones" with scenarios {
  with_tool(() => {
    write_inputs(
      [entry_xml("kuli", sense_xml("the big dog", gloss_xml("bi", "smol dog blong bus")))],
      "english small words: big\nbislama small words: smol",
    )
    expect run_with_headings().stdout.lines() == [
      "Broken cross-references: 0",
      "Bislama finder: 1 of 1 meanings",
      "kuli: blong | bus | dog",
      "English finder: 1 of 1 meanings",
      "kuli: dog | the",
    ]
  })
}
