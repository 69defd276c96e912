import server/scenarios
import ./commands { book_lines, run_with_headings, write_inputs }
import ./lift { Entry, Sense }
import ./lift_xml { dialects_xml, entry_xml, sense_xml, variant_xml }
import ./main { with_tool }
import ./printing { print, read_lines }
import ./samples { compiled, local, restricted, sense, variant_of, word }

test "a variant is offered only for the meanings and dialects that have it" {
  dictionary = compiled([
    Entry {
      ..word("nasi"),
      senses: [sense("fish"), Sense { ..sense("meat"), dialects: ["North", "Hills"] }],
      variants: [
        lift.Variant { forms: local("nesi"), dialects: ["South"] },
        lift.Variant { forms: local("nisi"), dialects: ["South", "Hills"] },
      ],
    },
    variant_of("meat", "nosi"),
    Entry { ..variant_of("nasi", "nusi"), senses: [sense("eel")] },
  ])
  offered = [0, 1].map(meaning => {
    alternatives(dictionary, 0, meaning)
      .map(other => "{dictionary.articles[other.article].headword}[{other.dialects.join(",")}]")
      .join(" ")
  })

  expect offered == ["nesi[South] nisi[South,Hills]", "nisi[Hills] nosi[]"]
}

test "a variant of a meaning that was left out isn't offered for the word's other meanings" {
  dictionary = compiled([
    word("nasi", ["fish", "nakur mask"]),
    variant_of("nakur mask", "nesi"),
    variant_of("nesi", "nisi"),
    Entry { ..word("nakur"), labels: restricted() },
  ])
  expect dictionary.articles.map(article => article.mains.size) == [0, 1, 1]
  expect alternatives(dictionary, 0, 0) == []
}

test "a finder line doesn't give a headword the dialect that only its variant has" with scenarios {
  with_tool(() => {
    senses = sense_xml("tree")
      + sense_xml("canoe", dialects_xml(["South"]) + "<grammatical-info value='n'/>")
      + sense_xml("stick", dialects_xml(["North", "South"]))
      + sense_xml("post", dialects_xml(["East"]))
    write_inputs([
      entry_xml("ngai", dialects_xml(["North"]) + variant_xml("ngei", ["South"]) + senses),
    ])
    expect run_with_headings().stdout.lines().last_items(4) == [
      "ngai, meaning 1: tree",
      "ngai, meaning 2: canoe",
      "ngai, meaning 3: stick",
      "ngai, meaning 4: post",
    ]
    expect book_lines()[3]
      == "ngai [North] also ngei [South] 1. Eng tree 2. n [South] Eng canoe 3. [North, South] Eng stick 4. [East] Eng post"
    expect book_lines().last_items(12) == [
      "c",
      "canoe",
      "ngei [South] see ngai 2 n",
      "p",
      "post",
      "ngai 4 [East]",
      "s",
      "stick",
      "ngai 3 [North] also ngei [South]",
      "t",
      "tree",
      "ngai 1 [North] also ngei [South]",
    ]
  })
}

// The dialects in brackets straight after a word, or none if the line doesn't have the word.
fn label_after(word: Str, text: Str) -> List<Text>? {
  rest = (try text.cut_text(word).1).strip_prefix(" [") else return List<Text>()
  rest.cut(']').0.split_text(", ").map(dialect => copy dialect)
}

test "a reader of any dialect that has a meaning is given that dialect's word for it" {
  choices: List<List<Text>> = [[], ["North"], ["South"], ["North", "South"], ["Hills", "South"]]
  of_word = choices[each(0..choices.size)]
  of_meaning = choices[each(0..choices.size)]
  for of_variant in choices[1..] {
    variant = "<variant><form>ota</form>{dialects_xml(of_variant)}</variant>"
    inside = dialects_xml(of_word) + variant + sense_xml("fish", dialects_xml(of_meaning))
    item = read_lines(print("<lift>{entry_xml("nu", inside, id: "")}</lift>").page).last() else ""
    headword = label_after(" nu", item) else panic("the line has to lead to its meaning")
    other = label_after(" ota", item) else []
    expect not headword.is_empty() or item.contains("see nu") or (of_word + of_meaning).is_empty()
    for dialect in of_meaning {
      says_variant = of_variant.has(dialect)
      lacks_word = not (of_word.is_empty() or of_word.has(dialect))
      expect other.has(dialect) == says_variant
      expect headword.has(dialect) == not (says_variant and lacks_word)
    }
  }
}
