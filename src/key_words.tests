import ./language { Language }

fn filed_under(translation: Str, language: Language = :english) -> Text {
  choose(translation, SmallWords.of(language.small_words())).join("|")
}

expect filed_under("coconut crab") == "coconut|crab"
expect filed_under("To cut a vine (with a knife (or shell))") == "cut|vine"
expect filed_under("go.down, go_Down") == "go|down"
expect filed_under("father’s mother-in-law") == "father|mother-in-law"
expect filed_under("'ill' - can't") == "ill|can't"
expect filed_under("wan kaen fis blong rif", :bislama) == "fis|rif"

test "a small phrase is left out only when it's whole" {
  expect filed_under(each("kind of fish", "k.o. fish", "fish sp.")) == "fish"
  expect filed_under("be kind") == "kind"
}

test "a translation with no key word is still filed" {
  expect filed_under("to be") == "to|be"
  expect filed_under("(plural)") == "plural"
  expect filed_under("?") == "?"
}

test "a key word is always part of its translation" (translation: Text) {
  expect choose(translation, SmallWords.of(["a"])).all(word => translation.contains(word))
}

test count_words {
  "a kind of orange (with a thick (green) skin)" => 4
  "k.o.tree, mother-in-law"                      => 2
  "up - down"                                    => 3
  "fish (big), small"                            => 2
  "to (re)turn house(s)hold"                     => 3
  "(a plural)"                                   => 0
}

// Screening goes by pieces, so a key word that cut one in two could be a secret that it had missed.
test "no character makes a key word of what screening takes for part of a word" {
  var cutting = List<Text>()
  for code in 0..0xd800 {
    c = Char(u32(code))
    text = "nakur{c}lap"
    pieces = spelling.pieces(text)
    if split_words(text).any(word => word is "nakur" | "lap" and not pieces.has(word)) {
      cutting.push(code.hex(4))
    }
  }

  expect cutting.join(" ") == ""
}
