test "settings are read from a file that Notepad saved" {
  community = Community.parse(
    "\u{feff}Title: Words: a start\r\n\r\n# ours\r\nalphabet: ng a\r\nrestricted marks: tabu, men only,"
  )
  expect community.title == "Words: a start" and community.marks == ["tabu", "men only"]
  expect community.alphabet.initial("nga") == "ng"
}

test "a finder list can have its own alphabet and small words" {
  community = Community.parse("alphabet: a\nbislama alphabet: a ng\nenglish small words: big")
  expect community.bislama.alphabet.initial("nga") == "ng"
  expect community.english.alphabet.initial("nga") == "n"
  expect key_words.choose("a big dog", community.english.small_words) == ["a", "dog"]
}

table Mistake | text: Str                  | reason: Str {
  no_alphabet | "title: Words"             | "alphabet: the alphabet has no letters"
  repeated    | "alphabet: a b a"          | "alphabet: the letter \"a\" is in the alphabet twice"
  commas      | "alphabet: a, b, ng"       | "alphabet: put only spaces after a letter, and not the comma in \"a,\""
  no_colon    | "alphabet: a\nb"           | "line 2: expected a name, a colon and a value"
  misspelled  | "restricted mark: tabu"    | "line 1: there's no setting named \"restricted mark\""
  twice       | "alphabet: a\nalphabet: b" | "line 2: \"alphabet\" is set twice"
}

test "a mistake is refused" {
  mistake = each(Mistake.all)
  expect Community.parse(mistake.text) fails BadSettings { reason: mistake.reason }
}

test "marks aren't read as letters in a file whose lines end with a carriage return" {
  expect Community.parse("alphabet: a n\rrestricted marks: tabu\r").marks == ["tabu"]
}

test "settings mean the same however their lines end, whichever comes first" {
  ending = each("\r\n", "\r", "\u{b}", "\u{c}", "\u{85}", "\u{2028}", "\u{2029}")
  lines: List<Text> = ["alphabet: a n", "# ours", "title: Words", "restricted marks: tabu"]
  first = each(0..lines.size)
  text = (lines[first..] + lines[..first]).join("\n")
  expect Community.parse(text.replace("\n", ending)) == Community.parse(text)
  expect Community.parse("{text}\nb".replace("\n", ending)) fails BadSettings {
    reason: "line 5: expected a name, a colon and a value",
  }
}

test "the longest definition is 4 words in both lists, unless it's set" {
  (line, limit) = each(("", 4), ("longest definition: 0", 0), ("Longest definition:  20 ", 20))
  community = Community.parse("alphabet: a\n{line}")
  expect [community.bislama, community.english].all(rules => rules.longest_definition == limit)
}

test "the longest definition has to be a whole number from 0 to 20" {
  value = each("21", "-1", "+4", "4.0", "4 words", "four", "", "99999999999999999999")
  expect Community.parse("alphabet: a\nlongest definition: {value}") fails BadSettings {
    reason: "longest definition: expected a whole number from 0 to 20",
  }
}
