// Restricted words and ordinary ones that differ just in a declared letter, as ta and ta: do.
import server/scenarios { write_file }
import ./commands { book_lines, run_with_headings, write_inputs }
import ./lift_xml { entry_xml, example_xml, homograph_xml, mark_xml, marked_entry_xml, sense_xml }
import ./main { with_tool }
import ./printing { Printed, print, read_lines }

test "a word that lacks a restricted word's length mark doesn't free its spelling" with scenarios {
  with_tool(() => {
    more = "<gloss lang='en'>like ta:</gloss>" + example_xml("Ko ta: lap.") + example_xml("Ko ta.")
    write_inputs([
      marked_entry_xml("ta:", "mask"),
      entry_xml("ta", sense_xml("cut")),
      entry_xml("ta: lap", sense_xml("headdress")),
      entry_xml("ta mat", sense_xml("kill")),
      entry_xml("lap", sense_xml("big", more)),
    ])
    write_file("settings", "alphabet: a a: i l m p t")
    result = run_with_headings()
    expect result.stdout.lines().last_items(4)
      == ["English finder: 3 of 3 meanings", "lap: big", "ta: cut", "ta mat: kill"]
    expect result.stderr.contains("entry 3 of the file is left out")
    expect book_lines().has("lap Eng big • Ko ta.")
  })
}

test "a word that adds a glottal stop to a restricted one stays, and frees nothing" with scenarios {
  with_tool(() => {
    write_inputs([
      marked_entry_xml("ta", "mask"),
      marked_entry_xml("nakur", "drum"),
      entry_xml("ta?", sense_xml("cut")),
      entry_xml("ta lap", sense_xml("headdress")),
      entry_xml("lap", sense_xml("big", "<gloss lang='en'>as big as nakur?</gloss>")),
    ])
    write_file("settings", "alphabet: a i k l m n p r t u ?")
    result = run_with_headings()
    expect result.stdout.lines().last_items(3)
      == ["English finder: 2 of 2 meanings", "lap: big", "ta?: cut"]
    expect result.stderr.contains("entry 4 of the file is left out")
  })
}

// Four of its letters are written with punctuation or a digit.
const odd_alphabet = "alphabet: a a: k l m o p s t ? ' 7\n"

const odd_words: List<Text> = ["ta", "ta:", "ta?", "?ta", "ta:?", "?ta?", "ta'", "'ta", "ta7"]

// A phrase, a gloss and an example that have the text.
fn mentions(text: Str) -> Text {
  inside = "<gloss lang='bi'>{text}</gloss><example><form>ko {text}</form></example>"
  entry_xml("{text} lap", sense_xml("reef"), id: "")
    + entry_xml("mo", sense_xml("fish", inside), id: "")
}

// The ways to say that a spelling is an ordinary word's.
type Excuse = by_entry | by_setting

fn print_beside(secret: Str, other: Str, excuse: Excuse, more: Str) -> Printed {
  file = homograph_xml(secret, "mask", mark_xml) + more
  match excuse {
    :by_entry => print("<lift>{file}{homograph_xml(other, "crab")}</lift>", odd_alphabet)
    :by_setting => print("<lift>{file}</lift>", "{odd_alphabet}ordinary words: {other}")
  }
}

test "only the same word frees a restricted spelling, whatever its letters are written with" {
  secret = odd_words[each(0..odd_words.size)]
  excuse = each(Excuse.all)
  for other in odd_words {
    texts = [secret, secret.upper_ascii() + "?", "ko?{secret}:", "‘{secret}’", "≠{secret}"]
    lines = read_lines(print_beside(secret, other, excuse, texts.map(mentions).join("")).page)
    expect (other, lines.any(line => line.contains("lap") or line.contains("ko")))
      == (other, other == secret)
  }
}

test "a word that differs from a restricted one in a declared letter keeps its entry" {
  secret = odd_words[each(0..odd_words.size)]
  for other in odd_words.filter(word => word != secret) {
    for inside in [sense_xml("crab"), "<relation type='main' ref='mo'/>"] {
      file = homograph_xml("mo", "fish") + entry_xml(other, inside, id: "")
      expect print("<lift>{homograph_xml(secret, "mask", mark_xml)}{file}</lift>", odd_alphabet)
        == print("<lift>{file}</lift>", odd_alphabet)
    }
  }
}

test "such a word's phrases and examples stay, unless its own letters could be punctuation" {
  words = odd_words.filter(word => not (word.has('\'') or word.has('7')))
  secret = words[each(0..words.size)]
  excuse = each(Excuse.all)
  for other in words.filter(word => word != secret) {
    lines = read_lines(print_beside(secret, other, excuse, mentions(other)).page)
    for shown in ["{other} lap", "ko {other}", "Bis {other}"] {
      expect (shown, lines.any(line => line.contains(shown))) == (shown, not other.contains(secret))
    }
  }
}

test "a restricted word's declared letters are matched as a whole word" {
  page = print_beside("ta:", "ta", :by_entry, mentions("ta:m") + mentions("ta mata:")).page
  expect page.contains("ko ta:m") and page.contains("ko ta mata:")
}

test "with no ordinary word to take it for, a restricted word is secret without its length mark" {
  expect not print_beside("ta:", "mo", :by_entry, mentions("ta")).page.contains("ta lap")
}

test "a duplicate or a copy of a restricted word stays out, even if it lacks a declared letter" {
  duplicate = homograph_xml("ta:", "mask", mark_xml) + entry_xml("ta", sense_xml("mask"), id: "")
  expect print("<lift>{duplicate}</lift>", odd_alphabet) == print("<lift/>", odd_alphabet)

  main = homograph_xml("mo", "fish", "<variant><form>ta:</form>{mark_xml}</variant>")
  file = "<lift>{main}{entry_xml("ta", "<relation type='main' ref='mo'/>", id: "")}</lift>"
  expect not read_lines(print(file, odd_alphabet).page).has("ta | variant of mo")
  expect read_lines(print(file, "{odd_alphabet}ordinary words: ta").page).has("ta | variant of mo")
}

test "a word that lacks a restricted word's length mark loses just the meaning that they share"
    with scenarios {
  with_tool(() => {
    write_inputs([
      marked_entry_xml("ta:", "mask"),
      entry_xml("ta", sense_xml("mask") + sense_xml("cut")),
    ])
    write_file("settings", "alphabet: a a: l m p t")
    result = run_with_headings()
    expect result.stdout.lines() == [
      "Broken cross-references: 0",
      "Bislama finder: 0 of 1 meanings",
      "ta: missing, no translation",
      "English finder: 1 of 1 meanings",
      "ta: cut",
    ]
    expect result.stderr.contains("check ta: it may show a restricted word")
  })
}
