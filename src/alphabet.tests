import server/scenarios { write_file }
import ./commands { expect_book, write_inputs }
import ./lift_xml { entry_xml, relation_xml }
import ./main { with_tool }

const island = "a/ā e g i k m m̃ n ng ngg o t u '"

fn sorted(words: Str) -> Text {
  alphabet = Alphabet.parse(island)
  words.split(',').list().sorted_by(word => alphabet.sort_key(word)).join(",")
}

test "a declared pair sorts as one letter, at the start of a word or inside it" {
  expect sorted("ngga,nga,oa,nu,ngu,na") == "na,nu,nga,ngu,ngga,oa"
  expect sorted("tanga,tanu,tao") == "tanu,tanga,tao"
}

test "where two pairs overlap, the first takes the character that they share" {
  alphabet = Alphabet.parse("a g gh h i n ng")
  expect alphabet.ranks("ngh") == [6, 3]
  expect ["ngi", "ngh", "nggh", "ngg"].sorted_by(word => alphabet.sort_key(word))
    == ["ngg", "nggh", "ngh", "ngi"]
}

test "case and the way that a character was typed make no difference" {
  expect sorted("NGa,Nu,nGe") == "Nu,NGa,nGe"
  expect sorted("a’a,au,a'e,aʼi") == "au,a’a,a'e,aʼi"
}

test "an accent makes a letter only if it's declared" {
  expect sorted("m̃a,mu,na") == "mu,m̃a,na"
  expect sorted("ek,ég,eg,āk,ag,am") == "ag,āk,am,eg,ég,ek"
  expect sorted("m̃\u{301}a,mu,m̃e") == "mu,m̃\u{301}a,m̃e"
}

test "a pair doesn't take the character that a declared accent is on" {
  expect Alphabet.parse("g g̃ n ng").ranks("ng̃") == [2, 1]
}

test "a space sorts first, a hyphen splits a pair, and a foreign letter sorts last" {
  expect sorted("taa,ta u,ta") == "ta,ta u,taa"
  expect sorted("nu,n-ga,-ni,na") == "na,n-ga,-ni,nu"
  expect sorted("za,ba,u,'a") == "u,'a,ba,za"
  expect sorted("ŋa,ŋu,ðu,za") == "za,ðu,ŋa,ŋu"
}

test "a word is filed under its first letter" {
  alphabet = Alphabet.parse(island)
  expect ["Ngai", "-na", "āt", "Zu", "? u", "?"].map(word => alphabet.initial(word))
    == ["ng", "n", "a/ā", "z", "u", ""]
}

test "a mistake in the alphabet is refused" {
  expect Alphabet.parse(" ") fails :empty
  expect Alphabet.parse("a b/") fails :blank_letter("b/")
  expect Alphabet.parse("a ng b NG") fails :repeated("NG")
}

type Key = a | g | n | o

// The model writes each letter as one digit, and compares the digits.
fn as_digits(word: Str) -> Text {
  var digits = copy word
  for (letter, digit) in [
    ("ngg", "1"),
    ("ng", "4"),
    ("o", "0"),
    ("n", "2"),
    ("a", "3"),
    ("g", "5"),
  ] {
    digits = digits.replace(letter, digit)
  }

  digits
}

test "words sort as they would if each letter were one character" (a: List<Key>, b: List<Key>) {
  alphabet = Alphabet.parse("o ngg n a ng g")
  first = a.map(key => key.name).join("")
  second = b.map(key => key.name).join("")
  expect (alphabet.sort_key(first) < alphabet.sort_key(second))
    == (as_digits(first) < as_digits(second))
}

// Each of these pairs overlaps another, and one overlaps itself.
const overlapping: List<Text> = ["ga", "o", "ng", "n", "aa", "a", "ngg", "g", "an"]

test "a word is read from the left, by the longest letter each time" (keys: List<Key>) {
  word = keys.map(key => key.name).join("")
  var rest = word[..]
  for rank in Alphabet.parse(overlapping.join(" ")).ranks(word) {
    letter = overlapping[rank]
    expect overlapping.all(other => other.size <= letter.size or not rest.starts_with(other))
    expect rest.starts_with(letter)
    rest = rest[letter.size..]
  }

  expect rest == ""
}

test "any text has a key and an initial" (text: Text) {
  alphabet = Alphabet.parse(island)
  expect alphabet.initial(text).is_empty() == alphabet.sort_key(text).0.is_empty()
}

test "the book and the broken list are in the community's order" with scenarios {
  with_tool(() => {
    in_order: List<Text> = ["Ab", "ām", "at", "mu", "m̃a", "n-ga", "nu", "nu ta", "nua", "nga", "za"]
    write_inputs(in_order.reversed().map(word => entry_xml(word, relation_xml("see", "gone"))))
    write_file("settings", "alphabet: a/ā b g m m̃ n ng o t u")
    expect_book(in_order, restricted: 0)
  })
}
