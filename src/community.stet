// The community's settings, from a text file with lines such as "alphabet: a b d e".
import unicode
import ./alphabet { Alphabet }
import ./dictionary { Dictionary }
import ./finder { Finder, Rules, WordLimit }
import ./key_words { SmallWords }

pub data Community {
  title: Text = "Dictionary",
  alphabet: Alphabet,
  bislama: Rules,
  english: Rules,
  marks: List<Text> = [],           // its own marks of restriction
  ordinary_words: List<Text> = [],  // printed even if a restricted word is spelled the same
}

pub fn Community.finders(self, dictionary: Dictionary) -> List<Finder> {
  [@bislama, @english].map(rules => {
    Finder { rules, items: finder.reverse_index(dictionary.articles, rules) }
  })
}

table Setting         | label: Str {
  title               | "title"
  alphabet            | "alphabet"
  marks               | "restricted marks"
  ordinary_words      | "ordinary words"
  bislama_alphabet    | "bislama alphabet"
  english_alphabet    | "english alphabet"
  bislama_small_words | "bislama small words"
  english_small_words | "english small words"
  longest_definition  | "longest definition"
}

pub type BadSettings { pub readonly reason: Text }

pub fn Community.parse(text: Str) -> Community {
  values = read_values(text)
  var community = Community {
    alphabet: read_alphabet(:alphabet, values.get(:alphabet) else ""),
    bislama: Rules.usual(:bislama),
    english: Rules.usual(:english),
  }

  for setting, value in values {
    match setting {
      :title => community.title = value
      :alphabet => {}
      :marks => community.marks = read_list(value)
      :ordinary_words => community.ordinary_words = read_list(value)
      :bislama_alphabet => community.bislama.alphabet = read_alphabet(setting, value)
      :english_alphabet => community.english.alphabet = read_alphabet(setting, value)
      :bislama_small_words => community.bislama.small_words = SmallWords.of(read_list(value))
      :english_small_words => community.english.small_words = SmallWords.of(read_list(value))
      :longest_definition => {
        limit = read_word_limit(setting, value)
        community.bislama.longest_definition = limit
        community.english.longest_definition = limit
      }
    }
  }

  community
}

// An unknown line is refused, since a misspelled setting could publish restricted words.
fn read_values(text: Str) -> Map<Setting, Text> {
  var values = Map<Setting, Text>()
  for index, untrimmed in split_lines(text.trim_prefix("\u{feff}")) {
    line = unicode.trim(untrimmed)
    if line.is_empty() or line.starts_with("#") { continue }

    (label, some(value)) = line.cut(':')
      else fail BadSettings { reason: "line {index + 1}: expected a name, a colon and a value" }
    setting = Setting.all.first_where(known => known.label == unicode.name_key(label))
      else fail BadSettings { reason: "line {index + 1}: there's no setting named \"{label}\"" }
    if values.has(setting) {
      fail BadSettings { reason: "line {index + 1}: \"{setting.label}\" is set twice" }
    }

    values[setting] = unicode.trim(value)
  }

  values
}

// Editors on a Mac may end a line with a carriage return or one of Unicode's own line breaks.
fn split_lines(text: Str) -> List<Text> {
  unicode
    .split_where(
      text.replace("\r\n", "\n"),
      c => c is '\n'..='\r' | '\u{85}' | '\u{2028}' | '\u{2029}',
    )
    .map(line => copy line)
}

fn read_alphabet(setting: Setting, value: Str) -> Alphabet {
  Alphabet.parse(value) catch e { fail BadSettings { reason: "{setting.label}: {e}" } }
}

fn read_word_limit(setting: Setting, value: Str) -> WordLimit {
  if value.parse_digits(10) is some(number) and WordLimit.of(number) is some(limit) { return limit }
  fail BadSettings { reason: "{setting.label}: expected a whole number from 0 to 20" }
}

fn read_list(value: Str) -> List<Text> {
  value.split(',').map(item => copy unicode.trim(item)).filter(item => not item.is_empty())
}
