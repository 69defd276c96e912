// What the dictionary's editors are told: its broken cross-references, where each meaning is filed,
// and what was left out.
import printf
import ./dictionary { Dictionary, Meaning }
import ./finder { Finder }
import ./key_words
import ./language { Language }
import ./lift { Entry }
import ./links { Place }
import ./restriction { Screened }

pub fn broken_references(dictionary: Dictionary, screened: Screened) -> Text {
  var report = "Broken cross-references: {dictionary.broken.size}\n"
  for broken in dictionary.broken {
    source = describe(dictionary, broken.source)
    target = if screened.is_secret(broken.target) { "(not shown)" } else { "\"{broken.target}\"" }
    line = "{source}: {broken.kind} {target}: {broken.fault.explanation}"
    report.add("{printf.replace_control_chars(line)}\n")
  }

  report
}

// Lists the meanings that one finder list lacks, and then the headings of the others.
pub fn headings(dictionary: Dictionary, list: Finder) -> Text {
  language = list.rules.language
  filed = finder.words_by_meaning(finder.headings(list.items))
  var missing = List<Text>(), found = List<Text>()
  for at, article in dictionary.articles {
    for index, meaning in article.meanings {
      place = Place { article: at, meaning: index }
      name = describe(dictionary, place)
      match filed.get(place) {
        some(words) => found.push("{name}: {words.join(" | ")}")
        none => missing.push("{name}: missing, {why_missing(meaning, language)}")
      }
    }
  }

  var report = "{language.title} finder: {found.size} of {found.size + missing.size} meanings\n"
  for line in missing + found { report.add("{printf.replace_control_chars(line)}\n") }
  report
}

fn why_missing(meaning: Meaning, language: Language) -> Text {
  is_defined = meaning.definition_parts()
    .any(part => part.language == language.tag and not key_words.is_placeholder(part.text))
  if is_defined { "definition too long" } else { "no translation" }
}

// Says what's missing from the book, and what to check. The count of restricted entries is given
// even when it's 0, since that's how an editor would learn that the file's marks weren't
// recognized.
pub fn warnings(
  entries: [Entry],
  screened: Screened,
  dictionary: Dictionary,
  finders: [Finder],
) -> List<Text> {
  var lines = screened.omissions.map(omission => match omission {
    :entry(at) => "entry {at + 1} of the file is left out, since it would show a restricted word"
    :part_of(headword) => "part of {headword} is left out, since it has a restricted word"
  })

  for at, entry in entries {
    if entry.headwords.is_empty() and not entry.is_deleted {
      lines.push("entry {at + 1} of the file is left out, since it has no headword")
    }
  }

  listed = Set.of(finders.flat_map(list => list.items.map(item => item.place())))
  unlisted = dictionary.articles.sum(article => article.meanings.size) - listed.size
  if unlisted > 0 {
    count = unlisted.with_noun("meaning", "meanings")
    lines.push("the finder lists leave out {count} with no Bislama or English gloss")
  }

  for headword in screened.doubtful {
    lines.push("check {headword}: it may show a restricted word")
  }

  lines.push("entries left out as restricted: {screened.restricted_count}")
  lines
}

fn describe(dictionary: Dictionary, place: Place) -> Text {
  article = dictionary.articles[place.article]
  var text = copy article.headword
  if article.homograph is some(number) { text.add(" ({number})") }
  if article.meaning_number(place) is some(number) { text.add(", meaning {number}") }
  text
}
