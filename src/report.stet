// The list of broken cross-references, for the dictionary's editors.
import printf
import ./dictionary { Dictionary }
import ./links { Place }

pub fn broken_references(dictionary: Dictionary) -> Text {
  var report = "Broken cross-references: {dictionary.broken.size}\n"
  for broken in dictionary.broken {
    source = describe(dictionary, broken.source)
    line = "{source}: {broken.kind} \"{broken.target}\": {broken.fault.explanation}"
    report.add("{printf.replace_control_chars(line)}\n")
  }

  report
}

fn describe(dictionary: Dictionary, place: Place) -> Text {
  article = dictionary.articles[place.article]
  var text = copy article.headword
  if article.homograph is some(number) { text.add(" ({number})") }
  if article.meaning_number(place) is some(number) { text.add(", meaning {number}") }
  text
}
