// Short ways to write LIFT in tests. Each writes the element that it's named for.

pub const mark_xml = "<trait name='restricted' value='true'/>"

// Its id is its headword, unless it's given another. "" gives it none.
pub fn entry_xml(
  headword: Str,
  inside: Str = "",
  id: Str? = none,
  is_deleted: Bool = false,
) -> Text {
  deleted = if is_deleted { " dateDeleted='2020-01-01'" } else { "" }
  unit = "<lexical-unit>{form_xml("qaa", headword)}</lexical-unit>"
  "<entry id='{id else headword}'{deleted}>{unit}{inside}</entry>"
}

// A restricted entry with one meaning.
pub fn marked_entry_xml(headword: Str, gloss: Str, inside: Str = "", id: Str? = none) -> Text {
  entry_xml(headword, mark_xml + inside + sense_xml(gloss), id)
}

// An entry with one meaning. Its id is its gloss, so several may have one headword.
pub fn homograph_xml(headword: Str, gloss: Str, inside: Str = "") -> Text {
  entry_xml(headword, inside + sense_xml(gloss), id: gloss)
}

// An entry whose one meaning has an English definition and no gloss.
pub fn defined_entry_xml(headword: Str, english: Str, inside: Str = "", id: Str? = none) -> Text {
  entry_xml(headword, defined_sense_xml(english, inside), id)
}

pub fn sense_xml(gloss: Str, inside: Str = "", id: Str = "", language: Str = "en") -> Text {
  "<sense id='{id}'>{gloss_xml(language, gloss)}{inside}</sense>"
}

pub fn defined_sense_xml(english: Str, inside: Str = "") -> Text {
  "<sense>{definition_xml("en", english)}{inside}</sense>"
}

pub fn form_xml(language: Str, text: Str) -> Text {
  "<form lang='{language}'><text>{text}</text></form>"
}

pub fn gloss_xml(language: Str, text: Str) -> Text {
  "<gloss lang='{language}'><text>{text}</text></gloss>"
}

pub fn definition_xml(language: Str, text: Str) -> Text {
  "<definition>{form_xml(language, text)}</definition>"
}

// Its type is always English, since only the form's language counts.
pub fn reversal_xml(language: Str, text: Str, inside: Str = "") -> Text {
  "<reversal type='en'>{form_xml(language, text)}{inside}</reversal>"
}

pub fn main_xml(language: Str, text: Str, inside: Str = "") -> Text {
  "<main>{form_xml(language, text)}{inside}</main>"
}

pub fn example_xml(text: Str) -> Text { "<example>{form_xml("qaa", text)}</example>" }

pub fn variant_xml(spelling: Str, dialects: [Text] = []) -> Text {
  "<variant>{form_xml("qaa", spelling)}{dialects_xml(dialects)}</variant>"
}

pub fn trait_xml(name: Str, value: Str) -> Text { "<trait name='{name}' value='{value}'/>" }

pub fn dialects_xml(dialects: [Text]) -> Text {
  dialects.map(dialect => trait_xml("dialect", dialect)).join("")
}

pub fn relation_xml(kind: Str, target: Str) -> Text { "<relation type='{kind}' ref='{target}'/>" }

// A compound's links to its parts, as FieldWorks writes them.
pub fn components_xml(parts: [Text]) -> Text {
  kind = trait_xml("complex-form-type", "Compound")
  parts.map(part => "<relation type='_component-lexeme' ref='{part}'>{kind}</relation>").join("")
}
