// The languages that words can be looked up from.

pub table Language | title: Str | short_title: Str | tag: Str | long_tag: Str {
  bislama          | "Bislama"  | "Bis"            | "bi"     | "bis"
  english          | "English"  | "Eng"            | "en"     | "eng"
}

// A region or a script after the language, as in en-AU, makes no difference.
pub fn Language.of_tag(tag: Str) -> Language? {
  code = tag.cut('-').0.lower_ascii()
  Language.all.first_where(language => code == language.tag or code == language.long_tag)
}

expect Language.of_tag("EN-au") == :english and Language.of_tag("bis") == :bislama
expect Language.of_tag(each("fr", "enm", "")) is none
