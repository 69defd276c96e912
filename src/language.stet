// The languages that words can be looked up from.

pub table Language | title: Str | short_title: Str | tag: Str | long_tag: Str {
  bislama          | "Bislama"  | "Bis"            | "bi"     | "bis"
  english          | "English"  | "Eng"            | "en"     | "eng"
}

// A region or a script after the language, as in en-AU, makes no difference.
pub fn Language.of_tag(tag: Str) -> Language? {
  code = tag.cut('-').0.lower_ascii()
  Language.all.first_where(language => code == language.tag or code == language.long_tag)
}

// The words that its phrases aren't filed under, unless the community lists its own.
pub fn Language.small_words(self) -> List<Text> {
  match self {
    :bislama => ["blong", "long", "i", "ol", "wan", "we", "mo", "o", "wetem", "kaen"]
    :english => [
      "a", "an", "the", "to", "of", "in", "on", "at", "for", "with", "by", "from", "and", "or",
      "be", "is", "someone", "something", "kind of", "type of", "k.o.", "s.o.", "s.t.", "sp.",
    ]
  }
}

expect Language.of_tag("EN-au") == :english and Language.of_tag("bis") == :bislama
expect Language.of_tag(each("fr", "enm", "")) is none
