// The parts of a LIFT file that the book needs. lift.py reads them with Python's ElementTree.
// All text arrives in NFC, with each run of whitespace made one space.
import unicode
import ./language { Language }
import ./spelling

// A text in one language or writing system. It's never blank.
pub data Form { language: Text, text: Text }

// Forms that differ only in case, or in their language's region or script, are the same once
// folded.
pub fn Form.folded(self) -> Form {
  language = Language.of_tag(@language)?.tag else @language.cut('-').0
  Form { language: language.lower_ascii(), text: spelling.fold(@text) }
}

// A trait, an annotation, a note, a field, or an extra element or attribute. Any of them may be a
// mark of restriction.
pub data Label { name: Text, value: Text, is_trait: Bool = false }

// A cross-reference. `target` is its ref, which may be an id, a headword or the name of nothing.
pub data Relation {
  kind: Text,  // as it's printed
  target: Text,
  is_main_link: Bool = false,  // its target is one of its sense's main ids
  is_component: Bool = false,  // it's FieldWorks' link from a compound to one of its parts
}

// Says that an entry is a variant of what `target` names, in these dialects if any.
pub data MainLink { target: Text, dialects: List<Text> = [] }

// Another way to say or spell an entry's word. It's written out, or is the entry named by `target`.
pub data Variant {
  forms: List<Form> = [],
  target: Text? = none,
  dialects: List<Text> = [],
  labels: List<Label> = [],
}

pub data Example { forms: List<Form>, translations: List<Form> = [], labels: List<Label> = [] }

// A heading that an editor chose for a sense. `mains` has the forms of its <main>, then those of
// the <main> inside that one, and so on.
pub data Reversal { forms: List<Form>, mains: List<List<Form>> = [] }

// A subsense follows its parent as a sense of its own. It has all of its parent's labels and main
// ids, and its parent's dialects and word class unless it gives its own.
pub data Sense {
  ids: List<Text> = [],
  former_ids: List<Text> = [],  // as for an entry
  depth: Int = 0,               // how many senses it's inside
  word_class: Text = "",
  dialects: List<Text> = [],
  glosses: List<Form> = [],
  reversals: List<Reversal> = [],
  definitions: List<Form> = [],
  examples: List<Example> = [],
  relations: List<Relation> = [],
  main_ids: List<Text> = [],  // what its relations say that it's a variant of
  labels: List<Label> = [],
  is_emptied: Bool = false,  // it's blank only because all of its text had a restricted word
}

pub fn Sense.is_defined(self) -> Bool { not (@glosses.is_empty() and @definitions.is_empty()) }

// Editors often leave a blank sense behind, such as on a variant's entry. One that has only
// reversals is blank too.
pub fn Sense.is_blank(self) -> Bool { not @is_defined() and @examples.is_empty() }

pub fn Sense.translations(self) -> List<Form> { split_forms(@glosses) }

// Lists each part of the forms once. A Bislama or English one has its Language's tag.
pub fn split_forms(forms: [Form]) -> List<Form> {
  var parts = List<Form>()
  for form in forms {
    tag = Language.of_tag(form.language)?.tag else form.language
    for text in split_gloss(form.text) { parts.push_unique(Form { language: tag, text }) }
  }

  parts
}

// Splits definitions as glosses are split. Each part loses a final full stop.
pub fn split_definitions(definitions: [Form]) -> List<Form> {
  var parts = List<Form>()
  for part in split_forms(definitions) {
    text = unicode.trim(part.text.trim_suffix("."))
    if not text.is_empty() { parts.push_unique(Form { ..part, text }) }
  }

  parts
}

// A gloss may hold several translations, with semicolons between them. One in parentheses is part
// of a remark.
fn split_gloss(gloss: Str) -> List<Text> {
  var parts: List<Text> = [""], depth = 0
  for c in gloss.chars {
    if c == '(' { depth += 1 } else if c == ')' and depth > 0 { depth -= 1 }
    if c == ';' and depth == 0 { parts.push("") } else { parts[parts.size - 1].push_char(c) }
  }

  parts.map(part => copy unicode.trim(part)).filter(part => not part.is_empty())
}

// Only headwords.stet sets `shared_headword` and `former_ids`, and it may add a headword to `ids`.
pub data Entry {
  ids: List<Text> = [],           // its id and its guid
  shared_headword: Text? = none,  // its headword, if a link gives it and another entry has it too
  former_ids: List<Text> = [],    // if it's deleted, its ids that links now give as headwords
  order: Int = 0,                 // its place among the entries that are spelled the same
  is_deleted: Bool = false,
  headwords: List<Form> = [],  // the citation form, or else the lexical unit
  stems: List<Form> = [],      // the lexical unit, and a citation form that gave way to it
  dialects: List<Text> = [],
  variant_of: List<MainLink> = [],
  variants: List<Variant> = [],
  senses: List<Sense> = [],
  relations: List<Relation> = [],
  labels: List<Label> = [],  // from anywhere in the entry but its senses and variants
}

// Its own ids and its senses'.
pub fn Entry.all_ids(self) -> List<Text> { @ids + @senses.flat_map(sense => sense.ids) }

// The names that a link may mean the entry by, though it doesn't lead to the entry.
pub fn Entry.aliases(self) -> List<Text> {
  if @shared_headword is some(word) { @former_ids + [word] } else { @former_ids }
}

pub fn Entry.main_ids(self) -> List<Text> { @variant_of.map(link => link.target) }

// A link between variants may be written at either end. If this end has only blank senses, the
// other may be the main entry.
pub fn Entry.pointed_ids(self) -> List<Text> {
  if @senses.any(sense => sense.is_emptied or not sense.is_blank()) { return [] }
  @variant_ids()
}

// All that the entry or one of its senses may be a variant of.
pub fn Entry.all_main_ids(self) -> List<Text> {
  @main_ids() + @pointed_ids() + @senses.flat_map(sense => sense.main_ids)
}

// The ids that go if the entry does: its own, its senses' and those of the variants that it names.
pub fn Entry.owned_ids(self) -> List<Text> { @all_ids() + @variant_ids() }

// Whether some of its senses go, and leave it none but blank ones.
pub fn Entry.loses_every_meaning(self, goes: fn(Sense) -> Bool) -> Bool {
  @senses.any(goes) and @senses.all(sense => goes(sense) or sense.is_blank())
}

pub fn Entry.is_printable(self) -> Bool { not @is_deleted and not @headwords.is_empty() }

// The headword that it's printed under, if it can be printed.
pub fn Entry.headword(self) -> Text? {
  if @is_printable() { @headwords[0].text } else { none }
}

pub fn Entry.variant_ids(self) -> List<Text> { @variants.filter_map(variant => variant.target) }

// The reason never quotes the file, whose words may be restricted.
pub data Unreadable { reason: Text }

pub port Lift {
  parse(xml: [u8]) readonly -> List<Entry> fails Unreadable
}
