// Small random LIFT files. They have so few words that homographs, chains and circles are common.
import random { Rng }
import ./language { Language }
import ./lift_xml {
  definition_xml, dialects_xml, entry_xml, example_xml, form_xml, gloss_xml, main_xml, relation_xml,
  variant_xml,
}
import ./samples { pick }

// Words and key words are declared in the order that they should be printed in.
pub const settings = "alphabet: a i n ng o t u\nlongest definition: {longest_definition}"
pub const longest_definition = 2
pub type Word = nu | nga | tanu | tangi
pub type KeyWord = crab | fish | reef

// An entry or one of its senses, by position. The file may have no such thing.
pub data Id { entry: Size, sense: Size? = none }

pub fn Id.text(self) -> Text {
  if @sense is some(at) { "e{@entry}s{at}" } else { "e{@entry}" }
}

// What a link gives as its ref.
pub type Target = id(Id) | headword(Word)

pub fn Target.text(self) -> Text {
  match self {
    :id(id) => id.text()
    :headword(word) => word.name
  }
}

pub fn Target.is_sense(self) -> Bool { self is :id(id) and id.sense is not none }

// The text of a gloss, or of any other part of a sense. One with no words is a placeholder.
pub data Gloss { language: Language, words: List<KeyWord>, is_upper: Bool = false }

pub fn Gloss.text(self) -> Text {
  if @words.is_empty() {
    return if @is_upper { "(?)" } else { ".." }
  }

  text = @words.map(word => word.name).join(" ")
  if @is_upper { text.upper_ascii() } else { text }
}

// Each main is inside the one before it.
pub data DraftReversal { forms: List<Gloss>, mains: List<Gloss> }

pub data DraftSense {
  glosses: List<Gloss>,
  reversals: List<DraftReversal> = [],
  definition_parts: List<Gloss> = [],
  dialects: List<Text>,
  see: Target?,
}

pub fn DraftSense.is_blank(self) -> Bool { @glosses.is_empty() and @definition_parts.is_empty() }

pub fn DraftSense.definition(self, language: Language) -> Text? {
  parts = @definition_parts.filter(part => part.language == language)
  if parts.is_empty() { none } else { parts.map(part => part.text()).join("; ") + "." }
}

pub data DraftLink { target: Target, dialects: List<Text> }
pub data Spelling { word: Word, dialects: List<Text> }

pub data Draft {
  word: Word,
  dialects: List<Text>,
  senses: List<DraftSense>,
  see: Target?,
  mains: List<DraftLink>,
  variant: DraftLink?,        // one that has an entry of its own
  spellings: List<Spelling>,  // the variants that are written out here
}

pub fn random_drafts(edit rng: Rng) -> List<Draft> {
  size = rng.between(1, 8)
  List.filled_by(size, _ => {
    senses = List.filled_by(pick([0, 0, 1, 1, 2, 3], edit rng), _ => random_sense(size, edit rng))
    Draft {
      word: pick(Word.all, edit rng),
      dialects: random_dialects(edit rng),
      see: maybe_target(size, edit rng),
      mains: [maybe_link(size, edit rng), maybe_link(size, edit rng)].filter_map(link => link),
      variant: if senses.is_empty() { none } else { maybe_link(size, edit rng) },
      spellings: List.filled_by(pick([0, 0, 0, 1, 2, 3], edit rng), _ => random_spelling(edit rng)),
      senses,
    }
  })
}

fn random_sense(size: Size, edit rng: Rng) -> DraftSense {
  DraftSense {
    glosses: random_texts(edit rng),
    reversals: List.filled_by(pick([0, 0, 1, 2], edit rng), _ => {
      DraftReversal { forms: random_texts(edit rng), mains: random_texts(edit rng) }
    }),
    definition_parts: if rng.chance(0.5) {
      random_texts(edit rng, 0, longest_definition + 1)
    } else {
      []
    },
    dialects: random_dialects(edit rng),
    see: maybe_target(size, edit rng),
  }
}

fn random_texts(edit rng: Rng, fewest_words: Size = 1, most_words: Size = 2) -> List<Gloss> {
  var texts = List<Gloss>()
  for _ in 0..rng.below(4) {
    count = rng.between(fewest_words, most_words)
    words = rng.sample(KeyWord.all, count)
    language = pick(Language.all, edit rng)
    texts.push_unique(Gloss { language, words, is_upper: rng.chance(0.3) })
  }

  texts
}

// They're always in alphabetical order.
fn random_dialects(edit rng: Rng) -> List<Text> {
  count = pick([0, 0, 1, 2], edit rng)
  rng.sample<Text>(["Hills", "North", "South"], count).sorted()
}

fn random_spelling(edit rng: Rng) -> Spelling {
  Spelling { word: pick(Word.all, edit rng), dialects: random_dialects(edit rng) }
}

fn maybe_link(size: Size, edit rng: Rng) -> DraftLink? {
  DraftLink { target: try maybe_target(size, edit rng), dialects: random_dialects(edit rng) }
}

fn maybe_target(size: Size, edit rng: Rng) -> Target? {
  if rng.chance(0.5) { return none }
  if rng.chance(0.2) { return :headword(pick(Word.all, edit rng)) }
  :id(Id { entry: rng.below(size + 1), sense: if rng.chance(0.4) { rng.below(2) } else { none } })
}

pub fn lift_file(drafts: [Draft]) -> Text {
  var xml = "<lift>\n"
  for entry, draft in drafts {
    xml.add(
      "<entry id='{Id { entry }.text()}'><lexical-unit>{form_xml("qaa", draft.word.name)}</lexical-unit>"
    )
    xml.add(dialects_xml(draft.dialects) + see_xml(draft.see))
    for main in draft.mains {
      xml.add(
        "<relation type='main' ref='{main.target.text()}'>{dialects_xml(main.dialects)}</relation>"
      )
    }

    if draft.variant is some(variant) {
      xml.add("<variant ref='{variant.target.text()}'>{dialects_xml(variant.dialects)}</variant>")
    }

    for spelling in draft.spellings { xml.add(variant_xml(spelling.word.name, spelling.dialects)) }

    for at, sense in draft.senses { xml.add(sense.xml(Id { entry, sense: at })) }
    xml.add("</entry>\n")
  }

  xml + "</lift>"
}

// Adds restricted words, meanings, variants and examples to a file, and mentions of those words.
pub fn with_restricted(drafts: [Draft], edit rng: Rng) -> Text {
  mark = "<trait name='status' value='restricted'/>"

  // It shares a key word with the file's own glosses, but would restrict them if it were the same.
  gloss = "<gloss lang='en'><text>crab mask</text></gloss>"
  entry = "<entry id='x'><lexical-unit>{form_xml("qaa", "ata")}</lexical-unit>"
  var xml = pick(
    [
      "<lift>{entry}{mark}<sense id='xs'>{gloss}</sense><relation type='main' ref='e0'/></entry>",
      "<lift>{entry}<sense id='xs'>{gloss}{mark}</sense><relation type='see' ref='gone'/></entry>",
    ],
    edit rng,
  )
  xml.add("<entry id='xv'><lexical-unit>{form_xml("qaa", "ito")}</lexical-unit>")
  xml.add("<relation type='main' ref='{pick(["x", "xs", "ata"], edit rng)}'/></entry>")

  lines = lift_file(drafts).lines().map(line => copy line)
  var left_out: List<Text> = ["x", "xs", "xv", "ata", "ito"]
  for at, draft in drafts {
    var line = copy lines[at + 1]
    id = pick(["x", "xs", "xv", "ata", "ito"], edit rng)
    see = "<relation type='see' ref='{pick(left_out, edit rng)}'/>"
    var extras: List<Text> = [
      see,
      variant_xml("ito"),
      "<variant>{form_xml("qaa", "ua")}{mark}</variant>",
    ]
    if draft.senses.any(sense => not sense.is_blank()) {
      extras.extend(["<sense>{gloss}{mark}</sense>", "<variant ref='{id}'/>"])

      // A link that gives this headword might then mean the restricted entry. headwords.tests has
      // those.
      is_named = lines.any(other => other.contains("ref='{draft.word.name}'"))
      if not is_named and rng.chance(0.5) { xml.add(entry_xml(draft.word.name, mark, id: "")) }
    }

    in_sense = [
      see,
      example_xml("ko Ata."),
      "<example>{form_xml("qaa", "ko")}{mark}</example>",
      "<gloss lang='bi'><text>reef ito</text></gloss>",
      "<definition><form lang='en'>reef; Ata</form></definition>",
      "<reversal><form lang='en'>Ata reef</form></reversal>",
      "<reversal><form lang='bi'>reef</form><main>{form_xml("qaa", "ito")}<main>{form_xml("qaa", "ko")}</main></main></reversal>",
      "<subsense>{gloss}{mark}</subsense>",
      "<subsense>{gloss}<reversal><form lang='en'>mask</form>{mark}</reversal></subsense>",
    ]

    // Adding a restricted word to a blank sense would make it a revealing one, as is done below.
    if line.contains("<gloss") {
      extra = pick(in_sense, edit rng)
      is_mention = extra.contains("Ata") or extra.contains("ito")
      parts = line.split_text("</sense>").list()
      line = parts[..parts.size - 1]
          .map(part => if is_mention and not part.contains("<gloss") {
            "{part}</sense>"
          } else {
            "{part}{extra}</sense>"
          })
          .join("")
        + parts[parts.size - 1]
    }

    if line.contains("<gloss") and rng.chance(0.5) {
      line = line.replace("</entry>", revealing_sense("y{at}", edit rng) + "</entry>")
      left_out.push("y{at}")
    }

    xml.add(line.replace("</lexical-unit>", "</lexical-unit>" + rng.sample(extras, 2).join("")))
  }

  xml + "</lift>"
}

// An unmarked meaning, all of whose text but a reversal has a restricted word.
fn revealing_sense(id: Str, edit rng: Rng) -> Text {
  text = pick(
    [
      "<gloss lang='en'><text>crab for ata</text></gloss>",
      definition_xml("qaa", "a small ito"),
      example_xml("ko ata"),
      "<gloss lang='en'><text>ata</text></gloss><reversal><form lang='en'>mask</form></reversal>",
    ],
    edit rng,
  )
  "<sense id='{id}'>{text}<relation type='see' ref='e{rng.below(3)}'/></sense>"
}

fn DraftSense.xml(self, id: Id) -> Text {
  glosses = @glosses.map(gloss => gloss_xml(gloss.language.tag, gloss.text()))
  definitions = Language.all.filter_map(language => {
    "<definition><form lang='{language.long_tag}'>{try @definition(language)}</form></definition>"
  })

  texts = glosses + @reversals.map(reversal => reversal.xml()) + definitions
  "<sense id='{id.text()}'>{texts.join("")}{dialects_xml(@dialects)}{see_xml(@see)}</sense>"
}

fn DraftReversal.xml(self) -> Text {
  forms = @forms.map(form => form_xml(form.language.tag, form.text()))
  var mains = ""
  for main in reverse @mains { mains = main_xml(main.language.tag, main.text(), mains) }
  "<reversal type='en'>{forms.join("")}{mains}</reversal>"
}

fn see_xml(see: Target?) -> Text {
  if see is some(target) { relation_xml("see", target.text()) } else { "" }
}
