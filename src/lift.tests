import ./lift_xml { form_xml }

fn parse_entry(xml: Str) -> Entry { Lift.parse("<lift version='0.13'>{xml}</lift>")[0] }

test "an entry is read with its ids, its order and its sense" {
  entry = parse_entry("""
    <entry id="nasi_1" guid="1" order="2">
      <lexical-unit>{form_xml("qaa", "nasi")}</lexical-unit>
      <sense id="s1">
        <grammatical-info value="Noun"/>
        <gloss lang="en"><text>fish</text></gloss>
        <definition>{form_xml("en", " any <span lang='la'>reef</span>\n fish ")}</definition>
        <relation type="synonym" ref="ika_2"/>
      </sense>
    </entry>
    """)
  expect entry.ids == ["nasi_1", "1"] and entry.order == 2 and not entry.is_deleted
  expect entry.headwords == [Form { language: "qaa", text: "nasi" }]
  expect entry.senses == [
    Sense {
      ids: ["s1"],
      word_class: "Noun",
      glosses: [Form { language: "en", text: "fish" }],
      definitions: [Form { language: "en", text: "any reef fish" }],
      relations: [Relation { kind: "synonym", target: "ika_2" }],
    },
  ]
}

test "the citation form is the headword, without recordings or phonetics" {
  entry = parse_entry("""
    <entry>
      <lexical-unit>{form_xml("qaa-fonipa", "mata")}</lexical-unit>
      <citation>
        {form_xml("qaa-Zxxx-x-audio", "1.wav")}{form_xml("qaa-fonipa", "ma:tan")}{form_xml("qaa", "ma\u{304}tan")}
      </citation>
    </entry>
    """)
  expect entry.headwords == [Form { language: "qaa", text: "m\u{101}tan" }]
  expect entry.stems == [Form { language: "qaa-fonipa", text: "mata" }]
}

test "a subsense has its parent's labels, and its dialects unless it gives its own" {
  senses = parse_entry("""
    <entry>
      <sense id="a">
        <trait name="dialect" value="North"/>
        <subsense id="b"/>
        <subsense id="c"><trait name="dialect-labels" value="South"/></subsense>
      </sense>
      <sense id="d"/>
    </entry>
    """).senses
  expect senses.map(sense => sense.ids[0]).join(" ") == "a b c d"
  expect senses.map(sense => sense.dialects.join("+")) == ["North", "North", "South", ""]
  expect senses.map(sense => sense.labels.size) == [1, 1, 2, 0]
}

test "a subsense of a subsense has the labels and the word class of the sense above both" {
  senses = parse_entry("""
    <entry><sense>
      <grammatical-info value="n"/><trait name="restricted" value="true"/>
      <subsense><subsense/></subsense>
    </sense></entry>
    """).senses
  expect senses.map(sense => (sense.word_class[..], sense.labels.size)) == List.filled(3, ("n", 1))
}

expect parse_entry("<entry dateDeleted='2020-01-01'/>").is_deleted

test "a label belongs to the nearest entry, sense, variant or example" {
  entry = parse_entry("""
    <entry>
      <etymology><field type="a">{form_xml("en", "1")}</field></etymology>
      <variant><trait name="b" value="2"/></variant>
      <sense>
        <gloss lang="en"><text>fish</text><annotation name="c" value="3"/></gloss>
        <example>{form_xml("qaa", "Nasi.")}<note type="d"/></example>
      </sense>
    </entry>
    """)
  expect entry.labels == [Label { name: "a", value: "1" }]
  expect entry.variants[0].labels == [Label { name: "b", value: "2", is_trait: true }]
  expect entry.senses[0].labels == [Label { name: "c", value: "3" }]
  expect entry.senses[0].examples[0].labels == [Label { name: "d", value: "" }]
}

expect parse_entry(
  "<entry><sense><example>{form_xml("qaa", " ")}</example></sense></entry>"
).senses[0].is_blank()

test "an attribute that LIFT doesn't have is a label" {
  expect parse_entry("<entry id='a' restricted='true'/>").labels
    == [Label { name: "restricted", value: "true" }]
}

// A mark can be put at each # of this, as an attribute or as the first thing inside the element.
const every_part = """
  <entry id="a" guid="b" order="1" dateCreated="2020" #>
    <lexical-unit #><form lang="qaa" #><text #>na<span lang="bi" #>si</span></text></form></lexical-unit>
    <citation #><form lang="qaa" #><text>nasi</text></form></citation>
    <pronunciation #><media href="a.wav" #></media></pronunciation>
    <etymology type="loan" source="bi" #><gloss lang="en" #><text>fish</text></gloss></etymology>
    <relation type="see" ref="c" #></relation>
    <relation type="main" ref="d" #></relation>
    <variant #><form lang="qaa" #><text>nesi</text></form></variant>
    <sense id="e" #>
      <grammatical-info value="n" #></grammatical-info>
      <gloss lang="en" #><text>fish</text></gloss>
      <definition #><form lang="en" #><text>a fish</text></form></definition>
      <reversal type="en" #>
        <form lang="en" #><text>mullet</text></form>
        <main #><form lang="en" #><text>fish</text></form></main>
      </reversal>
      <illustration href="a.png" #></illustration>
      <example source="Tom" #>
        <form lang="qaa" #><text>Nasi.</text></form>
        <translation type="free" #><form lang="en" #><text>A fish.</text></form></translation>
      </example>
      <subsense #><gloss lang="en" #><text>meat</text></gloss></subsense>
    </sense>
  </entry>
  """

fn all_labels(entry: Entry) -> List<Label> {
  entry.labels
    + entry.variants.flat_map(variant => variant.labels)
    + entry.senses.flat_map(sense => sense.labels + sense.examples.flat_map(each => each.labels))
}

test "LIFT's own attributes aren't labels" {
  expect all_labels(parse_entry(every_part.replace("#", ""))) == []
}

test "a mark is read on any part of an entry" {
  mark = each(
    "tabu='yes'>",
    "><trait name='tabu' value='yes'/>",
    "><annotation name='tabu' value='yes'/>",
    "><note type='tabu'>{form_xml("en", "yes")}</note>",
    "><field name='tabu'>yes</field>",
    "><note type='usage' tabu='yes'/>",
    "><tabu>yes</tabu>",
    "><tabu>{form_xml("en", "yes")}</tabu>",
  )
  pieces = every_part.split_text("#>").list()
  for at in 1..pieces.size {
    xml = pieces[..at].join(">") + mark + pieces[at..].join(">")
    expect all_labels(parse_entry(xml))
      .has(Label { name: "tabu", value: "yes", is_trait: mark.contains("<trait") })
  }
}

test "a variant's link to its main entry is told from a compound's link to its part" {
  entry = parse_entry("""
    <entry>
      <relation type="_component-lexeme" ref="a"><trait name="variant-type" value="Free"/></relation>
      <relation type="Variant of" ref="b"><trait name="dialect" value="South"/></relation>
      <relation type="_component-lexeme" ref="c"><trait name="complex-form-type" value=""/></relation>
      <relation type="synonym" ref="d"><trait name="dialect" value="North"/></relation>
    </entry>
    """)
  expect entry.variant_of
    == [MainLink { target: "a" }, MainLink { target: "b", dialects: ["South"] }]
  expect entry.dialects.is_empty()
  expect entry.relations.map(relation => relation.kind) == ["made from", "synonym"]
  expect entry.relations.map(relation => relation.is_component) == [true, false]
}

test "each name for a dialect and for a variant's link is read" {
  dialect = each("dialect", "Dialects", "dialect_label", "Dialect Labels")
  kind = each("variant_of", "main", "Main Entry")
  entry = parse_entry(
    "<entry><trait name='{dialect}' value='South'/><relation type='{kind}' ref='a'/></entry>"
  )
  expect entry.dialects == ["South"] and entry.main_ids() == ["a"]
}

test "a variant's ref names the variant, unless its own entry has no meanings" {
  variant = "<variant ref='a'><trait name='dialect' value='South'/></variant>"
  main = parse_entry("<entry>{variant}<sense/></entry>")
  expect main.variant_of.is_empty() and main.variants[0].target == "a"
  minor = parse_entry("<entry>{variant}</entry>")
  expect minor.variant_of == [MainLink { target: "a", dialects: ["South"] }]
  expect minor.variants.is_empty() and minor.labels.size == 1
}

table Damaged | xml: Str                            | reason: Str {
  empty       | ""                                  | "line 1, column 1: no element found"
  unclosed    | "<lift>\n<entry></lift>"            | "line 2, column 10: mismatched tag"
  entity      | "<lift>&nakur;</lift>"              | "line 1, column 7: undefined entity"
  other_xml   | "<html/>"                           | "it's XML, but not a LIFT dictionary"
  encoding    | "<?xml version='1.0' encoding='x'?><lift/>" | "its encoding isn't supported, so save it as UTF-8"
  order       | "<lift><entry order='two'/></lift>" | "entry 1's order isn't a whole number of up to 18 digits"
}

test "a damaged file is refused with a reason that doesn't quote it" {
  damaged = each(Damaged.all)
  expect Lift.parse(damaged.xml) fails Unreadable { reason: damaged.reason }
}

test "a phonetic citation form doesn't replace the word's spelling" {
  entry = parse_entry("""
    <entry>
      <lexical-unit>{form_xml("qaa", "nasi")}</lexical-unit>
      <citation>{form_xml("qaa-fonipa", "ˈnaʃi")}</citation>
    </entry>
    """)
  expect entry.headwords == [Form { language: "qaa", text: "nasi" }]
}

test "the headword is the best form that there is, and a citation form is never lost" {
  // In order of preference.
  choices = [
    ("citation", "qaa"),
    ("lexical-unit", "qaa"),
    ("citation", "qaa-fonipa"),
    ("lexical-unit", "qaa-fonipa"),
  ]
  bits = each(1..16)
  present = [3, 2, 1, 0].filter(at => (bits >> at) & 1 == 1)
  xml = present.map(at => "<{choices[at].0}>{form_xml(choices[at].1, "{at}")}</{choices[at].0}>")
  entry = parse_entry("<entry>{xml.join("")}</entry>")
  expect entry.headwords.map(each => each.text) == ["{present[present.size - 1]}"]

  // These are the spellings that are kept secret if the entry is restricted.
  cited = present.last_where(at => choices[at].0 == "citation") else return
  expect (entry.headwords + entry.stems).any(each => each.text == "{cited}")
}

test "a gloss with no <text> element isn't cut off at a span" {
  entry = parse_entry(
    "<entry><sense><gloss lang='en'>not <span>edible</span> fish</gloss></sense></entry>"
  )
  expect entry.senses[0].glosses == [Form { language: "en", text: "not edible fish" }]
}

test "every part reads the same with or without its <text> element" {
  words = each("a b", "<span>a</span> b", "a <span>b <span>c</span></span> d <i>e</i>")
  beside = each("", "<annotation name='checked'>{form_xml("en", "by Tom")}</annotation>")
  xml = every_part.replace("#", "").replace("<span lang=\"bi\" >si</span>", "")
  expect parse_entry(
    xml.replace("<text>", "").replace("<text >", "").replace("</text>", " {words}{beside}")
  ) == parse_entry(xml.replace("</text>", " {words}</text>{beside}"))
}

expect parse_entry("<entry><note>Restricted<by>Tom</by></note></entry>").labels[0].value
  == "Restricted Tom"

test "a reversal is read with its mains, outermost first, and a subsense doesn't inherit it" {
  senses = parse_entry("""
    <entry><sense>
      <reversal type="fr">
        <main><main>{form_xml("en", "tree")}</main>{form_xml("en", "fig")}</main>
        {form_xml("en", "banyan")}{form_xml("bi", " ")}
      </reversal>
      <subsense/>
    </sense></entry>
    """).senses
  forms = ["banyan", "fig", "tree"].map(text => Form { language: "en", text })
  expect senses[0].reversals == [Reversal { forms: [forms[0]], mains: [[forms[1]], [forms[2]]] }]
  expect senses[0].is_blank() and senses[1].reversals == []
}
