// Reads the pages back. The model here is small, and has marks. paper.tests has one of every line.
import html
import ./lift { Lift }
import ./lift_xml { entry_xml, sense_xml }
import ./marks { Marks }
import ./printing { print, read_lines }
import ./report
import ./restriction
import ./spelling

// With so few words, links often form chains and circles. One to an absent word is broken.
type Word = nga | nu | oa | tangi | tanu
type Gloss = crab | fish | reef
type Mark = plain | unmarked | confirmed | restricted

data DraftSense { first: Gloss, second: Gloss?, mark: Mark, see: Word?, example: Word? }
data Draft { word: Word, mark: Mark, senses: List<DraftSense>, main: Word?, variant: Word? }

fn translation(sense: DraftSense) -> Text {
  if sense.second is some(second) { "{sense.first} {second}" } else { "{sense.first}" }
}

fn lift_file(drafts: [Draft]) -> Text {
  var xml = "<lift>"
  for draft in drafts {
    xml.add("<entry id='{draft.word}_1'><trait name='status' value='{draft.mark}'/>")
    xml.add("<lexical-unit><form><text>{draft.word}</text></form></lexical-unit>")
    if draft.main is some(main) { xml.add("<relation type='main' ref='{main}_1'/>") }
    if draft.variant is some(variant) { xml.add("<variant ref='{variant}_1'/>") }
    for sense in draft.senses {
      xml.add("<sense><trait name='status' value='{sense.mark}'/>")
      xml.add("<gloss lang='en'><text>{translation(sense)}</text></gloss>")
      if sense.see is some(other) { xml.add("<relation type='see' ref='{other}_1'/>") }
      if sense.example is some(other) {
        xml.add("<example><form><text>ko {other}.</text></form></example>")
      }

      xml.add("</sense>")
    }

    xml.add("</entry>")
  }

  xml + "</lift>"
}

// Pairs of a variant and its main word. Either may be absent from the file.
fn variant_pairs(drafts: [Draft]) -> List<(Word, Word)> {
  var pairs = List<(Word, Word)>()
  for draft in drafts {
    if draft.main is some(main) { pairs.push((draft.word, main)) }
    if draft.variant is some(other) {
      pairs.push(if draft.senses.is_empty() { (draft.word, other) } else { (other, draft.word) })
    }
  }

  pairs
}

fn is_marked(draft: Draft) -> Bool {
  draft.mark == :restricted
    or not draft.senses.is_empty() and draft.senses.all(sense => sense.mark == :restricted)
}

fn restricted_words(drafts: [Draft]) -> Set<Word> {
  var words = Set.of(drafts.filter(draft => is_marked(draft)).map(draft => draft.word))
  for _ in Word.all {
    for (variant, main) in variant_pairs(drafts) {
      if words.has(main) { words.add(variant) }
    }
  }

  words
}

// A paragraph or a span, with all the text and links inside it.
data Element { id: Text, class: Text, text: Text = "", links: List<Text> = [], heading: Text }

fn read_page(page: Str) -> List<Element> {
  var open = List<Element>(), closed = List<Element>()
  for token in html.tokens(page.cut_text("</nav>").1 else panic("no contents")) {
    match token {
      :start(tag) if tag.name is "p" | "span" => {
        heading = open.first()?.text.words().first() else ""
        open.push(Element { id: tag.get("id") else "", class: tag.get("class") else "", heading })
      }
      :start(tag) => if tag.get("href") is some(href) {
        for edit element in open { element.links.push(href.trim_prefix("#")) }
      }
      :text(text) => for edit element in open { element.text.add(text) }
      :end("p" | "span") => closed.push(open.pop() else panic("an end tag with no start"))
      else => {}
    }
  }

  closed
}

// Follows each finder item's link, and writes it as "heading/translation/headword".
fn follow_items(elements: [Element]) -> List<Text> {
  elements.filter(element => element.class.starts_with("item")).map(item => {
    shown = if item.class == "item" { item.heading[..] } else { item.text.cut(':').0 }
    meaning = elements.first_where(element => element.id == item.links[0]) else panic("a dead link")
    printed = meaning.text.cut_text("Eng ").1 else panic("no translation")
    expect printed.words().filter(word => Gloss.from_name(word) is not none).join(" ") == shown

    // A reader of the paper copy has to reach the same place.
    number = if meaning.text.cut('.').0.to_int() is some(n) { " {n}" } else { "" }
    expect "{item.text.cut_text(": ").1 else item.text} ".starts_with("{meaning.heading}{number} ")
    "{item.heading}/{shown}/{meaning.heading}"
  })
}

test "the book agrees with a plain model" (generated: List<Draft>) {
  drafts = Word.all.filter_map(word => generated.first_where(draft => draft.word == word))
  restricted = restricted_words(drafts)
  public = drafts.filter(draft => not restricted.has(draft.word))

  settings = Community.parse("alphabet: a i n ng o t u")
  screened =
    restriction.screen(Lift.parse(lift_file(drafts)), Marks.usual_and([]), [], settings.alphabet)
  compiled = dictionary.compile(screened, settings.alphabet)
  page = render(settings, compiled, settings.finders(compiled)).into_text()
  broken = report.broken_references(compiled, screened)
  elements = read_page(page)

  // Restricted words are nowhere, and the others are all there, in order.
  for draft in drafts.filter(draft => restricted.has(draft.word)) {
    expect not spelling.pieces(page + broken).has(draft.word.name)
  }

  in_order: List<Word> = [:nu, :nga, :oa, :tanu, :tangi]
  articles = elements.filter(element => element.class == "" and element.id != "")
  expect articles.map(article => article.text.words().first() else "")
    == in_order.filter(word => public.any(draft => draft.word == word)).map(word => word.name)

  // Every link leads somewhere, and every translation is under each of its words.
  expect elements.all(element => element.links.all(id => elements.any(other => other.id == id)))
  var items = List<Text>(), dangling = 0
  for draft in public {
    for sense in draft.senses.filter(sense => sense.mark != :restricted) {
      for gloss in Gloss.all.filter(gloss => gloss == sense.first or gloss == sense.second) {
        items.push("{gloss}/{translation(sense)}/{draft.word}")
      }

      other = sense.see else continue
      if not restricted.has(other) and drafts.all(each => each.word != other) { dangling += 1 }
    }
  }

  expect follow_items(elements).sorted() == items.sorted()
  expect broken.count(": see ") == dangling
}

test "an example is printed in each of its writing systems, with every translation" {
  forms = "<form lang='qaa'><text>Nu.</text></form><form lang='qaa-x-old'><text>Nuu.</text></form>"
  translations = "<form lang='bi'><text>Fis.</text></form><form lang='en'><text>Fish.</text></form>"
  example = "<example>{forms}<translation>{translations}</translation></example>"
  expect read_lines(
    print("<lift>{entry_xml("nu", sense_xml("fish", example, id: "1s"), id: "1")}</lift>").page
  )[1] == "meaning | Eng fish • Nu. / Nuu. ‘Fis.’ ‘Fish.’"
}
