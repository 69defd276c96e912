// Lays the book out as one HTML page, to print from a browser.
import markup
import ./community { Community }
import ./dialects { Alternative }
import ./dictionary { Article, Dictionary, Meaning, Reference, Variant }
import ./finder { Finder, Heading, Item, Rules }
import ./language { Language }
import ./lift { Example, Form }
import ./links { Place }

const style: Html = embed "style.html"

// A paragraph, and the letter that it's filed under.
data Filed { initial: Text, html: Html }

pub fn render(community: Community, dictionary: Dictionary, finders: [Finder]) -> Html {
  var articles = List<Filed>()
  for at, article in dictionary.articles {
    initial = community.alphabet.initial(article.headword)
    articles.push(Filed { initial, html: article_html(dictionary, at) })
  }

  var contents: Html = "<a href='#dictionary'>Dictionary</a>", lists: Html = ""
  for Finder { rules, items } in finders {
    if items.is_empty() { continue }
    contents.add(" · <a href='#{rules.language.name}'>{rules.language.title} finder</a>")
    lists.add(finder_html(dictionary, items, rules))
  }

  """
    <!doctype html>
    <html><head><meta charset="utf-8"><title>{community.title}</title>
    {style}</head><body>
    <h1>{community.title}</h1>
    <nav>{contents}</nav>
    <section id="dictionary">
    {under_letters(articles)}</section>
    {lists}</body></html>

    """
}

fn under_letters(paragraphs: [Filed]) -> Html {
  var html: Html = "<div class='columns'>\n"
  for run in paragraphs.chunks_by(paragraph => paragraph.initial[..]) {
    if not run[0].initial.is_empty() { html.add("<h3>{run[0].initial}</h3>\n") }
    for paragraph in run { html.add("{paragraph.html}\n") }
  }

  html.add("</div>")
  html
}

fn article_html(dictionary: Dictionary, at: Size) -> Html {
  article = dictionary.articles[at]
  var html: Html = "<p id='{anchor(Place { article: at })}'><b>{headword_html(article)}</b>"
  html.add(dialects_html(article.dialects))
  html.add(mains_html(dictionary, article))
  html.add(variants_html(dictionary, article.variants.filter(variant => variant.meaning is none)))
  for index, meaning in article.meanings {
    place = Place { article: at, meaning: index }
    number: Html = if article.meaning_number(place) is some(n) { "<b>{n}.</b>" } else { "" }
    var body: Html = "{number}{meaning_html(meaning)}"
    variants = article.variants.filter(variant => variant.meaning == index)
    body.add(variants_html(dictionary, variants, meaning.dialects))
    body.add(references_html(dictionary, meaning.references))
    html.add(" <span class='meaning' id='{anchor(place)}'>{body}</span>")
  }

  // These get a line of their own, or they'd seem to belong to the last meaning.
  if not article.references.is_empty() {
    html.add("<span class='references'>{references_html(dictionary, article.references)}</span>")
  }

  html.add("</p>")
  html
}

fn finder_html(dictionary: Dictionary, items: [Item], rules: Rules) -> Html {
  headings = finder.headings(items).map(heading => {
    Filed { initial: rules.alphabet.initial(heading.word), html: heading_html(dictionary, heading) }
  })

  """
    <section id="{rules.language.name}"><h2>{rules.language.title} finder</h2>
    {under_letters(headings)}</section>

    """
}

fn heading_html(dictionary: Dictionary, heading: Heading) -> Html {
  var html: Html = "<p><b>{heading.word}</b>"
  for item in heading.items {
    if item.translation == heading.word {
      html.add("\n<span class='item'>{item_html(dictionary, item)}</span>")
    } else {
      html.add(
        "\n<span class='item phrase'>{item.translation}: {item_html(dictionary, item)}</span>"
      )
    }
  }

  html.add("</p>")
  html
}

fn item_html(dictionary: Dictionary, item: Item) -> Html {
  article = dictionary.articles[item.article]
  link = link_html(dictionary, item.place())
  details: Html =
    "{word_class_html(article.meanings[item.meaning])}{mains_html(dictionary, article)}"
  others = dialects.alternatives(dictionary, item.article, item.meaning)
  match dialects.headword_label(article.dialects, dictionary.dialects_at(item.place()), others) {
    some(label) => "{link}{dialects_html(label)}{details}{alternatives_html(dictionary, others)}"
    none => {
      words = others.map(other => alternative_html(dictionary, other))
      "{with_commas(words)}{labeled("see", [link])}{details}"
    }
  }
}

fn alternatives_html(dictionary: Dictionary, others: [Alternative]) -> Html {
  labeled("also", others.map(other => alternative_html(dictionary, other)))
}

fn alternative_html(dictionary: Dictionary, other: Alternative) -> Html {
  "{link_html(dictionary, Place { article: other.article })}{dialects_html(other.dialects)}"
}

// The file's own ids aren't used, since they may spell out a restricted word.
fn anchor(place: Place) -> Text {
  if place.meaning is some(at) { "a{place.article}-{at + 1}" } else { "a{place.article}" }
}

// On paper, the headword and the two numbers are all that lead the reader to the place.
fn link_html(dictionary: Dictionary, place: Place) -> Html {
  article = dictionary.articles[place.article]
  number: Html = if article.meaning_number(place) is some(n) { " {n}" } else { "" }
  "<a href='#{anchor(place)}'>{headword_html(article)}{number}</a>"
}

fn references_html(dictionary: Dictionary, references: [Reference]) -> Html {
  var html: Html = ""
  for kind, of_kind in references.group_by(reference => reference.kind) {
    html.add(words_html(dictionary, kind, of_kind.map(reference => reference.place)))
  }

  html
}

// A link's dialects are printed unless they're the ones that follow the headword.
fn mains_html(dictionary: Dictionary, article: Article) -> Html {
  var html: Html = ""
  for dialects, mains in article.mains.group_by(main => main.dialects) {
    is_everywhere = Set.of(dialects) == Set.of(article.dialects)
    label = if is_everywhere { "variant of" } else { "variant [{dialects.join(", ")}] of" }
    html.add(words_html(dictionary, label, mains.map(main => main.place)))
  }

  html
}

fn variants_html(dictionary: Dictionary, variants: [Variant], allowed: [Text] = []) -> Html {
  alternatives_html(dictionary, dialects.offered_among(variants, allowed))
}

fn words_html(dictionary: Dictionary, label: Str, places: [Place]) -> Html {
  labeled(label, places.map(place => word_html(dictionary, place)))
}

fn labeled(label: Str, words: [Html]) -> Html {
  if words.is_empty() { "" } else { " <small>{label}</small> {with_commas(words)}" }
}

fn with_commas(words: [Html]) -> Html {
  var html: Html = ""
  for index, word in words {
    if index > 0 { html.add(", ") }
    html.add(word)
  }

  html
}

// A link to a place, with the dialects that it's used in.
fn word_html(dictionary: Dictionary, place: Place) -> Html {
  "{link_html(dictionary, place)}{dialects_html(dictionary.dialects_at(place))}"
}

fn headword_html(article: Article) -> Html {
  if article.homograph is some(number) { return "{article.headword}<sub>{number}</sub>" }
  "{article.headword}"
}

fn dialects_html(dialects: [Text]) -> Html {
  if dialects.is_empty() { return "" }
  " <span class='dialects'>[{dialects.join(", ")}]</span>"
}

fn word_class_html(meaning: Meaning) -> Html {
  if meaning.word_class.is_empty() { "" } else { " <i>{meaning.word_class}</i>" }
}

fn meaning_html(meaning: Meaning) -> Html {
  var html: Html = "{word_class_html(meaning)}{dialects_html(meaning.dialects)}"
  for label, in_language in meaning.printed_forms().group_by(form => language_label(form)) {
    var texts = List<Text>()
    for form in in_language { texts.push_unique(form.text) }
    html.add(" <small>{label}</small> {texts.join("; ")}")
  }

  for example in meaning.examples { html.add(example_html(example)) }
  html
}

fn language_label(form: Form) -> Text {
  if Language.of_tag(form.language) is some(known) { known.short_title } else { form.language }
}

fn example_html(example: Example) -> Html {
  var html: Html = " • <i>{example.forms.map(form => form.text).join(" / ")}</i>"
  for translation in example.translations { html.add(" ‘{translation.text}’") }
  html
}
