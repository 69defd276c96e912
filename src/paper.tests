// Reads a book as it's seen on paper, and compares every line with a plain model of its LIFT file.
import random
import ./drafts { Draft, DraftSense, Gloss, Id, Spelling, Target, Word }
import ./language { Language }
import ./printing { body_tokens, line, print, read_lines }

// A link has to open the place that its text would lead to on paper.
fn expect_links_to_agree(page: Str) {
  var names = Map<Text, Text>(), links = List<(Text, Text)>()
  var id = "", href = "", headword = "", text = ""
  for token in body_tokens(page) {
    match token {
      :start(tag) => {
        if tag.name == "p" { headword = "" }
        if tag.name == "p" or tag.get("class") == "meaning" {
          id = tag.get("id") else ""
          expect id == "" or not names.has(id)
          names[id] = headword
        }

        if tag.name is "a" | "b" { text = "" }
        if tag.get("href") is some(target) { href = target.trim_prefix("#") }
      }
      :text(words) => text.add(words)
      :end("a") => links.push((href, text))
      :end("b") => {
        names[id] = if headword == "" { text } else { "{headword} {text.trim_suffix(".")}" }
        if headword == "" { headword = text }
      }
      else => {}
    }
  }

  for (target, shown) in links { expect names.get(target) == shown }
}

// The model shares no code with the program. An article that isn't an entry is a spelling.
data Article {
  word: Word,
  entry: Size,
  is_entry: Bool,
  dialects: List<Text>,
  meanings: List<DraftSense>,
  // the entries that write it out, and for which dialects
  written_in: List<(Size, List<Text>)> = [],
}

data Spot { article: Size, meaning: Size? = none }

// The article `variant` is a variant of `main`, which is none if the file has no such id.
data Link { variant: Size, main: Spot?, dialects: List<Text>, names_a_sense: Bool = false }

fn either(dialects: [Text], otherwise: [Text]) -> List<Text> {
  if dialects.is_empty() { otherwise } else { dialects }
}

fn all_dialects(links: [Link]) -> List<Text> {
  Set.of(links.flat_map(link => link.dialects)).keys().sorted()
}

fn both(dialects: [Text], more: [Text]) -> List<Text> { Set.of(dialects + more).keys().sorted() }

fn label(dialects: [Text]) -> Text {
  if dialects.is_empty() { "" } else { " [{dialects.join(", ")}]" }
}

data Model { drafts: List<Draft>, articles: List<Article> }

fn Model.new(take all: List<Draft>) -> Model {
  var articles = List.filled_by(all.size, entry => {
    draft = all[entry]
    meanings = draft.senses.filter(sense => not sense.is_blank())
    Article { word: draft.word, entry, is_entry: true, dialects: draft.dialects, meanings }
  })

  entries = Model { drafts: all, articles }
  for entry, draft in all {
    for Spelling { word, dialects } in draft.spellings {
      if dialects.is_empty() { entries.write_in(edit articles, entry, word, []) }
      for dialect in dialects { entries.write_in(edit articles, entry, word, [dialect]) }
    }
  }

  Model { drafts: all, articles: articles.sorted_by(article => Int(article.word)) }
}

// Adds a variant that's written in an entry. This model has just the entries, in the file's order.
fn Model.write_in(self, edit articles: List<Article>, entry: Size, word: Word, dialects: [Text]) {
  ways = @ways_from(entry)
  if ways.first_where(
    way => not way.names_a_sense and @articles[way.main?.article else entry].word == word
  ) is some(own) {
    edit article = articles[own.main?.article else entry]
    article.dialects = both(article.dialects, dialects)
    return
  }

  var same = List<Size>(), in_dialect = List<Size>()
  for at, article in articles {
    if article.word != word { continue }
    its_ways = @links().filter(link => link.variant == at).flat_map(link => @walk(link))
      + article.written_in.flat_map(((other, _)) => @ways_from(other)
        .map(way => Link { ..way, dialects: [] }))
    shared = its_ways.filter(its => ways.any(way => way.main?.article == its.main?.article))
    if not shared.is_empty() { same.push(at) }
    if all_dialects(shared).any(each => dialects.has(each)) { in_dialect.push(at) }
  }

  if same.is_empty() {
    same.push(articles.size)
    articles.push(Article { word, entry, is_entry: false, dialects: [], meanings: [] })
  }

  articles[(in_dialect + same)[0]].written_in.push((entry, dialects))
}

// The links from a variant that's written in the entry, to it and to all that it points on to.
fn Model.ways_from(self, entry: Size) -> List<Link> {
  @walk(Link { variant: @articles.size, main: Spot { article: entry }, dialects: [] })
}

// No id in these files is spelled like a headword.
fn id_of(target: Target, all: [Draft]) -> Id? {
  match target {
    :id(id) => id
    :headword(word) => {
      if all.count(draft => draft.word == word) > 1 { return none }
      Id { entry: try all.find_where(draft => draft.word == word) }
    }
  }
}

fn Model.find(self, target: Target) -> Spot? {
  id = try id_of(target, @drafts)
  article = try @articles.find_where(each => each.is_entry and each.entry == id.entry)
  at = id.sense else return Spot { article }
  senses = @drafts[id.entry].senses
  if (try senses.get(at)).is_blank() { return Spot { article } }
  Spot { article, meaning: senses[..at].count(sense => not sense.is_blank()) }
}

fn Model.links(self) -> List<Link> {
  var links = List<Link>()
  for at, article in @articles {
    draft = @drafts[article.entry]
    if not article.is_entry { continue }
    for main in draft.mains {
      links.push(Link {
        variant: at,
        main: @find(main.target),
        dialects: main.dialects,
        names_a_sense: main.target.is_sense(),
      })
    }

    if draft.variant is some(link) and @find(link.target) is some(named) {
      other = @drafts[@articles[named.article].entry]
      links_back = other.mains.any(main => @find(main.target)?.article == at)
      links.push(
        if article.meanings.is_empty() and not links_back {
          Link {
            variant: at,
            main: named,
            dialects: link.dialects,
            names_a_sense: link.target.is_sense(),
          }
        } else {
          Link { variant: named.article, main: Spot { article: at }, dialects: link.dialects }
        }
      )
    }
  }

  for edit link in links {
    link.dialects = either(link.dialects, @articles[link.variant].dialects)
  }

  // A variant that's written in an entry has one link to it, with the dialects of all its copies.
  for variant, article in @articles {
    for (entry, dialects) in article.written_in {
      main = @find(:id(Id { entry }))
      if not links.any(link => link.joins(variant, main)) {
        links.push(Link { variant, main, dialects })
      }

      for edit link in links {
        if link.joins(variant, main) { link.dialects = both(link.dialects, dialects) }
      }
    }
  }

  links
}

fn Link.joins(self, variant: Size, main: Spot?) -> Bool {
  @variant == variant and @main == main and not @names_a_sense
}

fn Model.only_points_on(self, article: Size) -> Bool {
  @articles[article].meanings.is_empty() and @links().any(link => link.variant == article)
}

// A link from the same variant to each place that `first` leads to or through.
fn Model.walk(self, first: Link) -> List<Link> {
  links = @links()
  var found: List<Link> = [first], at = 0
  while at < found.size {
    link = copy found[at]
    at += 1
    main = link.main else continue
    if not @only_points_on(main.article) { continue }
    for next in links.filter(next => next.variant == main.article and next.main is not none) {
      found.push_unique(Link {
        ..next,
        variant: first.variant,
        dialects: either(link.dialects, next.dialects),
      })
    }
  }

  found.filter(link => link.main?.article != first.variant)
}

fn Model.follow(self, first: Link) -> List<Link> {
  @walk(first).filter(link => link.main is some(main) and not @only_points_on(main.article))
}

fn Model.ways(self) -> List<Link> { @links().flat_map(first => @follow(first)) }

// The links that a main entry shows. One to a blank sense isn't for any of its meanings.
fn Model.shown(self) -> List<Link> {
  @merged(@ways().filter(link => {
    main = link.main else return false
    not link.names_a_sense
      or main.meaning is not none
      or @articles[main.article].meanings.is_empty()
  }))
}

// Makes one link for each variant and each of its main entries.
fn Model.merged(self, ways: [Link]) -> List<Link> {
  ways.group_by(link => (link.variant, link.main)).values().map(same => {
    to_word = @ways().filter(
      link => link.variant == same[0].variant and link.main?.article == same[0].main?.article
    )
    Link { ..same[0], dialects: either(all_dialects(same), all_dialects(to_word)) }
  })
}

fn Model.dialects(self, spot: Spot) -> List<Text> {
  article = @articles[spot.article]
  if spot.meaning is some(at) {
    return either(article.meanings[at].dialects, @dialects(Spot { article: spot.article }))
  }

  if article.meanings.is_empty() and not article.dialects.is_empty() {
    return both(article.dialects, article.written_in.flat_map(each => each.1))
  }

  ways = @ways().filter(link => link.variant == spot.article)
  if ways
      .group_by(link => link.main?.article)
      .values()
      .any(to_word => all_dialects(to_word).is_empty()) {
    return article.dialects
  }

  own_links = @links().filter(link => link.variant == spot.article)
  written = if article.is_entry {
    @drafts[article.entry].mains.flat_map(main => main.dialects)
  } else {
    []
  }

  walked = all_dialects(own_links.flat_map(link => @walk(link)))
  either(article.dialects, Set.of(written + walked).keys().sorted())
}

fn Model.labeled(self, spot: Spot) -> Text { @name(spot) + label(@dialects(spot)) }

// As in "nu2 1", for the first meaning of the second nu.
fn Model.name(self, spot: Spot) -> Text {
  "{@articles[spot.article].word}{@homograph(spot) else ""}{@number(spot).map(n => " {n}") else ""}"
}

fn Model.homograph(self, spot: Spot) -> Text? {
  word = @articles[spot.article].word
  if @articles.count(article => article.word == word) == 1 { return none }
  "{@articles[..=spot.article].count(article => article.word == word)}"
}

fn Model.number(self, spot: Spot) -> Int? {
  if @articles[spot.article].meanings.size == 1 { none } else { (try spot.meaning) + 1 }
}

fn Model.mains_of(self, article: Size) -> List<Text> {
  @merged(@ways()).filter(link => link.variant == article).filter_map(link => {
    only = if link.dialects == @dialects(Spot { article }) { "" } else { label(link.dialects) }
    "variant{only} of {@labeled(try link.main)}"
  })
}

fn Model.variants_of(self, spot: Spot) -> List<Text> {
  links = @shown().filter(link => link.main == spot)
  links.filter_map(link => "also {@offered_word(try @offer(link, spot))}")
}

// A variant is offered at a meaning only for the dialects that both have.
fn Model.offer(self, link: Link, spot: Spot) -> Link? {
  allowed: List<Text> = if spot.meaning is none { [] } else { @meaning(spot).dialects }
  shared = link.dialects.filter(dialect => allowed.is_empty() or allowed.has(dialect))
  if shared.is_empty() and not link.dialects.is_empty() { return none }
  Link { ..link, dialects: shared }
}

fn Model.offered_word(self, link: Link) -> Text {
  @name(Spot { article: link.variant }) + label(link.dialects)
}

// The references that are written at a place. Those of a blank sense are its article's.
fn Model.references(self, spot: Spot) -> List<Target> {
  article = @articles[spot.article]
  if not article.is_entry { return [] }
  if spot.meaning is some(at) { return [article.meanings[at].see].filter_map(id => id) }
  draft = @drafts[article.entry]
  blank = draft.senses.filter(sense => sense.is_blank())
  [draft.see].filter_map(id => id) + blank.filter_map(sense => sense.see)
}

fn Model.printed_references(self, spot: Spot) -> List<Text> {
  targets = Set.of(@references(spot).filter_map(id => @find(id))).keys()
  targets.filter(target => target != spot).map(target => "see {@labeled(target)}")
}

fn Model.spots(self, article: Size) -> List<Spot> {
  List.filled_by(@articles[article].meanings.size, meaning => Spot { article, meaning })
}

fn Model.meaning(self, spot: Spot) -> DraftSense {
  @articles[spot.article].meanings[spot.meaning else panic("not a meaning")]
}

fn texts_in(language: Language, texts: [Gloss]) -> List<Text> {
  texts.filter(each => each.language == language).map(each => each.text())
}

fn is_same(a: Str, b: Str) -> Bool { a.lower_ascii() == b.lower_ascii() }

fn reversed_texts(sense: DraftSense, language: Language) -> List<Text> {
  texts_in(language, sense.reversals.flat_map(reversal => reversal.forms))
}

fn shown_texts(sense: DraftSense, language: Language) -> List<Text> {
  var shown = texts_in(language, sense.glosses)
  defined = texts_in(language, sense.definition_parts)
  for text in reversed_texts(sense, language) {
    if not (shown + defined).any(other => is_same(other, text)) { shown.push(text) }
  }

  if sense.definition(language) is some(definition) { shown.push(definition) }
  shown
}

fn Model.article_lines(self, article: Size) -> List<Text> {
  whole = Spot { article }
  var lines: List<Text> = [line(@labeled(whole), @mains_of(article) + @variants_of(whole))]
  for spot in @spots(article) {
    var facts = @variants_of(spot) + @printed_references(spot)
    for language in Language.all {
      texts = shown_texts(@meaning(spot), language)
      if not texts.is_empty() { facts.push("{language.short_title} {texts.join("; ")}") }
    }

    lines.push(
      line(
        "meaning {@number(spot).map(n => "{n}.") else ""}{label(@meaning(spot).dialects)}",
        facts,
      )
    )
  }

  references = @printed_references(whole)
  if not references.is_empty() { lines.push(line("references", references)) }
  lines
}

data Filed { under: Text, text: Text, spot: Spot }

fn Model.filed(self, spot: Spot, language: Language) -> List<Filed> {
  sense = @meaning(spot)
  var phrases = texts_in(language, sense.glosses)
  if phrases.is_empty() and reversed_texts(sense, language).is_empty() {
    short = sense.definition_parts.filter(part => 1 <= part.words.size <= drafts.longest_definition)
    phrases = texts_in(language, short)
  }

  var filed = phrases.flat_map(text => text.words().map(under => Filed { under, text, spot }))
  for reversal in sense.reversals {
    for text in texts_in(language, reversal.forms) {
      for under in [text] + texts_in(language, reversal.mains).last_items(1) {
        if not filed.any(other => is_same(other.under, under) and is_same(other.text, text)) {
          filed.push(Filed { under, text, spot })
        }
      }
    }
  }

  filed
}

fn Model.all_spots(self) -> List<Spot> {
  List.filled_by(@articles.size, at => @spots(at)).flat_map(spots => spots)
}

// Each heading in order, and what's under it. It's in capitals only if all of its items are.
fn Model.headings(self, language: Language) -> List<(Text, List<Filed>)> {
  sorted = @all_spots().flat_map(spot => @filed(spot, language)).sorted_by(each => {
    (each.under.lower_ascii(), not is_same(each.under, each.text), each.text.lower_ascii())
  })

  sorted.group_by(each => each.under.lower_ascii()).map((lower, filed) => {
    (
      if filed.any(each => each.under == lower) { copy lower } else { lower.upper_ascii() },
      copy filed,
    )
  })
}

fn Model.finder_lines(self, language: Language) -> List<Text> {
  headings = @headings(language)
  if headings.is_empty() { return [] }
  var lines: List<Text> = ["{language.title} finder"]
  for (heading, filed) in headings {
    lines.push(heading)
    for Filed { text, spot, .. } in filed {
      phrase = if text == heading { "" } else { "{text}:" }
      lines.push(@item_line(phrase, spot))
    }
  }

  lines
}

// The variants beside a finder item, each with the dialects that it's offered for there.
fn Model.offers(self, spot: Spot) -> List<Link> {
  links = @shown().filter(link => {
    (link.main == spot or link.main == Spot { article: spot.article })
      and @articles[link.variant].meanings.is_empty()
  })

  links.sorted_by(link => link.variant).group_by(link => link.variant).values().filter_map(same => {
    @offer(Link { ..same[0], dialects: all_dialects(same) }, spot)
  })
}

fn Model.item_line(self, phrase: Str, spot: Spot) -> Text {
  own = @dialects(Spot { article: spot.article })
  offers = @offers(spot)
  dropped = all_dialects(offers).filter(dialect => not (own.is_empty() or own.has(dialect)))
  left = @dialects(spot).filter(dialect => not dropped.has(dialect))
  words = offers.map(link => @offered_word(link))
  if left.is_empty() and not @dialects(spot).is_empty() {
    return line("item {phrase} {words.join(", ")}", @mains_of(spot.article) + ["see {@name(spot)}"])
  }

  line(
    "item {phrase} {@name(spot)}{label(left)}",
    @mains_of(spot.article) + words.map(word => "also {word}"),
  )
}

fn Model.lines(self) -> List<Text> {
  List.filled_by(@articles.size, at => @article_lines(at)).flat_map(lines => lines)
    + Language.all.flat_map(language => @finder_lines(language))
}

fn Model.source(self, spot: Spot) -> Text {
  homograph = @homograph(spot).map(n => " ({n})") else ""
  "{@articles[spot.article].word}{homograph}{@number(spot).map(n => ", meaning {n}") else ""}"
}

fn Model.broken(self) -> Set<Text> {
  var written = List<(Spot, Text, Target)>()
  for at, article in @articles {
    if not article.is_entry { continue }
    whole = Spot { article: at }
    draft = @drafts[article.entry]
    for main in draft.mains { written.push((whole, "variant of", main.target)) }
    if draft.variant is some(link) { written.push((whole, "variant", link.target)) }
    for spot in @spots(at) + [whole] {
      for id in @references(spot) { written.push((spot, "see", id)) }
    }
  }

  var lines = Set<Text>()
  for (spot, kind, target) in written.filter(each => @find(each.2) is none) {
    is_shared = target is :headword(word) and @drafts.any(draft => draft.word == word)
    why = if is_shared {
      "more than one entry has this headword"
    } else {
      "no entry or sense has this id"
    }

    lines.add("{@source(spot)}: {kind} \"{target.text()}\": {why}")
  }

  for link in @links().filter(link => @follow(link).is_empty()) {
    through = @articles[(link.main else continue).article].word
    source = @source(Spot { article: link.variant })
    lines.add("{source}: variant of \"{through}\": following it never reaches a main entry")
  }

  lines
}

fn Model.report(self, language: Language) -> List<Text> {
  headings = @headings(language)
  var missing = List<Text>(), found = List<Text>()
  for spot in @all_spots() {
    under = headings.filter(((_, filed)) => filed.any(each => each.spot == spot))
    if not under.is_empty() {
      found.push("{@source(spot)}: {under.map(heading => heading.0).join(" | ")}")
    } else if @meaning(spot).definition_parts
        .all(part => part.language != language or part.words.is_empty()) {
      missing.push("{@source(spot)}: missing, no translation")
    } else {
      missing.push("{@source(spot)}: missing, definition too long")
    }
  }

  ["{language.title} finder: {found.size} of {@all_spots().size} meanings"] + missing + found
}

test "every line of the book and of the broken list is the model's" (seed: u64) {
  var rng = random.new(seed)
  for _ in 0..5 {
    model = Model.new(drafts.random_drafts(edit rng))
    printed = print(drafts.lift_file(model.drafts))
    expect read_lines(printed.page) == model.lines()
    expect_links_to_agree(printed.page)

    broken = printed.broken.lines().map(each => copy each)
    expect broken[0] == "Broken cross-references: {broken.size - 1}"
    expect Set.of(broken[1..]) == model.broken()
  }
}

test "every line of the report is the model's" (seed: u64) {
  var rng = random.new(seed)
  for _ in 0..5 {
    model = Model.new(drafts.random_drafts(edit rng))
    expect print(drafts.lift_file(model.drafts)).headings.lines().map(each => copy each)
      == Language.all.flat_map(language => model.report(language))
  }
}
