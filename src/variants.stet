// Joins each variant's article to the main articles that have its meanings.
part of dictionary

// An article to be printed, which comes from the entry at position `source`. A pointer is made for
// a variant that's only written out in other entries.
data Row { entry: Entry, source: Size, is_pointer: Bool = false, copies: List<Written> = [] }

// A variant as it's written out in the entry at `source`, for one dialect or for none.
data Written { source: Size, form: Form, dialects: List<Text>, is_writing_system: Bool = false }

// The entries come first, in the file's order. Each word has one row, however often it's written.
fn rows_for(entries: [Entry]) -> List<Row> {
  var rows = List.filled_by(entries.size, source => Row { entry: entries[source], source })
  var families = Families.of(rows)
  for source, entry in entries {
    for written in written_in(entry, source) { families.add(written, edit rows) }
  }

  rows
}

// Which rows are variants of which entries, before the rows are sorted.
data Families {
  direct: List<List<Step>>,
  is_passed_over: List<Bool>,
  variants: Map<(Size, Text), List<Member>>,  // by their main entry and their spelling
}

// A variant's row, and the dialects that its own entry's link has.
data Member { row: Size, dialects: List<Text> = [] }

fn Families.of(rows: [Row]) -> Families {
  var links = links_to(rows)
  direct = direct_mains(rows, edit links)
  is_passed_over = passed_over(rows, direct)
  var variants = Map<(Size, Text), List<Member>>()
  for at, starts in direct {
    for step in starts.flat_map(start => follow(start, direct, is_passed_over)) {
      if step.place.article == at { continue }
      member = Member { row: at, dialects: step.dialects }
      variants.get_or_insert((step.place.article, spelled(rows[at])), []).push(member)
    }
  }

  Families { direct, is_passed_over, variants }
}

// Gives a written variant to the row of the same word, or else to a new one.
fn Families.add(edit self, written: Written, edit rows: List<Row>) {
  word = spelling.on_paper(written.form.text)

  // An entry that only points on shares its variants with what it points to.
  start = Step { place: Place { article: written.source }, dialects: [] }
  mains = follow(start, @direct, @is_passed_over)
  own = mains.first_where(main => main.is_to_word() and spelled(rows[main.place.article]) == word)
  if own is some(main) {
    edit entry = rows[main.place.article].entry
    if not written.is_writing_system { add_dialects(edit entry.dialects, written.dialects) }
    return
  }

  keys = mains.map(main => (main.place.article, word))
  at = @row_among(keys, written.dialects) else rows.size
  if at == rows.size {
    pointer = Entry { headwords: [written.form] }
    rows.push(Row { entry: pointer, source: written.source, is_pointer: true })
  }

  rows[at].copies.push(written)
  for key in keys {
    @variants.get_or_insert(key, []).push_unique(Member { row: at })
  }
}

// Two entries stay two, so a copy is of the first that's a variant in its dialect, or else the
// first.
fn Families.row_among(self, keys: [(Size, Text)], dialects: [Text]) -> Size? {
  var same = List<Member>()
  for key in keys { same.extend(@variants.get(key) else continue) }
  in_dialect = same.filter(member => member.dialects.any(each => dialects.has(each)))
  in_dialect.map(member => member.row).min() else same.map(member => member.row).min()
}

fn spelled(row: Row) -> Text { spelling.on_paper(headword(row.entry)) }

fn written_in(entry: Entry, source: Size) -> List<Written> {
  // Some dictionaries give each dialect a writing system, so its tag is shown as a dialect is.
  var all = entry.headwords[1..].map(form => {
    Written { source, form, dialects: [form.language], is_writing_system: true }
  })

  for variant in entry.variants {
    if variant.target is not none { continue }
    for form in variant.forms {
      if variant.dialects.is_empty() { all.push(Written { source, form, dialects: [] }) }
      for dialect in variant.dialects { all.push(Written { source, form, dialects: [dialect] }) }
    }
  }

  all
}

fn add_dialects(edit dialects: List<Text>, more: [Text]) {
  for dialect in more { dialects.push_unique(dialect) }
}

// A link from a variant. One to a blank sense has that sense's article as its place.
data Step { place: Place, dialects: List<Text>, is_to_blank_sense: Bool = false }

fn Step.is_to_word(self) -> Bool { @place.meaning is none and not @is_to_blank_sense }

// For each article, what the file says it's a variant of. A link that names no dialect has its
// variant's.
fn direct_mains(rows: [Row], edit links: Links) -> List<List<Step>> {
  var article_of_source = Map<Size, Size>()
  for at, row in rows {
    if not row.is_pointer { article_of_source[row.source] = at }
  }

  var mains = List.filled(rows.size, List<Step>())
  for at, row in rows {
    here = Place { article: at }
    for link in row.entry.variant_of {
      place = links.resolve(here, "variant of", link.target) else continue
      mains[at].push_unique(step_to(place, link, row.entry, rows))
    }

    for variant in row.entry.variants {
      id = variant.target else continue
      named = links.resolve(here, "variant", id) else continue
      other = rows[named.article].entry
      if row.entry.pointed_ids().has(id) and not is_variant_of(other, row.entry) {
        link = MainLink { target: id, dialects: variant.dialects }
        mains[at].push_unique(step_to(named, link, row.entry, rows))
      } else {
        dialects = named_or(variant.dialects, other.dialects)
        mains[named.article].push_unique(Step { place: here, dialects })
      }
    }
  }

  for at, row in rows {
    for written in row.copies {
      add_copy(edit mains[at], article_of_source[written.source], written.dialects)
    }
  }

  mains
}

// A variant that's already linked to the entry that it's written in just gains the dialects.
fn add_copy(edit steps: List<Step>, article: Size, dialects: [Text]) {
  var is_linked = false
  for edit step in steps {
    if step.place.article != article or not step.is_to_word() { continue }
    add_dialects(edit step.dialects, dialects)
    is_linked = true
  }

  if not is_linked { steps.push(Step { place: Place { article }, dialects }) }
}

// Says of each article whether a reader who's sent to it would only be sent on again.
fn passed_over(rows: [Row], direct: [List<Step>]) -> List<Bool> {
  List.filled_by(rows.size, at => {
    rows[at].entry.senses.all(sense => sense.is_blank())
      and not (direct[at].is_empty() and rows[at].entry.variant_of.is_empty())
  })
}

fn step_to(place: Place, link: MainLink, variant: Entry, rows: [Row]) -> Step {
  Step {
    place,
    dialects: named_or(link.dialects, variant.dialects),
    is_to_blank_sense: place.meaning is none and not rows[place.article].entry.ids.has(link.target),
  }
}

fn is_variant_of(variant: Entry, main: Entry) -> Bool {
  variant.main_ids().any(id => main.all_ids().has(id))
}

fn named_or(dialects: [Text], otherwise: [Text]) -> List<Text> {
  if dialects.is_empty() { otherwise } else { dialects }
}

fn join_variants(rows: [Row], edit articles: List<Article>, edit links: Links) {
  direct = direct_mains(rows, edit links)
  is_passed_over = passed_over(rows, direct)
  for at, starts in direct {
    var reached = List<Step>()
    for start in starts {
      steps = follow(start, direct, is_passed_over).filter(step => step.place.article != at)
      if steps.all(step => is_passed_over[step.place.article]) {
        links.add_dead_end(Place { article: at }, articles[start.place.article].headword)
      }

      reached.append(steps)
    }

    for place, ways in reached.group_by(step => step.place) {
      if is_passed_over[place.article] { continue }
      usual = dialects_of(reached.filter(step => step.place.article == place.article))
      join(edit articles, at, place, ways, usual)
    }

    // A copy in another entry says nothing of where the variant's own meanings are used.
    edit article = articles[at]
    if article.meanings.is_empty() and not article.dialects.is_empty() {
      add_dialects(edit article.dialects, rows[at].copies.flat_map(written => written.dialects))
    }

    // Even a broken link says where its variant is used, but one with no dialect leaves that open.
    if article.dialects.is_empty() and article.mains.all(main => not main.dialects.is_empty()) {
      written = rows[at].entry.variant_of.flat_map(link => link.dialects)
      article.dialects = Set.of(written + dialects_of(reached)).keys()
    }
  }
}

// Ways that name no dialect have the `usual` ones, which are those of all the links to that word.
fn join(edit articles: List<Article>, variant: Size, place: Place, ways: [Step], usual: [Text]) {
  articles[variant].mains.push(Main { place, dialects: named_or(dialects_of(ways), usual) })

  // A variant of a sense that isn't printed doesn't have the word's other meanings.
  edit main = articles[place.article]
  offered = ways.filter(way => main.meanings.is_empty() or not way.is_to_blank_sense)
  if offered.is_empty() { return }
  dialects = named_or(dialects_of(offered), usual)
  main.variants.push(Variant { article: variant, meaning: place.meaning, dialects })
}

fn dialects_of(steps: [Step]) -> List<Text> { Set.of(steps.flat_map(step => step.dialects)).keys() }

// Every step on the way from `start` to its main articles, nearest first, with the first dialects
// that were named on the way there. Circles end the search.
fn follow(start: Step, direct: [List<Step>], is_passed_over: [Bool]) -> List<Step> {
  var reached: List<Step> = [start], seen = Set.of([start]), next = 0
  while next < reached.size {
    from = reached[next]
    next += 1
    if not is_passed_over[from.place.article] { continue }
    for main in direct[from.place.article] {
      step = Step { ..main, dialects: named_or(from.dialects, main.dialects) }
      if seen.add(step) { reached.push(step) }
    }
  }

  reached
}
