// Joins each variant's article to the main articles that have its meanings.
part of dictionary

// An article to be printed, which comes from the entry at position `source`. A pointer is made for
// each of the other spellings that are written out in that entry.
data Row { entry: Entry, source: Size, is_pointer: Bool = false }

fn rows_for(entries: [Entry]) -> List<Row> {
  var with_own_entry = Set<(Text, Text, List<Text>)>()
  for entry in entries {
    for link in entry.variant_of {
      with_own_entry.add((link.target, headword(entry), named_or(link.dialects, entry.dialects)))
    }
  }

  var rows = List<Row>()
  for source, entry in entries {
    rows.push(Row { entry, source })
    for pointer in other_spellings(entry) {
      if not entry.ids.any(id => with_own_entry.has((id, headword(pointer), pointer.dialects))) {
        rows.push(Row { entry: pointer, source, is_pointer: true })
      }
    }
  }

  rows
}

fn other_spellings(entry: Entry) -> List<Entry> {
  var pointers = List<Entry>()

  // Some dictionaries give each dialect a writing system, so its tag is shown as a dialect is.
  for form in entry.headwords[1..] {
    if form.text != headword(entry) {
      pointers.push_unique(Entry { headwords: [form], dialects: [form.language] })
    }
  }

  for variant in entry.variants {
    if variant.target is not none { continue }
    for form in variant.forms {
      if form.text != headword(entry) or not variant.dialects.is_empty() {
        pointers.push_unique(Entry { headwords: [form], dialects: variant.dialects })
      }
    }
  }

  pointers
}

// A link from a variant. One to a blank sense has that sense's article as its place.
data Step { place: Place, dialects: List<Text>, is_to_blank_sense: Bool = false }

// For each article, what the file says it's a variant of. A link that names no dialect has its
// variant's.
fn direct_mains(rows: [Row], edit links: Links) -> List<List<Step>> {
  var article_of_source = Map<Size, Size>()
  for at, row in rows {
    if not row.is_pointer { article_of_source[row.source] = at }
  }

  var mains = List.filled(rows.size, List<Step>())
  for at, row in rows {
    here = Place { article: at }
    if row.is_pointer {
      place = Place { article: article_of_source[row.source] }
      mains[at].push(Step { place, dialects: row.entry.dialects })
    }

    for link in row.entry.variant_of {
      place = links.resolve(here, "variant of", link.target) else continue
      mains[at].push_unique(step_to(place, link, row.entry, rows))
    }

    for variant in row.entry.variants {
      id = variant.target else continue
      named = links.resolve(here, "variant", id) else continue
      other = rows[named.article].entry
      if row.entry.pointed_ids().has(id) and not is_variant_of(other, row.entry) {
        link = MainLink { target: id, dialects: variant.dialects }
        mains[at].push_unique(step_to(named, link, row.entry, rows))
      } else {
        dialects = named_or(variant.dialects, other.dialects)
        mains[named.article].push_unique(Step { place: here, dialects })
      }
    }
  }

  mains
}

fn step_to(place: Place, link: MainLink, variant: Entry, rows: [Row]) -> Step {
  Step {
    place,
    dialects: named_or(link.dialects, variant.dialects),
    is_to_blank_sense: place.meaning is none and not rows[place.article].entry.ids.has(link.target),
  }
}

fn is_variant_of(variant: Entry, main: Entry) -> Bool {
  variant.main_ids().any(id => main.all_ids().has(id))
}

fn named_or(dialects: [Text], otherwise: [Text]) -> List<Text> {
  if dialects.is_empty() { otherwise } else { dialects }
}

fn join_variants(rows: [Row], edit articles: List<Article>, edit links: Links) {
  direct = direct_mains(rows, edit links)

  // A reader who's sent to such an article would only be sent on again.
  is_passed_over = List.filled_by(rows.size, at => {
    articles[at].meanings.is_empty()
      and not (direct[at].is_empty() and rows[at].entry.variant_of.is_empty())
  })

  for at, starts in direct {
    var reached = List<Step>()
    for start in starts {
      steps = follow(start, direct, is_passed_over).filter(step => step.place.article != at)
      if steps.all(step => is_passed_over[step.place.article]) {
        links.add_dead_end(Place { article: at }, articles[start.place.article].headword)
      }

      reached.append(steps)
    }

    for place, ways in reached.group_by(step => step.place) {
      if is_passed_over[place.article] { continue }
      usual = dialects_of(reached.filter(step => step.place.article == place.article))
      join(edit articles, at, place, ways, usual)
    }

    // Even a broken link says where its variant is used, but one with no dialect leaves that open.
    edit article = articles[at]
    if article.dialects.is_empty() and article.mains.all(main => not main.dialects.is_empty()) {
      written = rows[at].entry.variant_of.flat_map(link => link.dialects)
      article.dialects = Set.of(written + dialects_of(reached)).keys()
    }
  }
}

// Ways that name no dialect have the `usual` ones, which are those of all the links to that word.
fn join(edit articles: List<Article>, variant: Size, place: Place, ways: [Step], usual: [Text]) {
  articles[variant].mains.push(Main { place, dialects: named_or(dialects_of(ways), usual) })

  // A variant of a sense that isn't printed doesn't have the word's other meanings.
  edit main = articles[place.article]
  offered = ways.filter(way => main.meanings.is_empty() or not way.is_to_blank_sense)
  if offered.is_empty() { return }
  dialects = named_or(dialects_of(offered), usual)
  main.variants.push(Variant { article: variant, meaning: place.meaning, dialects })
}

fn dialects_of(steps: [Step]) -> List<Text> { Set.of(steps.flat_map(step => step.dialects)).keys() }

// Every step on the way from `start` to its main articles, nearest first, with the first dialects
// that were named on the way there. Circles end the search.
fn follow(start: Step, direct: [List<Step>], is_passed_over: [Bool]) -> List<Step> {
  var reached: List<Step> = [start], seen = Set.of([start]), next = 0
  while next < reached.size {
    from = reached[next]
    next += 1
    if not is_passed_over[from.place.article] { continue }
    for main in direct[from.place.article] {
      step = Step { ..main, dialects: named_or(from.dialects, main.dialects) }
      if seen.add(step) { reached.push(step) }
    }
  }

  reached
}
