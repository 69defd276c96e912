// Joins each variant's article to the main articles that have its meanings.
part of dictionary

// An article to be printed, which comes from the entry at position `source`. A pointer is made for
// each of the other spellings that are written out in that entry.
data Row { entry: Entry, source: Size, is_pointer: Bool = false }

fn rows_for(entries: [Entry]) -> List<Row> {
  var with_own_entry = Set<(Text, Text, List<Text>)>()
  for entry in entries {
    for id in entry.variant_of {
      with_own_entry.add((id, headword(entry), copy entry.dialects))
    }
  }

  var rows = List<Row>()
  for source, entry in entries {
    rows.push(Row { entry, source })
    for pointer in other_spellings(entry) {
      if not entry.ids.any(id => with_own_entry.has((id, headword(pointer), pointer.dialects))) {
        rows.push(Row { entry: pointer, source, is_pointer: true })
      }
    }
  }

  rows
}

fn other_spellings(entry: Entry) -> List<Entry> {
  var pointers = List<Entry>()

  // Some dictionaries give each dialect a writing system, so its tag is shown as a dialect is.
  for form in entry.headwords[1..] {
    if form.text != headword(entry) {
      pointers.push_unique(Entry { headwords: [form], dialects: [form.language] })
    }
  }

  for variant in entry.variants {
    if variant.target is not none { continue }
    for form in variant.forms {
      if form.text != headword(entry) or not variant.dialects.is_empty() {
        pointers.push_unique(Entry { headwords: [form], dialects: variant.dialects })
      }
    }
  }

  pointers
}

// For each article, the places that the file says it's a variant of.
fn direct_mains(rows: [Row], edit articles: List<Article>, edit links: Links) -> List<List<Place>> {
  var article_of_source = Map<Size, Size>()
  for at, row in rows {
    if not row.is_pointer { article_of_source[row.source] = at }
  }

  var mains = List.filled(rows.size, List<Place>())
  for at, row in rows {
    here = Place { article: at }
    if row.is_pointer {
      mains[at].push(Place { article: article_of_source[row.source] })
    }

    for id in row.entry.variant_of {
      if links.resolve(here, "variant of", id) is some(main) { mains[at].push_unique(main) }
    }

    for variant in row.entry.variants {
      id = variant.target else continue
      named = links.resolve(here, "variant", id) else continue
      mains[named.article].push_unique(here)
      edit dialects = articles[named.article].dialects
      if dialects.is_empty() { dialects = variant.dialects }
    }
  }

  mains
}

fn join_variants(rows: [Row], edit articles: List<Article>, edit links: Links) {
  direct = direct_mains(rows, edit articles, edit links)

  // A reader who's sent to such an article would only be sent on again.
  is_passed_over = List.filled_by(rows.size, at => {
    articles[at].meanings.is_empty()
      and not (direct[at].is_empty() and rows[at].entry.variant_of.is_empty())
  })

  for at, starts in direct {
    for start in starts {
      reached = follow(start, direct, is_passed_over).filter(place => place.article != at)
      for place in reached {
        if not is_passed_over[place.article] {
          join(edit articles, at, place)
        } else if articles[at].dialects.is_empty() {
          articles[at].dialects = articles[place.article].dialects
        }
      }

      if reached.all(place => is_passed_over[place.article]) {
        links.add_dead_end(Place { article: at }, articles[start.article].headword)
      }
    }
  }
}

// Every place on the way from `start` to its main articles, nearest first. Circles end the search.
fn follow(start: Place, direct: [List<Place>], is_passed_over: [Bool]) -> List<Place> {
  var reached: List<Place> = [start], seen = Set.of([start]), next = 0
  while next < reached.size {
    article = reached[next].article
    next += 1
    if not is_passed_over[article] { continue }
    for main in direct[article] {
      if seen.add(main) { reached.push(main) }
    }
  }

  reached
}

fn join(edit articles: List<Article>, variant: Size, main: Place) {
  if articles[variant].mains.has(main) { return }
  articles[variant].mains.push(main)
  articles[main.article].variants.push(Variant { article: variant, meaning: main.meaning })
}
