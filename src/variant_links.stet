// Reads the links between variants, and follows them along their chains.
part of dictionary

// A link from a variant. One to a blank sense has that sense's article as its place.
data Step { place: Place, dialects: List<Text>, is_to_blank_sense: Bool = false }

fn Step.is_to_word(self) -> Bool { @place.meaning is none and not @is_to_blank_sense }

// Says that the article `variant` is a variant of where `step` leads.
data VariantLink { variant: Size, step: Step }

// The links are resolved just once, before the rows are sorted. So here an article is named by its
// entry's position in the file.
data VariantLinks { by_entry: List<List<VariantLink>>, broken: List<Broken> }

// `rows` has just the entries, in the file's order.
fn VariantLinks.of(rows: [Row]) -> VariantLinks {
  var links = links_to(rows)
  by_entry = List.filled_by(rows.size, at => variant_links_in(at, rows, edit links))
  VariantLinks { by_entry, broken: links.broken }
}

// Each step has just the dialects that its link names.
fn variant_links_in(at: Size, rows: [Row], edit links: Links) -> List<VariantLink> {
  entry = rows[at].entry
  here = Place { article: at }
  var found = List<VariantLink>()
  for link in entry.variant_of {
    place = links.resolve(here, "variant of", link.target) else continue
    found.push(VariantLink { variant: at, step: step_to(place, link, rows) })
  }

  for variant in entry.variants {
    target = variant.target else continue
    named = links.resolve(here, "variant", target) else continue
    other = rows[named.article].entry
    if entry.pointed_ids().has(target) and not is_variant_of(other, entry) {
      link = MainLink { target, dialects: variant.dialects }
      found.push(VariantLink { variant: at, step: step_to(named, link, rows) })
    } else {
      step = Step { place: here, dialects: variant.dialects }
      found.push(VariantLink { variant: named.article, step })
    }
  }

  found
}

fn step_to(place: Place, link: MainLink, rows: [Row]) -> Step {
  Step {
    place,
    dialects: link.dialects,
    is_to_blank_sense: place.meaning is none and not rows[place.article].entry.ids.has(link.target),
  }
}

fn is_variant_of(variant: Entry, main: Entry) -> Bool {
  variant.main_ids().any(id => main.all_ids().has(id))
}

// The broken links, each at the article that its entry has among `rows`.
fn VariantLinks.broken_among(self, rows: [Row]) -> List<Broken> {
  article_of = articles_by_source(rows)
  @broken.map(each => Broken { ..each, source: Place { article: article_of[each.source.article] } })
}

fn articles_by_source(rows: [Row]) -> Map<Size, Size> {
  var articles = Map<Size, Size>()
  for at, row in rows { articles[row.source else continue] = at }
  articles
}

// For each article, the steps to what it's a variant of, and whether a reader who's sent to it
// would only be sent on again.
data Chains { steps: List<List<Step>>, is_passed_over: List<Bool> }

fn Chains.of(rows: [Row], links: VariantLinks) -> Chains {
  article_of = articles_by_source(rows)
  var steps = List.filled(rows.size, List<Step>())
  for row in rows {
    for VariantLink { variant, step } in links.by_entry[row.source else continue] {
      place = Place { ..step.place, article: article_of[step.place.article] }

      // A link that names no dialect has its variant's, which may have grown since it was resolved.
      at = article_of[variant]
      dialects = named_or(step.dialects, rows[at].entry.dialects)
      steps[at].push_unique(Step { ..step, place, dialects })
    }
  }

  for at, row in rows {
    for written in row.copies {
      add_copy(edit steps[at], article_of[written.source], written.dialects)
    }
  }

  // An entry whose links are all broken still isn't a main entry.
  is_passed_over = List.filled_by(rows.size, at => {
    rows[at].entry.senses.all(sense => sense.is_blank())
      and not (steps[at].is_empty() and rows[at].entry.variant_of.is_empty())
  })

  Chains { steps, is_passed_over }
}

// A variant that's already linked to the entry that it's written in just gains the dialects.
fn add_copy(edit steps: List<Step>, article: Size, dialects: [Text]) {
  var is_linked = false
  for edit step in steps {
    if step.place.article != article or not step.is_to_word() { continue }
    add_dialects(edit step.dialects, dialects)
    is_linked = true
  }

  if not is_linked { steps.push(Step { place: Place { article }, dialects }) }
}

// Every step on the way from `start` to its main articles, nearest first, with the first dialects
// that were named on the way there. Circles end the search.
fn Chains.follow(self, start: Step) -> List<Step> {
  var reached: List<Step> = [start], seen = Set.of([start]), next = 0
  while next < reached.size {
    from = reached[next]
    next += 1
    if not @is_passed_over[from.place.article] { continue }
    for main in @steps[from.place.article] {
      step = Step { ..main, dialects: named_or(from.dialects, main.dialects) }
      if seen.add(step) { reached.push(step) }
    }
  }

  reached
}
