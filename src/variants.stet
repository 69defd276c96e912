// Joins each variant's article to the main articles that have its meanings.
part of dictionary

// Returns the links that are broken, or that never reach a main entry.
fn join_variants(rows: [Row], links: VariantLinks, edit articles: List<Article>) -> List<Broken> {
  chains = Chains.of(rows, links)
  var broken = links.broken_among(rows)
  for at, starts in chains.steps {
    var reached = List<Step>()
    for start in starts {
      steps = chains.follow(start).filter(step => step.place.article != at)
      if steps.all(step => chains.is_passed_over[step.place.article]) {
        broken.push(Broken.dead_end(Place { article: at }, articles[start.place.article].headword))
      }

      reached.append(steps)
    }

    for place, ways in reached.group_by(step => step.place) {
      if chains.is_passed_over[place.article] { continue }
      usual = dialects_of(reached.filter(step => step.place.article == place.article))
      join(edit articles, at, place, ways, usual)
    }

    articles[at].dialects = dialects_after_headword(articles[at], rows[at], reached)
  }

  broken
}

// Where a word is used. `reached` has every step from it to its main articles, if it's a variant.
fn dialects_after_headword(article: Article, row: Row, reached: [Step]) -> List<Text> {
  var dialects = row.entry.dialects
  if dialects.is_empty() {
    // Its links say where, even the broken ones, unless one with no dialect leaves that open.
    if article.mains.any(main => main.dialects.is_empty()) { return [] }
    add_dialects(edit dialects, row.entry.variant_of.flat_map(link => link.dialects))
    add_dialects(edit dialects, dialects_of(reached))
  } else if article.meanings.is_empty() {
    // A copy in another entry says where the variant is used, but not where its own meanings are.
    add_dialects(edit dialects, row.copies.flat_map(written => written.dialects))
  }

  dialects
}

// Ways that name no dialect have the `usual` ones, which are those of all the links to that word.
fn join(edit articles: List<Article>, variant: Size, place: Place, ways: [Step], usual: [Text]) {
  articles[variant].mains.push(Main { place, dialects: named_or(dialects_of(ways), usual) })

  // A variant of a sense that isn't printed doesn't have the word's other meanings.
  edit main = articles[place.article]
  offered = ways.filter(way => main.meanings.is_empty() or not way.is_to_blank_sense)
  if offered.is_empty() { return }
  dialects = named_or(dialects_of(offered), usual)
  main.variants.push(Variant { article: variant, meaning: place.meaning, dialects })
}

fn dialects_of(steps: [Step]) -> List<Text> { Set.of(steps.flat_map(step => step.dialects)).keys() }

fn add_dialects(edit dialects: List<Text>, more: [Text]) {
  for dialect in more { dialects.push_unique(dialect) }
}

fn named_or(dialects: [Text], otherwise: [Text]) -> List<Text> {
  if dialects.is_empty() { otherwise } else { dialects }
}
