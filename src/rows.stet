// Gives each word one row of the dictionary, whether it has an entry or is only written in others.
part of dictionary

// An article to be printed. `source` is its entry's position in the file, or none for a variant
// that's only written out in other entries.
data Row { entry: Entry, source: Size?, copies: List<Written> = [] }

// A variant as it's written out in the entry at `source`, for one dialect or for none.
data Written { source: Size, form: Form, dialects: List<Text>, is_writing_system: Bool = false }

// `rows` has just the entries, in the file's order.
fn add_written_variants(edit rows: List<Row>, links: VariantLinks) {
  var families = Families.of(rows, links)
  for source in 0..rows.size {
    for written in written_in(rows[source].entry, source) { families.add(written, edit rows) }
  }
}

// Which rows are variants of which entries, before the rows are sorted.
data Families {
  chains: Chains,
  variants: Map<(Size, Text), List<Member>>,  // by their main entry and their spelling
}

// A variant's row, and the dialects that its own entry's link has.
data Member { row: Size, dialects: List<Text> = [] }

fn Families.of(rows: [Row], links: VariantLinks) -> Families {
  chains = Chains.of(rows, links)
  var variants = Map<(Size, Text), List<Member>>()
  for at, starts in chains.steps {
    for step in starts.flat_map(start => chains.follow(start)) {
      if step.place.article == at { continue }
      member = Member { row: at, dialects: step.dialects }
      variants.get_or_insert((step.place.article, spelled(rows[at])), []).push(member)
    }
  }

  Families { chains, variants }
}

// Gives a written variant to the row of the same word, or else to a new one.
fn Families.add(edit self, written: Written, edit rows: List<Row>) {
  word = spelling.on_paper(written.form.text)

  // An entry that only points on shares its variants with what it points to.
  start = Step { place: Place { article: written.source }, dialects: [] }
  mains = @chains.follow(start)
  own = mains.first_where(main => main.is_to_word() and spelled(rows[main.place.article]) == word)
  if own is some(main) {
    edit entry = rows[main.place.article].entry
    if not written.is_writing_system { add_dialects(edit entry.dialects, written.dialects) }
    return
  }

  keys = mains.map(main => (main.place.article, word))
  at = @row_among(keys, written.dialects) else rows.size
  if at == rows.size {
    pointer = Entry { headwords: [written.form] }
    rows.push(Row { entry: pointer, source: none })
  }

  rows[at].copies.push(written)
  for key in keys {
    @variants.get_or_insert(key, []).push_unique(Member { row: at })
  }
}

// Two entries stay two, so a copy is of the first that's a variant in its dialect, or else the
// first.
fn Families.row_among(self, keys: [(Size, Text)], dialects: [Text]) -> Size? {
  var same = List<Member>()
  for key in keys { same.extend(@variants.get(key) else continue) }
  in_dialect = same.filter(member => member.dialects.any(each => dialects.has(each)))
  in_dialect.map(member => member.row).min() else same.map(member => member.row).min()
}

fn spelled(row: Row) -> Text { spelling.on_paper(headword(row.entry)) }

fn written_in(entry: Entry, source: Size) -> List<Written> {
  // Some dictionaries give each dialect a writing system, so its tag is shown as a dialect is.
  var all = entry.headwords[1..].map(form => {
    Written { source, form, dialects: [form.language], is_writing_system: true }
  })

  for variant in entry.variants {
    if variant.target is not none { continue }
    for form in variant.forms {
      if variant.dialects.is_empty() { all.push(Written { source, form, dialects: [] }) }
      for dialect in variant.dialects { all.push(Written { source, form, dialects: [dialect] }) }
    }
  }

  all
}
