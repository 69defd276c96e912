// Compares what's restricted in small random files with a plain model of the rules.
import random { Rng }
import ./drafts { Id }
import ./headwords
import ./lift { Lift }
import ./restriction { Screened }
import ./samples

table Headword | text: Str | spelling: Str {
  nakur        | "nakur"   | "nakur"
  capital      | "Nakur"   | "nakur"
  accented     | "nákur"   | "nákur"
  lap          | "lap"     | "lap"
}

// What a sense says. `texts` names each translation or definition in it, with its language.
table Saying | xml: Str                                   | texts: Str {
  blank      | ""                                         | ""
  example    | "<example><form lang='en'>mask</form></example>" | ""
  mask       | "<gloss lang='en'>mask</gloss>"            | "en-mask"
  two        | "<gloss lang='eng'>Drum; MASK</gloss>"     | "en-drum en-mask"
  defined    | "<definition><form lang='en-AU'>Drum</form></definition>" | "en-drum"
  sentence   | "<definition><form lang='en'>Mask.</form></definition>" | "en-mask"
  parts      | "<definition><form lang='en'>drum; mask</form></definition>" | "en-drum en-mask en-both"
  long       | "<definition><form lang='fr'>Un tambour qui est debout. ; mask.</form></definition>" | "fr-long fr-mask"
  long_gloss | "<gloss lang='fr'>un tambour qui est debout</gloss>" | "fr-long"
  aside      | "<definition><form lang='en'>Log (old; mask).</form></definition>" | "en-log"
  remark     | "<gloss lang='en'>log (old; mask)</gloss>" | "en-log"
  unknown    | "<definition><form lang='en'>???</form></definition>" | "en-unknown"
  bislama    | "<gloss lang='bi'>mask</gloss>"            | "bi-mask"
  bilingual  | "<gloss lang='bis'>Mask</gloss><gloss lang='fr'>mask</gloss>" | "bi-mask fr-mask"
  french     | "<gloss lang='FR'>mask</gloss>"            | "fr-mask"
  reversed   | "<gloss lang='en'>log</gloss><reversal type='en'><form lang='bi'>Mask</form></reversal>" | "en-plain-log bi-mask"
  unsplit    | "<example><form>ko</form></example><reversal><form lang='en'>drum; mask</form></reversal>" | "en-both"
  nested     | "<gloss lang='bi'>pes</gloss><reversal><form lang='fr'>mask</form><main><form lang='en'>mask</form></main></reversal>" | "bi-pes fr-mask"
  unprinted  | "<reversal><form lang='en'>drum</form></reversal>" | "en-drum"
}

fn Saying.is_blank(self) -> Bool { self is :blank | :unprinted }

pub table Kind | xml: Str {
  see          | "<relation type='see' ref='#'/>"
  variant_of   | "<relation type='Variant of' ref='#'/>"
  component    | "<relation type='_component-lexeme' ref='#'/>"
  dialectal    | "<relation type='Dialectal Variant' ref='#'/>"
  compound     | "<relation type='_component-lexeme' ref='#'><trait name='complex-form-type'/></relation>"
}

type Target = id(Id) | headword(Headword)

fn Target.text(self) -> Text {
  match self {
    :id(id) => id.text()
    :headword(headword) => headword.text
  }
}

// An entry or a sense. A sense is inside the last one before it that's less deep.
data Item {
  id: Id,
  headword: Headword,
  has_id: Bool,
  is_marked: Bool,
  links: List<(Kind, Target)>,
  saying: Saying = :blank,
  depth: Int = 0,  // 0 for an entry
}

fn random_items(edit rng: Rng) -> List<Item> {
  size = rng.between(2, 6)
  var items = List<Item>()
  for entry in 0..size {
    headword = Headword.all[rng.below(Headword.all.size)]
    items.push(random_item(Id { entry }, headword, size, edit rng))
    for sense in 0..rng.below(4) {
      depth = rng.between(1, items[items.size - 1].depth + 1)
      saying = Saying.all[rng.below(Saying.all.size)]
      items.push(Item {
        ..random_item(Id { entry, sense }, headword, size, edit rng),
        saying,
        depth,
      })
    }
  }

  items
}

fn random_item(id: Id, headword: Headword, size: Size, edit rng: Rng) -> Item {
  var links = List<(Kind, Target)>()
  while rng.chance(0.3) {
    target: Target = if rng.chance(0.3) {
      :headword(Headword.all[rng.below(Headword.all.size)])
    } else {
      :id(Id { entry: rng.below(size), sense: if rng.chance(0.4) { rng.below(2) } else { none } })
    }

    links.push((Kind.all[rng.below(Kind.all.size)], target))
  }

  Item { id, headword, has_id: rng.chance(0.7), is_marked: rng.chance(0.1), links }
}

// An entry's order and a sense's word class say which item it is, even if it has no id.
fn to_xml(items: [Item]) -> Text {
  var xml = "<lift>", open = List<Text>()
  for item in items {
    for tag in reverse open.split_off(item.depth) { xml.add("</{tag}>") }
    tag = ["entry", "sense", "subsense"][min(item.depth, 2)]
    open.push(tag)

    id = if item.has_id { item.id.text() } else { "" }
    xml.add(
      if item.depth == 0 {
        "<entry id='{id}' order='{item.id.entry}'><citation><form>{item.headword.text}</form></citation>"
      } else {
        "<{tag} id='{id}'><grammatical-info value='{item.id.text()}'/>{item.saying.xml}"
      }
    )

    if item.is_marked { xml.add("<trait name='restricted'/>") }
    for (kind, target) in item.links { xml.add(kind.xml.replace("#", target.text())) }
  }

  xml + open.reversed().map(tag => "</{tag}>").join("") + "</lift>"
}

fn gives_headword(from: Item, kind: Kind, to: Item) -> Bool {
  to.depth == 0 and from.links.has((kind, :headword(to.headword)))
}

// Whether the link may mean `to`.
fn links(from: Item, kind: Kind, to: Item) -> Bool {
  to.has_id and from.links.has((kind, :id(to.id))) or gives_headword(from, kind, to)
}

fn homographs(item: Item, items: [Item]) -> List<Item> {
  items.filter(other => other.depth == 0 and other.headword == item.headword)
}

fn surely_links(from: Item, kind: Kind, to: Item, items: [Item]) -> Bool {
  to.has_id and from.links.has((kind, :id(to.id)))
    or gives_headword(from, kind, to) and homographs(to, items).size == 1
}

fn is_duplicate(item: Item, other: Item) -> Bool {
  item.id.entry != other.id.entry
    and item.headword.spelling == other.headword.spelling
    and item.saying.texts.words().any(text => other.saying.texts.words().has(text))
}

// Whether the item has to go, if those in `restricted` do.
fn must_go(item: Item, items: [Item], restricted: Set<Id>) -> Bool {
  earlier = items[..items.find(item) else panic("not in the file")]
  gone = items.filter(other => restricted.has(other.id))
  senses = items.filter(other => other.id.entry == item.id.entry and other.depth > 0)

  // The references to and from a blank sense are its word's.
  ends = [item] + senses.filter(sense => item.depth == 0 and sense.saying.is_blank())
  item.is_marked
    or earlier.last_where(other => other.depth < item.depth) is some(outer)
      and restricted.has(outer.id)
    or item.depth == 0
      and senses.any(sense => restricted.has(sense.id))
      and senses.all(sense => restricted.has(sense.id) or sense.saying.is_blank())
    or gone.any(other => {
      is_duplicate(item, other)
        or links(item, :variant_of, other)
        or links(item, :component, other)
        or ends.any(
          end => links(end, :dialectal, other) or surely_links(other, :dialectal, end, items)
        )
        or item.depth == 0 and ([item] + senses).any(own => links(own, :compound, other))
    })
}

// Whether something restricted names its variant by the item's headword, and no other entry with
// that headword is restricted.
fn may_be_meant(item: Item, items: [Item], restricted: Set<Id>) -> Bool {
  items.any(from => {
    restricted.has(from.id)
      and gives_headword(from, :dialectal, item)
      and homographs(item, items)
        .all(other => other.id.entry == from.id.entry or not restricted.has(other.id))
      and item.id.entry != from.id.entry
  })
}

fn restricted_in(items: [Item]) -> Set<Id> {
  var restricted = Set<Id>()
  loop {
    rest = items.filter(item => not restricted.has(item.id))
    var next = rest.filter(item => must_go(item, items, restricted))
    if next.is_empty() {
      next = rest.filter(item => may_be_meant(item, items, restricted))
    }

    if next.is_empty() { return restricted }
    restricted.extend(next.map(item => item.id))
  }
}

fn screen_items(items: [Item], ordinary: [Text] = []) -> Screened {
  samples.screened(headwords.as_ids(Lift.parse(to_xml(items))), ordinary)
}

test "just what the model restricts is left out, and its entries are counted" (seed: u64) {
  var rng = random.new(seed)
  for _ in 0..10 {
    items = random_items(edit rng)
    restricted = restricted_in(items)

    // With no secret spellings, nothing is left out for showing one.
    screened = screen_items(items, ordinary: Headword.all.map(headword => headword.text))
    kept = screened.entries.flat_map(entry => {
      [Id { entry: entry.order }.text()] + entry.senses.map(sense => sense.word_class)
    })

    expect kept == items.filter(item => not restricted.has(item.id)).map(item => item.id.text())
    expect screened.restricted_count == restricted.count(id => id.sense is none)
  }
}

test "whatever is restricted is treated just as if it had a mark" (seed: u64) {
  var rng = random.new(seed)
  for _ in 0..10 {
    items = random_items(edit rng)
    restricted = restricted_in(items)
    screened = screen_items(items)
    marked = screen_items(items.map(item => Item { ..item, is_marked: restricted.has(item.id) }))
    expect screened.entries == marked.entries and screened.omissions == marked.omissions
  }
}
