// Decides what each kind of link passes on when one of its ends is restricted. A new kind needs a
// row in LinkKind, and has to be recognized in `links_in`. A new name for variant-of belongs in
// lift.py instead, since the dictionary and omissions.stet follow those links too.
import ./lift { Entry, Relation }
import ./marks { Marks }
import ./parts { Part }
import ./spelling

// What goes at one end of a link, if the other end is restricted.
pub type Loss =
  | nothing
  | that_part
  | printed_part  // the same, but a blank sense stands for its word
  | whole_entry

// A link's source is where it's written, and its target is what its ref names. If `joins_by_name`,
// the ref is restricted as a name even when nothing has that id. So a restricted word's broken
// <variant ref> still reaches an entry that says it's a variant of the same ref.
pub table LinkKind | at_source: Loss | at_target: Loss | joins_by_name: Bool {
  variant_of       | :that_part      | :nothing        | true
  has_variant      | :nothing        | :that_part      | true
  either_variant   | :printed_part   | :printed_part   | false
  made_from        | :whole_entry    | :nothing        | false
}

// Only a <variant ref> can have a mark of its own, which restricts its target and not its source.
pub data Link { kind: LinkKind, source: Part, target: Text, is_marked: Bool = false }

// The links in the entry at `at` that pass anything on. A plain reference isn't one.
pub fn links_in(entry: Entry, at: Size, marks: Marks) -> List<Link> {
  word = Part { entry: at }
  var links =
    main_links(word, entry.main_ids() + entry.pointed_ids()) + relation_links(word, entry.relations)
  for variant in entry.variants {
    target = variant.target else continue
    is_marked = marks.found_in(variant.labels)
    links.push(Link { kind: :has_variant, source: word, target, is_marked })
  }

  for index, sense in entry.senses {
    source = Part { entry: at, sense: index }
    links.append(main_links(source, sense.main_ids) + relation_links(source, sense.relations))
  }

  links
}

fn main_links(source: Part, main_ids: [Text]) -> List<Link> {
  main_ids.map(target => Link { kind: :variant_of, source, target })
}

fn relation_links(source: Part, relations: [Relation]) -> List<Link> {
  relations.filter_map(relation => {
    Link { kind: try kind_of(relation), source, target: relation.target }
  })
}

fn kind_of(relation: Relation) -> LinkKind? {
  if relation.is_main_link { return none }  // It's already among its sense's main ids.
  if relation.is_component { return :made_from }
  words = spelling.pieces(relation.kind)
  split = spelling.pieces(spelling.split_before_capitals(relation.kind))
  if words.any(is_variant) or split.any(is_variant) { return :either_variant }
  if words == ["made", "from"] { :made_from } else { none }
}

fn is_variant(word: Text) -> Bool { word is "variant" | "variants" }

// What goes, if the link has this part at that end.
pub fn Loss.at(self, end: Part, entries: [Entry]) -> Part? {
  match self {
    :nothing => none
    :that_part => end
    :printed_part => end.printed_at(entries)
    :whole_entry => Part { entry: end.entry }
  }
}

// Whether something would go where the link is written, if its target were restricted.
pub fn Link.depends_on_target(self) -> Bool { @kind.at_source is not :nothing }
