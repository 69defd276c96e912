// Turns the ids that references give into places in the printed dictionary. By now a headword that
// a reference gives, and only one entry has, is one of that entry's ids.

// An article, or one of its meanings. Both count from 0.
pub data Place { article: Size, meaning: Size? = none }

pub table Fault | explanation: Str {
  missing       | "no entry or sense has this id"
  ambiguous     | "more than one entry or sense has this id"
  homographs    | "more than one entry has this headword"
  dead_end      | "following it never reaches a main entry"
}

pub data Broken { source: Place, kind: Text, target: Text, fault: Fault }

// A variant whose link leads only to other variants. `through` is the first of those.
pub fn Broken.dead_end(source: Place, through: Str) -> Broken {
  Broken { source, kind: "variant of", target: through, fault: :dead_end }
}

pub type Links {
  places: Map<Text, List<Place>>,
  shared_headwords: Set<Text>,
  pub readonly broken: List<Broken>,
}

// Whether something at `place` has this id.
pub spec fn Links.names(self, id: Str, place: Place) -> Bool {
  @places.get(id) is some(named) and named.has(place)
}

pub spec fn Links.lists(self, source: Place, kind: Str, target: Str) -> Bool {
  any each in @broken {
    each.source == source and each.kind == kind and each.target == target
  }
}

// Whether this has the same ids as `before`, and all of its broken references.
pub spec fn Links.extends(self, before: Links) -> Bool {
  identical(@places, before.places) and before.broken.is_prefix_of(@broken)
}

pub fn Links.new(take shared_headwords: Set<Text>) -> Links {
  Links { places: Map(), shared_headwords, broken: [] }
}

pub fn Links.define(edit self, ids: [Text], place: Place) {
  for id in ids { @places.get_or_insert(id, []).push_unique(place) }
}

// A reference that doesn't lead to exactly one place is recorded as broken.
pub fn Links.resolve(edit self, source: Place, kind: Str, target: Str) -> Place? {
  claim (result is none) == (@broken.size == (old @broken).size + 1)
  claim @extends(old self)
  claim if result is some(found) {
    every place: Place { @names(target, place) == (place == found) }
  } else {
    @lists(source, kind, target)
  }

  fault: Fault = match @places.get(target) {
    some([place]) => return place
    some(_) => :ambiguous
    none => if @shared_headwords.has(target) { :homographs } else { :missing }
  }

  @broken.push(Broken { source, kind, target, fault })
  none
}
