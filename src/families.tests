// Files in which one word has variants, written down in each of the ways that LIFT has.
import ./lift_xml { entry_xml, sense_xml }

// The ways to write down a variant of the entry "main", which has a sense "fish" and a variant
// "middle".
pub type Way =
  | in_main
  | in_middle
  | named_by_main
  | naming_main
  | naming_sense
  | naming_middle
  | of_main
  | of_sense
  | of_middle
  | with_meaning
  | in_meaning
  | with_subsense
  | in_blank_sense

// What a variant adds to the main entry, to the middle one and to the file.
pub data Written { main: Text = "", middle: Text = "", file: Text = "" }

pub fn write_variant(way: Way, id: Str, spelling: Str, extra: Str) -> Written {
  inline = "<variant><form><text>{spelling}</text></form>{extra}</variant>"
  inside = match way {
    :in_main => return Written { main: inline }
    :in_middle => return Written { middle: inline }
    :named_by_main => ""
    :naming_main => "<variant ref='main'/>"
    :naming_sense => "<variant ref='fish'/>"
    :naming_middle => "<variant ref='middle'><trait name='dialect' value='South'/></variant>"
    :of_main => "<relation type='_component-lexeme' ref='main'/>"
    :of_sense => "<relation type='variant-of' ref='fish'/>"
    :of_middle => "<relation type='main' ref='middle'/>"
    :with_meaning => "<relation type='main' ref='main'/>{sense_xml("crab {id}", id: "{id}s")}"
    :in_meaning => sense_xml("crab {id}", "<relation type='main' ref='fish'/>", id: "{id}s")
    :with_subsense => sense_xml(
      "crab {id}",
      "<relation type='main' ref='main'/><subsense id='{id}t'><gloss lang='en'><text>reef {id}</text></gloss></subsense>",
      id: "{id}s",
    )
    :in_blank_sense => "<sense><relation type='main' ref='middle'/></sense>"
  }

  main = if way is :named_by_main { "<variant ref='{id}'/>" } else { "" }
  Written { main, file: entry_xml(spelling, inside + extra, id) }
}

pub fn family_file(variants: [Written], others: Str) -> Text {
  in_main = variants.map(each => each.main).join("") + sense_xml("fish", id: "fish")
  in_middle = variants.map(each => each.middle).join("") + "<relation type='main' ref='main'/>"
  family = entry_xml("tanu", in_main, id: "main") + entry_xml("tinu", in_middle, id: "middle")
  "<lift>{family}{variants.map(each => each.file).join("")}{others}</lift>"
}
