// Links that give a headword in place of an id: where they lead, and then what they restrict.
import server/scenarios
import ./commands { book_lines, expect_book, expect_broken, word_xml, write_inputs }
import ./lift_xml {
  components_xml, entry_xml, form_xml, homograph_xml, mark_xml, marked_entry_xml, relation_xml,
  sense_xml, trait_xml, variant_xml,
}
import ./main { with_tool }
import ./printing { print }

// Its id isn't its headword.
fn headed_xml(headword: Str, inside: Str) -> Text {
  entry_xml(headword, inside, id: "id of {headword}")
}

fn links_xml(kind: Str, targets: [Text]) -> Text {
  targets.map(target => relation_xml(kind, target)).join("")
}

fn no_such_id(source: Str, targets: [Text]) -> List<Text> {
  targets.map(target => "{source}: see \"{target}\": no entry or sense has this id")
}

test "a headword leads to its entry as a whole, even if that has no id" with scenarios {
  with_tool(() => {
    write_inputs([
      headed_xml("ngai", sense_xml("tree") + sense_xml("canoe", relation_xml("synonym", "waka"))),
      entry_xml("waka", sense_xml("canoe"), id: ""),
      headed_xml("lap", links_xml("see", ["ngai", "lap", "tasi", "ngai lap"]) + sense_xml("big")),
      headed_xml("ngai lap", links_xml("made from", ["ngai", "lap"]) + sense_xml("log")),
    ])
    expect_broken(no_such_id("lap", ["tasi"]))
    expect book_lines().has("lap Eng big see ngai, ngai lap")
    expect book_lines().has("ngai 1. Eng tree 2. Eng canoe synonym waka")
    expect book_lines().has("ngai lap Eng log made from ngai, lap")
  })
}

test "a headword has to match in its case, accents and punctuation" with scenarios {
  with_tool(() => {
    targets: List<Text> = ["M̃atu", "matu", "m̃atu", "tata", "tāta", "ku", "-ku"]
    write_inputs([
      headed_xml("m̃atu", sense_xml("coconut crab")),
      headed_xml("tāta", sense_xml("father")),
      headed_xml("-ku", sense_xml("my")),
      headed_xml("lap", links_xml("see", targets) + sense_xml("big")),
    ])
    expect_broken(no_such_id("lap", ["M̃atu", "matu", "tata", "ku"]))
    expect book_lines().has("lap Eng big see m̃atu, tāta, -ku")
  })
}

test "an entry's other spellings aren't its headword" with scenarios {
  with_tool(() => {
    targets: List<Text> = ["tama", "tamana", "ngei", "ngae", "ngai", "lap"]
    ngai = headed_xml("ngai", "{variant_xml("ngae")}{sense_xml("tree")}")
    write_inputs([
      headed_xml("tama", "<citation>{form_xml("qaa", "tamana")}</citation>{sense_xml("father")}"),
      ngai.replace("</lexical-unit>", "{form_xml("qaa-x-south", "ngei")}</lexical-unit>"),
      headed_xml("nu", "{variant_xml("lap")}{sense_xml("water")}"),
      headed_xml("lap", sense_xml("big")),
      headed_xml("ata", links_xml("see", targets) + sense_xml("person")),
    ])
    expect_broken(no_such_id("ata", ["tama", "ngei", "ngae"]))
    expect book_lines().has("ata Eng person see tamana, ngai, lap1")
  })
}

test "every kind of variant's link may give a headword" with scenarios {
  with_tool(() => {
    write_inputs([
      headed_xml("nasi", "<variant ref='nisi'/>{sense_xml("fish")}"),
      headed_xml("nesi", trait_xml("dialect", "South") + relation_xml("variant-of", "nasi")),
      headed_xml("nes", relation_xml("_component-lexeme", "nesi")),
      headed_xml("nisi", trait_xml("dialect", "North")),
      headed_xml("ata", relation_xml("variant-of", "ita")),
      headed_xml("ita", relation_xml("variant-of", "ata")),
    ])
    expect_broken([
      "ata: variant of \"ita\": following it never reaches a main entry",
      "ita: variant of \"ata\": following it never reaches a main entry",
    ])
    expect book_lines().last() == "nasi also nes [South], nesi [South], nisi [North]"
  })
}

test "an id wins over a headword, even if what has the id isn't printed" with scenarios {
  with_tool(() => {
    write_inputs([
      each("<entry id='nu'/>", "<entry><sense id='nu'/></entry>"),
      entry_xml("kape", sense_xml("crab"), id: "ta"),
      headed_xml("nu", sense_xml("water")),
      headed_xml("ta", sense_xml("one")),
      headed_xml("lap", links_xml("see", ["nu", "ta"])),
    ])
    expect_broken(no_such_id("lap", ["nu"]))
    expect book_lines().has("lap see kape")
  })
}

test "an id wins even if it's repeated, and a deleted entry doesn't count" with scenarios {
  with_tool(() => {
    write_inputs([
      entry_xml("muli", sense_xml("return")),
      headed_xml("muli", sense_xml("orange")),
      headed_xml("kape", sense_xml("crab", id: "nu")),
      headed_xml("poe", sense_xml("pig", id: "nu")),
      headed_xml("nu", sense_xml("water")),
      entry_xml("waka", sense_xml("canoe"), is_deleted: true),
      headed_xml("waka", sense_xml("canoe")),
      entry_xml("rara", sense_xml("month"), id: "id of rara", is_deleted: true),
      headed_xml("lap", links_xml("see", ["muli", "nu", "waka", "rara"]) + sense_xml("big")),
    ])
    expect_broken(
      ["lap: see \"nu\": more than one entry or sense has this id"] + no_such_id("lap", ["rara"])
    )
    expect book_lines().has("lap Eng big see muli1, waka")
  })
}

test "a reference to a headword that several entries have is broken" with scenarios {
  with_tool(() => {
    write_inputs([
      entry_xml("muli", sense_xml("return"), id: "m1"),
      entry_xml("muli", relation_xml("see", "muli") + sense_xml("orange"), id: "m2"),
      headed_xml("lap", links_xml("see", ["muli", "muli2", "m2"]) + sense_xml("big")),
      headed_xml("moli", relation_xml("variant-of", "muli")),
    ])
    expect_broken([
      "lap: see \"muli\": more than one entry has this headword",
      "lap: see \"muli2\": no entry or sense has this id",
      "moli: variant of \"muli\": more than one entry has this headword",
      "muli (2): see \"muli\": more than one entry has this headword",
    ])
    expect book_lines().has("lap Eng big see muli2") and book_lines().has("moli")
  })
}

test "a headword that two printed entries have is listed, whatever else has it" with scenarios {
  with_tool(() => {
    write_inputs([
      headed_xml("lap", relation_xml("see", "muli")),
      marked_entry_xml("muli", "rite", id: "id of muli"),
      entry_xml("muli", sense_xml("return"), id: "m1"),
      entry_xml("muli", sense_xml("orange"), id: "m2"),
    ])
    expect_broken(["lap: see \"muli\": more than one entry has this headword"])
  })
}

test "the broken list doesn't show that a word has a homograph that's left out" with scenarios {
  with_tool(() => {
    lap = headed_xml(
      "lap",
      relation_xml("see", "muli") + sense_xml("big", relation_xml("cf", "muli")),
    )
    hidden = each(
      marked_entry_xml("muli", "rite", id: "id of muli"),
      headed_xml("muli", trait_xml("dialect", "Nakur")) + marked_entry_xml("nakur", "mask"),
    )
    others = each(
      "",
      entry_xml("muli", sense_xml("return"), id: ""),
      marked_entry_xml("muli", "drum", id: ""),
    )
    write_inputs([lap, hidden, others])
    expect_broken([])
    expect book_lines().has("lap Eng big")
  })
}

test "a link that gives a headword restricts what it would with an id" with scenarios {
  with_tool(() => {
    links = relation_xml("Dialectal Variant", "nikur") + "<variant ref='nukur'/>"
    write_inputs([
      marked_entry_xml("nakur", "mask", links, id: "id of nakur"),
      word_xml("nikur", "face", id: "id of nikur"),
      word_xml("nukur", "spirit", id: "id of nukur"),
      word_xml("nokur", "ghost", relation_xml("variant-of", "nakur"), id: "id of nokur"),
      word_xml("bibi", "big mask", components_xml(["nakur", "lap"]), id: "id of bibi"),
      word_xml("lap", "big", links_xml("see", ["nakur", "nikur", "bibi"]), id: "id of lap"),
    ])
    expect_book(["lap"], restricted: 5)
  })
}

test "a deleted restricted word keeps its variants out, but not the word that has its id as a headword"
    with scenarios {
  with_tool(() => {
    rite = sense_xml("rite", mark_xml, id: "waka")
    write_inputs([
      each(
        entry_xml("waka", mark_xml + sense_xml("rite"), is_deleted: true),
        entry_xml("ata", rite, id: "id of ata", is_deleted: true),
      ),
      word_xml("waka", "canoe", id: "id of waka"),
      word_xml("weka", "dance", each(relation_xml("main", "waka"), components_xml(["waka"]))),
      word_xml("lap", "big", relation_xml("see", "waka")),
    ])
    expect_book(["lap", "waka"], restricted: 2)
    expect book_lines().has("lap Eng big see waka")
  })
}

test "a restricted word's link leads past a deleted id to the headword" with scenarios {
  with_tool(() => {
    write_inputs([
      marked_entry_xml(
        "nakur",
        "mask",
        each("<variant ref='nikur'/>", relation_xml("variant", "nikur")),
      ),
      entry_xml("nikur", is_deleted: true),
      word_xml("nikur", "face", id: "id of nikur"),
    ])
    expect_book([], restricted: 2)
  })
}

test "a variant that may be a restricted homograph's stays out, and the other homographs stay" {
  inside = each(
    "<relation type='main' ref='ata'/>",
    "<variant ref='ata'/>",
    "<variant ref='ata'/><sense/>",
    "<relation type='Dialectal Variant' ref='ata'/>",
    "<sense><relation type='made from' ref='ata'/></sense>",
    sense_xml("face", "<relation type='main' ref='ata'/>"),
  )
  others = homograph_xml("ata", "reef") + each("", homograph_xml("ata", "crab"))
  secret = homograph_xml("ata", "mask", mark_xml) + entry_xml("ito", inside, id: "")
  mention = entry_xml("nu", sense_xml("fish", "<example><form>ko ito</form></example>"), id: "")
  expect print("<lift>{others}{secret}{mention}</lift>")
    == print("<lift>{others}{homograph_xml("nu", "fish")}</lift>")
}

test "a spelling that's written in a link is secret if the link may be to a restricted homograph" {
  others = homograph_xml("ata", "reef") + each("", homograph_xml("ata", "crab"))
  link = "<variant ref='ata'><form>ito</form></variant>"
  nu = entry_xml("nu", link + sense_xml("fish", "<example><form>ko ito</form></example>"), id: "")
  expect print("<lift>{others}{homograph_xml("ata", "mask", mark_xml)}{nu}</lift>")
    == print("<lift>{others}{homograph_xml("nu", "fish")}</lift>")
}

test "every homograph that may be the restricted variant stays out, unless one is known to be" {
  (link, is_word_marked) = each(
    ("<relation type='Dialectal Variant' ref='ito'/>", true),
    ("<variant ref='ito'/>", true),
    ("<variant ref='ito'>{mark_xml}</variant>", false),
  )
  main = homograph_xml("ata", "mask", if is_word_marked { link + mark_xml } else { link })
  left = if is_word_marked { "" } else { homograph_xml("ata", "mask") }
  reef = homograph_xml("ito", "reef")
  expect print("<lift>{main}{homograph_xml("ito", "face")}{reef}</lift>")
    == print("<lift>{left}</lift>")
  expect print("<lift>{main}{homograph_xml("ito", "face", mark_xml)}{reef}</lift>")
    == print("<lift>{left}{reef}</lift>")
}
