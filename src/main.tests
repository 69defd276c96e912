// The command as a whole. Each rule's own tests are beside the module that has the rule.
import server/scenarios { CommandResult, check_all_or_nothing, run_command, write_file }
import ./commands { book_lines, command, expect_refusal, run_with_headings, write_inputs }
import ./lift_xml {
  defined_entry_xml, definition_xml, dialects_xml, entry_xml, form_xml, main_xml, relation_xml,
  reversal_xml, sense_xml, variant_xml,
}

pub const sample_lift = """
  <lift version="0.13">
    <entry id="ngai">
      <lexical-unit><form lang="qaa"><text>ngai</text></form></lexical-unit>
      <trait name="dialect" value="North"/>
      <sense id="tree">
        <grammatical-info value="n"/>
        <gloss lang="bi"><text>tri</text></gloss>
        <gloss lang="en"><text>tree; wood</text></gloss>
        <definition><form lang="en"><text>any &lt;b&gt; tall plant</text></form></definition>
        <example>
          <form lang="qaa"><text>Ngai lap.</text></form>
          <translation><form lang="en"><text>A big tree.</text></form></translation>
        </example>
      </sense>
      <sense><trait name="dialect" value="Hills"/><gloss lang="fr"><text>canot</text></gloss></sense>
    </entry>
    <entry id="nu">
      <lexical-unit><form lang="qaa"><text>nu</text></form></lexical-unit>
      <sense><gloss lang="en"><text>water</text></gloss><relation type="cf" ref="gone"/></sense>
      <variant><form lang="qaa"><text>niu</text></form><trait name="dialect" value="South"/></variant>
      <relation type="see" ref="tree"/>
      <relation type="see" ref="nakur"/>
    </entry>
    <entry id="nakur">
      <lexical-unit><form lang="qaa"><text>nakur</text></form></lexical-unit>
      <trait name="access" value="tabu"/>
      <sense><gloss lang="en"><text>mask</text></gloss></sense>
    </entry>
  </lift>
  """

pub const sample_settings = "title: Our words\nalphabet: a i k n ng r u\nrestricted marks: tabu\n"

// Runs the real main, and the real Python, on a simulated machine that has the two samples.
pub fn with_tool(scene: fn()) {
  files = [("words.lift", sample_lift), ("settings", sample_settings)]
  scenarios.run(main, autostart: false, files: files.map(x => (x.0, x.1.bytes)), scene)
}

test "the book has what isn't restricted, in the community's order" with scenarios {
  with_tool(() => {
    expect run_command(command) == CommandResult {
      stdout: "Broken cross-references: 1\nnu: cf \"gone\": no entry or sense has this id\n",
      stderr: "reverser: the finder lists leave out 1 meaning with no Bislama or English gloss\n"
        + "reverser: entries left out as restricted: 1\n",
    }

    expect book_lines() == [
      "Our words",
      "Dictionary · Bislama finder · English finder",
      "n",
      "niu [South] variant of nu",
      "nu also niu [South] Eng water see ngai 1 [North]",
      "ng",
      "ngai [North] 1. n Bis tri Eng tree; wood; any <b> tall plant • Ngai lap. ‘A big tree.’ 2. [Hills] fr canot",
      "Bislama finder",
      "t",
      "tri",
      "ngai 1 [North] n",
      "English finder",
      "t",
      "tree",
      "ngai 1 [North] n",
      "w",
      "water",
      "nu also niu [South]",
      "wood",
      "ngai 1 [North] n",
    ]
  })
}

test "each finder list sorts a pair of its own as one letter, and has its own small words"
    with scenarios {
  (language, tag) = each(("bislama", "bi"), ("english", "en"))
  with_tool(() => {
    senses = sense_xml("nga; a nga; a nu ko", "<grammatical-info value='n'/>", language: tag)
      + sense_xml("Nga; nu", "<grammatical-info value='v'/>", language: tag)
    write_file("words.lift", "<lift>{entry_xml("ta", senses)}</lift>")
    write_file(
      "settings",
      "alphabet: a t\n{language} alphabet: a k n ng o u\n{language} small words: ko",
    )
    expect run_command(command).exit_code == 0
    expect book_lines()[5..] == [
      "a", "a", "a nu ko: ta 1 n", "a nga: ta 1 n",
      "n", "nu", "ta 2 v", "a nu ko: ta 1 n",
      "ng", "nga", "ta 1 n", "Nga: ta 2 v", "a nga: ta 1 n",
    ]
  })
}

test "bad input is refused, and no book is saved" with scenarios {
  with_tool(() => {
    expect_refusal("none -s settings -o book.html", "none: no such file or folder")
    expect_refusal("settings -s settings -o book.html", "settings: line 1, column 1: syntax error")
    expect_refusal(
      "words.lift -s words.lift -o book.html",
      "words.lift: line 1: expected a name, a colon and a value",
    )
    expect_refusal("words.lift -s settings -o ./words.lift", "--out is one of the inputs")
    expect_refusal("words.lift -s settings -o settings", "--out is one of the inputs")
    expect run_command("words.lift").exit_code == 2
  })
}

test "whatever fails, the book is the old one or the new one" with scenarios {
  with_tool(() => {
    write_file("book.html", "the old book")
    check_all_or_nothing(command)
  })
}

test "the report has both lists even if there are no meanings" with scenarios {
  with_tool(() => {
    write_inputs([])
    expect run_with_headings().stdout.lines() == [
      "Broken cross-references: 0",
      "Bislama finder: 0 of 0 meanings",
      "English finder: 0 of 0 meanings",
    ]
  })
}

test "the report has a finder's own order, and no control characters" with scenarios {
  with_tool(() => {
    sense = sense_xml("nga nu", reversal_xml("en", "o&#x9b;"))
    write_inputs([entry_xml("ta", sense)], "english alphabet: a n ng o u")
    expect run_with_headings().stdout.lines().last() == "ta: nu | nga | o\u{fffd}"
  })
}

test "a reversal is filed whole, in its form's language" with scenarios {
  with_tool(() => {
    banyan = "<gloss lang='bi'>nabanga</gloss>" + reversal_xml("en", "banyan")
    crabs = reversal_xml("en", "coconut crab")
      + reversal_xml("bi", "krab kokonas")
      + reversal_xml("fr", "crabe")
    write_inputs([
      entry_xml("nabang", sense_xml("k.o.tree", banyan)),
      entry_xml("m̃atu", sense_xml("crab", crabs)),
      entry_xml("kape", sense_xml("mud crab", reversal_xml("en", "crab; shellfish"))),
    ])
    expect run_with_headings().stdout.lines() == [
      "Broken cross-references: 0",
      "Bislama finder: 2 of 3 meanings",
      "kape: missing, no translation",
      "m̃atu: krab kokonas",
      "nabang: nabanga",
      "English finder: 3 of 3 meanings",
      "kape: crab | crab; shellfish | mud",
      "m̃atu: coconut crab | crab",
      "nabang: banyan | tree",
    ]
    expect book_lines().has("nabang Eng k.o.tree; banyan Bis nabanga")
  })
}

test "a reversal is also under its deepest main, unless its sense has nothing else" with scenarios {
  with_tool(() => {
    banyan = reversal_xml("en", "banyan", main_xml("en", "fig", main_xml("en", "Tree")))
    canoe = "<sense>{reversal_xml("en", "canoe")}</sense>"
    write_inputs([
      entry_xml("nabang", sense_xml("strangler", banyan)),
      entry_xml("ngai", sense_xml("tree", reversal_xml("en", "Tree")) + canoe),
      entry_xml("nasi", sense_xml("k.o.fish", reversal_xml("en", "mullet", main_xml("bi", "fis")))),
    ])
    expect run_with_headings().stdout.lines() == [
      "Broken cross-references: 0",
      "Bislama finder: 0 of 3 meanings",
      "nabang: missing, no translation",
      "nasi: missing, no translation",
      "ngai: missing, no translation",
      "English finder: 3 of 3 meanings",
      "nabang: banyan | strangler | tree",
      "nasi: fish | mullet",
      "ngai: tree",
    ]
    expect book_lines().has("ngai Eng tree")
    expect book_lines().last_items(3) == ["tree", "ngai", "banyan: nabang"]
  })
}

test "a short definition is filed in a language that has no gloss" with scenarios {
  with_tool(() => {
    journey = definition_xml("bi", "kambak long ples afta long wan longfala rod")
    write_inputs([
      defined_entry_xml("poe", "Pig.", definition_xml("bi", "pig")),
      defined_entry_xml("muli", "to go back; to come home again after a long journey", journey),
      defined_entry_xml("muli", "a kind of orange (with a thick green skin).", id: "copy of muli"),
      defined_entry_xml(
        "nu",
        "fresh stream",
        "<gloss lang='en'>water</gloss>" + definition_xml("bi", "wota blong dring"),
      ),
      defined_entry_xml("waka", "a canoe with a sail"),
    ])
    result = run_with_headings()
    expect result.stdout.lines() == [
      "Broken cross-references: 0",
      "Bislama finder: 2 of 5 meanings",
      "muli (1): missing, definition too long",
      "muli (2): missing, no translation",
      "waka: missing, no translation",
      "nu: dring | wota",
      "poe: pig",
      "English finder: 4 of 5 meanings",
      "waka: missing, definition too long",
      "muli (1): back | go",
      "muli (2): orange",
      "nu: water",
      "poe: Pig",
    ]
    expect result.stderr.contains("leave out 1 meaning with no Bislama or English gloss")
    expect book_lines().has("poe Eng Pig. Bis pig")
  })
}

test "the report follows the broken list, and has subsenses and meanings with only an example"
    with scenarios {
  with_tool(() => {
    south = variant_xml("ngei", ["South"])
    firewood = "<subsense><gloss lang='en'>firewood</gloss></subsense>"
    tree = sense_xml("tree", "<gloss lang='bi'>tri</gloss>{relation_xml("see", "gone")}{firewood}")
    write_inputs(
      [
        defined_entry_xml(
          "rara",
          "the month when mangoes ripen",
          "<gloss lang='bi'>manis blong mango</gloss>",
        ),
        entry_xml(
          "ngai",
          "{south}{tree}<sense><example>{form_xml("qaa", "Ngai lap.")}</example></sense>",
        ),
      ],
      "longest definition: 5\nbislama alphabet: a b d e f g h i j k l m n ng o p r s t u v w y",
    )
    expect run_with_headings().stdout.lines() == [
      "Broken cross-references: 1",
      "ngai, meaning 1: see \"gone\": no entry or sense has this id",
      "Bislama finder: 2 of 4 meanings",
      "ngai, meaning 2: missing, no translation",
      "ngai, meaning 3: missing, no translation",
      "ngai, meaning 1: tri",
      "rara: manis | mango",
      "English finder: 3 of 4 meanings",
      "ngai, meaning 3: missing, no translation",
      "ngai, meaning 1: tree",
      "ngai, meaning 2: firewood",
      "rara: mangoes | month | ripen | when",
    ]
  })
}

test "a longest definition of 0 files none, and 21 is refused" with scenarios {
  with_tool(() => {
    poe = defined_entry_xml(
      "poe",
      "pig",
      definition_xml("bi", "pig") + reversal_xml("bi", "pigpig"),
    )
    write_inputs([poe], "longest definition: 21")
    expect_refusal(
      "{command} --headings",
      "settings: longest definition: expected a whole number from 0 to 20",
    )

    write_inputs([poe], "longest definition: 0")
    expect run_with_headings().stdout.lines() == [
      "Broken cross-references: 0",
      "Bislama finder: 1 of 1 meanings",
      "poe: pigpig",
      "English finder: 0 of 1 meanings",
      "poe: missing, definition too long",
    ]
  })
}

test "a variant that's written down twice is one word" with scenarios {
  with_tool(() => {
    ngei = variant_xml("ngei", ["North"]) + variant_xml("ngei", ["South"])
    woka = variant_xml("waka", ["North"]) + variant_xml("woka", ["South"])
    write_inputs([
      entry_xml("ngai", ngei + sense_xml("tree")),
      entry_xml("waka", woka + sense_xml("canoe")),
      entry_xml(
        "nasi",
        variant_xml("nesi", ["South"]) + sense_xml("meat", dialects_xml(["North"])),
      ),
      entry_xml("nesi", relation_xml("variant-of", "nasi") + sense_xml("eel")),
    ])
    expect run_with_headings().stdout.lines().last_items(4)
      == ["nasi: meat", "nesi: eel", "ngai: tree", "waka: canoe"]
    expect book_lines()[2..11] == [
      "n",
      "nasi also nesi [South] [North] Eng meat",
      "nesi [South] variant of nasi Eng eel",
      "ng",
      "ngai also ngei [North, South] Eng tree",
      "ngei [North, South] variant of ngai",
      "w",
      "waka [North] also woka [South] Eng canoe",
      "woka [South] variant of waka [North]",
    ]
  })
}

test "a finder line doesn't give a headword the dialect that only its variant has" with scenarios {
  with_tool(() => {
    senses = sense_xml("tree")
      + sense_xml("canoe", dialects_xml(["South"]) + "<grammatical-info value='n'/>")
      + sense_xml("stick", dialects_xml(["North", "South"]))
      + sense_xml("post", dialects_xml(["East"]))
    write_inputs([
      entry_xml("ngai", dialects_xml(["North"]) + variant_xml("ngei", ["South"]) + senses),
    ])
    expect run_with_headings().stdout.lines().last_items(4) == [
      "ngai, meaning 1: tree",
      "ngai, meaning 2: canoe",
      "ngai, meaning 3: stick",
      "ngai, meaning 4: post",
    ]
    expect book_lines()[3]
      == "ngai [North] also ngei [South] 1. Eng tree 2. n [South] Eng canoe 3. [North, South] Eng stick 4. [East] Eng post"
    expect book_lines().last_items(12) == [
      "c",
      "canoe",
      "ngei [South] see ngai 2 n",
      "p",
      "post",
      "ngai 4 [East]",
      "s",
      "stick",
      "ngai 3 [North] also ngei [South]",
      "t",
      "tree",
      "ngai 1 [North] also ngei [South]",
    ]
  })
}

test "a placeholder in a definition is printed, but isn't filed or reported as one" with scenarios {
  with_tool(() => {
    write_inputs([
      entry_xml("a", sense_xml("?")),
      defined_entry_xml("lap", "big; ???"),
      defined_entry_xml("muli", "?; a kind of orange with a thick green skin"),
      defined_entry_xml("waka", "..."),
    ])
    result = run_with_headings()
    expect result.stdout.lines().last_items(5) == [
      "English finder: 2 of 4 meanings",
      "muli: missing, definition too long",
      "waka: missing, no translation",
      "a: ?",
      "lap: big",
    ]
    expect result.stderr.contains("leave out 2 meanings")
    expect book_lines().has("lap Eng big; ???") and book_lines().has("waka Eng ...")
  })
}
