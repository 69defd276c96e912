// The command as a whole. Each rule's own tests are beside the module that has the rule.
import server/scenarios { CommandResult, check_all_or_nothing, run_command, write_file }
import ./commands { book_lines, command, expect_refusal, run_with_headings, word_xml, write_inputs }
import ./lift_xml { trait_xml }

pub const sample_lift = """
  <lift version="0.13">
    <entry id="ngai">
      <lexical-unit><form lang="qaa"><text>ngai</text></form></lexical-unit>
      <trait name="dialect" value="North"/>
      <sense id="tree">
        <grammatical-info value="n"/>
        <gloss lang="bi"><text>tri</text></gloss>
        <gloss lang="en"><text>tree; wood</text></gloss>
        <definition><form lang="en"><text>any &lt;b&gt; tall plant</text></form></definition>
        <example>
          <form lang="qaa"><text>Ngai lap.</text></form>
          <translation><form lang="en"><text>A big tree.</text></form></translation>
        </example>
      </sense>
      <sense><trait name="dialect" value="Hills"/><gloss lang="fr"><text>canot</text></gloss></sense>
    </entry>
    <entry id="nu">
      <lexical-unit><form lang="qaa"><text>nu</text></form></lexical-unit>
      <sense><gloss lang="en"><text>water</text></gloss><relation type="cf" ref="gone"/></sense>
      <variant><form lang="qaa"><text>niu</text></form><trait name="dialect" value="South"/></variant>
      <relation type="see" ref="tree"/>
      <relation type="see" ref="nakur"/>
    </entry>
    <entry id="nakur">
      <lexical-unit><form lang="qaa"><text>nakur</text></form></lexical-unit>
      <trait name="access" value="tabu"/>
      <sense><gloss lang="en"><text>mask</text></gloss></sense>
    </entry>
  </lift>
  """

pub const sample_settings = "title: Our words\nalphabet: a i k n ng r u\nrestricted marks: tabu\n"

// Runs the real main, and the real Python, on a simulated machine that has the two samples.
pub fn with_tool(scene: fn()) {
  files = [("words.lift", sample_lift), ("settings", sample_settings)]
  scenarios.run(main, autostart: false, files: files.map(x => (x.0, x.1.bytes)), scene)
}

test "the book has what isn't restricted, in the community's order" with scenarios {
  with_tool(() => {
    expect run_command(command) == CommandResult {
      stdout: "Broken cross-references: 1\nnu: cf \"gone\": no entry or sense has this id\n",
      stderr: "reverser: the finder lists leave out 1 meaning with no Bislama or English gloss\n"
        + "reverser: entries left out as restricted: 1\n",
    }

    expect book_lines() == [
      "Our words",
      "Dictionary · Bislama finder · English finder",
      "n",
      "niu [South] variant of nu",
      "nu also niu [South] Eng water see ngai 1 [North]",
      "ng",
      "ngai [North] 1. n Bis tri Eng tree; wood; any <b> tall plant • Ngai lap. ‘A big tree.’ 2. [Hills] fr canot",
      "Bislama finder",
      "t",
      "tri",
      "ngai 1 [North] n",
      "English finder",
      "t",
      "tree",
      "ngai 1 [North] n",
      "w",
      "water",
      "nu also niu [South]",
      "wood",
      "ngai 1 [North] n",
    ]
  })
}

test "bad input is refused, and no book is saved" with scenarios {
  with_tool(() => {
    expect_refusal("none -s settings -o book.html", "none: no such file or folder")
    expect_refusal("settings -s settings -o book.html", "settings: line 1, column 1: syntax error")
    expect_refusal(
      "words.lift -s words.lift -o book.html",
      "words.lift: line 1: expected a name, a colon and a value",
    )
    expect_refusal("words.lift -s settings -o ./words.lift", "--out is one of the inputs")
    expect_refusal("words.lift -s settings -o settings", "--out is one of the inputs")
    expect run_command("words.lift").exit_code == 2
  })
}

test "whatever fails, the book is the old one or the new one" with scenarios {
  with_tool(() => {
    write_file("book.html", "the old book")
    check_all_or_nothing(command)
  })
}

test "a damaged file or a misspelled setting saves no book" with scenarios {
  with_tool(() => {
    write_file("words.lift", "<lift>\n<entry></lift>")
    expect_refusal(command, "words.lift: line 2, column 10: mismatched tag")

    write_inputs([word_xml("nakur", "mask", trait_xml("access", "tabu"))], "restricted mark: tabu")
    expect_refusal(command, "settings: line 2: there's no setting named \"restricted mark\"")
  })
}

const example_lift: [u8] = embed "../example/words.lift"
const example_settings: [u8] = embed "../example/settings.txt"

test "the example gives what README.md shows" with scenarios {
  with_tool(() => {
    write_file("words.lift", example_lift)
    write_file("settings", example_settings)
    result = run_with_headings()
    expect result.stderr == "reverser: entries left out as restricted: 1\n"
    expect result.stdout.lines()[..12] == [
      "Broken cross-references: 1",
      "nu: see \"tasi\": no entry or sense has this id",
      "Bislama finder: 8 of 8 meanings",
      "kape: krab",
      "muli (1): kambak",
      "muli (2): aranis",
      "m̃atu: kokonas | krab",
      "nu: wota",
      "ngai, meaning 1: tri | wud",
      "ngai, meaning 2: kenu",
      "waka: kenu",
      "English finder: 8 of 8 meanings",
    ]

    page = book_lines().join("\n")
    crab = "coconut crab: m̃atu n also m̃etu [South]"
    expect page.contains(
      "canoe\nngai 2 [North] n\nwaka [South] n\ncoconut\n{crab}\ncrab\nkape n\n{crab}"
    )
  })
}
