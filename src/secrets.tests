import server/scenarios { read_file, run_command, write_file }
import ./commands { book_lines, command, expect_book, run_with_headings, word_xml, write_inputs }
import ./lift_xml {
  defined_entry_xml, definition_xml, entry_xml, main_xml, mark_xml, marked_entry_xml, reversal_xml,
  sense_xml,
}
import ./main { sample_lift, sample_settings, with_tool }

fn gives_away(text: Str) -> Bool {
  Secrets.of(["nakūr", "'ai lap", "nasi", "--"], ordinary: ["Nasi"], alphabet: Alphabet.a_to_z())
    .found_in(text)
}

test "a secret is found however it's typed" {
  expect gives_away(each("NAKŪR!", "the ‘nakūr’s’ mask", "naku\u{304}r2_91fe", "na\u{ad}kūr-ku"))
  expect gives_away(
    each("Ko ’ai lap.", "ʼai-lap", "\u{2bb}ai lap", "\u{a78b}ai lap", "\u{a78c}ai lap")
  )
}

test "other words aren't secrets" {
  expect not gives_away(each("nakūru", "nakur", "ai lap", "'ai", "nasi", "--", ""))
}

test "a restricted word isn't shown in an example, a phrase or a broken reference" with scenarios {
  with_tool(() => {
    phrase = "<entry><lexical-unit><form><text>nu nakur</text></form></lexical-unit></entry>"
    write_file(
      "words.lift",
      sample_lift
        .replace("Ngai lap", "Ngai Nakur")
        .replace("gone", "nakur2_9f")
        .replace("</lift>", "{phrase}<entry/></lift>"),
    )
    result = run_command(command)
    expect result.stdout.lines()[1] == "nu: cf (not shown): no entry or sense has this id"
    expect result.stderr.lines()[..3] == [
      "reverser: part of ngai is left out, since it has a restricted word",
      "reverser: entry 4 of the file is left out, since it would show a restricted word",
      "reverser: entry 5 of the file is left out, since it has no headword",
    ]
    expect read_file("book.html") is some(page) and not page.lower_ascii().contains("nakur")

    write_file("settings", "{sample_settings}ordinary words: nakur")
    expect run_command(command).exit_code == 0 and book_lines().has("nu nakur")
    expect not book_lines().any(line => line.contains("mask"))
  })
}

test "nothing restricted reaches the book or the report through a reversal" with scenarios {
  with_tool(() => {
    big = reversal_xml("en", "nakur house")
      + reversal_xml("en", "roof", main_xml("en", "nakur", main_xml("en", "house")))
      + reversal_xml("en", "large")
      + definition_xml("bi", "bigfala; olsem nakur")
    write_inputs([
      entry_xml("nakur", mark_xml + sense_xml("mask", reversal_xml("en", "spirit face"))),
      entry_xml("lap", sense_xml("big", big)),
      entry_xml(
        "ata",
        sense_xml("person") + sense_xml("ghost", reversal_xml("en", "spirit", mark_xml)),
      ),
    ])
    result = run_with_headings()
    expect result.stdout.lines() == [
      "Broken cross-references: 0",
      "Bislama finder: 0 of 2 meanings",
      "ata: missing, no translation",
      "lap: missing, no translation",
      "English finder: 2 of 2 meanings",
      "ata: person",
      "lap: big | large",
    ]
    expect result.stderr.contains("part of lap is left out")
    page = book_lines().join(" ")
    expect not ["nakur", "spirit", "ghost", "roof", "house"].any(word => page.contains(word))
  })
}

test "an odd character beside a restricted word doesn't make a heading of it" with scenarios {
  with_tool(() => {
    write_inputs([
      marked_entry_xml("nakur", "mask"),
      defined_entry_xml("ta", "nakur&#xad;ku"),
      word_xml("tu", "plain; ≠nakur"),
    ])
    expect run_with_headings().stdout.lines().last_items(2)
      == ["English finder: 1 of 1 meanings", "ta: nakur\u{ad}ku"]
  })
}

test "an ordinary word frees just its own spelling, and not the restricted entry" with scenarios {
  with_tool(() => {
    write_inputs(
      [
        word_xml("nakur", "mask", mark_xml),
        word_xml("nakur lap", "big tree"),
        marked_entry_xml("tamat", "ghost"),
        word_xml("tamat lap", "big ghost"),
      ],
      "ordinary words: nakur",
    )
    expect_book(["nakur lap"], restricted: 2)
  })
}
