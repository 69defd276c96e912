import server/scenarios { write_file }
import ./commands { command, expect_refusal, word_xml, write_inputs }
import ./lift { Example, Sense, Variant }
import ./lift_xml { trait_xml }
import ./main { sample_settings, with_tool }
import ./samples { local, restricted, sense, word }

test "a mark counts as used on any part of an entry" {
  example = Example { forms: local("lap"), labels: restricted() }
  entry = each(
    Entry { ..word("nakur", ["mask"]), labels: restricted() },
    Entry { variants: [Variant { labels: restricted() }] },
    Entry { senses: [Sense { ..sense("mask"), labels: restricted() }] },
    Entry { senses: [Sense { examples: [example] }] },
  )
  expect is_used("restricted", [word("nasi"), entry]) and not is_used("tabu", [entry])
}

test "a misspelled mark stops the book" with scenarios {
  with_tool(() => {
    write_file("settings", sample_settings.replace("tabu", "tabuu"))
    expect_refusal(command, "nothing is marked \"tabuu\", so correct that mark or remove it")
  })
}

test "a name and a value that no label has stop the book" with scenarios {
  with_tool(() => {
    write_inputs(
      [word_xml("ata", "spirit", trait_xml("access", "2"))],
      "restricted marks: access = 3",
    )
    expect_refusal(command, "nothing is marked \"access = 3\", so correct that mark or remove it")
  })
}
