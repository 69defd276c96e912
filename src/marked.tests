import ./lift { Example, Sense, Variant }
import ./samples { local, restricted, sense, word }

test "a mark counts as used on any part of an entry" {
  example = Example { forms: local("lap"), labels: restricted() }
  entry = each(
    Entry { ..word("nakur", ["mask"]), labels: restricted() },
    Entry { variants: [Variant { labels: restricted() }] },
    Entry { senses: [Sense { ..sense("mask"), labels: restricted() }] },
    Entry { senses: [Sense { examples: [example] }] },
  )
  expect is_used("restricted", [word("nasi"), entry]) and not is_used("tabu", [entry])
}
