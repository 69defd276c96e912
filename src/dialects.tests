import ./lift { Entry, Sense }
import ./samples { compiled, local, restricted, sense, variant_of, word }

test "a variant is offered only for the meanings and dialects that have it" {
  dictionary = compiled([
    Entry {
      ..word("nasi"),
      senses: [sense("fish"), Sense { ..sense("meat"), dialects: ["North", "Hills"] }],
      variants: [
        lift.Variant { forms: local("nesi"), dialects: ["South"] },
        lift.Variant { forms: local("nisi"), dialects: ["South", "Hills"] },
      ],
    },
    variant_of("meat", "nosi"),
    Entry { ..variant_of("nasi", "nusi"), senses: [sense("eel")] },
  ])
  offered = [0, 1].map(meaning => {
    alternatives(dictionary, 0, meaning)
      .map(other => "{dictionary.articles[other.article].headword}[{other.dialects.join(",")}]")
      .join(" ")
  })

  expect offered == ["nesi[South] nisi[South,Hills]", "nisi[Hills] nosi[]"]
}

test "a variant of a meaning that was left out isn't offered for the word's other meanings" {
  dictionary = compiled([
    word("nasi", ["fish", "nakur mask"]),
    variant_of("nakur mask", "nesi"),
    variant_of("nesi", "nisi"),
    Entry { ..word("nakur"), labels: restricted() },
  ])
  expect dictionary.articles.map(article => article.mains.size) == [0, 1, 1]
  expect alternatives(dictionary, 0, 0) == []
}
