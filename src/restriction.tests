import ./lift { Example }
import ./samples { local, restricted, see, sense, variant_of, word }

fn screened(entries: [Entry]) -> List<Entry> { screen(entries, Marks.usual_and([])).entries }

fn secret_word() -> Entry { Entry { ..word("nakur", ["mask"]), labels: restricted() } }

fn secret_sense() -> Sense { Sense { ..sense("mask"), labels: restricted() } }

test "a marked entry goes, even if it has no id" {
  expect screened([secret_word(), word("nasi")]) == [word("nasi")]
  expect screened([Entry { ..secret_word(), ids: [], senses: [] }]).is_empty()
}

test "references to a marked entry or its senses go" {
  target = each("nakur", "mask")
  fish = Entry {
    ..word("nasi"),
    relations: see(target),
    variants: [Variant { forms: local("nikur"), target }],
    senses: [Sense { ..sense("fish"), relations: see(target) }],
  }

  expect screened([fish, secret_word()]) == [word("nasi", ["fish"])]
}

test "its variants go, however they're linked and in whatever order" {
  expect screened([
    variant_of("c", "d"),
    Entry { ..variant_of("a", "b"), variants: [Variant { target: "c" }] },
    word("c", ["face"]),
    variant_of("mask", "a"),
    Entry { ..word("nasi"), relations: see("d") },
    secret_word(),
  ]) == [word("nasi")]
}

test "a marked variant doesn't take its main entry with it" {
  expect screened([word("nasi"), Entry { ..variant_of("nasi", "nesi"), labels: restricted() }])
    == [word("nasi")]
}

test "an unmarked copy of a marked entry goes" {
  expect screened([word("nakur", ["face"]), secret_word()]).is_empty()
}

test "a marked sense, variant or example goes alone" {
  example = Example { forms: local("nasi lap"), labels: restricted() }
  fish = Entry {
    ..word("nasi"),
    variants: [Variant { forms: local("nesi"), labels: restricted() }],
    senses: [secret_sense(), Sense { ..sense("fish"), examples: [example] }],
  }

  expect screened([fish, variant_of("mask", "nosi")]) == [word("nasi", ["fish"])]
}

test "an entry goes if all of its meanings are marked" {
  expect screened([Entry { ..word("nakur"), senses: [secret_sense(), Sense {}] }]).is_empty()
}
