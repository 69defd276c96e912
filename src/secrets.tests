fn gives_away(text: Str) -> Bool {
  Secrets.of(["nakūr", "'ai lap", "nasi", "--"], ordinary: ["Nasi"], alphabet: Alphabet.a_to_z())
    .found_in(text)
}

test "a secret is found however it's typed" {
  expect gives_away(each("NAKŪR!", "the ‘nakūr’s’ mask", "naku\u{304}r2_91fe", "na\u{ad}kūr-ku"))
  expect gives_away(
    each("Ko ’ai lap.", "ʼai-lap", "\u{2bb}ai lap", "\u{a78b}ai lap", "\u{a78c}ai lap")
  )
}

test "other words aren't secrets" {
  expect not gives_away(each("nakūru", "nakur", "ai lap", "'ai", "nasi", "--", ""))
}
