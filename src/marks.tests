fn restricts(name: Str, value: Str) -> Bool {
  Marks.usual_and(["tabu", "men only"]).found_in([Label { name, value }])
}

test "the usual marks and the community's own restrict" {
  expect restricts("restricted", "true") and restricts("Restricted", "")
  expect restricts("restrictions", "no women") and restricts("access-restriction", "chiefs")
  expect restricts("do-not-publish-in", "Main Dictionary")
  expect restricts("status", "RESTRICTED") and restricts("", "Restricted: ask the chief")
  expect restricts("tabu", "yes") and restricts("access", "Men-only")
}

test "other labels don't" {
  expect not restricts("restricted", each("no", "False", "0"))
  expect not restricts("status", each("unrestricted", "confirmed", "men", ""))
  expect not restricts("", "Its use is restricted to the coast")
}

test "a mark that stands alone in a value restricts, whatever is around it" (
  before: Text,
  after: Text,
) {
  mark = each("restricted", "Men-only")
  (opening, closing) =
    each((", ", ","), ("; ", ";"), (". ", "."), (": ", "!"), ("/", "/"), (" (", ")"))
  expect restricts("access", "sacred {before}{opening}{mark}{closing}{after}")
}

test "a later part of a value that only uses the word doesn't restrict" {
  expect not restricts("usage", each("Rare; restricted to the coast", "open, not restricted"))
}
