// Helpers for the tests that run the command, inside main.tests' `with_tool`.
import server/scenarios { CommandResult, read_file, run_command, write_file }
import ./lift_xml { entry_xml, relation_xml, sense_xml }
import ./samples { visible_lines }

pub const command = "words.lift --settings settings --out book.html"

pub fn book_lines() -> List<Text> { visible_lines(read_file("book.html") else panic("no book")) }

pub fn write_inputs(entries: [Text], more_settings: Str = "") {
  write_file("words.lift", "<lift>{entries.join("")}</lift>")
  write_file("settings", "alphabet: a b d e i k l m n ng o p r s t u v w\n{more_settings}")
}

// It has a broken reference, so the broken list shows whether it's printed.
pub fn word_xml(headword: Str, gloss: Str, inside: Str = "", id: Str? = none) -> Text {
  entry_xml(headword, inside + relation_xml("see", "gone") + sense_xml(gloss), id)
}

// The book has just these headwords, each with its broken reference.
pub fn expect_book(headwords: [Text], restricted: Int) {
  broken = headwords.map(word => "{word}: see \"gone\": no entry or sense has this id\n")
  result = run_command(command)
  expect result.exit_code == 0
  expect result.stdout == "Broken cross-references: {headwords.size}\n{broken.join("")}"
  expect result.stderr.ends_with("reverser: entries left out as restricted: {restricted}\n")

  page = read_file("book.html") else panic("no book")
  articles = page.split_text("<p id=").list()[1..]
  expect articles.map(text => copy (text.cut_text("<b>").1 else "").cut('<').0) == headwords
}

pub fn expect_broken(lines: [Text]) {
  result = run_command(command)
  expect result.exit_code == 0
  expect result.stdout.lines().map(line => copy line)
    == ["Broken cross-references: {lines.size}"] + lines
}

pub fn expect_refusal(arguments: Str, message: Str) {
  expect run_command(arguments) == CommandResult { exit_code: 1, stderr: "reverser: {message}\n" }
  expect read_file("book.html") is none
}

// Also checks that the option changes nothing but standard output.
pub fn run_with_headings() -> CommandResult {
  plain = run_command(command)
  page = read_file("book.html")
  result = run_command("{command} --headings")
  expect result.exit_code == 0 and read_file("book.html") == page
  expect result.stdout.starts_with(plain.stdout) and result.stderr == plain.stderr
  result
}
