import server/scenarios { run_command, write_file }
import ./commands { book_lines, command }
import ./lift_xml { entry_xml }
import ./main { with_tool }

test "each reference keeps its kind, and each broken one has a line of its own" with scenarios {
  with_tool(() => {
    relations = [("synonym", "nu"), ("antonym", "ta"), ("see", "u"), ("see", "x&#x9b;")].map(
      ((kind, id)) => "<relation type='{kind}' ref='{id}'/>"
    )
    others = ["nu", "ta", "u", "u"].map(headword => entry_xml(headword))
    write_file("words.lift", "<lift>{entry_xml("a", relations.join(""))}{others.join("")}</lift>")
    write_file("settings", "alphabet: a n t u")
    expect run_command(command).stdout.lines() == [
      "Broken cross-references: 2",
      "a: see \"u\": more than one entry or sense has this id",
      "a: see \"x\u{fffd}\": no entry or sense has this id",
    ]
    expect book_lines().has("a synonym nu antonym ta")
  })
}
