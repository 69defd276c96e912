// What a meaning's line shows of its reversals and definitions.
import ./lift_xml { entry_xml, sense_xml }
import ./printing { print, read_lines }

// The line of an entry's only meaning, which has these English texts.
fn meaning_line(gloss: Str, reversals: [Text], definition: Str) -> Text {
  inside = reversals.map(text => "<reversal><form lang='en-AU'>{text}</form></reversal>").join("")
    + "<definition><form lang='eng'>{definition}</form></definition>"
  read_lines(
    print("<lift>{entry_xml("nu", sense_xml(gloss, inside, id: "1s"), id: "1")}</lift>").page
  )[1]
}

test meaning_line {
  "k.o.tree", ["banyan", "Banyan", "fig"], "a tall tree" => "meaning | Eng k.o.tree; banyan; fig; a tall tree"
  "tree; wood", ["Wood", "log"], ""                      => "meaning | Eng tree; wood; log"
  "mud crab", ["crab; shellfish", "crab"], ""            => "meaning | Eng mud crab; crab; shellfish; crab"
  "crab; shellfish; claw", ["Crab; shellfish"], ""       => "meaning | Eng crab; shellfish; claw"
  "crab; claw; shellfish", ["crab; shellfish"], ""       => "meaning | Eng crab; claw; shellfish; crab; shellfish"
  "log (old; dry; big)", ["dry"], ""                     => "meaning | Eng log (old; dry; big); dry"
  "", ["pig", "boar", "pig; boar.", "sow"], "Pig; boar." => "meaning | Eng sow; Pig; boar."
}

test "a reversal is printed in its form's language, if that's Bislama or English" {
  forms = "<form lang='bis'>crab</form><form lang='fr'>crabe</form><form lang='en'>crab</form>"
  sense = sense_xml("crab", "<reversal type='fr'>{forms}</reversal>", id: "1s")
  expect read_lines(print("<lift>{entry_xml("nu", sense, id: "1")}</lift>").page)[1]
    == "meaning | Bis crab | Eng crab"
}
