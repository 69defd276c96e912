// What a meaning's reversals and definitions add to its glosses.
part of dictionary

// A Bislama or English form of a reversal, with its Language's tag. It's filed under itself, and
// under each of `mains`.
pub data Reversal { form: Form, mains: List<Text> = [] }

fn reversals_for(sense: Sense) -> List<Reversal> {
  sense.reversals.flat_map(reversal => reversal.forms.filter_map(form => {
    language = try Language.of_tag(form.language)
    Reversal { form: Form { ..form, language: language.tag }, mains: deepest(reversal, language) }
  }))
}

// The texts of the most deeply nested main that has any in this language.
fn deepest(reversal: lift.Reversal, language: Language) -> List<Text> {
  for main in reverse reversal.mains {
    forms = main.filter(form => Language.of_tag(form.language) == language)
    if not forms.is_empty() { return forms.map(form => form.text) }
  }

  []
}

// The definitions, split as glosses are. Each part loses a final full stop.
pub fn Meaning.definition_parts(self) -> List<Form> {
  var parts = List<Form>()
  for part in lift.split_forms(@definitions) {
    text = unicode.trim(part.text.trim_suffix("."))
    if not text.is_empty() { parts.push_unique(Form { ..part, text }) }
  }

  parts
}

// The glosses, then the reversals that the meaning doesn't already show, then the definitions.
pub fn Meaning.printed_forms(self) -> List<Form> {
  if @reversals.is_empty() { return @translations + @definitions }

  var shown = Set.of((@definitions + @definition_parts()).map(form => form.folded()))
  var forms = copy @translations
  for reversal in @reversals {
    if shown.add(reversal.form.folded()) and not @is_glossed(reversal.form) {
      forms.push(reversal.form)
    }
  }

  forms + @definitions
}

// A reversal such as "crab; shellfish" isn't split, so it may repeat several glosses in a row.
fn Meaning.is_glossed(self, reversal: Form) -> Bool {
  glosses = @translations.filter(form => form.language == reversal.language).map(form => form.text)
  count = lift.split_forms([reversal]).size
  any at in 0..glosses.size {
    spelling.fold(glosses[at..].first_items(count).join("; ")) == spelling.fold(reversal.text)
  }
}
