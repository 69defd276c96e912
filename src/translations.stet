// What a meaning's reversals and definitions add to its glosses.
part of dictionary

// A Bislama or English form of a reversal, with its Language's tag. It's filed under itself, and
// under each of `mains`.
pub data Reversal { form: Form, mains: List<Text> = [] }

fn reversals_for(sense: Sense) -> List<Reversal> {
  sense.reversals.flat_map(reversal => reversal.forms.filter_map(form => {
    language = try Language.of_tag(form.language)
    Reversal { form: Form { ..form, language: language.tag }, mains: deepest(reversal, language) }
  }))
}

// The texts of the most deeply nested main that has any in this language.
fn deepest(reversal: lift.Reversal, language: Language) -> List<Text> {
  for main in reverse reversal.mains {
    forms = main.filter(form => Language.of_tag(form.language) == language)
    if not forms.is_empty() { return forms.map(form => form.text) }
  }

  []
}

pub fn Meaning.definition_parts(self) -> List<Form> { lift.split_definitions(@definitions) }

// The glosses, then the reversals that the meaning doesn't already show, then the definitions.
pub fn Meaning.printed_forms(self) -> List<Form> {
  claim every form in @translations + @definitions { result.has(form) }

  // A reversal is never dropped unless the reader can see it there anyway.
  claim every reversal in @reversals {
    any form in result { form.folded() == reversal.form.folded() }
      or any part in @definition_parts() { part.folded() == reversal.form.folded() }
      or @is_glossed(reversal.form)
  }

  if @reversals.is_empty() { return @translations + @definitions }
  unglossed = @reversals.map(reversal => reversal.form).filter(form => not @is_glossed(form))
  @translations + without_repeats(unglossed, @definitions + @definition_parts()) + @definitions
}

// Leaves out each form that repeats an earlier one or one of `others`, case aside.
fn without_repeats(forms: [Form], others: [Form]) -> List<Form> {
  claim every form in forms {
    any kept in result { kept.folded() == form.folded() }
      or any other in others { other.folded() == form.folded() }
  }

  var seen = Set.of(others.map(form => form.folded())), kept = List<Form>()
  for at, form in forms {
    invariant every done in forms[..at] { seen.has(done.folded()) }
    invariant every folded in seen {
      any each in kept { each.folded() == folded }
        or any other in others { other.folded() == folded }
    }

    if seen.add(form.folded()) { kept.push(form) }
  }

  kept
}

// A reversal such as "crab; shellfish" isn't split, so it may repeat several glosses in a row.
fn Meaning.is_glossed(self, reversal: Form) -> Bool {
  glosses = @translations.filter(form => form.language == reversal.language).map(form => form.text)
  count = lift.split_forms([reversal]).size
  any at in 0..glosses.size {
    spelling.fold(glosses[at..].first_items(count).join("; ")) == spelling.fold(reversal.text)
  }
}
