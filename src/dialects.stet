// Which dialects a word or a variant is offered for, in an article or in a finder line.
import ./dictionary { Dictionary, Variant }

// Another way to say a word, and the dialects that it's offered for.
pub data Alternative { article: Size, dialects: List<Text> }

spec fn is_linked(variant: Variant, other: Alternative, meaning: Size) -> Bool {
  variant.article == other.article and (variant.meaning is none or variant.meaning == meaning)
}

// The variants in the finder line for a meaning of the article at `at`. One that has meanings of
// its own is left out, since it's listed under those.
pub fn alternatives(dictionary: Dictionary, at: Size, meaning: Size) -> List<Alternative> {
  claim every other in result {
    variants = dictionary.articles[at].variants
    any variant in variants {
      is_linked(variant, other, meaning)
        and other.dialects.is_empty() == variant.dialects.is_empty()
    }
      and every dialect in other.dialects {
        any variant in variants {
          is_linked(variant, other, meaning) and variant.dialects.has(dialect)
        }
      }
  }

  claim every other in result {
    every dialect in other.dialects {
      allowed = dictionary.articles[at].meanings[meaning].dialects
      allowed.is_empty() or allowed.has(dialect)
    }
  }

  main = dictionary.articles[at]
  offered = main.variants.filter_map(variant => {
    article = dictionary.articles[variant.article]
    if variant.meaning is some(only) and only != meaning { return none }
    if not article.meanings.is_empty() { return none }
    dialects = try offered_for(variant.dialects, main.meanings[meaning].dialects)
    Alternative { article: variant.article, dialects }
  })

  once_each(offered)
}

// A variant may be linked both to a word and to one of its meanings.
fn once_each(offered: [Alternative]) -> List<Alternative> {
  claim every other in result {
    any each in offered {
      each.article == other.article and each.dialects.is_empty() == other.dialects.is_empty()
    }
      and every dialect in other.dialects {
        any each in offered { each.article == other.article and each.dialects.has(dialect) }
      }
  }

  Set.of(offered.map(each => each.article)).keys().map(article => joined(article, offered))
}

fn joined(article: Size, offered: [Alternative]) -> Alternative {
  claim result.article == article
  claim result.dialects.is_empty()
    == every each in offered { each.article != article or each.dialects.is_empty() }
  claim every dialect: Text {
    result.dialects.has(dialect)
      == any each in offered { each.article == article and each.dialects.has(dialect) }
  }

  var dialects = List<Text>()
  for each in offered {
    if each.article != article { continue }
    for dialect in each.dialects { dialects.push_unique(dialect) }
  }

  Alternative { article, dialects }
}

// The dialects to print after a headword in a finder line that offers `others`. `word` has its
// article's, and `meaning` those that have the meaning. It's none if they all say a variant
// instead.
pub fn headword_label(word: [Text], meaning: [Text], others: [Alternative]) -> List<Text>? {
  claim every dialect: Text {
    is_replaced = not (word.is_empty() or word.has(dialect))
      and any other in others { other.dialects.has(dialect) }
    (result is some(label) and label.has(dialect)) == (meaning.has(dialect) and not is_replaced)
  }

  // A headword with no label would be offered for every dialect.
  claim if result is some(label) {
    label.is_empty() == meaning.is_empty()
  } else {
    not others.is_empty()
  }

  label = meaning.filter(dialect => {
    word.is_empty() or word.has(dialect) or not others.any(other => other.dialects.has(dialect))
  })

  if label.is_empty() and not meaning.is_empty() { none } else { label }
}

// The variants to print in an article. `allowed` has the dialects of the meaning that they're
// printed under, if it names any.
pub fn offered_among(variants: [Variant], allowed: [Text]) -> List<Alternative> {
  variants.filter_map(variant => {
    Alternative { article: variant.article, dialects: try offered_for(variant.dialects, allowed) }
  })
}

// The dialects that have both a variant and a meaning, or none if they have no dialect in common.
// An empty list means that no dialect was named.
fn offered_for(variant: [Text], meaning: [Text]) -> List<Text>? {
  claim if result is some(offered) {
    every dialect in offered {
      variant.has(dialect) and (meaning.is_empty() or meaning.has(dialect))
    }
  }

  // Dropping all of a variant's dialects would offer it for every dialect.
  claim if result is some(offered) { offered.is_empty() == variant.is_empty() }
  claim if result is none {
    every dialect in variant { not meaning.has(dialect) }
  }

  if variant.is_empty() or meaning.is_empty() { return copy variant }
  common = variant.filter(dialect => meaning.has(dialect))
  if common.is_empty() { none } else { common }
}
