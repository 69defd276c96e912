# Notes

## Rules that must always hold
1. Nothing restricted appears anywhere: not as an entry, a meaning, a variant, a cross-reference, a
   finder item, a broken reference or a line of the report.
2. Every finder item leads to a printed meaning that shows its translation.
3. Every Bislama or English translation of a printed meaning can be looked up.
4. Two meanings are never run together, and a word is never offered for a dialect that lacks it.
5. Letters that the community declares to be one letter sort as one.
6. Every printed cross-reference leads to something that's printed. One that leads nowhere is listed
   as broken.
7. The report is true of the book: a meaning's line names just the headings that lead to it.
8. An id always wins over a headword.
9. Only different words get homograph numbers.

## Other rules
### Restrictions
- LIFT has no one way to mark an entry, so where a mark is doubtful, the entry is left out.
- A `not`, `no` or `non` doesn't deny a mark in the next item, as in `no; restricted to chiefs`, or
  one in single quotation marks.
- Two hyphens are a dash, and `<` and `>` are brackets. A mark of several words counts even if
  there's punctuation between them, as in `men - only`.
- Quotation marks are ignored in a whole value too, so `publish` with the value `'no'` is a mark, and
  so are those around a mark in the settings. Any other apostrophe in such a mark is a glottal stop,
  and has to be there.
- An annotation, an attribute or an added element has the same rule for its value as a note, and so
  does an annotation's text. Its name is read with that text only if it has no value.
- A name isn't split inside a word that's all in capitals, so `isRESTRICTED` has a mark.
- A mark such as `access = 2` or `publish = no` also matches as the phrase "access 2" or "publish no",
  as in a note that says so.
- A label that's named with a mark doesn't restrict if its whole value is `no`, `false` or `0`.
- An attribute or an element that LIFT doesn't define counts as a label on any part, as in
  `<gloss restricted="true">` or `<restricted/>`.
- `do-not-publish-in` restricts whichever publication it names.
- A mark on any other part, such as a pronunciation or a reversal, restricts the entry or meaning
  that it's in.
- A restricted meaning covers its subsenses. An entry is restricted if all of its meanings are.
- In finding duplicates, a definition counts as a translation. So does each of its parts, split as for
  the finder and without its final full stop, whatever its length or language, and even if it's a
  placeholder such as "???".
- In finding duplicates, a headword matches in any of its writing systems, whatever its case and
  punctuation, and a language whatever its region or script.
- In finding duplicates, each form of a reversal counts whole as a translation, in any language and
  even in a sense that isn't printed. Its mains don't count.
- An entry that shares an id with a restricted one is restricted.
- A variant is restricted if any of its main entries is. Restricting a variant leaves its main entry.
- A meaning is restricted if a relation in it says that it's a variant of something restricted.
- A relation's type has the word "variant" if it has "variants", or would if it were split before its
  capitals. A blank sense at either end stands for its word.
- An entry is made from what's named by a `_component-lexeme` relation with a `complex-form-type`, or
  by a `made from` relation. The whole entry is restricted even if that relation is in one meaning.
- An entry is left out whole if it has a broken link with a restricted spelling, of a kind that would
  restrict the entry or one of its meanings. Its own spelling doesn't become secret.
- A link that gives one entry's headword restricts just as it would with that entry's id.
- If a link gives a headword that several entries have, and any of them is restricted, the variant,
  compound or meaning that's linked to it is restricted. The others with that headword stay.
- If something restricted names its variant by such a headword, all the entries that have it are
  restricted, unless one of them, other than the entry that has the link, already is.
- A reference to such a headword is left out unlisted if fewer than two of those entries are printed,
  or if a `<variant ref>` that's marked, or is in an entry that's left out, gives it too. A variant
  that's linked by it is then left out as well.
- A link that gives the id of something that's deleted and restricted still restricts its variant or
  compound, even if that id is also a headword.
- A restricted variant is left out wherever it's written as a variant of the same word, even with a
  meaning of its own or a homograph.
- If an entry with only blank senses has a `<variant ref>`, restricting either end restricts both.
- If a restricted entry's `<variant ref>` names one sense of another entry, only that sense goes.
- A mark in the settings that nothing in the file has stops the run, since it may be misspelled.
- A restricted word's spelling is secret, unless an unrestricted entry with the same headword is
  printed with a gloss or a definition. One that differs in a declared letter doesn't count, and nor
  does such a spelling in `ordinary words`.
- With ta: restricted, ta is left out if it has the same translation, or if both are variants of one
  word. It may be the same word typed without its length mark.
- If ta: is restricted and ta is an ordinary word in one of those two ways, just ta: is secret, and
  ta:m is a longer word. Otherwise ta is secret too.
- An entry whose whole headword differs from a restricted word just in declared letters that are
  written with punctuation or digits, as ta? or taʼ does from ta, stays even if it has no meaning. It
  gets a `check` line. A phrase such as "ta? lap", or a longer word such as taʼai, goes.
- Restricted spellings are matched as whole words, in any case and any language. One that's inside a
  longer word, as with an affix, is printed. The title and language tags aren't searched.
- A `check` line goes by what's printed, and by a headword in any of its writing systems. A secret's
  five characters are counted without its accents and hyphens, but with its spaces.
- An entry is left out whole if its headword, a dialect or a word class has a restricted spelling.
- A reversal is left out whole, with a "part of" warning, if any form of it or of any of its mains has
  a restricted spelling, in whatever language.
- A meaning goes, with the references to and from it, if its glosses, definitions and examples all
  have restricted spellings.
- A reference to something restricted isn't listed as broken. A broken id that has a restricted
  spelling is listed as `(not shown)`.
- Homographs and meanings are numbered after the restricted ones are removed, so there are no gaps.

### The dictionary
- The headword is the citation form, or else the lexical unit. Its other writing systems are printed
  as variants, labeled with their tags. Phonetic forms are used only if there's no other.
- Glosses, definitions and examples are printed in every language. Notes, pronunciations,
  etymologies, pictures and reversals in other languages than Bislama and English aren't used.
- A reversal is printed after the glosses and before the definitions, unless the meaning already shows
  it in that language, case aside. It may be shown by glosses, by an earlier reversal, or by a
  definition or one of its parts, so "pig" isn't printed beside "Pig."
- Headwords that differ only by an invisible character or the shape of an apostrophe are homographs.
- A subsense is numbered as a meaning of its own. A sense with no text, or with only reversals,
  isn't printed or filed, and the references to and from it are its word's.
- Dialects come from `dialect` and `dialect-labels` traits. A meaning with none has its entry's.
  Their names have to match exactly, so South and south are two dialects.
- A writing system isn't a dialect, so a headword's first form and a variant's forms have no label.
- A deleted entry, or one with no headword, isn't printed, and a reference doesn't lead to it.
- A relation inside a `<variant>` is neither printed nor checked.
- A reference to an id that two entries or senses have is broken.
- A `ref` of any kind that's no entry's or sense's id is tried as a headword. If one entry has exactly
  that headword, it leads to that entry as a whole. If several do, it's broken.
- Only an entry's first headword counts for that, and not its other writing systems, a lexical unit
  that gave way to a citation form, or a variant that's written in it.
- A deleted entry counts neither by its ids nor by its headword. The id of an entry with no headword
  does count, so a reference to it is broken even if it's another entry's headword.
- A `ref` and a headword are compared as all text is read: in NFC, with each run of spaces made one.

### Variants
- An entry is a variant if it has a `variant-of` or `main` relation, or a `_component-lexeme` one with
  no `complex-form-type`. `<variant ref>` names a variant, or the main entry if its own has no senses.
  Blank senses count as none, unless the named entry says that it's the variant. Any other link, such
  as `Dialectal Variant`, is printed as a plain reference.
- Every variant has a line in the dictionary that points to its main entry. A chain is followed until
  it reaches an entry that has meanings or isn't a variant. One that never does is broken.
- A variant that's written in an entry is one word with that entry's other variants that look the same
  on paper, even through a chain, and with its other writing systems. It has the dialects of all its
  copies. An entry that only points on shares its written variants with what it points to.
- A written variant that looks like its own headword isn't printed, and adds its dialects to that
  entry's, even if the entry named none. So does one that looks like the word that its entry only
  points on to.
- Two entries stay two. A written copy goes with the first in the file that's that word's variant in
  its dialect, or else with the first.
- If a variant's entry names dialects, a copy's don't reach its own meanings or its other links. So if
  nesi [North] means "eel", and nasi has nesi written in it for the South, it reads
  `nesi [North] variant [North, South] of nasi`, and "eel" stays Northern.
- A word is a variant in the dialects that its link names, or else in its entry's, or else in those
  of the variant that it's reached through. Where those aren't the ones after its headword, its line
  says so, as in `variant [South] of nasi`.
- A link that still has no dialect has those of the variant's other links to the same word.
- A variant whose entry names no dialect has those of all its links, unless it's a variant of some
  word with no dialect named. They limit its own meanings too, so if nesi is the Southern form of
  nasi and also means "eel", the finder list has `nesi [South]` there.
- At a meaning that names dialects, a variant is offered only for those. An entry's own dialects
  don't limit its variants, since they say where that spelling is used.
- A variant of a sense that isn't printed points to the word, but isn't offered for its meanings.
- A variant with meanings of its own is in the finder lists under those, and names its main entry.

### The finder lists
- Glosses, reversals and short definitions are translations. In a gloss or a definition, a semicolon
  separates two, except in parentheses.
- Bislama is tagged `bi` or `bis`, and English `en` or `eng`. A list with no items isn't printed.
- A headword's label loses a dialect only to a variant that names it, and not to one with no label. An
  entry's dialects are those after its headword in the dictionary, even if they come from its links.
- A phrase is filed under each of its words but small words and remarks in parentheses. If that
  leaves none, it's filed under those. An invisible character, such as a soft hyphen, doesn't
  split a word.
- Each form of a reversal goes by its own language, and not by the reversal's type. It's filed whole,
  and also under the whole text of the most deeply nested `<main>` that has a form in that language.
  If there are several such forms at that depth, it's under each.
- Headings that differ only in case are one. Under a heading, a reversal adds no line that its meaning
  already has, case aside.
- If a meaning is printed with no gloss or reversal in a language, each part of its definitions in
  that language loses one final full stop, and is filed as a gloss is if it's short enough.
- Spaces separate a definition's words, so mother-in-law is one, and so is a dash that stands alone. A
  remark in parentheses isn't counted, and nor is the punctuation that's attached to it.
- `longest definition` is written in digits alone. 0 files nothing, not even a part that's all remark.
- The warning about meanings that the finder lists leave out counts those that are in neither list.

### The report
- `--headings` reports on Bislama and then English, even if a list is empty, and doesn't change the book.
- Each printed meaning has a line, and is named as in the broken list. The missing ones come first and
  then the rest, each in the dictionary's order.
- The reason is "definition too long" if the meaning is printed with a definition in that language
  that has a letter or a digit, and otherwise "no translation".
- Each heading is given once, spelled as in the book, in that finder's order. A control character is
  replaced, as it is in the broken list.

### Sorting
- The community's alphabet orders local words only, since it may lack letters that the finder lists
  need. Each of those runs from a to z unless it's given an alphabet.
- Case, the shape of an apostrophe and accents that the alphabet lacks don't change a letter.
- An accented character that's declared only in a pair, as in m̃w, sorts last when it's alone.
- A space sorts first, and letters that the alphabet lacks sort last. Other punctuation is ignored,
  but it splits a pair, so n-g is two letters.
