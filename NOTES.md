# Notes

## Rules that must always hold
1. Nothing restricted appears anywhere: not as an entry, a meaning, a variant, a cross-reference, a
   finder item, a broken reference or a line of the report.
2. Every finder item leads to a printed meaning that shows its translation.
3. Every Bislama or English translation of a printed meaning can be looked up.
4. Two meanings are never run together, and a word is never offered for a dialect that lacks it.
5. Letters that the community declares to be one letter sort as one.
6. Every printed cross-reference leads to something that's printed. One that leads nowhere is listed
   as broken.
7. The report is true of the book: a meaning's line names just the headings that lead to it.
8. An id always wins over a headword.
9. Only different words get homograph numbers.

## Other rules
These add to what SPEC.md and README.md say.

### Marks
- LIFT has no one way to mark an entry, so where a mark is doubtful, the entry is left out.
- A mark in the settings that nothing in the file has stops the run, since it may be misspelled.
- An attribute or an element that LIFT doesn't define is a label too, as in `<gloss restricted="true">`
  or `<restricted/>`, and its value is read as a note's is. So are an annotation's value and its text,
  but its name goes with that text only if it has no value.
- A label that's named with a mark doesn't restrict if its whole value is `no`, `false` or `0`.
  Otherwise the value doesn't matter, so `do-not-publish-in` restricts whichever publication it names.
- A name isn't split inside a word that's all in capitals, so `isRESTRICTED` has a mark.
- Two hyphens are a dash, and `<` and `>` are brackets. A mark of several words counts whatever the
  punctuation between them, as in `men - only`, or "publish no" for `publish = no`.
- Quotation marks are ignored in a whole value and around a mark in the settings, and a `not`, `no` or
  `non` doesn't deny a mark that's in single ones. Any other apostrophe in a mark in the settings is a
  glottal stop, and has to be there.
- A mark on any other part, such as a pronunciation or a reversal, restricts the entry or meaning
  that it's in.

### What goes with a restricted word
- A restricted meaning covers its subsenses. An entry is restricted if all of its meanings are, or if it
  shares an id with a restricted one.
- In finding duplicates, a headword matches in any of its writing systems, whatever its case and
  punctuation, and a language matches whatever its region or script. A definition's parts are split as
  for the finder, but count at any length, in any language and even as placeholders. Each form of a
  reversal counts whole, even in a sense that isn't printed, and its mains don't count.
- A variant, whether it's an entry or a meaning, is restricted if anything that it's a variant of is.
- A restricted variant is left out wherever it's written as a variant of the same word, even with a
  meaning of its own or a homograph.
- A duplicate or such a copy goes even if it differs in a declared letter, since ta may be the
  restricted ta: typed without its length mark.
- A relation's type has the word "variant" if it has "variants", or would if it were split before its
  capitals. A blank sense at either end stands for its word.
- If an entry with only blank senses has a `<variant ref>`, restricting either end restricts both. If a
  restricted entry's `<variant ref>` names one sense of another entry, only that sense goes.
- An entry is made from what's named by a `made from` relation, or by a `_component-lexeme` one with a
  `complex-form-type`. The whole entry is restricted even if that relation is in one meaning.
- An entry that's left out for a broken link doesn't make its own spelling secret.
- If a restricted word names its variant by a headword that several entries have, the word itself
  doesn't count as the one that's restricted already.
- A reference to such a headword is left out unlisted if fewer than two of those entries are printed, or
  if a `<variant ref>` that's marked, or is in an entry that's left out, gives it too. A variant that's
  linked by it is then left out as well.
- A link that gives the id of something that's deleted and restricted still restricts its variant or
  compound, even if that id is also a headword.
- A reference to something restricted isn't listed as broken. A broken id that has a restricted
  spelling is listed as `(not shown)`.
- Homographs and meanings are numbered after the restricted ones are removed, so there are no gaps.

### Secret spellings
- Secrets are matched as whole words, in any case and any language. One that's inside a longer word, as
  with an affix, is printed. If ta: is secret and ta is an ordinary word, ta:m is a longer word.
- An entry is left out whole if its headword, a dialect or a word class has a secret. But one whose
  whole headword differs from a secret just in declared letters that are written with punctuation or
  digits stays, even if it has no meaning. A phrase such as "ta? lap" goes.
- A reversal is left out whole, with a "part of" warning, if any form of it or of any of its mains has
  a secret, in whatever language.
- A meaning goes, with the references to and from it, if its glosses, definitions and examples all
  have secrets.
- A `check` line goes by what's printed, and by a headword in any of its writing systems. A secret's
  five characters are counted without its accents and hyphens, but with its spaces.

### The dictionary
- The headword is the citation form, or else the lexical unit. Its other writing systems are printed
  as variants, labeled with their tags, though a written variant's forms aren't. Phonetic forms are
  used only if there's no other.
- Headwords that differ only by an invisible character or the shape of an apostrophe are homographs.
- Glosses, definitions and examples are printed in every language. Notes, pronunciations,
  etymologies, pictures and reversals in other languages than Bislama and English aren't used.
- A reversal is printed after the glosses and before the definitions, unless it repeats one of them.
- A subsense is numbered as a meaning of its own. A sense with no text, or with only reversals, is
  blank. It isn't printed or filed, and the references to and from it are its word's.
- Dialects come from `dialect` and `dialect-labels` traits. Their names have to match exactly, so South
  and south are two dialects.
- A deleted entry, or one with no headword, isn't printed, and a reference doesn't lead to it. The id of
  one with no headword still wins over another entry's headword, so a reference to it is broken.
- A reference to an id that two entries or senses have is broken.
- A `ref` and a headword are compared as all text is read: in NFC, with each run of spaces made one.
- A relation inside a `<variant>` is neither printed nor checked.

### Variants
- An entry is a variant if it has a `variant-of` or `main` relation, or a `_component-lexeme` one with
  no `complex-form-type`. `<variant ref>` names a variant, or the main entry if its own has no senses.
  Blank senses count as none, unless the named entry says that it's the variant. Any other link, such
  as `Dialectal Variant`, is printed as a plain reference.
- Every variant has a line in the dictionary that points to its main entry. A chain is followed until
  it reaches an entry that has meanings or isn't a variant. One that never does is broken.
- A variant of a sense that isn't printed points to the word, but isn't offered for its meanings.
- A variant with meanings of its own is in the finder lists under those, and names its main entry.
- Copies of a variant are one word if they look the same on paper, even through a chain or as a writing
  system. An entry that only points on shares its written variants with what it points to. If two
  entries could take a copy, it goes with the first in the file that's that word's variant in its
  dialect, or else with the first.
- A written variant isn't printed if it looks like its own headword, or like the word that its entry
  only points on to. It adds its dialects to that word's entry, even if the entry named none.

### A variant's dialects
- A word is a variant in the dialects that its link names, or else in its entry's, or else in those of
  the variant that it's reached through, or else in those of its other links to the same word. Where
  those aren't the ones after its headword, its line says so, as in `variant [South] of nasi`.
- A variant whose entry names no dialect has those of all its links, unless it's a variant of some
  word with no dialect named. They limit its own meanings too, so if nesi is the Southern form of
  nasi and also means "eel", the finder list has `nesi [South]` there.
- If a variant's entry names dialects, a copy's don't reach its own meanings or its other links. So if
  nesi [North] means "eel", and nasi has nesi written in it for the South, it reads
  `nesi [North] variant [North, South] of nasi`, and "eel" stays Northern.
- An entry's own dialects don't limit its variants, since they say where that spelling is used.
- In a finder line, a headword loses a dialect only to a variant that names it, and not to one with no
  label. Its dialects are those after it in the dictionary, even if they come from its links.

### The finder lists
- Bislama is tagged `bi` or `bis`, and English `en` or `eng`. A list with no items isn't printed.
- In a gloss or a definition, a semicolon separates two translations, except in parentheses. Each part
  of a definition loses one final full stop.
- A phrase is filed under each of its words but small words and remarks in parentheses. If that
  leaves none, it's filed under those. An invisible character, such as a soft hyphen, doesn't
  split a word.
- Each form of a reversal goes by its own language, and not by the reversal's type. It's filed whole,
  and also under the whole text of each form in that language of the most deeply nested `<main>` that
  has any.
- Headings that differ only in case are one. Under a heading, a reversal adds no line that its meaning
  already has, case aside.
- Spaces separate a definition's words, so mother-in-law is one, and so is a dash that stands alone. A
  remark in parentheses isn't counted, and nor is the punctuation that's attached to it.
- `longest definition` is written in digits alone. 0 files nothing, not even a part that's all remark.
- The warning about meanings that the finder lists leave out counts those that are in neither list.

### The report
- It covers both languages even if a list is empty. Each printed meaning has a line, and is named as in
  the broken list. The missing ones and the rest are each in the dictionary's order.
- A missing meaning's reason is "definition too long" if it's printed with a definition in that language
  that has a letter or a digit, and otherwise "no translation".
- Each heading is given once, spelled as in the book, in that finder's order. A control character is
  replaced, as it is in the broken list.

### Sorting
- The community's alphabet orders local words only, since it may lack letters that the finder lists need.
- Case, the shape of an apostrophe and accents that the alphabet lacks don't change a letter. An
  accented character that's declared only in a pair, as in m̃w, sorts last when it's alone.
- A space sorts first, and letters that the alphabet lacks sort last. Other punctuation is ignored,
  but it splits a pair, so n-g is two letters.
