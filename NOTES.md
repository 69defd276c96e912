# Notes

## Open questions
- **How does the community mark an entry as restricted?** LIFT has no one way. We accept the usual
  ones, and the community can name its own. Where a mark is doubtful, the entry is left out.
- **Does the community's alphabet order the Bislama and English headings too?** We assume not, since
  it may lack letters that they need. It orders all local words, and each finder list runs from a to
  z unless the community gives that list an alphabet.

## Rules that must always hold
1. A restricted entry appears nowhere: not as an entry, a variant, a cross-reference, a finder item
   or a broken reference.
2. Every finder item leads to a printed meaning that carries that translation.
3. Every Bislama or English translation of a printed meaning can be looked up.
4. Two meanings are never run together, and a word is never offered for a dialect that lacks it.
5. Letters that the community declares to be one letter sort as one.
6. Every printed cross-reference leads to something that's printed. One that leads nowhere is listed
   as broken.
