# Reviews

## 2027-01-07, at 287a13b
Four bugs, all in restricted words. The first three print a marked entry with no warning.

### Bugs
Each input is the whole of a `<lift>`. The settings are just an alphabet, unless they're given.

**1. A mark in an annotation's text is missed.**

    <entry><lexical-unit><form lang="qaa"><text>nakur</text></form></lexical-unit>
      <annotation name="comment"><form lang="en"><text>Restricted: men only</text></form></annotation>
      <sense><gloss lang="en"><text>mask</text></gloss></sense></entry>

- Right: nakur is left out. LIFT lets an annotation hold text, as a note does. README.md says "In a
  note, a field, an annotation or an attribute, put the mark first", and this does.
- Seen: nakur is in the dictionary and the English finder, with exit code 0 and `entries left out as
  restricted: 0`. The same words in a `<note>`, or in the annotation's `value`, do restrict it.

**2. A mark in single quotation marks is missed.** In the entry above, replace the annotation with:

    <note><form lang="en"><text>‘Restricted’</text></form></note>

- Right: nakur is left out, since the note has the mark by itself and begins with it (README.md,
  "Restricted words"). `“Restricted”` and `"Restricted"` do restrict it.
- Seen: nakur is printed, and the count is 0. `'Restricted'` and `Sacred, 'restricted'` are missed too.
  So is `'tabu'` with `restricted marks: tabu`, and if another entry has a plain `tabu`, nothing
  stops the run.

**3. A note that says `publish = no` is missed.** In the same entry, use:

    <note><form lang="en"><text>publish = no</text></form></note>

- Right: nakur is left out. README.md says that `publish = no` is always a mark, and NOTES.md that a
  mark of this form "also matches as the phrase …, as in a note that says so".
- Seen: nakur is printed, and the count is 0. `publish=false` in a note, and
  `<trait name="status" value="publish = no"/>`, are missed too. With `restricted marks: publish = no`
  in the settings, the same note does restrict it.

**4. An ordinary word is dropped if a restricted one follows its glottal stop.** With
`alphabet: a i k l m n p r s t u ʼ`, whose last letter is U+02BC:

    <entry><lexical-unit><form lang="qaa"><text>ai</text></form></lexical-unit>
      <trait name="status" value="restricted"/>
      <sense><gloss lang="en"><text>mask</text></gloss></sense></entry>
    <entry><lexical-unit><form lang="qaa"><text>taʼai</text></form></lexical-unit>
      <sense><gloss lang="en"><text>sea</text></gloss></sense></entry>

- Right: taʼai is printed, as taai is. The community has declared ʼ a letter, and NOTES.md says that a
  restricted spelling "that's inside a longer word … is printed".
- Seen: `entry 2 of the file is left out, since it would show a restricted word`. Examples with taʼai
  go too, and so do references to it. `ordinary words: taʼai` doesn't bring it back.

### For the owner to decide
Each of these was seen, and may be deliberate. Here nakur is restricted.

Printed with no line to check:
- **A marked example's copy.** The same sentence, unmarked under another entry, is printed. So is a
  copy of a restricted meaning's example.
- **Headwords that hold more than one spelling.** With `nakur(a)`, `tamat, temet` or `wolos2`
  restricted, examples with nakur, nakura, temet or wolos are printed.
- **A duplicate with a citation form.** With kur "dance mask" restricted, another entry with the
  lexical unit kur, the citation form nakur and the same gloss is printed.
- **Marks later in a note:** `Sacred. Restricted to men.`, `1. Restricted to men`, `Sacred - restricted`,
  `Sacred [restricted]`, `highly restricted`, and `Restricted` on a second line. A `publish` field
  that says `No.` isn't a mark either.
- **Near spellings.** The gloss "house for nakurku" is printed, and makes a finder heading of nakurku.
  An example with nakor is printed.
- **Other links.** A word that's `derived from` nakur stays. So does a compound that's `made from`
  "Nakur", with a capital, though that link is listed as broken.

Printed with a line to check:
- **Duplicates** that are glossed "a mask" beside "mask", or "drum." beside the definition "Mask; drum.",
  or that are spelled like the restricted entry's variant and have its gloss. The spelling then stops
  being secret, so every example that has it is printed, with no line of its own.
- **A homograph** that a restricted word names as its variant, if another with that headword is restricted.

Lost or mislabeled with no warning:
- A sense that has only a reversal isn't printed, filed or in the `--headings` report.
- An entry inside a wrapper such as `<entries>`, a second `<lift>` or another entry is skipped, and so
  is a `<sense>` inside a `<sense>`. None is valid LIFT, but a file that's typed by hand could have them.
- In `<variant ref="x"><form>…</form></variant>`, the form isn't printed, even if x is spelled otherwise.
- A word that's only written in `qaa-x-south` has no dialect label.

Left out to be safe:
- NOTES.md's two open questions. A variant that's linked to an ordinary word by its headword goes if a
  homograph is restricted, or if a deleted, restricted entry has that headword as its id. It shows
  only in the count. In the first case a plain reference goes too, unlisted.
- A live entry goes, with a warning, if it shares its id with a deleted, unmarked one such as "nakur lap".

### What else was tried
Nothing wrong was found in these.
- 2,500 random files with marks, homographs, deleted entries, dialects and five kinds of link. Giving
  headwords for ids never changed the book, the broken list, the report or the warnings, and every link
  had its place. Shuffling the entries changed only the numbers of variants that are spelled alike.
- 40 shuffled alphabets with ng, ngg, gh, mw, m̃, ā and ʼ, in NFC and NFD, against a separate sort.
- Files that are empty, cut short, doubled, in UTF-16 or piped in, the book as input, `--out` as a
  link to the input, and a full disk for the broken list. A refused file leaves the old book as it was.
- 30,000 entries in 60 MB take 12 s and 380 MB, and in 170 MB take 20 s and 790 MB. 25,000 restricted
  entries take 9 s, and 3,000 restricted phrases that begin with one common word take 20 s.

No real LIFT export was at hand, and the pages weren't opened in a browser.

## 2027-01-07, at 54d1786
Four more bugs. The first two print a restricted word, and the others mislabel a variant. The code is
as it was at the review above, so its four are still open.

### Bugs
Each input is the whole of a `<lift>`. The settings are just an alphabet, unless they're given.

**1. A "no" cancels a trait's mark across a dash or a bracket.**

    <entry><lexical-unit><form lang="qaa"><text>nakur</text></form></lexical-unit>
      <trait name="public" value="No - restricted to chiefs"/>
      <sense><gloss lang="en"><text>mask</text></gloss></sense></entry>

- Right: nakur is left out. NOTES.md says that a no "doesn't deny a mark across punctuation, as in
  `no; restricted to chiefs`", and that value does restrict it.
- Seen: nakur is in the dictionary and the English finder, with exit code 0 and `entries left out as
  restricted: 0`. So it is with `no — restricted`, `no [restricted]`, `no | restricted` and
  `No - do not publish`, and with the name `publish`. With `restricted marks: tabu`, `No - tabu` is
  missed too, and nothing stops the run if another entry has a plain `tabu`.

**2. A restricted word stops being secret if an ordinary word lacks only its length mark.** With
`alphabet: a a: l m p t`:

    <entry><lexical-unit><form lang="qaa"><text>ta:</text></form></lexical-unit>
      <trait name="status" value="restricted"/>
      <sense><gloss lang="en"><text>mask</text></gloss></sense></entry>
    <entry><lexical-unit><form lang="qaa"><text>ta</text></form></lexical-unit>
      <sense><gloss lang="en"><text>cut</text></gloss></sense></entry>
    <entry><lexical-unit><form lang="qaa"><text>ta: lap</text></form></lexical-unit>
      <sense><gloss lang="en"><text>big mask</text></gloss></sense></entry>

- Right: "ta: lap" is left out, as it is without the entry ta. NOTES.md keeps a spelling secret unless
  an entry "with the same headword" is printed. The community has declared a: a letter, so ta is
  another word. If the long vowel is written ā, the secret is kept.
- Seen: "ta: lap" is in the dictionary, and in the finder as `big mask: ta: lap`. Examples with ta: are
  printed too. The only line to check names ta, which is harmless, and not the entries that show the
  word. The same happens with ta? beside ta, where `?` is the declared glottal stop.

**3. A Southern variant is offered for a Northern meaning.**

    <entry id="nasi"><lexical-unit><form lang="qaa"><text>nasi</text></form></lexical-unit>
      <variant><form lang="qaa"><text>nesi</text></form><trait name="dialect" value="South"/></variant>
      <sense><gloss lang="en"><text>meat</text></gloss><trait name="dialect" value="North"/></sense></entry>
    <entry><lexical-unit><form lang="qaa"><text>nesi</text></form></lexical-unit>
      <relation type="variant-of" ref="nasi"/></entry>

- Right: there's one nesi, labeled South, and it isn't offered under meat. That's rule 4 in NOTES.md,
  and "A link that still has no dialect has those of the variant's other links to the same word". It's
  what's printed if the variant is given as `<variant ref="nesi">`.
- Seen: `nasi also nesi₁, nesi₂ [South]`, two articles for the one variant, and the finder line
  `meat nasi [North] also nesi₁`, with no warning. It also happens if South is on nesi's entry and not
  on the `<variant>`. With no dialect on either, they're printed as one word.

**4. A meaning that's a variant of a word is printed as made from it.**

    <entry id="nasi"><lexical-unit><form lang="qaa"><text>nasi</text></form></lexical-unit>
      <sense><gloss lang="en"><text>fish</text></gloss></sense></entry>
    <entry><lexical-unit><form lang="qaa"><text>nesi</text></form></lexical-unit>
      <sense><gloss lang="en"><text>fish</text></gloss>
        <relation type="_component-lexeme" ref="nasi"><trait name="variant-type" value="Dialectal Variant"/></relation>
      </sense></entry>

- Right: the book calls nesi a variant of nasi, as it does when that relation is outside the sense.
  NOTES.md keeps "made from" for a `_component-lexeme` with a `complex-form-type`, and this has none.
- Seen: `nesi Eng fish made from nasi`, which tells the reader that it's a compound.

### For the owner to decide
Each of these was seen, with no warning, and may be deliberate.

A restricted word is printed:
- **Other apostrophes.** With na'kur restricted, an example with na´kur, na`kur, na′kur or naʽkur is
  printed, with no line to check.
- **Spaces and punctuation in a secret.** With "na kur" restricted, an example with nakur gets no line.
  Nor does one with tamatku if "tamat!" is restricted.
- **Marks typed another way:** the trait value `DoNotPublish`, `publish` with the value `no; chiefs only`,
  `<trait name="status">restricted</trait>`, `<publish value="no"/>` and `<field type="publish" value="no"/>`.
- **`--settings` given twice.** Only the last file is read, so the first one's marks are dropped.
- **A marked `<variant ref>` in an entry with no senses.** That entry goes, but a form that's written
  in the variant isn't kept out of examples.

A dialect is lost, so the word seems to be used everywhere:
- A dialect on a variant's blank sense. The variant is then offered for other dialects' meanings.
- A dialect on a `Dialectal Variant` relation, on a variant's link inside a sense, or on an example.
- A Southern variant's second writing system is offered with its tag alone. And no word's second
  writing system is offered in the finder at a meaning that names a dialect.

Text is lost or hard to find:
- If senses are numbered `id="1"`, `id="2"` in every entry, marking one sense 2 drops every sense 2 in
  the file. The count stays 0, since restricted meanings are never counted.
- A `<definition>` with no `<form>`, or a `<gloss>` with one, is dropped, and leaves a bare headword.
- A sense's `order` and `dateDeleted` are ignored.
- "wan, fas" is filed only under fas, and "in, inside" only under inside. "colo(u)r" is under colo and
  r, "1,000" under 1 and 000, and "wash s.o.'s hair" makes a heading of s.

### What else was tried
Nothing wrong was found in these.
- 1,500 random files of stray accents, invisible characters, emoji and punctuation, with odd alphabets.
  None panicked, every link had its place, and each phrase in a finder was in the meaning that it named.
  Markup in a headword, gloss, dialect, language tag, relation or title is escaped.
- A release that was moved, and run through a link and with an empty environment. Settings that aren't
  UTF-8, `--out` as a folder, a link or a hard link to the input, and six runs at once to one book.
- Each of these takes under 6 s: 20,000 entries written twice, 4,000 with one headword, 5,000 ordinary
  words with 30 marks, synonym sets of 100, a chain of 1,000 variants, and 3,000 nested subsenses.
  Only a huge gloss is slow, as it's printed under each of its words. One of 2,000 words takes 10 s,
  and one of 20,000 was stopped after minutes, but no real gloss is that long.

There was still no real LIFT export or browser at hand.
