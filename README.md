# Island Dictionary Reverser

This program turns a community's dictionary into a book that can be printed. It reads a file in LIFT,
the XML format that FieldWorks exports. The book has the dictionary in the community's own alphabetical
order, and then finder lists from Bislama and English back to the local language. The words that the
community marks as restricted are left out. The program also lists the cross-references that are broken.

Python's ElementTree reads the XML, in a sandbox with no access to your files or the network.

## Running it
You need Stet, Python 3.11 or later and a C compiler. These commands build the program and make a book
from the example. If you move the program, keep the whole out/ folder together.

    stet release -o out/reverser
    out/reverser example/words.lift --settings example/settings.txt --out out/book.html

Open out/book.html in a browser to print it. Its English finder list begins like this, where 2 is the
number of a meaning, n is a word class and dialects are in brackets:

    canoe    ngai 2 [North] n
             waka [South] n
    coconut  coconut crab: m̃atu n also m̃etu [South]
    crab     kape n
             coconut crab: m̃atu n also m̃etu [South]

The broken cross-references go to standard output, so add `> broken.txt` to save them:

    Broken cross-references: 1
    nu: see "tasi": no entry or sense has this id

Add `--headings` to follow them with a report of the headings that each meaning is filed under. A
meaning that can't be looked up would come first, with the reason. The report has Bislama and then
English, and for the example it begins like this:

    Bislama finder: 8 of 8 meanings
    kape: krab
    muli (1): kambak
    muli (2): aranis
    m̃atu: kokonas | krab
    nu: wota
    ngai, meaning 1: tri | wud
    ngai, meaning 2: kenu
    waka: kenu

Standard error says what was left out:

    reverser: entries left out as restricted: 1

**Before you print, check that count, have a speaker read each entry that it says to check, and read
[the limits](#limits).** The exit code is 0 if the book was made, even with broken references. It's 1 if
a file was refused or couldn't be read or written, and 2 for a wrong command line.

## Settings
Each line of the settings file is `name: value`, or a comment that starts with `#`. Only the
alphabet is required.

| Name | Value |
|-|-|
| `alphabet` | The letters in order, with spaces between them, as in `a/ā b m m̃ n ng`. Here ng is one letter, and a and ā share a place. |
| `title` | The book's title. |
| `restricted marks` | The community's own marks, with commas between them, as in `tabu, men only, access = 2`. |
| `ordinary words` | Spellings that may be printed even though a restricted word has them too, or that need no checking, with commas. |
| `bislama alphabet`, `english alphabet` | The order of that finder list, in place of a to z. |
| `bislama small words`, `english small words` | Words that phrases aren't filed under, with commas. They replace the usual ones, such as `blong` and `kind of`. |
| `longest definition` | The most words that a part of a definition can have and be filed, from 0 to 20. It's usually 4, and 0 files none. |

## Restricted words
An entry, a meaning, a variant or an example is restricted if it has a trait, note, field or
annotation that's named with a mark, or whose value or text begins with one, or has one by itself as
an item or a sentence. A dash, a bracket or a bar separates items as a semicolon does, but a hyphen
with no space beside it doesn't. Quotation marks don't hide a mark. In a trait's value, a mark counts
wherever it stands as whole words, unless it's straight after `not`, `no` or `non` in the same item. A
name is also read as if it were split before its capitals. A mark such as `access = 2` matches a label
with that name and that whole value, in any case, and also a value that spells it out.

`restricted`, `restriction`, `restrictions`, `do-not-publish`, `publish = no`, `publish = false` and
`publish = 0` are always marks. So each of these works:

    <trait name="isRestricted" value="true"/>
    <trait name="status" value="highly restricted"/>
    <trait name="public" value="No - restricted to chiefs"/>
    <trait name="publish" value="false"/>
    <trait name="do-not-publish-in" value="Main Dictionary"/>
    <note type="restrictions"><form lang="en"><text>Chiefs only</text></form></note>
    <note><form lang="en"><text>publish = no</text></form></note>

### What goes with a restricted word
A restricted entry's variants and the references to it are left out too, and so is any example,
gloss, reversal, definition or phrase that spells it out.

If the alphabet has a letter such as `a:` or `?`, then ta, ta: and ta? are different words. Whichever
is restricted, the others keep their entries, and don't stop it from being secret. With ta: restricted,
the phrases and examples of an ordinary word ta stay too. **But in a text, such a character could be
just punctuation.** So with ta restricted, any phrase, gloss or example that has ta: or ta? goes.

A meaning is also restricted if it shares a gloss's translation, a reversal, a definition or a part of
one, in the same language and in any case, with a restricted meaning of another entry that has the
same headword. So "Mask; drum." matches "drum". That entry's other meanings stay. **A true homograph
with the same translation goes too.** To keep it, reword its translation.

If a relation's type has the word "variant", as `Dialectal Variant` does, restricting the entry or
meaning at either end restricts both. But `variant-of` says which is the main entry, so restricting
that variant leaves it. An entry that's made from a restricted entry or meaning is restricted, and
the other words that it's made from stay. If any of those links is broken, but spells a restricted
word, its whole entry is left out with a warning.

A link that gives a headword restricts what it would with an id. If several entries have that headword
and one is restricted, a variant or a compound that's linked to it is restricted too, and a reference
to it is listed as broken only if two of them are printed. If a restricted word names its variant by
such a headword, **all of those entries go**, unless one is restricted already. Give the link an id to
keep the others.

### Entries to check
Only a speaker can say whether nakurku, nákur or na-kur gives nakur away. So those are printed, and
standard error has a line for each entry that has one, in the file's order:

    reverser: check lap: it may show a restricted word

An entry gets that line if its headword is spelled like a restricted word, or differs just in a letter
such as `a:` or `?`. It also does if its headword, a variant written in it or an example sentence
contains a secret spelling of five or more characters, once case, accents and hyphens are dropped. Mark
what has to go. To quiet the line for a harmless word such as nakurku, put that word in
`ordinary words`.

## Cross-references
A `ref` gives an entry's or a sense's id. If nothing has that id, it may give a headword, as in
`ref="ngai"`, and then leads to that entry as a whole. That goes for a variant's link too. It has to
match exactly, in case, accents and punctuation, and only the headword itself counts, not the entry's
other spellings. Deleted entries don't count. To name one of several homographs, use its id:

    lap: see "muli": more than one entry has this headword

## Choosing the finder's headings
A gloss is filed under its key words, so "k.o.tree" is under tree. To choose a heading yourself, give
the meaning a reversal. This one is filed under banyan, and as "banyan: nabang" under tree:

    <reversal type="en">
      <form lang="en"><text>banyan</text></form>
      <main><form lang="en"><text>tree</text></form></main>
    </reversal>

If a meaning has no gloss or reversal in Bislama, or none in English, its definitions in that language
are used. Each part between semicolons is filed as a gloss would be, if it has at most four words. A
part with no letter or digit, such as "...", is printed but not filed, and the report takes it for no
definition.

## Dialects
Dialects come from traits, such as `<trait name="dialect" value="South"/>`, and not from writing
systems.

A variant that's written in an entry is one word with that entry's other variants that are spelled the
same, even one that has an entry of its own. So ngei for North and ngei for South are printed as
`ngei [North, South]`. Two entries stay two. To say where the headword itself is used, you can write it
as a variant too, which adds its dialects to the entry's.

A finder line doesn't give a headword a dialect that its entry lacks, if it offers a variant for that
dialect. So for ngai [North] with the variant ngei [South], a Southern meaning and one for both are:

    canoe  ngei [South] see ngai 2
    stick  ngai 3 [North] also ngei [South]

## Limits
### A restricted word is printed with no warning
Look for these yourself, and mark what has to go. Here nakur is restricted.
- **Some marks aren't recognized.** Outside a trait, a mark has to come first or stand alone, so a note
  doesn't restrict if it says "highly restricted", "Sacred. Restricted to men." or "1. Restricted to
  men", or has "Restricted" on its second line. Nor does the trait value `DoNotPublish`, `publish` with
  "No." or "no; chiefs only", `<trait name="status">restricted</trait>`, `<publish value="no"/>` or
  `<field type="publish" value="no"/>`.
- **If `--settings` is given twice,** only the last file is read, so the first one's marks are lost.
- **A headword is one spelling, however much it holds.** Restricting "nakur(a)", "tamat, temet" or
  "wolos2" doesn't keep nakur, temet or wolos out of the examples.
- **Many near spellings raise no line to check.** That's so of one in a gloss, a reversal, a definition
  or an example's translation, of one whose secret is shorter than five characters, and of one with
  other letters, such as nakor or a phonetic form. It's also so of na´kur for na'kur, of nakur for
  "na kur", and of tamatku for "tamat!". The title and language tags aren't searched at all.
- **A restricted example's sentence is printed** if it's also written somewhere else with no mark.
- **A duplicate is missed if it has another citation form.** With kur restricted, an entry that has the
  lexical unit kur, the citation form nakur and the same gloss is printed.
- **Some links pass nothing on.** A word that's a `synonym` of nakur, a `dialect form` of it or
  `derived from` it only loses that reference. A compound has to be linked as FieldWorks does it, or by
  `made from`. A relation inside a `<variant>` isn't followed. A compound or a `Dialectal Variant` stays
  if its link is broken and has no restricted spelling, or leads to an entry that's left out only because
  it would show a restricted word.
- **A `<variant ref>` in an entry with no senses names the main entry,** which stays if the variant is
  restricted. If the mark is on that `<variant>`, a form that's written in it isn't kept secret.

### A restricted word is printed with a line to check
- If another entry spelled nakur is printed with a meaning of its own, the spelling isn't secret. That
  entry gets a line, but the examples with nakur in them get none.
- That also happens with a duplicate that's worded differently, even as "a mask" beside "mask", and with
  one that's spelled like the restricted word's variant.
- If a restricted word names its variant by a headword that several entries have, and one of those is
  restricted, the others stay.

### An ordinary word is left out
- A declared glottal stop still splits a longer word, so taʼai is left out when ai is restricted. There's
  a warning, but `ordinary words: taʼai` doesn't bring it back.
- A variant that's linked by a headword goes if a homograph is restricted, or if a deleted, restricted
  entry has that headword as its id. That shows only in the count.
- Ids have to be unique in the whole file. If every entry numbers its senses `id="1"` and `id="2"`,
  marking one sense 2 drops them all, and restricted meanings aren't counted. An entry also goes, with a
  warning, if it shares its id with a deleted phrase such as "nakur lap".

### A variant or a dialect is mislabeled
- If a FieldWorks variant's link is inside a sense, it's printed as "made from", as a compound's is.
- Suppose that nisi only points on to nasi and nosi, and has nesi written in it. If the entry
  nesi [South] is a variant of nasi, its line has "variant [] of nosi".
- A word that's only written in `qaa-x-south` has no dialect label, so it seems to be used everywhere.
  A dialect is also ignored on a blank sense, an example, a `Dialectal Variant` relation or a variant's
  link inside a sense.
- A headword's second writing system is labeled with its tag, and not with its entry's dialect. A finder
  line doesn't offer it for a meaning that names a dialect.

### Text is lost or hard to find
- A sense that has only a reversal isn't printed, filed or reported. A `<definition>` with no `<form>`,
  a `<gloss>` with one, and the form in a `<variant ref>` are dropped too.
- An entry or a sense is skipped if it's nested where LIFT doesn't allow it, as inside `<entries>`.
- A sense's `order` and `dateDeleted` are ignored.
- Some key words are poorly chosen. "in, inside" is filed only under inside, "colo(u)r" under colo and r,
  and "1,000" under 1 and 000. "wash s.o.'s hair" makes a heading of s.

## What's proved
Stet's prover shows that these hold for every input. Each is about a single step between reading the XML
and writing the HTML, and relies on the jobs that the next section lists as only tested.

**Restricted words**
- The entries that are kept for the book have no part that was recognized as marked. No kept entry or
  meaning is linked as a variant of a marked entry or meaning, even through other variants.
- No kept entry refers by id to a marked entry, meaning or variant, or to an entry whose senses are all
  marked.
- Every spelling of a marked entry or variant is a secret, unless it's in `ordinary words`, is all
  punctuation, or is also the headword of an entry that's kept with a gloss or a definition. That
  word has to have the same declared letters, so ta doesn't free ta:. A spelling is a form's whole text.
- No text in the kept entries has a secret as whole words, apart from language tags, ids and a headword
  that differs from the secret just in declared letters. A secret such as ta: is also kept out without
  its colon, unless ta is such an ordinary word.

**Finder lists**
- Every finder item names a meaning of the dictionary that has that translation, in that language. The
  translation is a gloss or a reversal, or a part of a definition if the meaning has neither there.
  Such a part is never a placeholder.
- Every Bislama or English gloss in the dictionary has an item, under its key word's heading. So does
  each part of a definition that's short enough and isn't a placeholder, where there's no gloss or
  reversal. Every Bislama or English reversal is under its own text and under the main that was chosen
  for it, case aside.
- All of a meaning's glosses and definitions are chosen for printing. So is each of those reversals,
  unless it repeats a gloss, a definition, a part of one or another reversal, case aside.
- The headings that are found for a meaning's line in the report are just those that have an item
  for that meaning.
- Headwords that look the same have different homograph numbers, and a word's meanings have
  different numbers too.

**Dialects**
- A meaning has its own dialects, or else its word's.
- A variant that a finder item offers belongs to that word or that meaning. It's offered only for
  dialects that its links there have and, if the meaning names dialects, that the meaning has too. If
  those links all name dialects, it's never offered with none.
- The label that's chosen for a finder line's headword has just the meaning's dialects, less those that
  the word lacks and that a variant is offered for. It's never left empty if the meaning has any.

**Sorting**
- A word's sort key reads it from left to right, taking the longest declared letter that fits each
  time, and never reading a character twice. So a declared ng is one letter, even in "ngh" where gh
  is declared too. Case and accents aside, no other character is taken for a declared letter.

**Cross-references**
- A headword counts as its entry's id just when a link gives it exactly, no entry or sense has that
  id, and no other entry has that headword. Deleted entries don't count. So an id always wins, and
  what's proved here about ids covers those headwords too.
- A reference that isn't left out as restricted leads to the one place that's recorded for its id, or
  is recorded as broken, or leads back to where it's written. This doesn't cover the link between a
  variant and its main entry. A sense's place counts only the printed senses.

## What's only tested
Reading the XML and writing the book and the lists are only tested. So is joining the steps up, so that
every word, meaning and gloss that may be printed reaches the book unchanged, and nothing else does. The
following jobs have no proof either.

**Restricted words**
- Recognizing a mark or a variant's link, splitting text into words, and telling words apart by their
  declared letters are only tested.
- So is restricting duplicates, compounds, the ends of a link such as `Dialectal Variant`, and an unmarked
  copy of a marked variant. So is keeping a word's spellings secret if it has no mark of its own.
- So is what's restricted or left unlisted through a headword that several entries have, or through a
  deleted entry's id that's also a headword.
- Only tests show that a restricted part goes whole, and doesn't just lose its mark or its link.
- They're also all that covers leaving out an entry whose broken link spells a secret, hiding such an id
  in the broken list, and choosing the entries to check.

**Finder lists**
- Splitting glosses and definitions, recognizing a placeholder, counting words, choosing key words and
  ordering the report's headings are only tested.
- So are a reversal's language and main, whether it repeats a gloss, and that it adds no repeated line.
- So are which headwords look the same, and that a variant's copies are one word.

**Dialects**
- Following variants, working out the dialects of each link and of a variant's own entry, and that no
  variant is missed are only tested. So is putting the variants first in a finder line.

**Sorting**
- Reading the alphabet, ignoring case and accents, and sorting by the keys are only tested.

**Cross-references**
- That a good reference is never called broken is only tested. So are recording the ids, setting a
  deleted entry's aside, putting the references in their articles, the reason that one is broken, and
  printing the list of broken ones.

### How it's tested
- Random LIFT files, with homographs, dialects, both languages, reversals, definitions, chains of
  variants and references by headword, are made into books. Each article, meaning, finder item, broken
  reference and line of the report is compared with a plain model, and each link has to open the place
  that its text names on paper.
- Adding restricted words, and mentions of them, to such a file has to leave the book, the broken
  list and the report exactly as they were.
- A second model says which entries and meanings of a random file are restricted, through marks,
  duplicates, variants and compounds, linked by id or by headword. Just those have to go, as they would
  if each had a mark.
- Marks are tried at each place in a value, in each style of name, and among random separators and
  quotation marks. Near spellings are tried with random capitals, accents and hyphens.
- Each pair of nine words that differ just in letters such as `a:` and `?` is tried with one restricted.
- Each way of linking a variant is tried with a restricted main entry, and with a restricted copy. Each
  kind of link is also tried broken, and writing a variant down again has to add no homograph.
- The built program makes a book of 30,000 entries, in about 5 seconds, and its order is checked. The
  book has to be the same when every reference gives a headword. The program also follows a chain of
  10,000 restricted links, and its report on 20,000 entries with only reversals and definitions is
  checked against its book.

How the pages look in a browser or on paper hasn't been checked, and nor has a real LIFT export.

## Changing the program
NOTES.md has the rules that must always hold, and the finer ones that this page leaves out. Run
`stet test` as you work. A change has to pass `stet prove --thorough` and `stet test --thorough --scripts`.

src/main.stet takes a file through these steps. The tests of a rule are in the .tests file that's named
for its module.

| Step | Where it is in src/ |
|-|-|
| It reads the XML, and settles the links that give a headword. | lift, headwords |
| It finds what's restricted. | marks, marked, link_kinds, duplicates, ties |
| It removes that, and all that would give it away. | restriction, omissions, secrets, restricted_variants, doubts |
| It makes the articles. | dictionary, rows, variant_links, variants, translations, links |
| It makes the finder lists, and writes everything out. | finder, key_words, dialects, book, report |

The later steps see only what `restriction.screen` returns. Its claims are stated in the terms of
src/promises.stet. The top of src/spelling.stet says which way of comparing spellings is for what.
