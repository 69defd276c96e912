# Island Dictionary Reverser

Turns a community's LIFT dictionary into a book: the dictionary in the community's own alphabetical
order, then finder lists from Bislama and English back to the local language. It also lists the
cross-references that are broken. Python's ElementTree reads the XML, in a sandbox with no access to
your files or the network.

## Running it
Building needs Python 3.11 or later and a C compiler. Keep the whole out/ folder together.

    stet release -o out/reverser
    out/reverser example/words.lift --settings example/settings.txt --out out/book.html

Open the book in a browser to print it. Its finder lists look like this, where 2 is the number of a
meaning and dialects are in brackets:

    canoe  ngai 2 [North] n
           waka [South] n
    crab   kape n
           coconut crab: m̃atu n also m̃etu [South]

The broken cross-references go to standard output, so add `> broken.txt` to save them:

    Broken cross-references: 1
    nu: see "tasi": no entry or sense has this id

Standard error says what was left out. **Check its count of restricted entries before you print.**
The exit code is 0 if the book was made, even with broken references, 1 if a file was refused or
couldn't be read or written, and 2 for a wrong command line.

## Settings
Each line of the settings file is `name: value`, or a comment that starts with `#`. Only the
alphabet is required.

| Name | Value |
|-|-|
| `alphabet` | The letters in order, with spaces between them, as in `a/ā b m m̃ n ng`. Here ng is one letter, and a and ā share a place. |
| `title` | The book's title. |
| `restricted marks` | The community's own marks, with commas between them, as in `tabu, men only`. |
| `ordinary words` | Spellings that may be printed even though a restricted word has them too, with commas. |
| `bislama alphabet`, `english alphabet` | The order of that finder list, in place of a to z. |
| `bislama small words`, `english small words` | Words that phrases aren't filed under, with commas. They replace the usual ones, such as `blong` and `kind of`. |

## Restricted words
An entry, a meaning, a variant or an example is restricted if it has a trait, note, field or
annotation that's named with a mark, or whose value begins with one. `restricted`, `restriction`,
`restrictions` and `do-not-publish` are always marks. So each of these works:

    <trait name="restricted" value="true"/>
    <trait name="status" value="restricted"/>
    <trait name="do-not-publish-in" value="Main Dictionary"/>
    <note type="restrictions"><form lang="en"><text>Chiefs only</text></form></note>

A restricted entry's variants and the references to it are left out too, and so is any example,
gloss, definition or phrase that spells it out. NOTES.md has the details.

## What's proved
- Every finder item names a meaning of the dictionary that has that translation, in that language.
  Every Bislama or English translation of those meanings has an item.
- Beside an item, a variant is labeled only with dialects that it has and, if the meaning names
  dialects, that the meaning has too.
- The entries that the book is made from have no part that was recognized as marked. None of them is
  a variant of a marked entry or meaning, even through other variants, or refers to one by its id.
  None of their text has a spelling that was recognized as restricted.
- The step of the sort that reads one letter takes the longest declared one that fits, so it never
  reads a declared ng as n.

## What's only tested
Reading the XML, recognizing marks, collecting and matching restricted spellings, and that nothing
else is left out. The rest of the sort, turning entries into numbered meanings, choosing key words
and headings, following variants and cross-references, the list of broken ones, and the HTML itself.
Tests compare whole books with a plain model on generated files, and check one of 30,000 entries,
which takes about 7 seconds to make. How the pages look in a browser or on paper hasn't been checked.
