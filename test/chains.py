#!/usr/bin/env python3
"""Runs the built program on a large dictionary in which one mark restricts half of the entries."""
import itertools
import os
import re
import subprocess

SIZE = 10_000
LINKS = [
    "<relation type='Dialectal Variant' ref='{}'/>",
    "<relation type='_component-lexeme' ref='{}'><trait name='complex-form-type'/></relation>",
]


def entry(id, headword, inside, example=""):
    sense = f"<sense><gloss lang='en'>fish</gloss><example><form>{example}</form></example></sense>"
    return f"<entry id='{id}'><citation><form>{headword}</form></citation>{inside}{sense}</entry>\n"


# Each secret word is linked to the next, and the last one's duplicate has the mark.
words = ["".join(letters) for letters in itertools.product("aiknu", repeat=6)][:SIZE]
entries = [entry(n, word, LINKS[n % 2].format(n + 1)) for n, word in enumerate(words)]
entries.append(entry("", words[-1], "<trait name='publish' value='no'/>"))

# Every other ordinary word has an example with a near spelling.
ordinary = [f"t{n}" for n in range(SIZE)]
entries += [entry(word, word, "", "ko" if n % 2 else f"ko {words[n]}m") for n, word in enumerate(ordinary)]

with open("words.lift", "w", encoding="utf-8") as file:
    file.write(f"<lift>{''.join(entries)}</lift>")
with open("settings", "w", encoding="utf-8") as file:
    file.write("alphabet: a i k n t u")

command = [os.environ["PROGRAM"], "words.lift", "--settings", "settings", "--out", "book.html"]
run = subprocess.run(command, capture_output=True, encoding="utf-8", check=True)
with open("book.html", encoding="utf-8") as file:
    book = file.read()

assert run.stdout == "Broken cross-references: 0\n", run.stdout[:200]
assert re.findall(r"<p id=.a\d+.><b>([^<]+)", book) == sorted(ordinary)
checks = [f"reverser: check {word}: it may show a restricted word" for word in ordinary[::2]]
assert run.stderr.splitlines() == checks + [f"reverser: entries left out as restricted: {SIZE + 1}"]
