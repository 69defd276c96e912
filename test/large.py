#!/usr/bin/env python3
"""Runs the built program on a dictionary far larger than a community's, and checks the whole book."""
import os
import random
import re
import subprocess
import sys

SIZE = int(sys.argv[1]) if len(sys.argv) > 1 else 30_000
LETTERS = "a b e i k l m m̃ n ng o p p̃ r s t u v".split()
rng = random.Random(1)


def made_up(letters, count, size):
    words = set()
    while len(words) < count:
        words.add("".join(rng.choices(letters, k=size)))
    return rng.sample(sorted(words), count)


def form(language, text, tag="form"):
    return f'<{tag} lang="{language}"><text>{text}</text></{tag}>'


# Every 50th word is restricted, and every 10th is a variant of the one before it.
words = made_up(LETTERS, SIZE, 6)
glosses = made_up("cdfhjwxyz", 5_000, 5)
restricted = {words[n] for n in range(SIZE) if n % 50 in (0, 1)}
entries, expected_items = [], 0
for n, word in enumerate(words):
    parts = [f'<lexical-unit>{form("qaa", word)}</lexical-unit><trait name="morph-type" value="stem"/>']
    if n % 50 == 0:
        parts.append('<trait name="restricted" value="true"/>')
    if n % 10 == 1:
        parts.append(f'<relation type="variant-of" ref="{words[n - 1]}"/>')
    else:
        for _ in range(2):
            english = form("en", " of ".join(rng.sample(glosses, 2)), "gloss")
            bislama = form("bi", rng.choice(glosses), "gloss")
            example = f'<example>{form("qaa", " ".join(rng.sample(words, 5)))}</example>'
            parts.append(f'<sense>{english}{bislama}{example}<relation type="see" ref="{rng.choice(words)}"/></sense>')
            expected_items += 0 if word in restricted else 3
    entries.append(f'<entry id="{word}">{"".join(parts)}</entry>\n')

with open("words.lift", "w", encoding="utf-8") as file:
    file.write(f'<lift version="0.13">{"".join(entries)}</lift>')
with open("settings", "w", encoding="utf-8") as file:
    file.write(f"alphabet: {' '.join(LETTERS)}")

command = [os.environ["PROGRAM"], "words.lift", "--settings", "settings", "--out", "book.html"]
run = subprocess.run(command, capture_output=True, encoding="utf-8", check=True)
with open("book.html", encoding="utf-8") as file:
    book = file.read()

assert run.stdout == "Broken cross-references: 0\n", run.stdout[:200]
assert not restricted & set(re.findall(r"[\w\u0303]+", book + run.stderr))
assert set(re.findall(r"href=.#([\w-]+)", book)) <= set(re.findall(r" id=.([\w-]+)", book))
assert len(re.findall(r"class=.item", book)) == expected_items


def ranks(word):
    return [LETTERS.index(letter) for letter in re.findall("ng|.\u0303?", word)]


assert re.findall(r"<p id=.a\d+.><b>([^<]+)", book) == sorted(set(words) - restricted, key=ranks)

# So far each id has been its entry's headword. With no ids, every reference gives a headword.
with open("words.lift", "w", encoding="utf-8") as file:
    file.write(re.sub('<entry id="[^"]*"', "<entry", f'<lift version="0.13">{"".join(entries)}</lift>'))
by_headword = subprocess.run(command, capture_output=True, encoding="utf-8", check=True)
with open("book.html", encoding="utf-8") as file:
    assert file.read() == book
assert (by_headword.stdout, by_headword.stderr) == (run.stdout, run.stderr)
