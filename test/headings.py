#!/usr/bin/env python3
"""Runs the built program on a large dictionary with no glosses, and checks its report against its book."""
import os
import random
import re
import subprocess
import sys

SIZE = int(sys.argv[1]) if len(sys.argv) > 1 else 20_000
rng = random.Random(1)
key_words = ["".join(rng.choices("cdfhjwxyz", k=5)) for _ in range(5_000)]


def phrase(size):
    return " ".join(rng.sample(key_words, size))


def form(language, text):
    return f"<form lang='{language}'><text>{text}</text></form>"


# Each word has an English reversal, and a Bislama definition that may be too long.
entries, expected = [], {"bislama": {}, "english": {}}
for n in range(SIZE):
    word, reversal, main, definition = f"t{n:07}", phrase(2), phrase(1), phrase(rng.randint(1, 6))
    depth = 5_000 if n == 0 else 2
    mains = f"<main>{form('en', 'outer')}" * depth + f"<main>{form('en', main)}</main>" + "</main>" * depth
    sense = f"<definition>{form('bi', definition + '.')}</definition><reversal>{form('en', reversal)}{mains}</reversal>"
    entries.append(f"<entry><citation>{form('qaa', word)}</citation><sense>{sense}</sense></entry>\n")
    expected["english"][word] = sorted([reversal, main])
    if len(definition.split()) <= 4:
        expected["bislama"][word] = sorted(set(definition.split()))

with open("words.lift", "w", encoding="utf-8") as file:
    file.write(f"<lift>{''.join(entries)}</lift>")
with open("settings", "w", encoding="utf-8") as file:
    file.write("alphabet: t")

command = [os.environ["PROGRAM"], "--headings", "words.lift", "--settings", "settings", "--out", "book.html"]
run = subprocess.run(command, capture_output=True, encoding="utf-8", check=True)
with open("book.html", encoding="utf-8") as file:
    book = file.read()

report = ["Broken cross-references: 0"]
for language, filed in expected.items():
    section = book.split(f'<section id="{language}">')[1].split("</section>")[0]
    in_book = {}
    for heading, items in re.findall(r"<p><b>([^<]+)</b>(.*?)</p>", section, re.DOTALL):
        for word in re.findall(r"<a [^>]+>([^<]+)", items):
            in_book.setdefault(word, []).append(heading)
    assert in_book == filed, language

    report.append(f"{language.title()} finder: {len(filed)} of {SIZE} meanings")
    report += [f"{word}: missing, definition too long" for word in expected["english"] if word not in filed]
    report += [f"{word}: {' | '.join(headings)}" for word, headings in filed.items()]

assert run.stdout.splitlines() == report
assert run.stderr == "reverser: entries left out as restricted: 0\n", run.stderr[:200]
