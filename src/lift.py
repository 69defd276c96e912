"""Reads a LIFT dictionary into the records that lift.stet declares."""
import gc
import unicodedata
from xml.etree import ElementTree
from xml.parsers import expat

from stet import Entry, Example, Form, Label, MainLink, Relation, Reversal, Sense, Unreadable, Variant

# Nothing that's read has a cycle, and looking for one took a third of the time on a large file.
gc.disable()

DIALECT_TRAITS = {"dialect", "dialects", "dialect-label", "dialect-labels"}
VARIANT_RELATIONS = {"variant-of", "main", "main-entry"}

# Any other element or attribute was added by hand, and may be a mark such as restricted="true".
LIFT_ELEMENTS = {
    "annotation", "citation", "definition", "etymology", "example", "field", "form", "gloss",
    "grammatical-info", "illustration", "label", "lexical-unit", "main", "media", "note",
    "pronunciation", "relation", "reversal", "sense", "span", "subsense", "text", "trait",
    "translation", "variant",
}
LIFT_ATTRIBUTES = {"id", "guid", "ref", "order", "source", "dateCreated", "dateModified", "dateDeleted"}
ATTRIBUTES_BY_TAG = {
    "annotation": {"name", "value", "who", "when"},
    "etymology": {"type"},
    "field": {"type", "name"},
    "form": {"lang"},
    "gloss": {"lang"},
    "grammatical-info": {"value"},
    "illustration": {"href"},
    "media": {"href"},
    "note": {"type"},
    "relation": {"type"},
    "reversal": {"type"},
    "span": {"lang", "href"},
    "trait": {"name", "value"},
    "translation": {"type"},
}

# FieldWorks links both a variant to its main entry and a compound to its parts with this relation.
COMPONENT = "_component-lexeme"


def parse(xml):
    try:
        root = ElementTree.fromstring(xml)
    except ElementTree.ParseError as error:
        line, column = error.position
        raise Unreadable(f"line {line}, column {column + 1}: {expat.ErrorString(error.code)}")
    except (LookupError, ValueError):
        raise Unreadable("its encoding isn't supported, so save it as UTF-8")
    if root.tag != "lift":
        raise Unreadable("it's XML, but not a LIFT dictionary")
    return [read_entry(entry, number) for number, entry in enumerate(root.findall("entry"), 1)]


def read_entry(entry, number):
    headwords, stems = read_headwords(entry)
    relations = entry.findall("relation")
    main_links = [relation for relation in relations if is_main_link(relation)]
    senses = read_senses(entry)
    variants = entry.findall("variant")

    # An entry with no meanings can't be the main one, so the entry that it names is.
    back_links = [] if senses else [variant for variant in variants if attribute(variant, "ref")]
    main_links += back_links
    return Entry(
        ids=read_ids(entry),
        order=read_order(entry, number),
        is_deleted=bool(attribute(entry, "dateDeleted")),
        headwords=headwords,
        stems=stems,
        dialects=read_dialects(entry),
        variant_of=[MainLink(attribute(link, "ref"), read_dialects(link)) for link in main_links],
        variants=[read_variant(variant) for variant in variants if variant not in back_links],
        senses=senses,
        relations=[read_relation(relation) for relation in relations if not is_main_link(relation)],
        labels=read_labels(entry, apart_from={"sense", "variant"})
        + [label for link in back_links for label in read_labels(link)],
    )


def read_headwords(entry):
    """Returns the forms to print, and the stems. A phonetic citation form gives way to a spelling."""
    citations = read_forms(entry.findall("citation/form"))
    stems = read_forms(entry.findall("lexical-unit/form"))
    if has_spelling(stems) and not has_spelling(citations):
        return stems, stems + citations
    return citations or stems, stems


def has_spelling(forms):
    return any(not has_subtag(form, "fonipa") for form in forms)


def read_variant(variant):
    return Variant(
        forms=read_forms(variant.findall("form")),
        target=attribute(variant, "ref") or None,
        dialects=read_dialects(variant),
        labels=read_labels(variant),
    )


def read_senses(entry):
    """Lists the senses in the file's order, each followed by its subsenses."""
    senses = []
    waiting = [(element, Sense()) for element in reversed(entry.findall("sense"))]
    while waiting:
        element, parent = waiting.pop()
        sense = read_sense(element, parent)
        senses.append(sense)
        waiting.extend((child, sense) for child in reversed(element.findall("subsense")))
    return senses


def read_sense(sense, parent):
    grammar = sense.find("grammatical-info")
    examples = [read_example(example) for example in sense.findall("example")]
    relations = sense.findall("relation")
    return Sense(
        ids=read_ids(sense),
        depth=parent.depth + 1 if sense.tag == "subsense" else 0,
        word_class=parent.word_class if grammar is None else attribute(grammar, "value"),
        dialects=read_dialects(sense) or parent.dialects,
        glosses=read_forms(sense.findall("gloss")),
        reversals=[read_reversal(reversal) for reversal in sense.findall("reversal")],
        definitions=read_forms(sense.findall("definition/form")),
        examples=[example for example in examples if example.forms or example.translations],
        relations=[read_relation(relation) for relation in relations],
        main_ids=parent.main_ids + [attribute(relation, "ref") for relation in relations if is_main_link(relation)],
        labels=parent.labels + read_labels(sense, apart_from={"subsense", "example"}),
    )


def read_reversal(reversal):
    mains = []
    level = reversal.findall("main")
    while level:
        mains.append(read_forms(form for main in level for form in main.findall("form")))
        level = [inner for main in level for inner in main.findall("main")]
    return Reversal(forms=read_forms(reversal.findall("form")), mains=mains)


def read_example(example):
    return Example(
        forms=read_forms(example.findall("form")),
        translations=read_forms(example.findall("translation/form")),
        labels=read_labels(example),
    )


def read_relation(relation):
    kind = attribute(relation, "type")
    shown = "made from" if kind == COMPONENT else kind or "see"
    is_main = is_main_link(relation)
    return Relation(shown, attribute(relation, "ref"), is_main, is_component=kind == COMPONENT and not is_main)


def is_main_link(relation):
    """Whether the relation says that its entry or sense is a variant of its target."""
    kind = attribute(relation, "type")
    if kind == COMPONENT:
        return relation.find("trait[@name='complex-form-type']") is None
    return keyword(kind) in VARIANT_RELATIONS


def read_forms(elements):
    """Leaves out blank forms and recordings' file names, and phonetics unless there's nothing else."""
    forms = [Form(attribute(element, "lang"), text_of(element)) for element in elements]
    forms = [form for form in forms if form.text and not has_subtag(form, "audio")]
    return [form for form in forms if not has_subtag(form, "fonipa")] or forms


def read_labels(owner, apart_from=()):
    """Finds the labels at any depth, since a mark on any part of a word restricts the word."""
    labels = added_attributes(owner)
    for child in owner:
        if child.tag in apart_from:
            continue
        for element in child.iter():
            labels.extend(added_attributes(element))
            if element.tag == "trait":
                labels.append(Label(attribute(element, "name"), attribute(element, "value"), True))
            elif element.tag == "annotation":
                labels.extend(labels_of_annotation(element))
            elif element.tag in ("note", "field"):
                name = attribute(element, "type") or attribute(element, "name")
                labels.extend(labels_of_text(name, element))
            elif element.tag not in LIFT_ELEMENTS:
                labels.extend(labels_of_text(element.tag, element))
    return labels


def labels_of_annotation(annotation):
    """Its text counts as a note's does. Its name goes with its value, if it has one."""
    name, value = attribute(annotation, "name"), attribute(annotation, "value")
    texts = labels_of_text("" if value else name, annotation)
    return [Label(name, value)] + [label for label in texts if label.value]


def labels_of_text(name, element):
    return [Label(name, text_of(form)) for form in element.findall("form") or [element]]


def added_attributes(element):
    own = ATTRIBUTES_BY_TAG.get(element.tag, ())
    return [Label(name, tidy(value)) for name, value in element.items() if name not in own and name not in LIFT_ATTRIBUTES]


def read_dialects(owner):
    traits = owner.findall("trait")
    return distinct(attribute(trait, "value") for trait in traits if keyword(attribute(trait, "name")) in DIALECT_TRAITS)


def read_ids(element):
    return distinct([attribute(element, "id"), attribute(element, "guid")])


def read_order(entry, number):
    order = attribute(entry, "order") or "0"
    if not (order.isascii() and order.isdigit() and len(order) <= 18):
        raise Unreadable(f"entry {number}'s order isn't a whole number of up to 18 digits")
    return int(order)


def has_subtag(form, subtag):
    return subtag in form.language.lower().split("-")


def text_of(form):
    """A form that was written by hand may have its words outside of any <text>, beside its labels."""
    text = form.find("text")
    if text is not None:
        return tidy("".join(text.itertext()))
    parts = [form.text or ""]
    for child in form:
        words = "".join(child.itertext())
        if child.tag == "span":
            parts.append(words)
        else:
            parts.append(" " if child.tag in LIFT_ELEMENTS else f" {words} ")
        parts.append(child.tail or "")
    return tidy("".join(parts))


def attribute(element, name):
    return tidy(element.get(name, ""))


def keyword(name):
    return name.lower().replace(" ", "-").replace("_", "-")


def tidy(text):
    return unicodedata.normalize("NFC", " ".join(text.split()))


def distinct(texts):
    return [text for text in dict.fromkeys(texts) if text]
