"""Writes and reads single mooring inspections, in the harbor's shorthand.

    2024-10-03 B7: C1 32x12 31.5@0 29@12; S1 25 new 25; C2 20x6 from:B3/C2 rev cut:2/0 18.2@0

Parts run from the seabed to the buoy. Sizes and thicknesses are in millimeters, and lengths and
heights in meters. This module knows only how a line is spelled, and not whether it makes sense.
"""

import datetime
import re
from dataclasses import dataclass
from decimal import Decimal

DATE = r"[0-9]{4}-[0-9]{2}-[0-9]{2}"
MOORING = r"[A-Z0-9-]+"
LABEL = r"[CS][0-9]+"
MILLIMETERS = r"[0-9]{1,4}(?:\.[0-9])?"
METERS = r"[0-9]{1,4}(?:\.[0-9]{1,2})?"


class ShorthandError(ValueError):
    """The line isn't valid shorthand."""


@dataclass(frozen=True)
class Reading:
    thickness: Decimal
    height: Decimal = Decimal(0)  # along the chain from its seabed end, and 0 on a shackle


@dataclass(frozen=True)
class Source:
    """Where a borrowed part came from. The date picks one of that mooring's inspections."""

    mooring: str
    label: str
    date: datetime.date | None = None


@dataclass(frozen=True)
class Cut:
    bottom: Decimal
    top: Decimal


@dataclass(frozen=True)
class Entry:
    label: str  # C and a number for a chain, or S and a number for a shackle
    size: Decimal
    length: Decimal = Decimal(0)
    origin: str | Source = "same"  # "same", "new", "used", or where it was borrowed from
    is_reversed: bool = False
    cut: Cut | None = None
    readings: tuple[Reading, ...] = ()


@dataclass(frozen=True)
class Inspection:
    date: datetime.date
    mooring: str
    entries: tuple[Entry, ...]  # empty if the mooring was lifted


def write(inspection):
    """Returns the inspection as one line, in the standard spelling."""
    parts = "; ".join(_write_entry(entry) for entry in inspection.entries)
    return f"{inspection.date.isoformat()} {inspection.mooring}: {parts or 'lifted'}"


def _write_entry(entry):
    is_chain = entry.label.startswith("C")
    size = _number(entry.size)
    words = [entry.label, f"{size}x{_number(entry.length)}" if is_chain else size]
    if isinstance(entry.origin, Source):
        day = f"@{entry.origin.date.isoformat()}" if entry.origin.date else ""
        words.append(f"from:{entry.origin.mooring}/{entry.origin.label}{day}")
    elif entry.origin != "same":
        words.append(entry.origin)
    if entry.is_reversed:
        words.append("rev")
    if entry.cut:
        words.append(f"cut:{_number(entry.cut.bottom)}/{_number(entry.cut.top)}")
    for reading in entry.readings:
        thickness = _number(reading.thickness)
        words.append(f"{thickness}@{_number(reading.height)}" if is_chain else thickness)
    return " ".join(words)


def _number(value):
    return f"{Decimal(value).normalize():f}"


def read(line):
    """Returns the Inspection that a line describes, or raises ShorthandError."""
    if not re.fullmatch(r"[\t -~]*", line):
        raise ShorthandError("a line can only hold printable ASCII")
    heading = rf"\s*({DATE})\s+({MOORING})\s*:(.*)"
    date, mooring, body = _fields(heading, line.upper(), "a date, a mooring and a colon")
    parts = [] if body.strip() == "LIFTED" else body.split(";")
    return Inspection(_read_date(date), mooring, tuple(_read_entry(part) for part in parts))


def _read_entry(text):
    label, size, rest = _fields(rf"\s*({LABEL})\s+(\S+)(.*)", text, "a label and a size")
    is_chain = label.startswith("C")
    shape = rf"({MILLIMETERS})X({METERS})" if is_chain else rf"({MILLIMETERS})"
    dimensions = map(Decimal, _fields(shape, size, "a size"))

    marks, readings = {}, []
    for word in rest.split():
        if word[0].isdigit():
            shape = rf"({MILLIMETERS})@({METERS})" if is_chain else rf"({MILLIMETERS})"
            readings.append(Reading(*map(Decimal, _fields(shape, word, "a measurement"))))
            continue
        name, value = _read_mark(word, is_chain)
        if name in marks:
            raise ShorthandError(f"{word!r} repeats or contradicts an earlier mark")
        marks[name] = value
    return Entry(label, *dimensions, readings=tuple(readings), **marks)


def _read_mark(word, is_chain):
    """Returns the field of Entry that a mark sets, and its value."""
    if word in ("NEW", "USED"):
        return "origin", word.lower()
    if is_chain and word == "REV":
        return "is_reversed", True
    if is_chain and (cut := re.fullmatch(rf"CUT:({METERS})/({METERS})", word)):
        return "cut", Cut(*map(Decimal, cut.groups()))
    mooring, label, date = _fields(rf"FROM:({MOORING})/({LABEL})(?:@({DATE}))?", word, "a mark")
    return "origin", Source(mooring, label, date and _read_date(date))


def _read_date(text):
    try:
        return datetime.date.fromisoformat(text)
    except ValueError:
        raise ShorthandError(f"{text!r} isn't a date") from None


def _fields(pattern, text, expected):
    match = re.fullmatch(pattern, text)
    if not match:
        raise ShorthandError(f"expected {expected}, but found {text.strip()!r}")
    return match.groups()
