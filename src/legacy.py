"""The Python side of legacy.stet: converts between Stet's records and the shorthand module's."""

import shorthand
import stet


def read(line):
    try:
        # Latin-1 decodes any bytes, which leaves it to the reader to refuse those outside ASCII.
        inspection = shorthand.read(line.decode("latin-1"))
    except shorthand.ShorthandError:
        return None
    entries = [_to_stet(entry) for entry in inspection.entries]
    return stet.Inspection(inspection.date, inspection.mooring, entries)


def write(inspection):
    entries = tuple(_from_stet(entry) for entry in inspection.entries)
    return shorthand.write(shorthand.Inspection(inspection.date, inspection.mooring, entries))


def _to_stet(entry):
    if isinstance(entry.origin, shorthand.Source):
        origin = stet.Origin.borrowed(stet.Source(**vars(entry.origin)))
    else:
        origin = getattr(stet.Origin, entry.origin)
    cut = entry.cut and stet.Cut(**vars(entry.cut))
    readings = [stet.Reading(**vars(reading)) for reading in entry.readings]
    return stet.Entry(
        entry.label, entry.size, entry.length, origin, entry.is_reversed, cut, readings
    )


def _from_stet(entry):
    match entry.origin:
        case stet.Origin.borrowed(source):
            origin = shorthand.Source(**source._asdict())
        case _:
            origin = entry.origin.name
    cut = entry.cut and shorthand.Cut(**entry.cut._asdict())
    readings = tuple(shorthand.Reading(**reading._asdict()) for reading in entry.readings)
    return shorthand.Entry(
        entry.label, entry.size, entry.length, origin, entry.is_reversed, cut, readings
    )
