#!/usr/bin/env python3
"""Tests python/shorthand.py by itself."""

import sys
import unittest
from datetime import date
from decimal import Decimal
from pathlib import Path

sys.dont_write_bytecode = True
sys.path.insert(0, str(Path(__file__).resolve().parent.parent / "python"))

from shorthand import Cut, Entry, Inspection, Reading, ShorthandError, Source, read, write

LINE = "2024-10-03 B7: S1 25 new 24.9; C2 20x6.25 from:B3/C1@2020-01-31 rev cut:2/0 18.2@0 19@6"
SHACKLE = Entry("S1", Decimal(25), origin="new", readings=(Reading(Decimal("24.9")),))
CHAIN = Entry(
    "C2",
    Decimal(20),
    Decimal("6.25"),
    origin=Source("B3", "C1", date(2020, 1, 31)),
    is_reversed=True,
    cut=Cut(Decimal(2), Decimal(0)),
    readings=(Reading(Decimal("18.2"), Decimal(0)), Reading(Decimal(19), Decimal(6))),
)


class ShorthandTest(unittest.TestCase):
    def test_every_field_is_read_and_written(self):
        inspection = Inspection(date(2024, 10, 3), "B7", (SHACKLE, CHAIN))
        self.assertEqual(read(LINE), inspection)
        self.assertEqual(write(inspection), LINE)

    def test_a_lifted_mooring_has_no_parts(self):
        inspection = Inspection(date(2024, 10, 3), "B7", ())
        self.assertEqual(read("2024-10-03 B7: lifted"), inspection)
        self.assertEqual(write(inspection), "2024-10-03 B7: lifted")

    def test_case_spacing_and_order_are_free(self):
        line = " 2024-10-03\tb7 :c1 20.0X10.50 19@0 REV Used;s1 25 "
        self.assertEqual(write(read(line)), "2024-10-03 B7: C1 20x10.5 used rev 19@0; S1 25")

    def test_bad_headings_are_refused(self):
        for heading in ["", "B7", "2024-02-30 B7", "0000-01-01 B7", "2024-10-03 Bø"]:
            with self.subTest(heading), self.assertRaises(ShorthandError):
                read(f"{heading}: S1 25")

    def test_bad_parts_are_refused(self):
        for parts in [
            "", "S1", "S1 25;", "X1 25", "S1 25x2", "C1 20", "C1 20x8 19", "S1 25 24@0",
            "S1 25 24.55", "S1 25 rev", "S1 25 cut:1/0", "S1 25 new used", "S1 25 from:B3",
        ]:
            with self.subTest(parts), self.assertRaises(ShorthandError):
                read(f"2024-10-03 B7: {parts}")


unittest.main()
