#!/usr/bin/env python3
"""Prints jobs from the built site, and reads the paper as a crew would, without the page's markup."""
import os
import re
import sys
import unittest

sys.dont_write_bytecode = True

from paper.browser import open_tab
from paper.pdf import read_pages

A4 = (8.27, 11.69)

# A tube's readings and plug, by what the map's key should call it.
RECORDS = {
    "Will last": ({"earlier": 4, "latest": 6}, "open"),
    "Watch": ({"earlier": 20, "latest": 30}, "open"),
    "Won’t last": ({"earlier": 10, "latest": 30}, "open"),
    "At limit": ({"earlier": 40, "latest": 50}, "open"),
    "Not inspected": ({"earlier": 0}, "open"),
    "Plug now": ({"earlier": 20, "latest": 40}, "planned"),
    "Plugged before": ({}, "existing"),
}


def bundle(rows, kind_of):
    return {
        (row, tube): kind_of(row, tube)
        for row, size in enumerate(rows, 1)
        for tube in range(1, size + 1)
    }


def job_of(tubes, partition):
    rows = list({row: tube for row, tube in tubes}.values())
    years = {"installed": 2015, "earlier": 2023, "latest": 2027, "shutdown": 2031}
    return {
        "tag": "E-1",
        "layout": {"rows": rows, "partitions": [partition], "is_split": True},
        "schedule": {name: f"{year}-01-01" for name, year in years.items()},
        "tube_side": {"flow": 10, "bore": 20},
        "records": [
            [{"row": row, "tube": tube}, {"readings": RECORDS[kind][0], "plug": RECORDS[kind][1]}]
            for (row, tube), kind in tubes.items()
        ],
    }


def numbers_of(tubes, kind):
    return [f"{row}-{tube}" for row, tube in tubes if tubes[row, tube] == kind]


class Printing(unittest.TestCase):
    @classmethod
    def setUpClass(cls):
        cls.tab = cls.enterClassContext(open_tab(os.environ["SITE"]))

    def print(self, paper, **options):
        return read_pages(self.tab.print_to_pdf(paper, **options))

    def check_list(self, pages, tubes):
        text = "\n".join(line for page in pages for line in page.text_lines())
        listed = re.findall(r"^(\S+) \d 20% 40% 60% Won’t last$", text, re.M)
        self.assertEqual(listed, numbers_of(tubes, "Plug now"))
        for title, kind, copies in [
            ("Plugged before", "Plugged before", 1),
            ("Left open, but not inspected", "Not inspected", 1),
            ("Plug now", "Plug now", 2),
        ]:
            # A number that's broken over two lines is read as two, and so is wrong.
            runs = re.findall(title + r" \(\d+\):([-\d,\s]+)", text)
            numbers = [run.replace(",", " ").split() for run in runs]
            self.assertEqual(numbers, [numbers_of(tubes, kind)] * copies)

    def test_a_list_of_several_pages_loses_no_row_and_breaks_no_number(self):
        kinds = ["Plug now", "Plugged before", "Not inspected"]
        tubes = bundle([20] * 20, lambda row, tube: kinds[(row + tube) % 3])
        self.tab.open_job(job_of(tubes, partition=10))
        pages = self.print(A4)
        self.assertGreater(len(pages), 4)
        self.check_list(pages, tubes)


unittest.main()
