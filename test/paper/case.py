"""The jobs that the paper tests print, and the checks that they share."""
import itertools
import os
import re
import unittest

from paper.browser import open_tab
from paper.pdf import read_pages

A4, LETTER, A1 = (8.27, 11.69), (8.5, 11), (23.39, 33.11)
LEAST_TYPE_POINTS = 5

# A tube's readings and plug, by what the map's key should call it.
RECORDS = {
    "Will last": ({"earlier": 4, "latest": 6}, "open"),
    "Watch": ({"earlier": 20, "latest": 30}, "open"),
    "Won’t last": ({"earlier": 10, "latest": 30}, "open"),
    "At limit": ({"earlier": 40, "latest": 50}, "open"),
    "Not inspected": ({"earlier": 0}, "open"),
    "Plug now": ({"earlier": 20, "latest": 40}, "planned"),
    "Plugged before": ({}, "existing"),
}


def bundle(rows, kind_of):
    return {
        (row, tube): kind_of(row, tube)
        for row, size in enumerate(rows, 1)
        for tube in range(1, size + 1)
    }


def job_of(tubes, partition):
    rows = list({row: tube for row, tube in tubes}.values())
    years = {"installed": 2015, "earlier": 2023, "latest": 2027, "shutdown": 2031}
    return {
        "tag": "E-1",
        "layout": {"rows": rows, "partitions": [partition], "is_split": True},
        "schedule": {name: f"{year}-01-01" for name, year in years.items()},
        "tube_side": {"flow": 10, "bore": 20},
        "records": [
            [{"row": row, "tube": tube}, {"readings": RECORDS[kind][0], "plug": RECORDS[kind][1]}]
            for (row, tube), kind in tubes.items()
        ],
    }


def numbers_of(tubes, kind):
    return [f"{row}-{tube}" for row, tube in tubes if tubes[row, tube] == kind]


class PaperCase(unittest.TestCase):
    @classmethod
    def setUpClass(cls):
        cls.tab = cls.enterClassContext(open_tab(os.environ["SITE"]))

    def print(self, paper, **options):
        """Whatever a test prints, each page has to name its exchanger and its place in the set."""
        pages = read_pages(self.tab.print_to_pdf(paper, **options))
        for number, page in enumerate(pages, 1):
            self.check_tag(page)
            self.assertEqual(page.text_lines()[-1], f"Page {number} of {len(pages)}")
            self.check_gap(page, len(page.lines()) - 1)
        return pages

    def check_tag(self, page):
        # A long tag may take several lines, and break anywhere.
        heads = list(itertools.accumulate(line.replace(" ", "") for line in page.text_lines()[:9]))
        tag = self.tab.heading().replace(" ", "")
        self.assertIn(tag, heads, "the page should begin with its exchanger's tag")
        self.check_gap(page, heads.index(tag) + 1)

    def check_gap(self, page, line_count):
        """Checks that this many lines are clear of those below, with no circle between them."""
        lines = page.lines()
        top = min(run.baseline - run.size / 4 for line in lines[:line_count] for run in line)
        bottom = max(run.baseline + run.size for line in lines[line_count:] for run in line)
        self.assertGreater(top, bottom)
        for disc in page.discs:
            self.assertTrue(disc.at.imag - disc.radius > bottom or disc.at.imag + disc.radius < top)

    def check_rows(self, pages, tubes):
        text = "\n".join(line for page in pages for line in page.text_lines())
        listed = re.findall(r"^(\S+) \d 20% 40% 60% Won’t last$", text, re.M)
        self.assertEqual(listed, numbers_of(tubes, "Plug now"))

    def check_list(self, pages, tubes):
        self.check_rows(pages, tubes)

        # A run of numbers goes on over the page, past the page's number and the tag.
        text = "\n".join(line for page in pages for line in page.text_lines()[1:-1])
        for title, kind, copies in [
            ("Plugged before", "Plugged before", 1),
            ("Left open, but not inspected", "Not inspected", 1),
            ("Plug now", "Plug now", 2),
        ]:
            # A number that's broken over two lines is read as two, and so is wrong.
            runs = re.findall(title + r" \(\d+\):([-\d,\s]+)", text)
            numbers = [run.replace(",", " ").split() for run in runs]
            self.assertEqual(numbers, [numbers_of(tubes, kind)] * copies)
