"""The jobs that the paper tests print, and the checks that they share."""
import itertools
import os
import re
import unittest

from paper.browser import open_tab
from paper.pdf import read_pages
from paper.tube_map import TubeMap

A4, LETTER, A1 = (8.27, 11.69), (8.5, 11), (23.39, 33.11)
LEAST_TYPE_POINTS = 5

# A tube's readings and plug, by what the map's key should call it.
RECORDS = {
    "Will last": ({"earlier": 4, "latest": 6}, "open"),
    "Watch": ({"earlier": 20, "latest": 30}, "open"),
    "Won’t last": ({"earlier": 10, "latest": 30}, "open"),
    "At limit": ({"earlier": 40, "latest": 50}, "open"),
    "Not inspected": ({"earlier": 0}, "open"),
    "Plug now": ({"earlier": 20, "latest": 40}, "planned"),
    "Plugged before": ({}, "existing"),
}


def bundle(rows, kind_of):
    return {
        (row, tube): kind_of(row, tube)
        for row, size in enumerate(rows, 1)
        for tube in range(1, size + 1)
    }


def job_of(tubes, partition):
    rows = list({row: tube for row, tube in tubes}.values())
    years = {"installed": 2015, "earlier": 2023, "latest": 2027, "shutdown": 2031}
    return {
        "tag": "E-1",
        "layout": {"rows": rows, "partitions": [partition], "is_split": True},
        "schedule": {name: f"{year}-01-01" for name, year in years.items()},
        "tube_side": {"flow": 10, "bore": 20},
        "records": [
            [{"row": row, "tube": tube}, {"readings": RECORDS[kind][0], "plug": RECORDS[kind][1]}]
            for (row, tube), kind in tubes.items()
        ],
    }


def numbers_of(tubes, kind):
    return [f"{row}-{tube}" for row, tube in tubes if tubes[row, tube] == kind]


def text_of(pages):
    return "\n".join(line for page in pages for line in page.text_lines())


class PaperCase(unittest.TestCase):
    @classmethod
    def setUpClass(cls):
        cls.tab = cls.enterClassContext(open_tab(os.environ["SITE"]))

    def print(self, paper, **options):
        """Whatever a test prints, each page has to name its exchanger and its place in the set."""
        pages = read_pages(self.tab.print_to_pdf(paper, **options))
        for number, page in enumerate(pages, 1):
            self.check_tag(page)
            self.assertEqual(page.text_lines()[-1], f"Page {number} of {len(pages)}")
            self.check_gap(page, len(page.lines()) - 1)
        return pages

    def check_tag(self, page):
        # A long tag may take several lines, and break anywhere.
        heads = list(itertools.accumulate(line.replace(" ", "") for line in page.text_lines()[:9]))
        tag = self.tab.heading().replace(" ", "")
        self.assertIn(tag, heads, "the page should begin with its exchanger's tag")
        self.check_gap(page, heads.index(tag) + 1)

    def check_gap(self, page, line_count):
        """Checks that this many lines are clear of those below, with no circle between them."""
        lines = page.lines()
        top = min(run.baseline - run.size / 4 for line in lines[:line_count] for run in line)
        bottom = max(run.baseline + run.size for line in lines[line_count:] for run in line)
        self.assertGreater(top, bottom)
        for disc in page.discs:
            self.assertTrue(disc.at.imag - disc.radius > bottom or disc.at.imag + disc.radius < top)

    def map_titled(self, pages, title, direction):
        # A map that's parted from its title could be taken to the wrong end.
        titled = [page for page in pages if any(run.text == title for run in page.runs)]
        self.assertEqual(len(titled), 1, f"one page should say {title}")
        [page] = titled
        self.assertTrue(page.discs, "the map should be on its title's page")
        self.assertGreaterEqual(min(run.size for run in page.runs), LEAST_TYPE_POINTS)
        return TubeMap(page, direction)

    def check_numbers(self, pages, title, numbers, copies=1):
        """Checks each run of tube numbers that has this title, and the count that it gives."""
        # A run goes on over the page, past the page's number and the tag.
        text = "\n".join(line for page in pages for line in page.text_lines()[1:-1])

        # A number that's broken over two lines is read as two, and so is wrong.
        runs = re.findall(title + r" \((\d+)\):([-\d,\s]+)", text)
        printed = [(int(count), run.replace(",", " ").split()) for count, run in runs]
        self.assertEqual(printed, [(len(numbers), numbers)] * copies)

    def check_rows(self, pages, tubes):
        listed = re.findall(r"^(\S+) \d 20% 40% 60% Won’t last$", text_of(pages), re.M)
        self.assertEqual(listed, numbers_of(tubes, "Plug now"))

    def check_list(self, pages, tubes):
        self.check_rows(pages, tubes)
        self.check_numbers(pages, "Plugged before", numbers_of(tubes, "Plugged before"))
        self.check_numbers(pages, "Left open, but not inspected", numbers_of(tubes, "Not inspected"))
        self.check_numbers(pages, "Plug now", numbers_of(tubes, "Plug now"), copies=2)
