#!/usr/bin/env python3
"""Prints jobs from the built site, and reads the paper as a crew would, without the page's markup."""
import itertools
import os
import re
import sys
import unittest

sys.dont_write_bytecode = True

from paper.browser import open_tab
from paper.pdf import read_pages
from paper.tube_map import TubeMap

A4, LETTER, A1 = (8.27, 11.69), (8.5, 11), (23.39, 33.11)
LEAST_TYPE_POINTS = 5

# A tube's readings and plug, by what the map's key should call it.
RECORDS = {
    "Will last": ({"earlier": 4, "latest": 6}, "open"),
    "Watch": ({"earlier": 20, "latest": 30}, "open"),
    "Won’t last": ({"earlier": 10, "latest": 30}, "open"),
    "At limit": ({"earlier": 40, "latest": 50}, "open"),
    "Not inspected": ({"earlier": 0}, "open"),
    "Plug now": ({"earlier": 20, "latest": 40}, "planned"),
    "Plugged before": ({}, "existing"),
}


def bundle(rows, kind_of):
    return {
        (row, tube): kind_of(row, tube)
        for row, size in enumerate(rows, 1)
        for tube in range(1, size + 1)
    }


def job_of(tubes, partition):
    rows = list({row: tube for row, tube in tubes}.values())
    years = {"installed": 2015, "earlier": 2023, "latest": 2027, "shutdown": 2031}
    return {
        "tag": "E-1",
        "layout": {"rows": rows, "partitions": [partition], "is_split": True},
        "schedule": {name: f"{year}-01-01" for name, year in years.items()},
        "tube_side": {"flow": 10, "bore": 20},
        "records": [
            [{"row": row, "tube": tube}, {"readings": RECORDS[kind][0], "plug": RECORDS[kind][1]}]
            for (row, tube), kind in tubes.items()
        ],
    }


def numbers_of(tubes, kind):
    return [f"{row}-{tube}" for row, tube in tubes if tubes[row, tube] == kind]


# No flip or turn of this bundle looks the same, and no plug's number reads the same backward.
MARKED = {
    (1, 2): "Plug now",
    (3, 14): "Plug now",
    (12, 10): "Plug now",
    (2, 1): "Plugged before",
    (10, 13): "Plugged before",
    (2, 5): "Not inspected",
    (4, 1): "Won’t last",
    (5, 9): "At limit",
    (7, 3): "Watch",
}
LOPSIDED = bundle(
    [10, 10, 15, 15, 16, 17, 16, 15, 14, 13, 12, 10],
    lambda *place: MARKED.get(place, "Will last"),
)


class Printing(unittest.TestCase):
    @classmethod
    def setUpClass(cls):
        cls.tab = cls.enterClassContext(open_tab(os.environ["SITE"]))

    def print(self, paper, **options):
        """Whatever a test prints, each page has to name its exchanger and its place in the set."""
        pages = read_pages(self.tab.print_to_pdf(paper, **options))
        for number, page in enumerate(pages, 1):
            self.check_tag(page)
            self.assertEqual(page.text_lines()[-1], f"Page {number} of {len(pages)}")
            self.check_gap(page, len(page.lines()) - 1)
        return pages

    def check_tag(self, page):
        # A long tag may take several lines, and break anywhere.
        heads = list(itertools.accumulate(line.replace(" ", "") for line in page.text_lines()[:9]))
        tag = self.tab.heading().replace(" ", "")
        self.assertIn(tag, heads, "the page should begin with its exchanger's tag")
        self.check_gap(page, heads.index(tag) + 1)

    def check_gap(self, page, line_count):
        """Checks that this many lines are clear of those below, with no circle between them."""
        lines = page.lines()
        top = min(run.baseline - run.size / 4 for line in lines[:line_count] for run in line)
        bottom = max(run.baseline + run.size for line in lines[line_count:] for run in line)
        self.assertGreater(top, bottom)
        for disc in page.discs:
            self.assertTrue(disc.at.imag - disc.radius > bottom or disc.at.imag + disc.radius < top)

    def check_rows(self, pages, tubes):
        text = "\n".join(line for page in pages for line in page.text_lines())
        listed = re.findall(r"^(\S+) \d 20% 40% 60% Won’t last$", text, re.M)
        self.assertEqual(listed, numbers_of(tubes, "Plug now"))

    def check_list(self, pages, tubes):
        self.check_rows(pages, tubes)

        # A run of numbers goes on over the page, past the page's number and the tag.
        text = "\n".join(line for page in pages for line in page.text_lines()[1:-1])
        for title, kind, copies in [
            ("Plugged before", "Plugged before", 1),
            ("Left open, but not inspected", "Not inspected", 1),
            ("Plug now", "Plug now", 2),
        ]:
            # A number that's broken over two lines is read as two, and so is wrong.
            runs = re.findall(title + r" \(\d+\):([-\d,\s]+)", text)
            numbers = [run.replace(",", " ").split() for run in runs]
            self.assertEqual(numbers, [numbers_of(tubes, kind)] * copies)

    def check_maps(self, pages, tubes):
        front = self.check_map(pages, tubes, "Front", "left")
        rear = self.check_map(pages, tubes, "Rear", "right")
        for place in tubes:
            seen_from_front = front.tubes[place].at - front.plate.at
            seen_from_rear = rear.tubes[place].at - rear.plate.at
            self.assertAlmostEqual(seen_from_rear.real, -seen_from_front.real, delta=0.1)
            self.assertAlmostEqual(seen_from_rear.imag, seen_from_front.imag, delta=0.1)
        return front, rear

    def check_map(self, pages, tubes, end, first_side):
        # A map that's parted from its title could be taken to the wrong end.
        titled = [page for page in pages if any(run.text == f"{end} end map" for run in page.runs)]
        self.assertEqual(len(titled), 1, f"one page should say {end} end map")
        self.assertTrue(titled[0].discs, "the map should be on its title's page")
        self.assertIn(f"tubes count from the {first_side}", " ".join(titled[0].text_lines()))

        drawn = TubeMap(titled[0], 1 if first_side == "left" else -1)
        self.assertEqual(drawn.tubes.keys(), tubes.keys())
        self.assertEqual(drawn.key.keys(), RECORDS.keys())
        self.assertEqual(drawn.key["Plug now"].tone, 0)
        self.assertGreaterEqual(min(run.size for run in drawn.page.runs), LEAST_TYPE_POINTS)
        for place, kind in tubes.items():
            number = place if kind in ("Plug now", "Plugged before") else ()
            self.assertEqual(drawn.read(place), ([kind], number), f"{place} on the {end} map")
        for row in {row for row, _ in tubes}:
            self.assertEqual(drawn.row_number(row), str(row))
        return drawn

    def test_each_tube_is_where_a_crew_would_count_to_and_looks_as_the_key_says(self):
        self.tab.open_job(job_of(LOPSIDED, partition=3))
        for paper in [A4, LETTER]:
            pages = self.print(paper)
            self.assertEqual(len(pages), 3)
            self.check_list(pages, LOPSIDED)
            self.check_maps(pages, LOPSIDED)
            for page in pages:
                self.assertIn("This plan isn’t ready", " ".join(page.text_lines()))

    def test_each_pass_is_labeled_between_its_partitions(self):
        self.tab.open_job(job_of(LOPSIDED, partition=3))
        for drawn in self.check_maps(self.print(A4), LOPSIDED):
            passes = [drawn.passes(place) for place in [(3, 8), (3, 9), (4, 9), (4, 8)]]
            self.assertEqual(passes, [["Pass 1"], ["Pass 2"], ["Pass 3"], ["Pass 4"]])

    def test_a_pass_thats_over_its_limit_is_named_though_the_bundle_is_within_its_own(self):
        tubes = bundle([10] * 6, lambda row, tube: "Plug now" if row == 6 and tube < 4 else "Will last")
        self.tab.open_job(job_of(tubes, partition=3))
        pages = self.print(A4)
        text = "\n".join(pages[0].text_lines())
        self.assertIn("Pass 4 is 1 plug over its limit.", text)
        self.assertIn("Pass 4 15 3 2 20.0% OVER 15.0%", text)
        self.assertIn("Bundle 60 3 6 5.0% Within 10.0%", text)
        for drawn in self.check_maps(pages, tubes):
            self.assertEqual(drawn.passes((6, 1)), ["Pass 4"])

    def test_the_paper_doesnt_depend_on_what_the_screen_shows(self):
        self.tab.open_job(job_of(LOPSIDED, partition=3))
        self.tab.set_dark_mode()
        for button in ["Rear end", "Earlier inspection", "List and maps"]:
            self.tab.click(button)
        pages = self.print(A4, backgrounds=True)
        self.check_list(pages, LOPSIDED)
        self.check_maps(pages, LOPSIDED)

    def test_a_map_stays_whole_and_with_its_title_on_paper_thats_turned_sideways(self):
        self.tab.open_job(job_of(LOPSIDED, partition=3) | {"service": "Crude overhead " * 12})
        for width, height in [A4, LETTER, A1]:
            self.check_maps(self.print((height, width)), LOPSIDED)

    def test_an_open_dialog_doesnt_cover_the_sheets(self):
        self.tab.open_job(job_of(LOPSIDED, partition=3))
        self.tab.click("Setup")
        self.tab.wait_for("dialog[open] h2", "Exchanger setup")
        pages = self.print(A4)
        self.check_list(pages, LOPSIDED)
        self.check_maps(pages, LOPSIDED)

    def test_the_largest_bundle_can_be_read_on_large_paper(self):
        kinds = list(RECORDS) + ["Will last"] * 16
        tubes = bundle([60] * 60, lambda row, tube: kinds[(5 * row + tube) % len(kinds)])
        self.tab.open_job(job_of(tubes, partition=30))
        pages = self.print(A1)
        self.check_list(pages, tubes)
        self.check_maps(pages, tubes)

    def test_a_list_of_several_pages_loses_no_row_and_breaks_no_number(self):
        kinds = ["Plug now", "Plugged before", "Not inspected"]
        tubes = bundle([20] * 20, lambda row, tube: kinds[(row + tube) % 3])
        self.tab.open_job(job_of(tubes, partition=10))
        pages = self.print(A4)
        self.assertGreater(len(pages), 4)
        self.check_list(pages, tubes)

    def test_each_page_of_a_long_list_has_the_tag_and_its_place_in_the_set(self):
        tubes = bundle([30] * 30, lambda row, tube: "Will last" if tube % 10 else "Plug now")
        self.tab.open_job(job_of(tubes, partition=15) | {"tag": "E-9"})
        for paper in [A4, LETTER]:
            pages = self.print(paper)
            self.assertGreater(len(pages), 4)
            self.check_rows(pages, tubes)

    def test_any_tag_heads_each_page_whole_and_follows_an_undo(self):
        tubes = bundle([10] * 6, lambda *_: "Plug now")
        for tag in ['E-9 "A/B" \\ <b>; }', "Crude overhead condenser " * 8 + "E-" + "9" * 150]:
            self.tab.open_job(job_of(tubes, partition=3) | {"tag": tag})
            self.check_rows(self.print(A4), tubes)
        self.tab.run("document.querySelector('[aria-label=Undo]').click()")
        self.tab.wait_for("h1", "E-2104 (sample)")
        self.print(A4)

    def test_each_page_has_the_tag_even_if_its_printed_with_no_margins(self):
        self.tab.open_job(job_of(bundle([10] * 9, lambda *_: "Plug now"), partition=3))
        self.tab.add_style("@page { margin: 0 !important }")
        for page in read_pages(self.tab.print_to_pdf(A4)):
            self.check_tag(page)


unittest.main()
