#!/usr/bin/env python3
"""Prints maps on the paper that the page asks for, and measures their type."""
import re
import sys
import unittest

sys.dont_write_bytecode = True

from paper.case import A1, A4, LEAST_TYPE_POINTS, PaperCase, bundle, job_of

PAPERS = {"A4": A4, "A3": (11.69, 16.54), "A2": (16.54, 23.39), "A1": A1}


class PaperSize(PaperCase):
    def preview(self, rows, first_tube, partitions=()):
        """Gives the paper that the screen asks for, which is A4 if it says nothing."""
        tubes = bundle(rows, lambda *place: first_tube if place == (1, 1) else "Watch")
        layout = {"rows": rows, "partitions": list(partitions)}
        self.tab.open_job(job_of(tubes, partition=None) | {"layout": layout})
        self.tab.click("List and maps")
        self.tab.wait_for("button", "Print")
        named = re.search(r"Print them on (\w+)", self.tab.run("document.body.innerText"))
        return named[1] if named else "A4"

    def smallest_type(self, name):
        pages = self.print(PAPERS[name])
        self.assertFalse(any("too small" in line for page in pages for line in page.text_lines()))
        return min(run.size for page in pages for run in page.runs)

    def check_is_least_that_will_do(self, name):
        self.assertGreaterEqual(self.smallest_type(name), LEAST_TYPE_POINTS)
        if name != "A4":
            smaller = list(PAPERS)[list(PAPERS).index(name) - 1]
            self.assertLess(self.smallest_type(smaller), LEAST_TYPE_POINTS)

    def test_the_least_paper_is_named_on_either_side_of_each_change_of_size(self):
        for rows, first_tube, partitions, expected in [
            ([33], "Plug now", [], "A4"),
            ([34], "Plugged before", [], "A3"),
            ([38], "Will last", [], "A4"),
            ([39], "Not inspected", [], "A3"),
            ([52], "Plug now", [], "A3"),
            ([53], "Plug now", [], "A2"),
            ([1] * 60, "Plug now", range(1, 58), "A2"),
            ([1] * 60, "Plug now", range(1, 59), "A1"),
        ]:
            with self.subTest(rows=rows, partitions=partitions):
                name = self.preview(rows, first_tube, partitions)
                self.check_is_least_that_will_do(name)
                self.assertEqual(name, expected)

    def test_the_largest_drawing_can_be_read_on_the_paper_thats_named(self):
        name = self.preview([60] * 60, "Plug now", partitions=range(1, 60))
        self.assertGreaterEqual(self.smallest_type(name), LEAST_TYPE_POINTS)


unittest.main()
