#!/usr/bin/env python3
"""Prints lists of several pages from the built site, and reads each page by itself."""
import sys
import unittest

sys.dont_write_bytecode = True

from paper.case import A4, LETTER, PaperCase, bundle, job_of
from paper.pdf import read_pages


class Paging(PaperCase):
    def test_a_list_of_several_pages_loses_no_row_and_breaks_no_number(self):
        kinds = ["Plug now", "Plugged before", "Not inspected"]
        tubes = bundle([20] * 20, lambda row, tube: kinds[(row + tube) % 3])
        self.tab.open_job(job_of(tubes, partition=10))
        pages = self.print(A4)
        self.assertGreater(len(pages), 4)
        self.check_list(pages, tubes)

    def test_each_page_of_a_long_list_has_the_tag_and_its_place_in_the_set(self):
        tubes = bundle([30] * 30, lambda row, tube: "Will last" if tube % 10 else "Plug now")
        self.tab.open_job(job_of(tubes, partition=15) | {"tag": "E-9"})
        for paper in [A4, LETTER]:
            pages = self.print(paper)
            self.assertGreater(len(pages), 4)
            self.check_rows(pages, tubes)

    def test_any_tag_heads_each_page_whole_and_follows_an_undo(self):
        tubes = bundle([10] * 6, lambda *_: "Plug now")
        for tag in ['E-9 "A/B" \\ <b>; }', "Crude overhead condenser " * 8 + "E-" + "9" * 150]:
            self.tab.open_job(job_of(tubes, partition=3) | {"tag": tag})
            self.check_rows(self.print(A4), tubes)
        self.tab.run("document.querySelector('[aria-label=Undo]').click()")
        self.tab.wait_for("h1", "E-2104 (sample)")
        self.print(A4)

    def test_each_page_has_the_tag_even_if_its_printed_with_no_margins(self):
        self.tab.open_job(job_of(bundle([10] * 9, lambda *_: "Plug now"), partition=3))
        self.tab.add_style("@page { margin: 0 !important }")
        for page in read_pages(self.tab.print_to_pdf(A4)):
            self.check_tag(page)


unittest.main()
