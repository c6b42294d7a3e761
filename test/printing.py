#!/usr/bin/env python3
"""Prints jobs from the built site, and reads the paper as a crew would, without the page's markup."""
import sys
import unittest

sys.dont_write_bytecode = True

from paper.case import A1, A4, LETTER, RECORDS, PaperCase, bundle, job_of, text_of

# No flip or turn of this bundle looks the same, and no plug's number reads the same backward.
MARKED = {
    (1, 2): "Plug now",
    (3, 14): "Plug now",
    (12, 10): "Plug now",
    (2, 1): "Plugged before",
    (10, 13): "Plugged before",
    (2, 5): "Not inspected",
    (4, 1): "Won’t last",
    (5, 9): "At limit",
    (7, 3): "Watch",
}
LOPSIDED = bundle(
    [10, 10, 15, 15, 16, 17, 16, 15, 14, 13, 12, 10],
    lambda *place: MARKED.get(place, "Will last"),
)


class Printing(PaperCase):
    def check_maps(self, pages, tubes):
        front = self.check_map(pages, tubes, "Front", "left")
        rear = self.check_map(pages, tubes, "Rear", "right")
        for place in tubes:
            seen_from_front = front.tubes[place].at - front.plate.at
            seen_from_rear = rear.tubes[place].at - rear.plate.at
            self.assertAlmostEqual(seen_from_rear.real, -seen_from_front.real, delta=0.1)
            self.assertAlmostEqual(seen_from_rear.imag, seen_from_front.imag, delta=0.1)
        return front, rear

    def check_map(self, pages, tubes, end, first_side):
        drawn = self.map_titled(pages, f"{end} end map", 1 if first_side == "left" else -1)
        self.assertIn(f"tubes count from the {first_side}", " ".join(drawn.page.text_lines()))
        self.assertEqual(drawn.tubes.keys(), tubes.keys())
        self.assertEqual(drawn.key.keys(), RECORDS.keys())
        self.assertEqual(drawn.key["Plug now"].tone, 0)
        for place, kind in tubes.items():
            number = place if kind in ("Plug now", "Plugged before") else ()
            self.assertEqual(drawn.read(place), ([kind], number), f"{place} on the {end} map")
        for row in {row for row, _ in tubes}:
            self.assertEqual(drawn.row_number(row), str(row))
        return drawn

    def test_each_tube_is_where_a_crew_would_count_to_and_looks_as_the_key_says(self):
        self.tab.open_job(job_of(LOPSIDED, partition=3))
        for paper in [A4, LETTER]:
            pages = self.print(paper)
            self.assertEqual(len(pages), 3)
            self.check_list(pages, LOPSIDED)
            self.check_maps(pages, LOPSIDED)
            for page in pages:
                self.assertIn("This plan isn’t ready", " ".join(page.text_lines()))

    def test_each_pass_is_labeled_between_its_partitions(self):
        self.tab.open_job(job_of(LOPSIDED, partition=3))
        for drawn in self.check_maps(self.print(A4), LOPSIDED):
            passes = [drawn.passes(place) for place in [(3, 8), (3, 9), (4, 9), (4, 8)]]
            self.assertEqual(passes, [["Pass 1"], ["Pass 2"], ["Pass 3"], ["Pass 4"]])

    def test_a_pass_thats_over_its_limit_is_named_though_the_bundle_is_within_its_own(self):
        tubes = bundle([10] * 6, lambda row, tube: "Plug now" if row == 6 and tube < 4 else "Will last")
        self.tab.open_job(job_of(tubes, partition=3))
        pages = self.print(A4)
        text = text_of(pages[:1])
        self.assertIn("Pass 4 is 1 plug over its limit.", text)
        self.assertIn("Pass 4 15 3 2 20.0% OVER 15.0%", text)
        self.assertIn("Bundle 60 3 6 5.0% Within 10.0%", text)
        for drawn in self.check_maps(pages, tubes):
            self.assertEqual(drawn.passes((6, 1)), ["Pass 4"])

    def test_the_paper_doesnt_depend_on_what_the_screen_shows(self):
        self.tab.open_job(job_of(LOPSIDED, partition=3))
        self.tab.set_dark_mode()
        for button in ["Rear end", "Earlier inspection", "List and maps"]:
            self.tab.click(button)
        pages = self.print(A4, backgrounds=True)
        self.check_list(pages, LOPSIDED)
        self.check_maps(pages, LOPSIDED)

    def test_a_map_stays_whole_and_with_its_title_on_paper_thats_turned_sideways(self):
        self.tab.open_job(job_of(LOPSIDED, partition=3) | {"service": "Crude overhead " * 12})
        for width, height in [A4, LETTER, A1]:
            self.check_maps(self.print((height, width)), LOPSIDED)

    def test_an_open_dialog_doesnt_cover_the_sheets(self):
        self.tab.open_job(job_of(LOPSIDED, partition=3))
        self.tab.click("Setup")
        self.tab.wait_for("dialog[open] h2", "Exchanger setup")
        pages = self.print(A4)
        self.check_list(pages, LOPSIDED)
        self.check_maps(pages, LOPSIDED)

    def test_the_largest_bundle_can_be_read_on_large_paper(self):
        kinds = list(RECORDS) + ["Will last"] * 16
        tubes = bundle([60] * 60, lambda row, tube: kinds[(5 * row + tube) % len(kinds)])
        self.tab.open_job(job_of(tubes, partition=30))
        pages = self.print(A1)
        self.check_list(pages, tubes)
        self.check_maps(pages, tubes)


unittest.main()
