#!/usr/bin/env python3
"""Prints the sheets of a sampled inspection from the built site, and reads them as a crew would."""
import re
import sys
import unittest

sys.dont_write_bytecode = True

from paper.case import A1, A4, LETTER, PaperCase, bundle, job_of, numbers_of, text_of

NOTICE = "Probe only: do not plug"
MIXED = {
    (1, 2): "Plug now",
    (1, 3): "Not inspected",
    (5, 9): "Plugged before",
    (5, 10): "Not inspected",
    (3, 5): "Not inspected",
}
SMALL = bundle([9, 10, 11, 12, 11, 10], lambda *place: MIXED.get(place, "Will last"))


def sampled(tubes, least):
    return job_of(tubes, partition=3) | {"limits": {"least_probed": least}}


class ProbeSheet(PaperCase):
    def preview(self, *buttons):
        for button in buttons:
            self.tab.click(button)
        self.tab.wait_for("button", "Print")

    def print_probe_sheet(self, paper):
        pages = self.print(paper)
        for page in pages:
            self.assertEqual(page.text_lines()[1], NOTICE)
        self.assertNotRegex(text_of(pages), "Plugging list|Plug now")
        return pages

    def listed(self, pages):
        return re.findall(r"^(\d+-\d+) (\d) (Old reading|Beside damage|Coverage)$", text_of(pages), re.M)

    def test_the_samples_two_tubes_are_marked_where_the_rear_map_has_them(self):
        self.tab.open_sample()
        self.tab.click("Setup")
        self.tab.type("Least to probe in a pass, %", "25")
        self.preview("Save", "Rear end", "List and maps")
        pages = self.print(A4)
        self.assertNotRegex(text_of(pages), f"Probe sheet|probe map|{NOTICE}")
        plugging = self.map_titled(pages, "Rear end map", -1)
        self.assertEqual(plugging.squared(), [])

        self.preview("Back to the map", "Probe sheet")
        pages = self.print_probe_sheet(A4)
        self.assertEqual(self.listed(pages), [("6-10", "1", "Beside damage"), ("7-10", "1", "Beside damage")])
        probing = self.map_titled(pages, "Rear end probe map", -1)
        self.assertEqual(probing.squared(), [(6, 10), (7, 10)])
        self.assertEqual(probing.tubes.keys(), plugging.tubes.keys())
        for place in probing.tubes:
            self.assertLess(abs(probing.share_of_plate(place) - plugging.share_of_plate(place)), 0.002)

    def test_no_tube_to_probe_looks_like_a_plug_from_either_end_or_on_any_paper(self):
        self.tab.open_job(sampled(SMALL, 25) | {"service": "Crude overhead " * 12})
        for end, direction in [("Front end", 1), ("Rear end", -1)]:
            self.preview(end, "Probe sheet")
            for paper in [A4, LETTER, A4[::-1], LETTER[::-1]]:
                drawn = self.map_titled(self.print_probe_sheet(paper), f"{end} probe map", direction)
                self.assertEqual(drawn.squared(), [(1, 3), (5, 10)])
                for place in drawn.squared():
                    self.assertEqual(drawn.read(place), (["To probe"], ()))
                self.assertEqual(drawn.read((3, 5)), (["Not inspected"], ()))
                self.assertEqual(drawn.read((1, 2)), (["Plug planned"], (1, 2)))
                self.assertEqual(drawn.read((5, 9)), (["Plugged before"], (5, 9)))
            self.tab.click("Back to the map")

    def test_the_largest_list_loses_no_tube_and_has_the_notice_on_each_page(self):
        tubes = bundle([60] * 60, lambda *_: "Not inspected")
        self.tab.open_job(sampled(tubes, 100))
        self.preview("Probe sheet")
        pages = self.print_probe_sheet(A1)
        self.assertEqual([row[0] for row in self.listed(pages)], numbers_of(tubes, "Not inspected"))
        self.assertEqual(self.map_titled(pages, "Front end probe map", 1).squared(), list(tubes))


class Obstructed(PaperCase):
    def test_the_list_names_each_tube_of_the_largest_bundle_if_all_are_obstructed(self):
        tubes = bundle([60] * 60, lambda *_: "Not inspected")
        job = sampled(tubes, 100)
        for _, record in job["records"]:
            record["readings"] = {"is_obstructed": True}
        self.tab.open_job(job)
        self.check_numbers(self.print(A1), "Obstructed", numbers_of(tubes, "Not inspected"))


class AcceptedSample(PaperCase):
    def test_the_list_and_both_maps_say_who_accepted_the_sample_and_whats_in_doubt(self):
        tubes = SMALL | {(1, 3): "Will last", (5, 10): "Will last", (4, 1): "Not inspected"}
        name = "Inspection office, for the refinery’s chief inspector of static equipment"
        self.tab.open_job(sampled(tubes, 25))
        self.tab.click("Accept the sample")
        self.tab.type("Accepted by", name)
        self.tab.click("Accept")
        self.tab.wait_for("h2", f"Accepted on a sample by {name}")
        for paper in [A4, LETTER, A4[::-1]]:
            pages = self.print(paper)
            self.check_list(pages, tubes)
            self.assertNotRegex(text_of(pages), "isn’t ready|passes every check")
            maps = [self.map_titled(pages, "Front end map", 1), self.map_titled(pages, "Rear end map", -1)]
            for page in [pages[0]] + [drawn.page for drawn in maps]:
                text = " ".join(page.text_lines())
                self.assertIn(f"Accepted on a sample by {name}", text)
                self.assertIn("2 open tubes aren’t known to be sound.", text)
            for drawn in maps:
                self.assertEqual(drawn.read((3, 5)), (["Not inspected"], ()))
            self.assertRegex(text_of(pages), r"Pass 4 16 of 17 94% Met\nBundle 60 of 62 96%")


unittest.main()
