#!/usr/bin/env python3
"""Prints the submission to a PDF, and reads back what's on the paper."""
import os
import re
import sys
import unittest

sys.dont_write_bytecode = True

from chromium import open_site
from paper import read_pages, squeezed

# These are the round numbers of site/src/rules/fixtures.tests, with a shed and a window.
PROPERTY = {
    "lot_width": 960,
    "lot_depth": 1200,
    "house": {
        "from_left": 120, "from_front": 300, "width": 480, "depth": 360, "stories": 1,
        "wall_height": 120, "roof": "side_gable", "pitch": 6, "overhang": 12,
        "windows": [{"side": "rear", "offset": 360, "sill": 36, "width": 36, "height": 48}],
    },
    "structures": [{
        "name": "Shed", "from_left": 24, "from_front": 1020, "width": 120, "depth": 120,
        "wall_height": 84, "overhang": 6,
    }],
}

WING = {
    "side": "rear", "offset": 48, "width": 192, "depth": 144, "stories": 1, "story_height": 120,
    "roof": "gable", "pitch": 6, "overhang": 18,
    "windows": {"style": "standard", "left": 1, "outer": 2, "right": 0},
}

MEASUREMENTS = [
    """The addition
    Place  Rear wall, 4' from the right corner
    Width × depth  16' × 12'
    Floor area  192 sq ft, 1 story
    Height  14', walls 10'
    Roof  Gable, 6 in 12, 1' 6" overhang
    Windows  1 right, 2 rear, 0 left, each 3' × 4'""",
    """Lot and house
    Lot  80' × 100', 8,000 sq ft
    House  40' × 30', 1 story
    House to lines  25' front, 10' left
    Height  17' 6", walls 10'
    Roof  Gable, 6 in 12, 1' overhang
    Other structures  Shed 10' × 10'""",
    """Addition to lot lines
    Front line  55' to wall, 47' to roof edge
    Rear line  33' to wall, 31' 6" to roof edge
    Left line  30' to wall, 28' 6" to roof edge
    Right line  34' to wall, 32' 6" to roof edge""",
    """Lot coverage
    Now, to walls  1,300 sq ft, 16.3%
    Proposed, to walls  1,492 sq ft, 18.7%
    Now, with overhangs  1,465 sq ft, 18.4%
    Proposed, with overhangs  1,702.5 sq ft, 21.3%""",
]

WAYS = "Ways to keep its full size  Shorten the overhang to 1'."

SAME = "Same notes as above."

SUGGESTION = """Nearest smaller size that complies
    16' wide × 11' 6" deep, 1 story
    Move its rear wall in by 6".
    Keeps 184 sq ft of the proposed 192 sq ft."""

# Each guideline comes with the row that it should print as.
MEASURED = [
    (
        {"kind": "setback", "side": "rear", "limit": 384, "note": "4.2"},
        """Rear setback  At least 32' from the line, counting overhangs (4.2).
        31' 6" from the line, 6" too near  Broken""",
    ),
    ({"kind": "height", "limit": 180}, "Height  At most 15' tall.  14' tall  Met"),
    (
        {"kind": "windows", "counts_overhang": False},
        "Existing windows  No existing window is covered, not counting overhangs.  Covers none  Met",
    ),
    ({"kind": "stories"}, "Stories  No limit entered.  Needs a limit  Unchecked"),
]

LETTER, A4, LANDSCAPE = (8.5, 11), (8.27, 11.69), (11, 8.5)


def judged(wording):
    return {"kind": "judged", "note": wording}, f"Reviewer's judgment  {wording}  For a reviewer to judge  Unchecked"


def open_project(guidelines, wing=WING, structures=PROPERTY["structures"], **window):
    entered = [guideline for guideline, _ in guidelines]
    project = {"property": {**PROPERTY, "structures": structures}, "wing": wing, "guidelines": entered}
    tab.open({"owner": "Ada Okafor", "address": "12 Elm St", **project}, **window)


def open_submission():
    tab.click("Submission")
    tab.wait_for(".sheet")


class Printing(unittest.TestCase):
    def expect_once(self, pages, text):
        self.assertEqual(sum(page.count(squeezed(text)) for page in pages), 1, text)

    def expect_submission(self, pages, guidelines):
        """The four measured guidelines come first, and any others are matters of judgment."""
        self.expect_once(pages, "Addition for design review  Homeowner Ada Okafor Address 12 Elm St")
        self.expect_once(pages, f"Breaks 1 guideline  2 met, 1 broken, {len(guidelines) - 3} unchecked")
        for text in [f"{WAYS}  {SUGGESTION}", *MEASUREMENTS, "Site plan", "Rear elevation", "Left elevation"]:
            self.expect_once(pages, text)
        for number, (_, row) in enumerate(guidelines, 1):
            self.expect_once(pages, f"{number}. {row}")

        self.expect_once(pages, "Homeowner's signature")
        for control in ["House Addition Preview", "Your name", "Use this size"]:
            self.assertNotIn(squeezed(control), "".join(pages))

    def test_the_submission_is_all_on_the_paper(self):
        for paper in [LETTER, A4, LANDSCAPE]:
            with self.subTest(paper=paper):
                open_project(MEASURED)
                open_submission()
                self.expect_submission(read_pages(tab.print(*paper)), MEASURED)

    def test_the_browsers_menu_prints_the_submission_from_the_design_screen(self):
        for width in [1280, 390]:
            with self.subTest(width=width):
                open_project(MEASURED, width=width)
                pages = read_pages(tab.print(*LETTER))
                self.expect_submission(pages, MEASURED)
                self.assertEqual(len(pages), 2)

    def test_every_one_of_many_guidelines_is_printed_once(self):
        guidelines = MEASURED + [judged(f"Section {number} is respected.") for number in range(200)]
        for from_menu in [True, False]:
            with self.subTest(from_menu=from_menu):
                open_project(guidelines)
                if not from_menu:
                    open_submission()
                self.expect_submission(read_pages(tab.print(*LETTER)), guidelines)

    def test_long_wording_wraps_and_leaves_the_results_on_the_paper(self):
        link = "https://example.org/" + "guidelines" * 30
        paragraph = " ".join(f"Clause {number} applies to all siding." for number in range(30))
        guidelines = MEASURED + [judged(link), judged(paragraph), judged("Trim is white.")]
        for paper in [LETTER, A4, LANDSCAPE]:
            with self.subTest(paper=paper):
                open_project(guidelines)
                self.expect_submission(read_pages(tab.print(*paper)), guidelines)

    def test_wording_that_is_longer_than_a_page_goes_on_to_the_next(self):
        words = [f"[{number}]" for number in range(2000)]
        open_project(MEASURED + [judged(" ".join(words)), judged("Trim is white.")])
        pages = read_pages(tab.print(*LETTER))
        self.assertEqual(re.findall(r"\[\d+\]", "".join(pages)), words)
        self.expect_once(pages, f"6. {judged('Trim is white.')[1]}")
        self.assertEqual("".join(pages).count("Unchecked"), 3)

    def test_the_paper_says_what_is_in_the_way_when_no_size_complies(self):
        row = "Height  At most 8' tall.  14' tall, 6' too tall  Broken"
        open_project([({"kind": "height", "limit": 96}, row)])
        pages = read_pages(tab.print(*LETTER))
        self.expect_once(pages, f"1. {row}")
        self.expect_once(pages, """No smaller size was found that complies
            Even the smallest wing in the middle of this one would break:  Height""")

    def test_a_roof_that_does_not_meet_is_noted_for_the_wing_each_way_and_the_suggested_size(self):
        note = "The new roof doesn't meet the old slope, so rain will collect behind it."
        open_project(MEASURED[:1], wing={**WING, "roof": "shed"})
        pages = read_pages(tab.print(*LETTER))
        self.expect_once(pages, f"0 met, 1 broken, 0 unchecked  {note}")
        self.expect_once(pages, f"{WAYS}  {SAME}  {SUGGESTION}  {SAME}")

    def test_a_structure_that_the_wing_runs_into_is_noted_in_the_same_places(self):
        note = "The addition runs into Shed."
        shed = {**PROPERTY["structures"][0], "from_left": 300, "from_front": 700}
        open_project(MEASURED[:1], structures=[shed])
        pages = read_pages(tab.print(*LETTER))
        self.expect_once(pages, f"0 unchecked  {note}  {WAYS}  {SAME}  {SUGGESTION}  {SAME}")

    def test_every_structure_that_is_to_be_removed_is_named_with_the_area_it_takes_off(self):
        names = [f"Shed {number}" for number in range(6)]
        shed = {**PROPERTY["structures"][0], "is_to_be_removed": True}
        sheds = [{**shed, "name": name, "from_left": 24 + 144 * at} for at, name in enumerate(names)]
        open_project(MEASURED, structures=sheds)
        pages = read_pages(tab.print(*LETTER))
        notes = "  ".join(f"{name} is to be removed." for name in names)
        self.expect_once(pages, f"1 unchecked  {notes}  {WAYS}  {SUGGESTION}")
        self.expect_once(pages, ", ".join(f"{name} 10' × 10' (to be removed)" for name in names))
        self.expect_once(pages, """Lot coverage
            Now, to walls  1,800 sq ft, 22.5%
            Removed, to walls  600 sq ft, 7.5%
            Proposed, to walls  1,392 sq ft, 17.4%
            Now, with overhangs  2,070 sq ft, 25.9%
            Removed, with overhangs  726 sq ft, 9.1%
            Proposed, with overhangs  1,581.5 sq ft, 19.8%""")

    def test_a_structure_that_is_to_be_removed_is_dashed_and_not_filled(self):
        open_project(MEASURED, structures=[{**PROPERTY["structures"][0], "is_to_be_removed": True}])
        open_submission()
        style = "getComputedStyle(document.querySelector('.drawing [data-paint=removed]'))"
        self.assertEqual(tab.evaluate(f"{style}.strokeDasharray"), "6px, 4px")
        self.assertRegex(tab.evaluate(f"{style}.fill"), r"^rgba\(.*, 0\)$")

    def test_figures_that_have_no_room_on_the_site_plan_are_printed_under_it_by_name(self):
        house = {**PROPERTY["house"], "from_left": 5370, "from_front": 240}
        lot = {**PROPERTY, "lot_width": 6000, "lot_depth": 6000, "house": house}
        wing = {**WING, "offset": 0, "width": 144, "depth": 126}
        figures = ["500'", "500'", "439' 6\"", "475' 6\"", "Addition to right line: 12' 6\""]
        figures += ["Addition's width: 12'", "Addition's depth: 10' 6\""]
        for paper in [LETTER, A4, LANDSCAPE]:
            with self.subTest(paper=paper):
                tab.open({"property": lot, "wing": wing, "guidelines": []})
                # Each is drawn twice: its white edge, and then its letters.
                self.expect_once(read_pages(tab.print(*paper)), "".join(2 * it for it in figures) + "Site plan")

    def test_the_untouched_example_is_printed_with_both_of_its_warnings(self):
        tab.open(None)
        self.expect_once(read_pages(tab.print(*LETTER)), """
            The lot and house are the page's example, and not a real property.
            Checked against the page's example guidelines, and not a neighborhood's.""")

    # The keys for Print don't leave the field, which is when an entry is otherwise used.
    def test_an_address_that_is_still_being_typed_is_printed(self):
        open_project(MEASURED)
        open_submission()
        tab.type("[autocomplete=street-address]", "34 Oak Ave")
        self.expect_once(read_pages(tab.print(*LETTER)), "Address 34 Oak Ave")

    def test_a_size_that_is_still_being_typed_is_printed_and_reviewed(self):
        open_project(MEASURED)
        tab.type("[aria-label='Depth out from the house']", "11")
        pages = read_pages(tab.print(*LETTER))
        self.expect_once(pages, "Width × depth  16' × 11'")
        self.expect_once(pages, "Meets every measured guideline")
        self.assertNotIn(squeezed("Nearest smaller size"), "".join(pages))

    def test_words_that_are_cut_off_are_not_taken_as_printed(self):
        open_project(MEASURED)
        open_submission()
        tab.evaluate("""document.querySelector('.sheet h2').style.cssText =
            'width: 5em; overflow: hidden; white-space: nowrap'""")
        first_page = read_pages(tab.print(*LETTER))[0]
        self.assertEqual(first_page[:8], "Addition")
        self.assertNotIn(squeezed("design review"), first_page)


with open_site(os.environ["SITE"]) as tab:
    unittest.main()
