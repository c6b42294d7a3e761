"""Finds what can be seen on each page of a PDF that Chromium printed, in a black and white copy.

It follows the drawing commands, and doesn't make pixels. A shape counts as its circle or its box,
and a run of text as the middle of its first letter. A command that it doesn't know is an error.
Places are complex numbers, in points from the bottom left. A tone is 0 for black and 1 for white.
"""
import re
import zlib
from collections import defaultdict, namedtuple
from dataclasses import dataclass, replace

LEAST_CONTRAST = 0.5
CELL = 16
TOKEN = re.compile(r"<<.*?>>|<[0-9A-F]*>|\[.*?\]|[^\s<\[]+", re.S)
IGNORED = {"BDC", "BMC", "EMC", "BT", "h", "Td"}

Ink = namedtuple("Ink", "order tone opacity")
Run = namedtuple("Run", "text at baseline size is_upright ink")
Disc = namedtuple("Disc", "at radius")


class Box(namedtuple("Box", "left bottom right top")):
    @staticmethod
    def around(points):
        xs, ys = [point.real for point in points], [point.imag for point in points]
        return Box(min(xs), min(ys), max(xs), max(ys))

    def has(self, point):
        return self.left <= point.real <= self.right and self.bottom <= point.imag <= self.top

    def within(self, other):
        return Box(*map(max, self[:2], other[:2]), *map(min, self[2:], other[2:]))


@dataclass
class Pen:
    clip: Box
    origin: complex = 0
    across: complex = 1
    up: complex = 1j
    fill: float = 0
    stroke: float = 0
    opacity: float = 1
    group_opacity: float = 1

    def place(self, x, y):
        return self.origin + x * self.across + y * self.up


def read_pages(pdf):
    objects = dict(re.findall(r"(\d+) 0 obj\n(.*?)\nendobj", pdf.decode("latin-1"), re.S))
    return [Page(objects, body) for body in objects.values() if body.startswith("<</Type /Page\n")]


def stream_of(body):
    return zlib.decompress(body.split("stream\n", 1)[1].encode("latin-1")).decode("latin-1")


def letters_of(character_map):
    entries = re.findall(r"^<(\w+)> (?:<(\w+)> )?<(\w+)>$", character_map, re.M)
    return {
        glyph: chr(int(letter[:4], 16) + glyph - int(first, 16))
        for first, last, letter in entries
        for glyph in range(int(first, 16), int(last or first, 16) + 1)
    }


def disc_of(outlines):
    box = Box.around(outlines[0])
    middle = complex(box.left + box.right, box.bottom + box.top) / 2
    radius = (box.right - box.left) / 2
    is_round = all(abs(abs(point - middle) - radius) < radius / 20 for point in outlines[0])
    return Disc(middle, radius) if is_round and len(outlines) == 1 and len(outlines[0]) > 4 else None


def middle_of(corners):
    """It's rounded to a point, so that a square can be looked up by the circle that's in it."""
    middle = sum(corners) / len(corners)
    return round(middle.real), round(middle.imag)


class Page:
    def __init__(self, objects, body):
        self.objects, self.order = objects, 0
        self.fills, self.discs, self.runs = defaultdict(list), [], []
        self.strokes, self.rings, self.squares = [], set(), set()
        paper = Box(*map(float, re.search(r"/MediaBox \[(.*?)\]", body)[1].split()))
        self.draw(body, stream_of(self.follow(body, "/Contents")), Pen(paper))

        # Text that's mirrored, covered or too faint might as well not be there.
        self.runs = [run for run in self.runs if run.is_upright and self.shows(run.at, run.ink)]
        self.straight_lines = [
            Box.around(ends) for ends, ink in self.strokes if self.shows(sum(ends) / 2, ink)
        ]

    def tone_at(self, point, *more_ink):
        nearby = self.fills[point.real // CELL, point.imag // CELL]
        tone = 1
        for ink in sorted([*more_ink, *(ink for covers, ink in nearby if covers(point))]):
            tone += (ink.tone - tone) * ink.opacity
        return tone

    def shows(self, point, ink):
        return abs(self.tone_at(point, ink) - self.tone_at(point)) >= LEAST_CONTRAST

    def has_square_round(self, disc):
        x, y = middle_of([disc.at])
        return any((x + i, y + j) in self.squares for i in (-1, 0, 1) for j in (-1, 0, 1))

    def lines(self):
        lines = []
        for run in sorted(self.runs, key=lambda run: -run.baseline):
            if not lines or lines[-1][0].baseline - run.baseline > 1:
                lines.append([])
            lines[-1].append(run)
        return lines

    def text_lines(self):
        return [
            " ".join(" ".join(run.text for run in sorted(line, key=lambda run: run.at.real)).split())
            for line in self.lines()
        ]

    def follow(self, body, name):
        return self.objects[re.search(name + r" (\d+) 0 R", body)[1]]

    def ink(self, pen, tone):
        self.order += 1
        return Ink(self.order, tone, pen.opacity * pen.group_opacity)

    def fill(self, outlines, pen):
        clip, boxes, disc = pen.clip, [Box.around(it) for it in outlines], disc_of(outlines)
        if disc and boxes[0].within(clip) == boxes[0]:
            self.discs.append(disc)

        def covers(point):
            if disc and abs(point - disc.at) > disc.radius:
                return False
            return clip.has(point) and sum(box.has(point) for box in boxes) % 2 == 1

        ink, box = self.ink(pen, pen.fill), Box.around(sum(outlines, [])).within(clip)
        for x in range(int(box.left // CELL), int(box.right // CELL) + 1):
            for y in range(int(box.bottom // CELL), int(box.top // CELL) + 1):
                self.fills[x, y].append((covers, ink))

    def draw(self, resources, commands, pen):
        saved, outlines, operands, text = [], [], [], ""
        for token in TOKEN.findall(commands):
            if not token[0].isalpha():
                operands.append(token if token[0] in "/<[" else float(token))
                continue

            match token, *operands:
                case ["q"]:
                    saved.append(replace(pen))
                case ["Q"]:
                    pen = saved.pop()
                case "cm", a, b, c, d, x, y:
                    across, up = pen.place(a, b) - pen.origin, pen.place(c, d) - pen.origin
                    pen.origin, pen.across, pen.up = pen.place(x, y), across, up
                case "rg" | "RG", red, green, blue:
                    tone = 0.3 * red + 0.59 * green + 0.11 * blue
                    setattr(pen, "fill" if token == "rg" else "stroke", tone)
                case "gs", name:
                    state = self.follow(resources, name)
                    assert "/BM /Normal" in state and "/SMask" not in state, state
                    pen.opacity = float(re.search(r"/ca ([\d.]+)", state)[1])
                case "m", x, y:
                    outlines.append([pen.place(x, y)])
                case "l" | "c" | "y", *_, x, y:
                    outlines[-1].append(pen.place(x, y))
                case "re", x, y, width, height:
                    outlines.append([pen.place(x + i, y + j) for i in (0, width) for j in (0, height)])
                case ["W" | "W*"]:
                    pen.clip = pen.clip.within(Box.around(sum(outlines, [])))
                case ["f" | "f*"]:
                    self.fill(outlines, pen)
                    outlines = []
                case ["S"]:
                    ink = self.ink(pen, pen.stroke)
                    self.strokes += [(ends, ink) for ends in outlines if len(ends) == 2]
                    if (1 - ink.tone) * ink.opacity >= LEAST_CONTRAST:
                        self.rings.add(disc_of(outlines))
                        self.squares.update(middle_of(it) for it in outlines if len(it) == 4)
                    outlines = []
                case ["n"]:
                    outlines = []
                case "Do", name:
                    group = self.follow(resources, name)
                    assert "/Subtype /Form" in group, "a picture could hide anything"
                    opacity = pen.opacity * pen.group_opacity
                    self.draw(group, stream_of(group), replace(pen, opacity=1, group_opacity=opacity))
                case "Tf", name, size:
                    font = self.follow(resources, name)
                    letters = letters_of(stream_of(self.follow(font, "/ToUnicode")))
                case "Tm", a, b, c, d, x, y:
                    start = pen.place(x, y)
                    along = size * (pen.place(a, b) - pen.origin)
                    rise = size * (pen.place(c, d) - pen.origin)
                case "Tj", glyphs:
                    text += "".join(letters[int(it, 16)] for it in re.findall(r"\w{4}", glyphs))
                case ["ET"]:
                    at, is_upright = start + along / 4 + rise / 3, along.real > 0 and rise.imag > 0
                    if text and pen.clip.has(at):
                        ink = self.ink(pen, pen.fill)
                        self.runs.append(Run(text, at, start.imag, abs(rise), is_upright, ink))
                    text = ""
                case _:
                    assert token in IGNORED, f"unknown command: {token} {operands}"
            operands = []
