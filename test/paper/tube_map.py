"""Reads a printed map by counting its circles, and looking each one up in its key."""
from collections import defaultdict, namedtuple

# A copier can tell two grays apart if they differ by this much.
TONE_STEP = 0.1

Look = namedtuple("Look", "tone words is_squared")


class TubeMap:
    """`direction` is 1 if tubes are counted from the left, and -1 if from the right."""

    def __init__(self, page, direction):
        self.page, self.direction = page, direction
        flange, self.plate, *others = sorted(page.discs, key=lambda disc: -disc.radius)

        rows = defaultdict(list)
        for disc in others:
            can_be_counted = disc in page.rings or self.look_of(disc).words
            if can_be_counted and abs(disc.at - self.plate.at) < self.plate.radius:
                rows[round(disc.at.imag, 1)].append(disc)
        self.tubes = {
            (row, tube): disc
            for row, height in enumerate(sorted(rows, reverse=True), 1)
            for tube, disc in enumerate(sorted(rows[height], key=self.along_row), 1)
        }

        swatches = [disc for disc in others if abs(disc.at - flange.at) > flange.radius]
        self.key = {self.words_beside(disc, 1): self.look_of(disc) for disc in swatches}

    def along_row(self, disc):
        return self.direction * (disc.at - self.plate.at).real

    def words_beside(self, disc, side):
        return " ".join(self.words_at(disc.at + side * 2.1 * disc.radius, disc.radius))

    def words_at(self, middle, radius):
        runs = [run for run in self.page.runs if abs(run.at - middle) < radius]
        return [run.text for run in sorted(runs, key=lambda run: -run.baseline)]

    def look_of(self, disc):
        words = self.words_at(disc.at, disc.radius)
        return Look(self.page.tone_at(disc.at), words, self.page.has_square_round(disc))

    def read(self, place):
        """Gives all that the key could call a tube, and the numbers in it from top to bottom."""
        tone, words, is_squared = self.look_of(self.tubes[place])
        symbols = [word for word in words if not word.isdigit()]
        names = [
            name
            for name, look in self.key.items()
            if (look.words, look.is_squared) == (symbols, is_squared) and abs(look.tone - tone) < TONE_STEP
        ]
        return names, tuple(int(word) for word in words if word.isdigit())

    def squared(self):
        return [place for place, disc in self.tubes.items() if self.page.has_square_round(disc)]

    def share_of_plate(self, place):
        return (self.tubes[place].at - self.plate.at) / self.plate.radius

    def row_number(self, row):
        return self.words_beside(self.tubes[row, 1], -self.direction)

    def passes(self, place):
        """The labels that no partition cuts off from a tube."""
        labels = [run for run in self.page.runs if run.text.startswith("Pass ")]
        return [run.text for run in labels if self.sides(run.at) == self.sides(self.tubes[place].at)]

    def sides(self, point):
        return [
            point.real < line.left if line.right - line.left < 1 else point.imag < line.top
            for line in self.page.straight_lines
        ]
