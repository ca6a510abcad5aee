"""Games for the scripts to open, named as the page tests' samples are."""
import dataclasses
import json


@dataclasses.dataclass
class Game:
    shore: str
    deal: str
    seed: int
    moves: list  # Each is a slot, its turns and a site.

    def saved(self, tides, waiting=0):
        """The text that today's page saves after this many tides, with this many more moves waiting."""
        moves = self.written(tides, waiting)
        if self.deal == "eight_shapes":
            return self.text(**moves)
        return self.text(moves=[], waiting=[], hidden=moves)

    def saved_before_hiding(self, tides, waiting=0):
        """The same, from the first page with the Triplets, which hid no moves from older ones."""
        return self.text(**self.written(tides, waiting))

    def written(self, tides, waiting):
        moves = [{"slot": slot, "turns": turns, "site": {"q": q, "r": r}} for slot, turns, q, r in self.moves]
        return {"moves": moves[:tides], "waiting": moves[tides:tides + waiting]}

    def text(self, **fields):
        return json.dumps({"shore": self.shore, "seed": self.seed, "deal": self.deal, **fields})


CRADLE_106 = Game("cradle", "nine_shapes", 20878, [
    (0, 1, 1, 1), (0, 0, -1, 1), (0, 2, 1, -1), (0, 4, 0, 2), (0, 0, 0, -1), (0, 3, -1, 0),
    (1, 0, 2, -2), (1, 5, -2, 1), (0, 0, 2, -3), (0, 0, 1, -3), (0, 0, 2, 0), (0, 0, -1, 2),
    (0, 0, 0, -3), (0, 1, 2, -1), (0, 1, 3, -1), (0, 0, -2, 2), (0, 0, 3, -3), (0, 2, -2, 3),
    (0, 0, -1, -2), (0, 3, 3, -2), (0, 0, 0, -2), (0, 0, -1, 3), (0, 0, 1, -2), (0, 0, -2, -1),
])

THREE_TRIPLETS = Game("cradle", "nine_shapes", 20885, [
    (1, 0, 1, 1), (1, 0, -1, 1), (1, 0, 1, -1), (1, 2, 0, 2), (1, 2, 2, -1), (1, 4, 2, 0),
    (1, 0, -1, 0), (2, 0, 1, -2), (2, 0, 2, -2), (2, 0, 3, -2), (2, 0, 0, -1), (2, 5, 0, -2),
    (2, 0, 1, -3), (2, 0, 0, -3), (2, 1, -1, 2), (2, 0, 2, -3), (2, 0, 3, -3), (2, 0, -1, -2),
])

NEW_ISLANDS = Game("islands", "nine_shapes", 20878, [])

# The scripts need only the first sixteen of its moves.
WINNING = Game("cradle", "eight_shapes", 1, [
    (0, 0, 1, -1), (0, 0, -1, 1), (0, 0, 1, 1), (0, 1, 0, -1), (2, 0, -1, 2), (2, 1, 0, 2),
    (2, 0, 2, 0), (0, 1, 2, 1), (0, 0, 1, 2), (0, 1, 2, -1), (0, 0, 3, 0), (0, 0, -1, -1),
    (0, 1, -1, 0), (0, 0, -2, 0), (0, 0, 0, -2), (0, 0, -1, -2),
])

LOSING = Game("cradle", "eight_shapes", 1, [
    (1, 0, 2, 0), (2, 0, 3, 0), (2, 0, -1, 0), (2, 0, -1, -1), (2, 0, -2, 0), (1, 0, -1, 2),
    (2, 0, -3, 0), (0, 0, -3, 1), (0, 0, -2, -1), (1, 0, -2, 1),
])
