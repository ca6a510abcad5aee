"""A game for the scripts to open. It's `cradle_106` of rules/samples.tests."""
import json

# Each move is a slot, its turns and a site.
MOVES = [
    (0, 1, 1, 1), (0, 0, -1, 1), (0, 2, 1, -1), (0, 4, 0, 2), (0, 0, 0, -1), (0, 3, -1, 0),
    (1, 0, 2, -2), (1, 5, -2, 1), (0, 0, 2, -3), (0, 0, 1, -3), (0, 0, 2, 0), (0, 0, -1, 2),
    (0, 0, 0, -3), (0, 1, 2, -1), (0, 1, 3, -1), (0, 0, -2, 2), (0, 0, 3, -3), (0, 2, -2, 3),
    (0, 0, -1, -2), (0, 3, 3, -2), (0, 0, 0, -2), (0, 0, -1, 3), (0, 0, 1, -2), (0, 0, -2, -1),
]


def cradle_106(tides, waiting=0):
    """Its first moves, as the first version with the Triplets saved them."""
    moves = [{"slot": slot, "turns": turns, "site": {"q": q, "r": r}} for slot, turns, q, r in MOVES]
    return json.dumps({
        "shore": "cradle", "seed": 20878, "deal": "nine_shapes",
        "moves": moves[:tides], "waiting": moves[tides:tides + waiting],
    })
