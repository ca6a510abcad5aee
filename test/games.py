"""Games for the scripts to open, from rules/samples.tests. Each move is a slot, its turns and a site."""
import json

TO_106 = [
    (0, 1, 1, 1), (0, 0, -1, 1), (0, 2, 1, -1), (0, 4, 0, 2), (0, 0, 0, -1), (0, 3, -1, 0),
    (1, 0, 2, -2), (1, 5, -2, 1), (0, 0, 2, -3), (0, 0, 1, -3), (0, 0, 2, 0), (0, 0, -1, 2),
    (0, 0, 0, -3), (0, 1, 2, -1), (0, 1, 3, -1), (0, 0, -2, 2), (0, 0, 3, -3), (0, 2, -2, 3),
    (0, 0, -1, -2), (0, 3, 3, -2), (0, 0, 0, -2), (0, 0, -1, 3), (0, 0, 1, -2), (0, 0, -2, -1),
]

THREE_TRIPLETS = [
    (1, 0, 1, 1), (1, 0, -1, 1), (1, 0, 1, -1), (1, 2, 0, 2), (1, 2, 2, -1), (1, 4, 2, 0),
    (1, 0, -1, 0), (2, 0, 1, -2), (2, 0, 2, -2), (2, 0, 3, -2), (2, 0, 0, -1), (2, 5, 0, -2),
    (2, 0, 1, -3), (2, 0, 0, -3), (2, 1, -1, 2), (2, 0, 2, -3), (2, 0, 3, -3), (2, 0, -1, -2),
]

LOSING = [
    (1, 0, 2, 0), (2, 0, 3, 0), (2, 0, -1, 0), (2, 0, -1, -1), (2, 0, -2, 0), (1, 0, -1, 2),
    (2, 0, -3, 0), (0, 0, -3, 1), (0, 0, -2, -1), (1, 0, -2, 1),
]


def written(moves):
    return [{"slot": slot, "turns": turns, "site": {"q": q, "r": r}} for slot, turns, q, r in moves]


def saved_game(moves, waiting=(), shore="cradle", seed=1, **fields):
    """The text of a game, as earlier versions saved it."""
    return json.dumps({"shore": shore, "seed": seed, "moves": written(moves), "waiting": written(waiting), **fields})


def cradle_106(tides, waiting=0):
    return saved_game(TO_106[:tides], TO_106[tides:tides + waiting], seed=20878, deal="nine_shapes")
