// Sharing the browser with a page from before the Triplets. slow/older_page.py tries a real one.
import json { Json }
import test_tabs { BrowserTab }
import ./player { open_pool, play, text_of }
import ./rules/game { Move }
import ./rules/samples { cradle_106, first_moves }
import ./rules/shore { Shore }

with test_tabs

// All that such a page reads of a save. It skips any other field.
data OlderRecord is Json {
  shore: Shore,
  seed: Int,
  moves: List<Move> = [],
  waiting: List<Move> = [],
}

fn read_by_older_page(tab: BrowserTab) -> OlderRecord? {
  json.try_decode<OlderRecord>(try tab.stored(:local, "game"))
}

fn undo_and_redo_in_older_page(tab: BrowserTab) {
  if read_by_older_page(tab) is some(record) { tab.store(:local, "game", json.encode(record)) }
}

test "Undo and Redo in an older page leave a game of nine shapes as it was" {
  set_time_limit(240s)
  tab = open_pool(record: first_moves(cradle_106, 9))
  play(tab, cradle_106.moves[9..10])
  undo_and_redo_in_older_page(tab)
  tab.reload()
  expect text_of(tab, "#score, #tide, .stones button") == "32 | 10 of 24 | Knuckle | Neck | Slab"
  expect text_of(tab, ".cover").replace(" of the patches", "") == "15 | 19 | 31"
  play(tab, cradle_106.moves[10..])
  undo_and_redo_in_older_page(tab)
  expect text_of(tab, "#shore, #score") == "The Cradle · best 106 | 106"
  expect text_of(tab, ".cover").replace(" of the patches", "") == "46 | 62 | 33"
}
