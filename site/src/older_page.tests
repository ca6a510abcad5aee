// Sharing the browser with a page from before the Triplets. slow/older_page.py tries a real one.
import json { Json }
import test_tabs { BrowserTab }
import ./player { choose_pool, open_page, patches, play, saved_record, text_of }
import ./rules/earlier_saves { saved_before_hiding, saved_before_triplets }
import ./rules/eight_shapes
import ./rules/game { Move }
import ./rules/history { Record }
import ./rules/nine_shapes
import ./rules/samples { first_moves, taken_back_to }
import ./rules/save { write_save }
import ./rules/shore { Shore }

with test_tabs

// All that such a page reads of a save. It skips any other field.
data OlderRecord is Json {
  shore: Shore,
  seed: Int,
  moves: List<Move> = [],
  waiting: List<Move> = [],
}

// A save that it can't read is no protection, since it then goes on with the game that it had.
fn read_by_older_page(tab: BrowserTab) -> OlderRecord {
  json.decode<OlderRecord>(tab.stored(:local, "game") else panic("no game has been saved"))
}

fn undo_and_redo_in_older_page(tab: BrowserTab) {
  record = read_by_older_page(tab)
  if not record.moves.is_empty() { tab.store(:local, "game", json.encode(record)) }
}

test "Undo and Redo in an older page leave a game of nine shapes as it was" {
  set_time_limit(240s)
  whole = nine_shapes.cradle_106
  tab = open_page(saved_before_hiding(first_moves(whole, 9)))
  play(tab, whole.moves[9..10])
  undo_and_redo_in_older_page(tab)
  tab.reload()
  expect text_of(tab, "#score, #tide, .stones button") == "32 | 10 of 24 | Knuckle | Neck | Slab"
  expect patches(tab) == "15 | 19 | 31"
  play(tab, whole.moves[10..])
  undo_and_redo_in_older_page(tab)
  expect text_of(tab, "#shore, #score") == "The Cradle · best 106 | 106"
  expect patches(tab) == "46 | 62 | 33"
}

test "a stone that's laid in an older page puts that page's game in place of this one" {
  set_time_limit(120s)
  whole = nine_shapes.cradle_106
  tab = open_page(saved_before_hiding(first_moves(whole, 9)))
  play(tab, whole.moves[9..10])
  laid = OlderRecord { shore: :cradle, seed: 20878, moves: whole.moves[..1] }
  tab.store(:local, "game", json.encode(laid))
  expect text_of(tab, "#tide") == "1 of 24"
  play(tab, whole.moves[1..2])
  expect saved_record(tab) == Record { ..first_moves(whole, 2), deal: :eight_shapes }
}

test "what an earlier page saved opens as it was, and stays so through Undo, Redo and a reload" {
  set_time_limit(120s)
  nine = first_moves(nine_shapes.cradle_106, 10)
  (saved, shown) = each(
    (saved_before_hiding(nine), "32 | Knuckle | Neck | Slab"),
    (saved_before_triplets(Record { ..nine, deal: :eight_shapes }), "42 | Slab | Neck | Slab"),
  )
  tab = open_page(saved)
  tab.store(:local, "best", `[["cradle",150],["islands",120],["chase",70]]`)
  expect text_of(tab, "#score, .stones button") == shown
  for button in ["Undo", "Redo"] { tab.click(button) }
  tab.reload()
  expect text_of(tab, "#score, .stones button") == shown
  tab.click("New pool")
  expect text_of(tab, ".best") == "Your best: 150 | Your best: 120 | Your best: 70"
}

type Change = lay | undo | redo | try_again | new_pool

fn make(tab: BrowserTab, change: Change) {
  match change {
    :lay => for key in ["h", "enter"] { tab.press(key) }
    :undo => tab.click("Undo")
    :redo => tab.click("Redo")
    :try_again => tab.click("Try again")
    :new_pool => choose_pool(tab, :chase)
  }
}

test "however a game is saved, an older page finds its moves only if it has eight shapes" {
  set_time_limit(240s)
  whole = each(eight_shapes.cradle_79, nine_shapes.cradle_106)
  change = Change.all[each(0..Change.all.size)]
  before = if change == :try_again { whole } else { taken_back_to(whole, 2) }
  tab = open_page(each(write_save(before), saved_before_hiding(before)))
  make(tab, change)
  saved = saved_record(tab)
  expect saved != before
  expect change == :new_pool
    or (saved.shore, saved.deal, saved.seed) == (whole.shore, whole.deal, whole.seed)

  seen = read_by_older_page(tab)
  if saved.deal == :eight_shapes {
    expect (seen.shore, seen.seed) == (saved.shore, saved.seed)
    expect seen.moves == saved.moves and seen.waiting == saved.waiting
  } else {
    expect seen.moves.is_empty() and seen.waiting.is_empty()
  }
}
