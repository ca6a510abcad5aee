// The text that a game is saved as.
import json { Json }
import ./deal { Deal }
import ./game { Move }
import ./history { Record }
import ./shore { Shore }

// A page from before the Triplets reads the first four fields, and deals eight shapes to whatever
// moves it finds. So any other deal's moves are `hidden`, and that page sees a game not yet begun.
// A save that it couldn't read wouldn't do, since it would go on with the game that it had.
data Save {
  shore: Shore,
  seed: Int,
  moves: List<Move> = [],
  waiting: List<Move> = [],

  // A save that names no deal is from before there were Triplets.
  deal: Deal = :eight_shapes,
  hidden: HiddenMoves? = none,
}

Save is Json { is_saved = true }

data HiddenMoves is Json { moves: List<Move>, waiting: List<Move> }

pub fn write_save(record: Record) -> Text {
  claim read_save(result) == record
  claim json.try_decode<Save>(result) is some(seen)
    and (record.deal == :eight_shapes or (seen.moves.is_empty() and seen.waiting.is_empty()))

  Record { shore, seed, moves, waiting, deal } = record
  if deal == :eight_shapes { return json.encode(Save { shore, seed, moves, waiting }) }
  json.encode(Save { shore, seed, deal, hidden: HiddenMoves { moves, waiting } })
}

// The first version with the Triplets hid no moves, so those in the open may have either deal.
pub fn read_save(text: Str) -> Record? {
  Save { shore, seed, moves, waiting, deal, hidden } = try json.try_decode<Save>(text)
  Record {
    shore,
    seed,
    moves: hidden?.moves else moves,
    waiting: hidden?.waiting else waiting,
    deal,
  }
}
