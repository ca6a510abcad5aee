// The text that each earlier version of the page saved for a game. It's spelled out here, so that
// no change to save.stet can change it too.
import json
import ./history { Record }

pub fn saved_before_redo(record: Record) -> Text {
  require record.deal == :eight_shapes and record.waiting.is_empty()

  json.fill(`{"shore":?,"seed":?,"moves":?}`, record.shore.name, record.seed, record.moves)
}

pub fn saved_before_triplets(record: Record) -> Text {
  require record.deal == :eight_shapes

  Record { shore, seed, moves, waiting, .. } = record
  json.fill(`{"shore":?,"seed":?,"moves":?,"waiting":?}`, shore.name, seed, moves, waiting)
}

// The first version with the Triplets named the deal, but hid no moves from older pages.
pub fn saved_before_hiding(record: Record) -> Text {
  Record { shore, seed, moves, waiting, deal } = record
  json.fill(
    `{"shore":?,"seed":?,"moves":?,"waiting":?,"deal":?}`,
    shore.name,
    seed,
    moves,
    waiting,
    deal.name,
  )
}
