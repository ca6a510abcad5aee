// What a win earns: stars, and perhaps a best score.
import ./game { Game }
import ./history { Record }
import ./shore { Shore }

// The scores at which a pool that has lived earns each of its stars.
const star_scores = [0, 40, 80]

pub fn stars_for(game: Game) -> Int {
  claim (result == 0) == not game.is_won()
  claim if game.is_won() {
    result == if game.score() < 40 { 1 } else if game.score() < 80 { 2 } else { 3 }
  }

  if game.is_won() { star_scores.count(needed => game.score() >= needed) } else { 0 }
}

pub fn next_star_score(game: Game) -> Int? {
  claim if game.is_won() {
    result == if game.score() < 40 { some(40) } else if game.score() < 80 { some(80) } else { none }
  }

  star_scores.get(stars_for(game))
}

// It takes the whole record, so that no caller can pair a score with the wrong pool.
pub fn keep_best(edit best: Map<Shore, Int>, record: Record) {
  spec score = record.replay().score()
  claim if record.replay().is_won() {
    best.get(record.shore) == max(score, (old best).get(record.shore) else score)
  } else {
    identical(best, old best)
  }

  // A game never touches another pool's best, and no best is ever lowered or lost.
  claim every shore: Shore {
    shore == record.shore or best.get(shore) == (old best).get(shore)
  }

  claim every shore, earlier in old best { best.get(shore) is some(now) and now >= earlier }

  game = record.replay()
  if game.is_won() {
    best[record.shore] = max(game.score(), best.get(record.shore) else game.score())
  }
}
