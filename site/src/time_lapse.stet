// Shows a finished game again, a tide at a time. It changes only what's shown, and not the game.
import ./rules/history { Record }
import ./session

// The tide that it has reached, while it's playing.
var tide: Int? = none
pub live is_playing = @tide is not none

// The game as the pool, the score and the rivals' counts show it.
pub live shown = if @tide is some(count) and count < session.game.tides() {
  Record { ..session.record, moves: session.record.moves[..count] }.replay()
} else {
  session.game
}

pub fn toggle() {
  @tide = if @is_playing { none } else { some(0) }
}

task advance {
  run while @is_playing

  for next in 1..=session.game.tides() {
    await sleep(900ms)
    @tide = next
  }

  @tide = none
}

task stop_when_the_game_changes {
  restart on session.record

  @tide = none
}
