// What's said over the top of the pool: that a save couldn't be read, and the alarm or a tip.
import ./aiming
import ./best_scores
import ./help { first_tips }
import ./session
import ./wording { unread_message, warning_for }

// The player is told what couldn't be read, until they lay a stone or choose a pool.
var is_dismissed = false

live unread = if @is_dismissed {
  none
} else {
  unread_message(session.is_save_unreadable, best_scores.are_unreadable)
}

pub fn dismiss_unread_message() { @is_dismissed = true }

pub view Notices() {
  <div class="notices">
    if @unread is some(message) { <p class="unread" role="alert">{message}</p> }

    // The outlook has the same warning, but on a phone that can be out of sight.
    if aiming.forecast.raises_alarm() and warning_for(aiming.forecast) is some(warning) {
      <p class="alarm" aria-hidden="true">{warning}</p>
    } else if @unread is none and first_tips.get(session.game.tides()) is some(tip) {
      <p class="tip">{tip}</p>
    }
  </div>
}
