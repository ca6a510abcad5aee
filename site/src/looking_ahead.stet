// Which tide of the forecast the pool shows.
import ./aiming
import ./rules/glimpse { glimpse_of }
import ./session

// How far ahead the player has asked to look. It outlasts a forecast that's too short for it.
var wanted_ahead = 0

pub live glimpse = glimpse_of(session.game, aiming.forecast, @wanted_ahead)
pub live shown_ahead = @glimpse?.tides_ahead else 0

// Choosing the tide that's shown returns to now.
pub fn choose(tides_ahead: Int) {
  claim never uses Storage

  @wanted_ahead = if tides_ahead == @shown_ahead { 0 } else { tides_ahead }
}

pub fn step(tides: Int) {
  claim never uses Storage

  next = @shown_ahead + tides
  if 0 <= next <= aiming.forecast.pools.size { @wanted_ahead = next }
}

pub fn return_to_now() { @wanted_ahead = 0 }
