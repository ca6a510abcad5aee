// Where the picked stone is aimed, and the forecast with it there.
import ./hand
import ./rules/forecast { Forecast }
import ./rules/game { Move }
import ./rules/hex { Hex }
import ./rules/hint { suggest }
import ./session

// A mouse aims only while it hovers. A tap, a key or a hint pins a site, and the aim comes back to
// that when the mouse moves on.
var hovered: Hex? = none
var pinned: Hex? = none

pub live aimed_move = move_to(@hovered) else move_to(@pinned)
pub live is_pinned = move_to(@pinned) is not none

pub live idle_forecast = Forecast(session.game, none)
pub live forecast = Forecast(session.game, @aimed_move)

fn move_to(aim: Hex?) -> Move? {
  site = try aim
  if not session.game.allows(site) { return none }
  Move { slot: hand.picked, turns: hand.turns[hand.picked], site }
}

pub fn hover(site: Hex?) { @hovered = site }
pub fn stop_hovering() { @hovered = none }

pub fn pin(site: Hex?) {
  @pinned = site
  @hovered = none
}

// A finger or a pen doesn't hover, so its first tap aims and its second lays the stone.
pub fn press(site: Hex?) {
  if site == @aimed_move?.site { session.lay() } else { pin(site) }
}

pub fn show_hint() {
  move = suggest(session.game) else return
  hand.pick_and_turn_for(move)
  pin(move.site)
}
