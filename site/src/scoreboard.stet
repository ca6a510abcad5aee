import ./rules/game { last_tide }
import ./rules/shrimp { shrimp_in }
import ./session

pub view Scoreboard() {
  <dl class="scoreboard">
    <div><dt>"Score"</dt><dd id="score">{session.game.score()}</dd></div>
    <div><dt>"Shrimp now"</dt><dd id="shrimp">{shrimp_in(session.game.pool).size}</dd></div>
    <div>
      <dt>"Tide"</dt><dd id="tide">{session.game.tides()}<small>" of {last_tide}"</small></dd>
    </div>
  </dl>
}
