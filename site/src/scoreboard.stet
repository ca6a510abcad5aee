import ./rules/game { last_tide }
import ./rules/shrimp { shrimp_in }
import ./time_lapse

pub view Scoreboard() {
  <dl class="scoreboard">
    <div><dt>"Score"</dt><dd id="score">{time_lapse.shown.score()}</dd></div>
    <div><dt>"Shrimp now"</dt><dd id="shrimp">{shrimp_in(time_lapse.shown.pool).size}</dd></div>
    <div>
      <dt>"Tide"</dt><dd id="tide">{time_lapse.shown.tides()}<small>" of {last_tide}"</small></dd>
    </div>
  </dl>
}
