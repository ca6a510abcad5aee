// The forecast, with a button for each tide, and a warning if a crust is about to die out.
import ./aiming
import ./looking_ahead
import ./session
import ./wording { warning_for }

pub view Outlook() {
  live coming = aiming.forecast.shrimp_by_tide
  live warning = warning_for(aiming.forecast)

  <section class="outlook">
    <h2>
      "Shrimp ahead "
      <small>
        if aiming.aimed_move is none { "as the pool stands" } else { "with this stone" }
      </small>
    </h2>
    <ol>
      for i, count in @coming key i {
        // A forecast only ends early if a crust has died, which leaves no shrimp.
        gain = count - (aiming.idle_forecast.shrimp_by_tide.get(i) else 0)
        <li>
          <button
            class="plain"
            aria-pressed={looking_ahead.shown_ahead == i + 1}
            on.click={looking_ahead.choose(i + 1)}
          >
            <small>"Tide {session.game.tides() + i + 1}"</small>
            <b>
              "{count}"
              if gain > 0 { <sup class="gain">" +{gain}"</sup> }
              if gain < 0 { <sup class="loss">" −{-gain}"</sup> }
            </b>
            <span class="sr-only">"shrimp"</span>
          </button>
        </li>
      }
    </ol>
    <p role="status" class.death={@warning is not none} class.loss={aiming.forecast.raises_alarm()}>
      {@warning else "All three would live to tide {session.game.tides() + @coming.size}."}
    </p>
  </section>
}
