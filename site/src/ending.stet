// How the game went, once it's over.
import ./rules/game { last_tide }
import ./rules/rewards { next_star_score, stars_for }
import ./session
import ./time_lapse
import ./undo_redo { UndoAndRedo }
import ./wording { names_of }

pub view Ending() {
  live missing = session.game.pool.missing_species()

  <section class="ending">
    <h2 tabindex="-1" autofocus>
      if @missing.is_empty() { "All three lived!" } else { "{names_of(@missing)} died out" }
    </h2>
    if @missing.is_empty() {
      <Stars/>
    } else {
      <p>
        "The circle broke at tide {session.game.tides()}. Undo a few stones, and give the weakest crust a crevice, or fresh rock to run to."
      </p>
    }
    <ShrimpChart/>
    <div class="buttons">
      <button class="primary" on.click={session.try_again()}>"Try again"</button>
      <button on.click={time_lapse.toggle()}>
        if time_lapse.is_playing { "Stop watching" } else { "Watch it grow" }
      </button>
      <UndoAndRedo/>
    </div>
  </section>
}

view Stars() {
  live earned = stars_for(session.game)

  <p>
    <span class="stars" role="img" aria-label="{@earned} of 3 stars">
      "{"★".repeat(@earned)}{"☆".repeat(3 - @earned)}"
    </span>
    if next_star_score(session.game) is some(needed) {
      " Score {needed} for the next star."
    } else {
      " A teeming pool."
    }
  </p>
}

view ShrimpChart() {
  live counts = session.game.shrimp_by_tide
  live most = @counts.max() else 0

  <figure>
    <svg
      viewBox="0 0 {last_tide * 10} 42"
      role="img"
      aria-label={@counts.map(count => "{count}").join(", ")}
    >
      for tide, count in @counts key tide {
        height = 2 + 40 * count / max(@most, 1)
        <rect x={tide * 10 + 1} y={42 - height} width="8" height={height} rx="1.5"/>
      }
    </svg>
    <figcaption>"Shrimp at each tide, {@most} at most"</figcaption>
  </figure>
}
