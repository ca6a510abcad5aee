// The dialog that starts another game.
import browser
import widgets/dialog
import ./art/stones { draw_small_pool }
import ./best_scores
import ./rules/history { has_moves_to_lose }
import ./rules/shore { Shore }
import ./session

pub view NewPool(on.close) {
  var uses_todays_stones = true

  <dialog.Dialog aria-label="Choose a pool" on.close={on.close()}>
    <div class="heading">
      <h2>"Choose a pool"</h2>
      if has_moves_to_lose(session.record) {
        <p class="warning" tabindex="-1" autofocus>"This ends the game that you're playing."</p>
      }
    </div>
    <div class="shores">
      for choice in Shore.all {
        <button
          class="plain"
          on.click={
            session.start_new_game(choice, @uses_todays_stones)
            on.close()
          }
        >
          <canvas
            aria-hidden="true"
            on.mount={draw_small_pool(element, choice.first_pool())}
          ></canvas>
          <span>
            <b>{choice.label}</b>
            <small>{choice.description}</small>
            if best_scores.of(choice) is some(best) {
              <small class="best">"Your best: {best}"</small>
            }
          </span>
        </button>
      }
    </div>
    <label>
      <input type="checkbox" role="switch" checked={edit @uses_todays_stones}/>
      "Today's stones, in the same order for everyone"
    </label>
    <footer><button on.click={on.close()}>"Cancel"</button></footer>
  </dialog.Dialog>
}
