// The three stones to choose from.
import browser
import icons { Icon }
import ./art/stones { draw_loose_stone }
import ./rules/stone { Stone }
import ./session

pub view Hand() {
  <section class="hand" aria-label="Your stones">
    <div class="stones">
      for slot, shape in session.game.hand key slot {
        <button class="plain" aria-pressed={slot == session.slot} on.click={session.pick(slot)}>
          <canvas
            key={(shape, session.turns[slot])}
            aria-hidden="true"
            on.mount={draw_loose_stone(element, Stone(shape.pattern, turns: session.turns[slot]))}
          ></canvas>
          {shape.label}
        </button>
      }
    </div>
    <div class="tools">
      <button on.click={session.turn(1)}><Icon name={icons.rotate_cw}/>"Turn"</button>
      <button
        on.click={
          session.show_hint()
          Window.focus("pool")
        }
      >
        <Icon name={icons.lightbulb}/>"Hint"
      </button>
      <button disabled={session.game.tides() == 0} on.click={session.undo()}>
        <Icon name={icons.undo_2}/>"Undo"
      </button>
      <button disabled={not session.can_redo} on.click={session.redo()}>
        <Icon name={icons.redo_2}/>"Redo"
      </button>
    </div>
  </section>
}
