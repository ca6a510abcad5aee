// What the page says to teach the game: tips for the first moves, a key, and the full rules.
import browser
import widgets/dialog
import widgets/shortcuts
import ./art/point { Point }
import ./art/shapes { fresh_pen, keep_drawn }
import ./art/shrimp_art { draw_shrimp }
import ./art/stones { draw_loose_stone }
import ./keyboard
import ./rules/forecast { alarm_tides, forecast_tides }
import ./rules/game { last_tide }
import ./rules/stone { Shape, Stone }
import ./rules/tide { crevice_tides, neck_tides }

pub const first_tips: List<Text> = [
  "Keep all three crusts alive for {last_tide} tides. Lay a stone on any + to bring the first.",
  "As you aim, arrows show where the crusts will grow, and blue rings show new shrimp.",
  "A survivor in a crevice can start a new spiral, and spirals bring shrimp.",
]

pub view FieldGuide() {
  <ul class="guide" aria-label="Field guide">
    <li>
      <canvas
        aria-hidden="true"
        on.mount={keep_drawn(element, () => draw_portrait(element))}
      ></canvas>
      <span>
        <b>"Shrimp"</b>" settle where all three colors meet. Each scores a point at every tide."
      </span>
    </li>
    <li>
      <Specimen stone={Stone("o......", crust: :coral)}/>
      <span>
        <b>"Crevices"</b>
        " shelter survivors. It takes {crevice_tides} tides in a row to smother one."
      </span>
    </li>
    <li>
      <Specimen stone={Stone(Shape.neck.pattern, crust: :sponge)}/>
      <span>
        <b>"Ridges"</b>" stop all growth. A neck one patch wide slows an invasion to half speed."
      </span>
    </li>
  </ul>
}

view Specimen(stone: Stone) {
  <canvas aria-hidden="true" on.mount={draw_loose_stone(element, stone)}></canvas>
}

fn draw_portrait(canvas: HTMLCanvasElement) {
  draw_shrimp(fresh_pen(canvas, Point(100.0, 100.0), 2.3), Point {}, 1.0, 0.0)
}

pub view HowToPlay(on.close) {
  <dialog.Dialog aria-label="How to play" on.close={on.close()}>
    <h2 tabindex="-1" autofocus>"How to play"</h2>
    <p>
      "Pick a stone, turn it, and lay it beside another. Each stone brings one tide. "
      "Lay {last_tide} without losing a crust, and draw in all the shrimp that you can."
    </p>
    <h3>"In a tide, every patch changes at once"</h3>
    <ul class="rules">
      <li>"Sponge smothers coral, coral smothers sea mat, and sea mat smothers sponge."</li>
      <li>
        "A patch falls at once if its rival touches it on two sides or more. From just one side, as in a neck, it takes {neck_tides} tides."
      </li>
      <li>
        "A crevice falls after {crevice_tides} tides in a row, which its ring counts down. It recovers if its rival is driven off."
      </li>
      <li>
        "Bare rock goes to a crust that touches it. If two do, the winner gets it, and if all three do, it stays bare."
      </li>
    </ul>
    <h3>"Looking ahead"</h3>
    <p>
      "The forecast covers {forecast_tides} tides, with your aimed stone and no further ones. Press a tide to see it in the pool, or step on and back with F and Shift+F. "
      "Press it again, or Escape, to return to now. Looking costs nothing."
    </p>
    <p>
      "Your stone keeps its outline, and shows what would grow on it. An older patch has a white outline if its crust would be different without your stone."
    </p>
    <h3>"Marks on the open sites"</h3>
    <ul class="rules">
      <li>
        "A number, such as +3 or −2, is the shrimp that your stone would gain or lose there over the whole forecast, as it's turned now. A plain + gains none."
      </li>
      <li>
        "The alarm warns that a crust would die out within {alarm_tides} tides. A green heart is a rescue, where your stone would end the alarm. A red triangle is danger, where it would raise it."
      </li>
      <li>"The Marks switch, or M, turns them off and on."</li>
    </ul>
    <h3>"Controls"</h3>
    <p>
      "Click to lay a stone, and right-click to turn it. Or aim with the arrow keys, and press Enter. "
      "On a touch screen, tap once to aim and again to lay."
    </p>
    <p>
      "Undo takes back a move, and Try again takes back every move. "
      "Redo, or Shift+U, brings them back one at a time, until you lay a stone yourself or choose a new pool."
    </p>
    <details>
      <summary>"All the keys"</summary>
      <shortcuts.Sheet commands={keyboard.commands}/>
    </details>
    <footer><button class="primary" on.click={on.close()}>"Back to the pool"</button></footer>
  </dialog.Dialog>
}
