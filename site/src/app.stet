import icons { Icon }
import ./aiming
import ./best_scores
import ./ending { Ending }
import ./hand { Hand }
import ./help { FieldGuide, HowToPlay }
import ./keyboard
import ./new_pool { NewPool }
import ./outlook { Outlook }
import ./rivals { Rivals }
import ./scoreboard { Scoreboard }
import ./session
import ./site_marks { MarksSwitch }
import ./stage { Stage }

// Only a mouse aims by hovering. Otherwise a first tap would find the stone aimed, and lay it.
claim never uses aiming.hover except [stage.follow]

var is_choosing_pool = false
var is_reading_rules = false

// In a short window, reaching what's below an ending's buttons scrolls the score out of sight.
task scroll_panel_back {
  restart on session.game.is_over()

  Window.scroll("panel", 0, 0)
}

view Page() {
  <main class="dark" on.keydown={keyboard.handle(event)}>
    <Stage/>
    <div id="panel" class="panel">
      <Heading/>
      if session.game.is_over() {
        <Ending/>
      } else {
        <Hand/>
        <Outlook/>
      }
      <Rivals/>
      <FieldGuide/>
      <footer>
        <button class="ghost" on.click={@is_reading_rules = true}>
          <Icon name={icons.book_open}/>"How to play"
        </button>
        <MarksSwitch/>
        <button class="ghost" on.click={@is_choosing_pool = true}>
          <Icon name={icons.shell}/>"New pool"
        </button>
      </footer>
    </div>
    if @is_choosing_pool { <NewPool on.close={@is_choosing_pool = false}/> }
    if @is_reading_rules { <HowToPlay on.close={@is_reading_rules = false}/> }
  </main>
}

view Heading() {
  <header>
    <hgroup>
      <h1>"Three Rivals " <em>"Rock Pool"</em></h1>
      <p id="shore">
        {session.record.shore.label}
        if best_scores.of(session.record.shore) is some(best) { " · best {best}" }
      </p>
    </hgroup>
    <Scoreboard/>
  </header>
}
