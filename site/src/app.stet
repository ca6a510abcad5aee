import ./hand { Hand }
import ./outlook { Outlook }
import ./rivals { Rivals }
import ./scoreboard { Scoreboard }
import ./stage { Stage }

view Page() {
  <main class="dark">
    <Stage/>
    <div class="panel">
      <header>
        <h1>"Three Rivals " <em>"Rock Pool"</em></h1>
        <Scoreboard/>
      </header>
      <Hand/>
      <Outlook/>
      <Rivals/>
    </div>
  </main>
}
