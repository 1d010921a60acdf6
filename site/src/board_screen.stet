// One board's record.
import ../../src/boards
import ../../src/history
import ./layout { Shell }
import ./log_entry { LogEntry }
import ./parts { BackLink, ModLink }
import ./words

view BoardScreen(id: Text) at "/boards/{id}" in Shell {
  live board = await Server.boards.one(id)
  live log = await Server.history.of_board(id)

  <title>{@board.details.name}</title>
  <BackLink href="/boards">"All boards"</BackLink>
  <header>
    <hgroup>
      <h1 class="board-name">{@board.details.name}</h1>
      <p>{words.dotted([@board.details.design, @board.details.location])}</p>
    </hgroup>
  </header>
  if @board.is_retired {
    <p class="alert warning">"This board is retired, so it isn't offered for any build."</p>
  }
  <div class="columns roomy">
    <div class="stack roomy">
      <section id="mods">
        <h2>"On the board now"</h2>
        if @board.mods.is_empty() { <p class="muted">"It has no modifications."</p> }
        <ul class="list">
          for mod in @board.mods { <li><ModLink mod={mod}/></li> }
        </ul>
      </section>
    </div>
    <section>
      <h2>"Its log"</h2>
      <ol class="trace">
        for entry in @log { <li><LogEntry entry={entry}/></li> }
      </ol>
    </section>
  </div>
}
