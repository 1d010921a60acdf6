// One board's record.
import icons { Icon }
import ../../src/account
import ../../src/boards { ShownBoard }
import ../../src/history { LoggedStep, ShownEntry }
import ../../src/matching
import ./layout { Shell }
import ./log_entry { LogEntry }
import ./matches { BuildsForBoard }
import ./parts { BackLink, ModLink }
import ./words

view BoardScreen(id: Text) at "/boards/{id}" in Shell {
  live me = await Server.account.me()
  live board = await Server.boards.one(id)
  live log = await Server.history.of_board(id)
  live found = await Server.matching.builds_for(id)

  <title>{@board.details.name}</title>
  <BackLink href="/boards">"All boards"</BackLink>
  <header>
    <hgroup>
      <h1 class="board-name">{@board.details.name}</h1>
      <p>{words.dotted([@board.details.design, @board.details.location])}</p>
    </hgroup>
    if @me.is_hardware { <BoardButtons board={@board}/> }
  </header>
  if @board.is_retired {
    <p class="alert warning">"This board is retired, so it isn't offered for any build."</p>
  }
  <div class="columns roomy">
    <div class="stack roomy">
      <section id="mods">
        <h2>"On the board now"</h2>
        if @board.mods.is_empty() { <p class="muted">"It has no modifications."</p> }
        <ul class="list">
          for mod in @board.mods {
            <li>
              <div><ModLink mod={mod}/></div>
              if last_applied(@log, mod.number) is some(step) and step.is_reworded {
                <a class="badge warning" href="/mods/{step.number}/wordings/{step.version}">
                  "Applied under an earlier wording"
                </a>
              }
            </li>
          }
        </ul>
      </section>
      if not @board.is_retired { <BuildsForBoard board_id={id} matches={@found}/> }
    </div>
    <section>
      <h2>"Its log"</h2>
      <ol class="trace">
        for entry in @log { <li><LogEntry entry={entry}/></li> }
      </ol>
    </section>
  </div>
}

// `log` has the newest entry first.
fn last_applied(log: [ShownEntry], number: Int) -> LoggedStep? {
  for entry in log {
    :worked(_, _, applied) = entry.event else continue
    if applied.first_where(it => it.number == number) is some(step) { return step }
  }

  none
}

view BoardButtons(board: ShownBoard) {
  if board.is_retired {
    <a class="button" href="/boards/{board.id}/service">"Return to service"</a>
  } else {
    <a class="button ghost" href="/boards/{board.id}/service">"Retire"</a>
    <a class="button" href="/boards/{board.id}/edit"><Icon name={icons.pencil}/>"Edit"</a>
    <a class="button primary" href="/boards/{board.id}/work">
      <Icon name={icons.wrench}/>"Record work"
    </a>
  }
}
