// The first screen, with every current build against every board.
import icons { Icon }
import extra/data_table
import ../../src/account
import ../../src/history
import ../../src/labels { BoardLabel }
import ../../src/overview { BuildRow, Grid }
import ./first_steps { FirstSteps }
import ./layout { Shell }
import ./log_entry { LogEntry }
import ./parts { Pages }
import ./words

view OverviewScreen() at "/" in Shell {
  live me = await Server.account.me()
  live grid = await Server.overview.grid()
  live latest = await Server.history.latest()

  <hgroup>
    <h1>"Which board runs this?"</h1>
    <p>"Every current build, against every board in service."</p>
  </hgroup>
  if @grid.boards.is_empty() or @grid.builds.is_empty() {
    <FirstSteps me={@me} grid={@grid}/>
  } else {
    <GridTable grid={@grid}/>
  }
  if not @latest.is_empty() {
    <section>
      <h2>"Latest at the bench"</h2>
      <ol class="trace">
        for news in @latest key "{news.board.id} {news.entry.revision}" {
          <li class="news">
            <a class="quiet board-name" href="/boards/{news.board.id}">{news.board.name}</a>
            <LogEntry entry={news.entry}/>
          </li>
        }
      </ol>
    </section>
  }
}

view GridTable(grid: Grid) {
  live columns = columns_for(grid.boards)
  live table = data_table.table(grid.builds, build => build.id, @columns)

  <div class="stack">
    <data_table.Table
      table={@table}
      label="Builds and boards"
      cards={false}
      class="matrix pin-first"
    >
      view cell(build, field) {
        if grid.boards.first_where(it => it.id == field) is some(board) {
          <Verdict build={build} board={board}/>
        } else {
          <BuildName build={build}/>
        }
      }
    </data_table.Table>
    <Pages table={@table}/>
    <p class="row muted legend">
      <span><span class="pad runs"><Icon name={icons.check}/></span>"Runs as it is"</span>
      <span><span class="pad">"2"</span>"Steps of work needed. Click for the bench sheet."</span>
      <span><span class="pad cant">"Can't"</span>"No work would do. Click for why."</span>
    </p>
  </div>
}

fn columns_for(boards: [BoardLabel]) -> List<data_table.Column> {
  var columns = boards.map(board => data_table.column(board.id, board.name, has_data: false))
  columns.insert(0, data_table.column("title", "Build", cell_class: "wrap"))
  columns
}

view BuildName(build: BuildRow) {
  live count = build.cells.count(cell => cell.effort?.steps == 0)

  <div class="titled">
    <a class="quiet" href="/builds/{build.id}">{build.title}</a>
    if @count == 0 {
      <small class="none-suit">"No board runs it"</small>
    } else {
      <small>"Runs on {@count.with_noun("board", "boards")}"</small>
    }
  </div>
}

view Verdict(build: BuildRow, board: BoardLabel) {
  cell = build.cells.first_where(it => it.board_id == board.id) else return

  match cell.effort {
    none => {
      summary = "{board.name} can't be made to run {build.title}"
      <a
        class="pad cant"
        href="/builds/{build.id}/on/{board.id}"
        aria-label={summary}
        data-tip={summary}
      >
        "Can't"
      </a>
    }
    some(effort) if effort.steps == 0 => {
      summary = "{board.name} runs {build.title}"
      <a class="pad runs" href="/boards/{board.id}" aria-label={summary} data-tip={summary}>
        <Icon name={icons.check}/>
      </a>
    }
    some(effort) => {
      summary = "{board.name} needs {words.effort(effort.steps, effort.minutes)} for {build.title}"
      <a
        class="pad"
        href="/builds/{build.id}/on/{board.id}"
        aria-label={summary}
        data-tip={summary}
      >
        "{effort.steps}"
      </a>
    }
  }
}
