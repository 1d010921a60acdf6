// The answers to "Which board runs this?" and "What does this board run?".
import fields
import icons { Icon }
import extra/data_table
import ../../src/answers { Plan }
import ../../src/boards { ShownBoard }
import ../../src/matching { BoardMatch, BuildMatch }
import ./parts { CantBadge, ModNumber, Pages }
import ./words

data Rework { board: ShownBoard, plan: Plan }

Rework is fields.Fields

fn reworks(matches: [BoardMatch]) -> List<Rework> {
  matches.filter_map(found => {
    :possible(plan) = found.answer else return none
    if plan.steps.is_empty() { none } else { some(Rework { board: found.board, plan }) }
  })
}

pub view SuitableBoards(matches: [BoardMatch]) {
  live suitable = matches
    .filter(found => found.answer is :possible(plan) and plan.steps.is_empty())
    .map(found => found.board)

  <section id="suitable">
    <h2>"Runs on {@suitable.size} of {matches.size.with_noun("board", "boards")}"</h2>
    if matches.is_empty() {
      <p class="muted">"There are no boards in service."</p>
    } else if matches.all(found => found.answer is :cant(_)) {
      <p class="muted">"No board in service suits this build, or can be made to."</p>
    } else if @suitable.is_empty() {
      <p class="muted">"No board suits this build yet. The quickest to rework is first below."</p>
    }
    <div class="pcbs">
      for board in @suitable {
        <a class="pcb" href="/boards/{board.id}">
          <span class="board-name"><Icon name={icons.circle_check}/>{board.details.name}</span>
          <small>{words.dotted([board.details.design, board.details.location])}</small>
        </a>
      }
    </div>
  </section>
}

pub view BoardsToRework(build_id: Str, matches: [BoardMatch]) {
  live unsuitable = reworks(matches)
  live columns = [
    data_table.column("board.details.name", "Board", cell_class: "wrap"),
    data_table.column("steps", "Bench work", cell_class: "wrap", has_data: false),
    data_table.column("plan.minutes", "Time"),
    data_table.actions_column("Bench sheet", width: 130),
  ]
  live table = data_table.table(@unsuitable, found => found.board.id, @columns)

  if @unsuitable.is_empty() { return }
  <section id="rework">
    <h2>"{@unsuitable.size.with_noun("board needs", "boards need")} bench work"</h2>
    <data_table.Table table={@table} label="Boards that need bench work">
      view cell(found, field) {
        <ReworkCell build_id={build_id} found={found} field={field}/>
      }
    </data_table.Table>
    <Pages table={@table}/>
  </section>
}

view ReworkCell(build_id: Str, found: Rework, field: Str) {
  details = found.board.details

  match field {
    "board.details.name" => {
      <div class="titled">
        <span class="board-name">{details.name}</span>
        <small>{words.dotted([details.design, details.location])}</small>
      </div>
    }
    "steps" => {
      <div class="steps">
        for i, step in found.plan.steps key i {
          <span>
            <span class="verb {step.verb.name}">{step.verb.to_do}</span>" "
            <ModNumber number={step.mod.number}/>
            " {step.mod.title}"
            if step.is_permanent { " " <span class="badge warning">"Permanent"</span> }
            if step.reason is some(why) {
              <small class="reason">{words.reason(why)}</small>
            }
          </span>
        }
      </div>
    }
    "plan.minutes" => "{words.duration(found.plan.minutes)}"
    else => {
      <a
        class="row-link sheet-link"
        href="/builds/{build_id}/on/{found.board.id}"
        aria-label="Bench sheet for {details.name}"
      >
        "Bench sheet"
      </a>
    }
  }
}

pub view RuledOutBoards(build_id: Str, matches: [BoardMatch]) {
  live ruled_out = matches.filter(found => found.answer is :cant(_))

  if @ruled_out.is_empty() { return }
  <section id="cant">
    <h2>"{@ruled_out.size.with_noun("board", "boards")} can't be made to suit it"</h2>
    <ul class="list">
      for found in @ruled_out key found.board.id {
        :cant(why) = found.answer else continue
        <li>
          <div>
            <a class="quiet board-name" href="/builds/{build_id}/on/{found.board.id}">
              {found.board.details.name}
            </a>
            <small>{why}</small>
          </div>
          <CantBadge/>
        </li>
      }
    </ul>
  </section>
}

pub view BuildsForBoard(board_id: Str, matches: [BuildMatch]) {
  <section id="builds">
    <h2>"What it runs"</h2>
    if matches.is_empty() { <p class="muted">"There are no current builds."</p> }
    <ul class="list">
      for found in matches {
        <li>
          <div><a class="quiet" href="/builds/{found.build_id}">{found.title}</a></div>
          match found.effort {
            none => <a class="quiet" href="/builds/{found.build_id}/on/{board_id}"><CantBadge/></a>
            some(effort) if effort.steps == 0 => <span class="badge success">"Runs"</span>
            some(effort) => {
              <a href="/builds/{found.build_id}/on/{board_id}">
                {words.effort(effort.steps, effort.minutes)}
              </a>
            }
          }
        </li>
      }
    </ul>
  </section>
}
