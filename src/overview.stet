// Every current build against every board in service.
import fields
import server/backend { User }
import ./access
import ./answers { Effort }
import ./labels { BoardLabel }
import ./matching
import ./state { State }

pub data Cell { board_id: Text, effort: Effort? }
pub data BuildRow { key id: Text, title: Text, cells: List<Cell> }
pub data Grid { boards: List<BoardLabel>, builds: List<BuildRow>, has_mods: Bool }

pub Cell is fields.Fields
pub BuildRow is fields.Fields

export query grid(user: User, db: State) -> Grid {
  claim succeeds and access.are_in_service(db, result.boards.map(label => label.id))
  claim succeeds and access.are_current(db, result.builds.map(row => row.id))
  claim succeeds
    and every label in result.boards { db.boards.row(label.id)?.details.name == label.name }
  claim succeeds and every row in result.builds {
    db.builds.row(row.id)?.title() == row.title
      and access.are_in_service(db, row.cells.map(cell => cell.board_id))
      and every cell in row.cells { matching.is_effort(db, cell.board_id, row.id, cell.effort) }
  }

  boards = access.boards_in_service(db, user)
  builds = access.current_builds(db, user).map(((id, build)) => {
    cells = boards.map(((board_id, board)) => {
      Cell { board_id, effort: answers.work_out(db, board, build.details.needs).effort() }
    })

    BuildRow { id, title: build.title(), cells }
  })

  Grid {
    boards: boards.map(((id, board)) => BoardLabel { id, name: board.details.name }),
    builds,
    has_mods: not access.mods(db, user).is_empty(),
  }
}
