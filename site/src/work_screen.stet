// The screen for recording any work on a board.
import router
import ../../src/account
import ../../src/bench
import ./layout { Shell }
import ./lost_builds { LostByWork }
import ./parts { OnlyFor }
import ./reading { Reading }
import ./work_form { WorkForm }

view WorkScreen(id: Text) at "/boards/{id}/work" in Shell {
  live me = await Server.account.me()
  live on_bench = await Server.bench.open(id)
  var so_far = Reading(@on_bench)
  live name = @on_bench.board.details.name

  <title>"Record work on {@name}"</title>
  <hgroup>
    <h1>"Record work on " <span class="board-name">{@name}</span></h1>
    <p>"Tick what you've done, or just leave a note."</p>
  </hgroup>
  <OnlyFor engineers="hardware" is_one={@me.is_hardware}>
    <WorkForm
      on_bench={@on_bench}
      so_far={edit @so_far}
      offered={@on_bench.steps}
      on.close={router.push("/boards/{id}")}
    >
      view below(done) { <LostByWork board_id={id} work={done}/> }
    </WorkForm>
  </OnlyFor>
}
