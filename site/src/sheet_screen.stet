// A bench sheet has the instructions that would make one board suit one build. Anyone can print it,
// and a hardware engineer can tick it off.
import icons { Icon }
import router
import ../../share/fit
import ../../src/account
import ../../src/bench
import ../../src/builds
import ../../src/labels { Step }
import ./layout { Shell }
import ./parts { BackLink }
import ./words
import ./work_form { LostBuilds, StepHeading, WorkForm }

view SheetScreen(build_id: Text, board_id: Text) at "/builds/{build_id}/on/{board_id}" in Shell {
  live me = await Server.account.me()
  live build = await Server.builds.one(build_id)
  live on_bench = await Server.bench.open(board_id)
  var seen_revision = @on_bench.board.revision
  live details = @on_bench.board.details
  live needed =
    fit.work_to_suit(Set.of(@on_bench.board.mods.map(mod => mod.number)), @build.details.needs)
  live steps = @on_bench.steps.filter(step => @needed.includes(step.verb, step.mod.number))
  live effort = words.effort(@steps.size, @steps.sum(step => Int(step.procedure.minutes)))

  // Work that has been done still has to be recorded if the build stops needing it meanwhile.
  var began_with_work = not @needed.is_empty()

  <title>"{@details.name} for {@build.title}"</title>
  <BackLink href="/builds/{build_id}">"All boards for {@build.title}"</BackLink>
  <header>
    <hgroup>
      <h1>
        <a class="quiet board-name" href="/boards/{board_id}">{@details.name}</a>
        " for {@build.title}"
      </h1>
      <p>{words.dotted(["Bench sheet", @details.design, @details.location])}</p>
    </hgroup>
    <button on.click={Window.print()}><Icon name={icons.printer}/>"Print"</button>
  </header>
  if @on_bench.board.is_retired {
    <p class="alert warning">"This board is retired, so it isn't offered for any build."</p>
    return
  }
  if @needed.is_empty() {
    <p class="alert success">"{@details.name} suits {@build.title} as it is."</p>
  } else {
    <h2>{@effort}</h2>
    <LostBuilds board_id={board_id} work={@needed}/>
  }
  if not @me.is_hardware {
    <Instructions steps={@steps}/>
  } else if @began_with_work or not @needed.is_empty() {
    <WorkForm
      on_bench={@on_bench}
      seen_revision={edit @seen_revision}
      needed={@needed}
      on.close={router.push("/builds/{build_id}")}
    />
  }
}

view Instructions(steps: [Step]) {
  if steps.is_empty() { return }
  <ul class="checklist long-form">
    for i, step in steps key i {
      <li><StepHeading step={step}/><p class="prose">{step.procedure.instructions}</p></li>
    }
  </ul>
  <p class="muted hint">
    "Send this page's address to a hardware engineer, who can record the work here."
  </p>
}
