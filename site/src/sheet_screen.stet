// A bench sheet has the instructions that would make one board suit one build. Anyone can print it,
// and a hardware engineer can tick it off.
import drafts
import icons { Icon }
import locale
import router
import ../../src/account
import ../../src/bench
import ../../src/labels { Step }
import ./checklist
import ./layout { Shell }
import ./lost_builds { LostBuilds, LostByWork }
import ./parts { BackLink }
import ./reading { Reading }
import ./step_views { StepHeading, StepInstructions, StepNotes }
import ./words
import ./work_draft
import ./work_form { WorkForm }

view SheetScreen(build_id: Text, board_id: Text) at "/builds/{build_id}/on/{board_id}" in Shell {
  live me = await Server.account.me()
  live sheet = await Server.bench.sheet(build_id, board_id)
  var so_far = Reading(@sheet.on_bench)
  live details = @sheet.on_bench.board.details
  live changed = @sheet.on_bench.board.changed

  // Work that has been done still has to be recorded if the build stops needing it meanwhile.
  var has_begun = false

  task notice_draft {
    run while drafts.exists(work_draft.draft_name)

    @has_begun = true
  }

  <title>"{@details.name} for {@sheet.build_title}"</title>
  <BackLink href="/builds/{build_id}">"All boards for {@sheet.build_title}"</BackLink>
  <header>
    <hgroup>
      <h1>
        <a class="quiet board-name" href="/boards/{board_id}">{@details.name}</a>
        " for {@sheet.build_title}"
      </h1>
      <p>{words.dotted(["Bench sheet", @details.design, @details.location])}</p>
      <p class="as-of">"Latest log entry by {@changed.name} on {locale.date_time(@changed.at)}"</p>
    </hgroup>
    <button on.click={Window.print()}><Icon name={icons.printer}/>"Print"</button>
  </header>
  if @sheet.on_bench.board.is_retired {
    <p class="alert warning">"This board is retired, so it isn't offered for any build."</p>
  }

  answer = @sheet.answer else return
  steps: List<Step> = if answer is :possible(plan) { plan.steps } else { [] }

  match answer {
    :cant(why) => {
      <h2>"Can't"</h2>
      <p class="alert danger long-form">{why}</p>
    }
    :possible(plan) if plan.steps.is_empty() => {
      <p class="alert success">"{@details.name} suits {@sheet.build_title} as it is."</p>
    }
    :possible(plan) => <h2>{words.effort(plan.steps.size, plan.minutes)}</h2>
  }
  if not @me.is_hardware {
    <LostBuilds titles={@sheet.lost}/>
    <Instructions steps={steps}/>
  } else if @has_begun or not steps.is_empty() {
    <WorkForm
      on_bench={@sheet.on_bench}
      so_far={edit @so_far}
      offered={steps}
      shows_all_instructions
      on.close={router.push("/builds/{build_id}")}
    >
      // A sheet's warning is about every step that's on it, even one that has left the plan.
      view above(listed) {
        if listed == steps {
          <LostBuilds titles={@sheet.lost}/>
        } else {
          <LostByWork board_id={board_id} work={checklist.work_of(listed)}/>
        }
      }
    </WorkForm>
  }
}

view Instructions(steps: [Step]) {
  if steps.is_empty() { return }
  <ul class="checklist long-form">
    for i, step in steps key i {
      <li>
        <StepHeading step={step}/>
        <StepNotes step={step}/>
        <StepInstructions step={step}/>
      </li>
    }
  </ul>
  <p class="muted hint">
    "Send this page's address to a hardware engineer, who can record the work here."
  </p>
}
