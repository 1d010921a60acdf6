// What the overview shows until there's a board and a build to compare.
import ../../src/account { Me }
import ../../src/overview { Grid }

pub view FirstSteps(me: Me, grid: Grid) {
  if me.is_admin {
    <p class="alert">
      <span>
        "Invite your team in "
        <a href="/people">"the list of people"</a>
        ", and say who works on hardware and who on firmware. That includes you."
      </span>
    </p>
  }
  <div class="columns">
    <FirstStep
      title="1. Modifications"
      about="A hardware engineer says how to apply and undo each one."
      is_done={grid.has_mods}
    >
      if me.is_hardware {
        <a class="button" href="/mods/new">"Define a modification"</a>
      }
    </FirstStep>
    <FirstStep
      title="2. Boards"
      about="A hardware engineer adds each one, and records the work on it."
      is_done={not grid.boards.is_empty()}
    >
      if me.is_hardware { <a class="button" href="/boards/new">"Add a board"</a> }
    </FirstStep>
    <FirstStep
      title="3. Builds"
      about="A firmware engineer says what each one requires and forbids."
      is_done={not grid.builds.is_empty()}
    >
      if me.is_firmware { <a class="button" href="/builds/new">"Register a build"</a> }
    </FirstStep>
  </div>
}

view FirstStep(title: Str, about: Str, is_done: Bool, children: view()) {
  <div class="card stack first-step">
    <div class="row">
      <h2>{title}</h2>
      if is_done { <span class="badge success end">"Done"</span> }
    </div>
    <p class="muted">{about}</p>
    children()
  </div>
}
