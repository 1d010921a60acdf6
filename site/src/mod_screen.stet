// One modification, with its instructions and where it matters.
import icons { Icon }
import ../../src/account
import ../../src/labels { BuildLabel }
import ../../src/mods
import ./layout { Shell }
import ./parts { BackLink, Credits, ModNumber, ModsCard }
import ./wording_card { WordingCard }
import ./words

view ModScreen(number: Int) at "/mods/{number}" in Shell {
  live me = await Server.account.me()
  live mod = await Server.mods.one(number)
  live related = await Server.mods.related(number)
  live uses = await Server.mods.uses(number)
  live wordings = await Server.mods.wordings(number)

  <title>"M{number} {@mod.details.title}"</title>
  <BackLink href="/mods">"All modifications"</BackLink>
  <header>
    <hgroup>
      <h1><ModNumber number={number}/>" {@mod.details.title}"</h1>
      <Credits verb="Defined" made={@mod.defined} edited={@mod.edited}/>
    </hgroup>
    if @me.is_hardware {
      <div class="row">
        <a class="button" href="/mods/{number}/edit"><Icon name={icons.pencil}/>"Edit"</a>
        <a class="button primary" href="/mods/{number}/apply">
          <Icon name={icons.wrench}/>"Apply to boards"
        </a>
      </div>
    }
  </header>
  if not @mod.details.reason.is_blank() { <p class="prose">{@mod.details.reason}</p> }
  <div class="columns">
    <ProcedureCard
      title="To apply it"
      instructions={@mod.details.apply.instructions}
      minutes={@mod.details.apply.minutes}
    />
    if @mod.minutes_to_undo is some(minutes)
        and @mod.details.undo.instructions is some(instructions) {
      <ProcedureCard title="To undo it" instructions={instructions} minutes={minutes}/>
    } else {
      <div class="card stack procedure">
        <h2>"Permanent"</h2>
        <p>
          "It can't be undone. If it was logged by mistake, it can be struck off on the board's Record work screen."
        </p>
      </div>
    }
  </div>
  <div class="columns">
    <ModsCard id="built-on" title="Built on" mods={@related.built_on}/>
    <ModsCard id="clashes" title="Clashes with" mods={@related.clashes}/>
    <ModsCard id="base-of" title="What's built on it" mods={@related.base_of}/>
  </div>
  <div class="columns roomy uses">
    <section>
      <h2>"On {@uses.boards.size.with_noun("board", "boards")} in service"</h2>
      <div class="row">
        for board in @uses.boards {
          <a class="button small board-name" href="/boards/{board.id}">{board.name}</a>
        }
      </div>
    </section>
    <BuildLinks verb="Required" builds={@uses.required_by}/>
    <BuildLinks verb="Forbidden" builds={@uses.forbidden_by}/>
  </div>
  if @wordings.size > 1 {
    <section id="earlier" class="stack long-form">
      <h2>"Earlier wordings"</h2>
      for shown in @wordings[1..] { <WordingCard shown={shown}/> }
    </section>
  }
}

view BuildLinks(verb: Str, builds: [BuildLabel]) {
  <section>
    <h2>"{verb} by {builds.size.with_noun("current build", "current builds")}"</h2>
    <div class="row">
      for build in builds {
        <a class="button small" href="/builds/{build.id}">{build.title}</a>
      }
    </div>
  </section>
}

view ProcedureCard(title: Str, instructions: Str, minutes: Int) {
  <div class="card stack procedure">
    <div class="row">
      <h2>{title}</h2>
      <span class="muted end">{words.duration(minutes)}</span>
    </div>
    <p class="prose">{instructions}</p>
  </div>
}
