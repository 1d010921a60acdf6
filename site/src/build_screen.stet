// One build: what it needs, and which boards suit it.
import icons { Icon }
import ../../src/account
import ../../src/builds { ShownBuild }
import ../../src/matching
import ./layout { Shell }
import ./matches { BoardsToRework, RuledOutBoards, SuitableBoards }
import ./parts { BackLink, Credits, ModsCard }

view BuildScreen(id: Text) at "/builds/{id}" in Shell {
  live me = await Server.account.me()
  live build = await Server.builds.one(id)
  live found = await Server.matching.boards_for(id)

  <title>{@build.title}</title>
  <BackLink href="/builds">"All builds"</BackLink>
  <header>
    <hgroup>
      <h1>{@build.title}</h1>
      <Credits verb="Registered" made={@build.registered} edited={@build.edited}/>
    </hgroup>
    if @me.is_firmware { <BuildButtons build={@build}/> }
  </header>
  if @build.is_archived {
    <p class="alert warning">"This build is archived, so it's left off the overview."</p>
  }
  if @build.conflict is some(why) { <p class="alert danger">{why}</p> }
  if not @build.details.notes.is_blank() { <p class="prose">{@build.details.notes}</p> }
  <div class="columns">
    <ModsCard id="required" title="Requires" mods={@build.required}/>
    <ModsCard id="forbidden" title="Forbids" mods={@build.forbidden}/>
  </div>
  <SuitableBoards matches={@found}/>
  <BoardsToRework build_id={id} matches={@found}/>
  <RuledOutBoards build_id={id} matches={@found}/>
}

view BuildButtons(build: ShownBuild) {
  <button
    class="ghost"
    on.click={await Server.builds.set_archived(build.id, not build.is_archived)}
  >
    if build.is_archived { "Unarchive" } else { "Archive" }
  </button>
  <a class="button" href="/builds/{build.id}/edit"><Icon name={icons.pencil}/>"Edit"</a>
  <a class="button" href="/builds/{build.id}/next"><Icon name={icons.copy_plus}/>"Next version"</a>
}
