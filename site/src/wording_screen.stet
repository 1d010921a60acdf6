// The wording that a logged step leads to.
import ../../src/mods
import ./layout { Shell }
import ./parts { BackLink, ModNumber }
import ./wording_card { WordingCard }

view WordingScreen(number: Int, version: Int) at "/mods/{number}/wordings/{version}" in Shell {
  live wordings = await Server.mods.wordings(number)

  <title>"M{number}, wording {version}"</title>
  <BackLink href="/mods/{number}">"M{number} as it is now"</BackLink>
  if @wordings.first_where(it => it.version == version) is some(shown) {
    <h1><ModNumber number={number}/>" Wording {version} of {@wordings.size}"</h1>
    if version < @wordings.size {
      <p class="alert warning long-form">
        "This wording has been replaced, so don't use it for new work."
      </p>
    }
    <div class="long-form"><WordingCard shown={shown}/></div>
  } else {
    <h1>"M{number} has no such wording."</h1>
  }
}
