// The warning that work would stop a board from running builds that it runs now.
import ../../share/fit { Work }
import ../../src/matching

pub view LostByWork(board_id: Text, work: Work) {
  live lost = Server.matching.builds_lost(board_id, work)

  if @lost is some(titles) { <LostBuilds titles={titles}/> }
}

pub view LostBuilds(titles: [Text]) {
  if not titles.is_empty() {
    <p class="alert warning long-form lost">
      "After this work, the board will no longer run {titles.join(" or ")}."
    </p>
  }
}
