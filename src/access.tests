import calls { Edit }
import server/access_test { Customer }
import server/scenarios { anonymous }
import server/two_worlds
import ../share/disciplines { Discipline }
import ./account { signed_in }
import ./boards
import ./builds
import ./lab {
  add_board, build_details, define_mods, firmware_engineer, hardware_engineer, record,
  register_build, seen_at, work,
}
import ./main { play }
import ./people { invited }

// This finds each export by itself, and fails if someone can use one that isn't for them. The lab's
// routes are `:shared`, since the whole team works on the same rows.
test "each route keeps users apart" with scenarios {
  set_time_limit(5m)
  access_test.run(play, set_up_users, [
    :shared("/_calls/account/join"),
    :shared("/_calls/reset/*"),
    :shared(lab_routes),
  ])
}

// The test above lets a `:shared` route send anything. This one plays a scene twice, changing only
// a secret, and fails if any route then sends an outsider something different.
test "only admins can tell what a member's email address is" with scenarios {
  set_time_limit(5m)
  two_worlds.run(play, worlds => {
    (admin, (bo, _), visitor) = (signed_in("admin"), invited("bo"), anonymous())
    _ = worlds.secretly_either(
      owner: admin,
      outsiders: [bo, visitor],
      () => admin.post_call(Server.people.invite("Ann", "ann@example.com", Set())),
      () => admin.post_call(Server.people.invite("Ann", "amy@example.com", Set())),
    )

    // The test can't make up a build for itself.
    details = build_details("1.0")
    for outsider in [bo, visitor] {
      _ = outsider.post_call(Server.builds.register(details))
      _ = outsider.post_call(Server.builds.update("unknown", Edit.of(details, details)))
    }
  })
}

// What may be used follows `except`, so that a route that's added later is refused too.
const only_for_hardware = """
  /_calls/boards/* /_calls/mods/* except /_calls/boards/list /_calls/boards/one
  /_calls/mods/list /_calls/mods/one /_calls/mods/related /_calls/mods/uses /_calls/mods/wordings
  """

const only_for_firmware = "/_calls/builds/* except /_calls/builds/list /_calls/builds/one"

const lab_routes = """
  /_calls/bench/* /_calls/boards/* /_calls/builds/* /_calls/history/* /_calls/matching/*
  /_calls/mods/* /_calls/overview/*
  """

// This is called for each of two users, on one server. If the test can't make an export work, it
// prints a line to add here, and a release waits for that.
fn set_up_users(name: Str) -> Customer {
  ((user, _), admin) = (invited(name, Discipline.all), signed_in("admin"))

  // The test seldom hits on an Undo, a return to service or a pair of needs that's possible.
  define_mods(user)
  board_id = add_board(user, name, [1])
  record(user, board_id, work(undo: [1]))
  user.send(Server.boards.set_retired(board_id, seen_at(3), true, ""))
  user.send(Server.boards.set_retired(board_id, seen_at(4), false, ""))
  _ = register_build(user, name, required: [1], forbidden: [2])

  signed_out = invited("old-{name}").0
  expect signed_out.post("/_calls/sign_out", "").status() == 204

  // `leavers` may still use what's shared, so someone who has left is in `refused` too.
  (disabled, disabled_id) = invited("gone-{name}", Discipline.all)
  admin.send(Server.people.set_disabled(disabled_id, true))
  (leaver, leaver_id) = invited("left-{name}", Discipline.all)
  Customer {
    people: [user],
    staff: [copy admin],
    staff_only: ["/_calls/people/*"],
    refused: [
      (signed_out, "/_calls/account/me {lab_routes}"),
      (disabled, "/_calls/account/me {lab_routes}"),
      (firmware_engineer("fw-{name}"), only_for_hardware),
      (hardware_engineer("hw-{name}"), only_for_firmware),
    ],
    leavers: [(leaver, admin.new_call(Server.people.set_disabled(leaver_id, true)))],
  }
}
