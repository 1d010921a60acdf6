// Other tests open most screens by their addresses, so they wouldn't notice a dead link.
import test_tabs { css }
import server/scenarios
import ../share/disciplines { Discipline }
import ./account { signed_in }
import ./lab { edit_mod, stocked_lab }
import ./main { play }
import ./people { invited }

with scenarios, test_tabs

// Stet leaves out a link's address if a value doesn't fit in it.
test "every link on every screen has an address" {
  play(() => {
    lab = stocked_lab()
    edit_mod(lab.hana, 2, (edit m2) => m2.title = "Watch crystal")
    (board, build) = ("/boards/{lab.evt(1)}", "/builds/{lab.hub("2.0")}")
    signed_in("admin").send(Server.people.set_role(invited("Ada", Discipline.all).1, :admin))
    tab = signed_in("Ada").open_tab("/")
    addresses: List<Text> = [
      "/", "/account", "/people", "/forgot-password", "/reset", "/nowhere",
      "/boards", "/boards/new", board, "{board}/edit", "{board}/service", "{board}/work",
      "/builds", "/builds/new", build, "{build}/edit", "{build}/next", "{build}/on/{lab.evt(1)}",
      "/mods", "/mods/new", "/mods/2", "/mods/2/apply", "/mods/2/edit", "/mods/2/wordings/1",
    ]

    for address in addresses {
      tab.visit(address)
      expect tab.texts(css("a[href^='/']")) == tab.texts(css("a"))
    }
  })
}

test "each link in the sidebar opens its screen, and is then marked as current" {
  play(() => {
    tab = signed_in("admin").open_tab("/account")
    var headings = List<Text>()
    for label in tab.texts(css("nav a")) {
      tab.click(label)
      expect tab.texts(css("nav a[aria-current]")) == [label]
      headings += tab.texts(css("h1"))
    }

    expect headings == ["Which board runs this?", "Builds", "Boards", "Modifications", "People"]
  })
}

test "the avatar has its light colors, on the dark sidebar" {
  play(() => {
    expect signed_in("admin").open_tab("/").count(css("header.dark .avatar.light")) == 1
  })
}
