// These call the server directly, as anyone could.
import tasks
import server/scenarios { anonymous, kill, start }
import ./account { signed_in }
import ./build_form { BuildForm }
import ./builds
import ./lab {
  Lab, add_board, board_details, define_mods, empty_lab, firmware_engineer, hardware_engineer,
  mods_on, record, seen_at, work,
}
import ./main { play }
import ./people { invited }

with scenarios

test "work is applied and undone, and is still there after a restart" {
  play(() => {
    hana = hardware_engineer("Hana")
    define_mods(hana)
    id = add_board(hana, "EVT-1", [3, 1])
    record(hana, id, work(undo: [1], apply: [2]))
    kill()
    start([])
    expect mods_on(hana, id) == [2, 3]
  })
}

test "every kind of change is refused once the board has been altered, even if it's put back" {
  play(() => {
    Lab { hana, hugo, .. } = empty_lab()
    define_mods(hana)
    id = add_board(hana, "EVT-1")
    record(hugo, id, work(apply: [1]))
    record(hugo, id, work(undo: [1]))
    for call in changes_to_new_board(id) {
      expect hana.send(call) fails e and e.message.starts_with("Hugo changed EVT-1 after")
    }

    expect hana.send(Server.boards.one(id)).revision == 3
  })
}

test "nobody but a hardware engineer can change a board, not even an admin or a former one" {
  play(() => {
    ((hana, hana_id), admin) = (invited("Hana", [:hardware]), signed_in("admin"))
    define_mods(hana)
    id = add_board(hana, "EVT-1")
    admin.send(Server.people.set_discipline(hana_id, :hardware, false))
    for other in [firmware_engineer("Finn"), invited("Val").0, admin, hana] {
      expect other.send(Server.boards.add(board_details("EVT-2"))) fails e and e.kind is :forbidden
      for call in changes_to_new_board(id) {
        expect other.send(call) fails e and e.message.starts_with("Only hardware engineers")
        expect anonymous().send(call) fails e and e.kind is :signed_out
      }
    }
  })
}

fn changes_to_new_board(id: Str) -> List<calls.ExportCall<()>> {
  [
    Server.boards.record_work(id, seen_at(1), work(apply: [2]), ""),
    Server.boards.record_work(id, seen_at(1), work(), "Smells warm."),
    Server.boards.update(id, seen_at(1), board_details("EVT-9")),
    Server.boards.set_retired(id, seen_at(1), true, ""),
  ]
}

test "of three engineers who change a board at once, exactly one succeeds" {
  play(() => {
    engineers = ["Hana", "Hugo", "Hal"].map(name => hardware_engineer(name))
    define_mods(engineers[0])
    id = add_board(engineers[0], "EVT-1")
    replies = simulate(only: [], () => tasks.map_index(3, i => {
      engineers[i].post_call(Server.boards.record_work(id, seen_at(1), work(apply: [i + 1]), ""))
    }))

    expect replies.count(reply => reply.contains("board_changed")) == 2
    winner = replies.find_where(reply => reply.status() == 200) else panic("nobody succeeded")
    expect mods_on(engineers[0], id) == [winner + 1]
  })
}

test "work is recorded once, even if the server crashes or its disk fails" {
  play(() => {
    hana = hardware_engineer("Hana")
    define_mods(hana)
    id = add_board(hana, "EVT-1")
    same_call = hana.with_header("idempotency-key", "rework")
    recording = Server.boards.record_work(id, seen_at(1), work(apply: [1, 2]), "")
    _ = simulate(() => same_call.post_call(recording))
    same_call.send(recording)
    expect mods_on(hana, id) == [1, 2] and hana.send(Server.boards.one(id)).revision == 2
  })
}

test "if any step is impossible, none is recorded" {
  play(() => {
    hana = hardware_engineer("Hana")
    define_mods(hana)
    id = add_board(hana, "EVT-1", [1])
    for impossible in [work(apply: [2, 1]), work(undo: [1, 2]), work(undo: [2], apply: [2])] {
      expect record(hana, id, impossible) fails e and e.message.starts_with("You can only undo")
    }

    expect record(hana, id, work(apply: [2, 4])) fails e
      and e.message.contains("hasn't been defined")
    expect record(hana, id, work()) fails e and e.message.starts_with("Tick the steps")
    expect mods_on(hana, id) == [1]
  })
}

test "a retired board takes no work until it's returned to service" {
  play(() => {
    hana = hardware_engineer("Hana")
    define_mods(hana)
    id = add_board(hana, "EVT-1")
    hana.send(Server.boards.set_retired(id, seen_at(1), true, "Dead regulator."))
    expect record(hana, id, work(apply: [1])) fails e and e.message.starts_with("EVT-1 is retired")
    hana.send(Server.boards.set_retired(id, seen_at(2), false, ""))
    record(hana, id, work(apply: [1]))
  })
}

test "no two boards share a name, however it's typed" {
  play(() => {
    hana = hardware_engineer("Hana")
    (_, id) = (add_board(hana, "EVT 1"), add_board(hana, "EVT 2"))
    taken = "Another board already has that name."
    expect add_board(hana, " evt  1 ") fails e and e.message == taken
    expect add_board(hana, "EVT1") fails e and e.message == taken
    expect hana.send(Server.boards.update(id, seen_at(1), board_details("Evt 1"))) fails e
      and e.message == taken
    hana.send(Server.boards.update(id, seen_at(1), board_details("Evt 2")))
  })
}

test "a name that's pasted with a no-break space isn't a new board" {
  play(() => {
    hana = hardware_engineer("Hana")
    _ = add_board(hana, "EVT 1")
    expect add_board(hana, "EVT\u{a0}1") fails e
      and e.message == "Another board already has that name."
  })
}

test "names that grow when they're normalized can still be saved" {
  play(() => {
    (hana, finn) = (hardware_engineer("Hana"), firmware_engineer("Finn"))
    name = each("ﷺ", "𝔸", "ß").repeat(40)
    expect hana.send(Server.boards.one(add_board(hana, name))).details.name == name
    details = BuildForm { ..lab.build_details(name), name }
    expect finn.send(Server.builds.one(finn.send(Server.builds.register(details)))).details
      == details
  })
}

test "of work, an edit and a retirement that are sent at once, exactly one is saved" {
  play(() => {
    engineers = ["Hana", "Hugo", "Hal"].map(name => hardware_engineer(name))
    define_mods(engineers[0])
    id = add_board(engineers[0], "EVT-1")
    changes = [
      Server.boards.record_work(id, seen_at(1), work(apply: [1]), ""),
      Server.boards.update(id, seen_at(1), board_details("EVT-9")),
      Server.boards.set_retired(id, seen_at(1), true, ""),
    ]

    replies = simulate(only: [], () => tasks.map_index(3, i => engineers[i].post_call(changes[i])))
    expect replies.count(reply => reply.contains("board_changed")) == 2
    board = engineers[0].send(Server.boards.one(id))
    expect replies.map(reply => reply.status() == 200)
      == [not board.mods.is_empty(), board.details.name == "EVT-9", board.is_retired]
  })
}
