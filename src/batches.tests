// Direct requests to apply one modification to several boards.
import calls { Seen }
import tasks
import server/scenarios { anonymous }
import ./account { signed_in }
import ./boards
import ./lab { batch_lab, edit_mod, mods_on, record, relate, seen_at, ticks_on, work }
import ./main { play }

with scenarios

test "a refusal names each board that's retired or has the modification, and changes none" {
  play(() => {
    lab = batch_lab()
    before = lab.logs()
    ticked = ticks_on(lab.hana, [lab.evt(2), lab.evt(3), lab.evt(0)])
    expect lab.hana.send(Server.boards.apply_to_each(1, ticked, "Friday batch")) fails e
      and e.message == "Nothing was saved. EVT-0 is retired. EVT-3 already has M1."
    expect lab.logs() == before and mods_on(lab.hana, lab.evt(2)).is_empty()
  })
}

test "a refusal names each board that would be unsound, or was altered and put back" {
  play(() => {
    lab = batch_lab()
    relate(lab.hugo, 3, built_on: [2])
    ticked = ticks_on(lab.hana, [1, 2, 3, 4].map(n => lab.evt(n)))
    for done in [work(apply: [2]), work(undo: [2])] { record(lab.hugo, lab.evt(4), done) }
    before = lab.logs()
    unsound = "would be unsound. It would have M3 without M2, which M3 is built on."
    expect lab.hana.send(Server.boards.apply_to_each(3, ticked, "")) fails e
      and e.message
        == "Nothing was saved. EVT-2 {unsound} EVT-3 {unsound} Hugo changed EVT-4 after this screen was loaded."
    expect lab.logs() == before
  })
}

test "nothing is logged for no boards, an unknown board or modification, or an old wording" {
  play(() => {
    lab = batch_lab()
    edit_mod(lab.hugo, 1, (edit m1) => m1.apply.instructions = "Fit 2.2k.")
    (before, ticked) = (lab.logs(), ticks_on(lab.hana, [lab.evt(2), lab.evt(4)]))
    expect lab.hana.send(
      Server.boards.apply_to_each(1, ticks_on(lab.hana, []), "Only a note")
    ) fails e and e.message == "Tick the boards that you've applied M1 to."
    expect lab.hana.send(Server.boards.apply_to_each(4, ticked, "")) fails e
      and e.message == "There's no modification M4."

    var with_unknown = copy ticked.value
    with_unknown["unknown"] = seen_at(1).value
    expect lab.hana.send(Server.boards.apply_to_each(1, Seen.of(with_unknown), "")) fails e
      and e.message == "There's no such board."

    expect lab.hana.send(Server.boards.apply_to_each(1, ticked, "")) fails e
      and e.message.starts_with("Hugo reworded M1 after this checklist was loaded")
    expect lab.logs() == before
  })
}

test "only a hardware engineer can apply to several boards" {
  play(() => {
    lab = batch_lab()
    before = lab.logs()
    applying = Server.boards.apply_to_each(1, ticks_on(lab.finn, [lab.evt(2), lab.evt(4)]), "")
    for other in [copy lab.finn, signed_in("admin")] {
      expect other.send(applying) fails e and e.kind is :forbidden
    }

    expect anonymous().send(applying) fails e and e.kind is :signed_out
    expect lab.logs() == before
  })
}

test "of two batches and a retirement that share a board, just one is saved, and whole" {
  play(() => {
    lab = batch_lab()
    changes = [
      Server.boards.apply_to_each(1, ticks_on(lab.hana, [lab.evt(1), lab.evt(2)]), ""),
      Server.boards.apply_to_each(2, ticks_on(lab.hugo, [lab.evt(4), lab.evt(2)]), ""),
      Server.boards.set_retired(lab.evt(2), seen_at(1), true, ""),
    ]

    senders = [copy lab.hana, copy lab.hugo, copy lab.hugo]
    replies = simulate(only: [], () => tasks.map_index(3, i => senders[i].post_call(changes[i])))
    expect replies.count(reply => reply.contains("changed EVT-2 after")) == 2
    winner = replies.find_where(reply => reply.status() == 200) else panic("nobody succeeded")
    outcomes: List<List<List<Int>>> = [[[1, 2], [1], []], [[2], [2], [2]], [[2], [], []]]
    expect [1, 2, 4].map(n => mods_on(lab.finn, lab.evt(n))) == outcomes[winner]
  })
}

test "a batch is saved whole and once, even if the server crashes or its disk fails" {
  play(() => {
    lab = batch_lab()
    ids = [lab.evt(1), lab.evt(2), lab.evt(4)]
    same_call = lab.hana.with_header("idempotency-key", "batch")
    applying = Server.boards.apply_to_each(1, ticks_on(lab.hana, ids), "")
    _ = simulate(() => same_call.post_call(applying))
    expect ids.count(id => mods_on(lab.finn, id).has(1)) is 0 | 3
    same_call.send(applying)
    expect lab.logs().map(log => log.size) == [2, 3, 2, 2, 2]
    expect ids.all(id => mods_on(lab.finn, id).has(1))
  })
}
