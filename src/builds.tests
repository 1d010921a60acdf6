import server/scenarios
import ./account { joined, signed_in }
import ./lab { build_details, define_mods, firmware_engineer, hardware_engineer, register_build }
import ./main { play }

with scenarios

test "nobody but a firmware engineer can register, edit or archive a build" {
  play(() => {
    id = register_build(firmware_engineer("Finn"), "1.0")
    change = Edit.of(build_details("1.0"), build_details("1.1"))
    for other in [hardware_engineer("Hana"), joined("Val"), signed_in("admin")] {
      expect register_build(other, "2.0") fails e
        and e.message.starts_with("Only firmware engineers")
      expect other.send(Server.builds.update(id, change)) fails e and e.kind is :forbidden
      expect other.send(Server.builds.set_archived(id, true)) fails e and e.kind is :forbidden
    }
  })
}

test "a build can't name an undefined modification, or take another's version" {
  play(() => {
    finn = firmware_engineer("Finn")
    (_, id) = (register_build(finn, "1.0-rc"), register_build(finn, "2.0"))
    (mistake, reason) = each(
      (build_details("3.0", required: [1]), "hasn't been defined"),
      (build_details("3.0", forbidden: [1]), "hasn't been defined"),
      (build_details("1.0-RC "), "already registered"),
    )
    expect finn.send(Server.builds.register(mistake)) fails e and e.message.contains(reason)
    change = Edit.of(build_details("2.0"), mistake)
    expect finn.send(Server.builds.update(id, change)) fails e and e.message.contains(reason)
  })
}

test "a direct call can't both require and forbid a modification" {
  play(() => {
    define_mods(hardware_engineer("Hana"))
    body =
      `{"details":{"name":"a","version":"1","notes":"","needs":{"required":[1],"forbidden":[1]}}}`
    reply = firmware_engineer("Finn").post("/_calls/builds/register", body)
    expect reply.contains("both require and forbid")
  })
}

test "an edit from an old screen doesn't overwrite a newer one" {
  play(() => {
    define_mods(hardware_engineer("Hana"))
    (finn, fay) = (firmware_engineer("Finn"), firmware_engineer("Fay"))
    (id, seen) = (register_build(finn, "1.0"), build_details("1.0"))
    _ = fay.send(Server.builds.update(id, Edit.of(seen, build_details("1.0", forbidden: [2]))))
    late = Server.builds.update(id, Edit.of(seen, build_details("1.0", required: [1])))
    expect finn.send(late) fails e and e.code == "changed_elsewhere"
  })
}
