// What the scenes use to set up a lab.
import server/scenarios { TestClient }
import ./mods
import ./people { invited }
import ./records { Minutes, ModDetails, ModTitle, Procedure }

pub fn hardware_engineer(name: Str) -> TestClient { invited(name, [:hardware]).0 }
pub fn firmware_engineer(name: Str) -> TestClient { invited(name, [:firmware]).0 }

pub fn mod_details(title: ModTitle, to_apply: Minutes = 10, to_undo: Minutes = 5) -> ModDetails {
  ModDetails {
    title,
    reason: "",
    apply: Procedure { instructions: "Fit {title}.", minutes: to_apply },
    undo: Procedure { instructions: "Remove {title}.", minutes: to_undo },
  }
}

// Defines M1 to M3. No two times are alike, so a total that uses the wrong one will differ.
pub fn define_mods(engineer: TestClient) {
  for details in [
    mod_details("Pull-ups", 10, 4), mod_details("Crystal", 70, 25), mod_details("Bypass", 15, 7),
  ] {
    _ = engineer.send(Server.mods.define(details))
  }
}
