// Scenes run the real main on a simulated network, disk and clock. results.tests has examples.
import server/scenarios
import ./account { joined }  // so that stet eval has it

// Starts the server and runs a scene.
pub fn play(scene: fn()) {
  scenarios.run(main_with_seed, settings: usual_settings(), scene)
}

// Put any settings that the server needs here, as in "LIMIT=5".
fn usual_settings() -> List<Text> {
  [
    "ADMIN_EMAIL=admin@example.com",
    "ADMIN_PASSWORD=a-password",
    "SMTP={scenarios.mail_relay_address("smtp")}",
    "MAIL_FROM=app@example.com",
    "SITE_URL=https://app.example",
  ]
}

// The setting SEED takes the place of the server's random bytes, so that `July.draw` in
// staged.tests can choose the order.
fn main_with_seed() -> u8 {
  seed = Env.get("SEED") else ""
  if seed.is_empty() { return main() }
  with Random = LoadedDice { seed: copy Str(seed) } { main() }
}

shared type LoadedDice { seed: Text }

LoadedDice is Random {
  fn below(self, n: Int) -> Int { Random.below(n) }

  fn bytes(self, n: Int) -> List<u8> {
    if n == @seed.size { @seed.bytes } else { Random.bytes(n) }
  }
}
