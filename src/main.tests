// Scenes run the real main on a simulated network, disk and clock. `stet eval` looks here for how
// to start one. The other helpers are in helpers.tests.
import server/scenarios
import ./helpers { ask_for, customer, joined, signed_in }  // so that stet eval has them

// Starts the server, with an admin and a mail relay, and runs a scene.
pub fn play(scene: fn()) { play_beside(scenarios.no_other_programs, scene) }

// The same, with another program that the scene may run on the server's disk.
pub fn play_beside(other_program: concurrent fn(Str) -> u8, scene: fn()) {
  settings: [Str] = [
    "ADMIN_EMAIL=admin@example.com",
    "ADMIN_PASSWORD=a-password",
    "SMTP={scenarios.mail_relay_address("smtp")}",
    "MAIL_FROM=app@example.com",
    "SITE_URL=https://app.example",
  ]

  scenarios.run(main, settings: settings, other_programs: other_program, scene)
}
