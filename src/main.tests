// Scenes run the real main on a simulated network, disk and clock. helpers/ has their people and
// disputes, and disputes.tests has examples.
import server/scenarios
import ./helpers/actor { joined, the_admin }  // so that stet eval has them

// Starts the server and runs a scene.
pub fn play(scene: fn()) { play_without([], scene) }

// The same, with the settings of these names left unset.
pub fn play_without(names: [Str], scene: fn()) {
  settings: [Str] = [
    "ADMIN_EMAIL=admin@example.com",
    "ADMIN_PASSWORD=a-password",
    "SMTP={scenarios.mail_relay_address("smtp")}",
    "MAIL_FROM=app@example.com",
    "SITE_URL=https://app.example",
  ]

  scenarios.run(main, settings: settings.filter(it => not names.has(it.cut('=').0)), scene)
}
