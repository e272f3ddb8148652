// Scenes run the real main on a simulated network, disk and clock.
import server/scenarios
import ./busy_mill { open_mill }  // so that stet eval has it

// Starts the server and runs a scene. stet eval uses this too, so it takes nothing else.
pub fn play(scene: fn()) { play_on([], scene) }

// The disk starts with `files`.
pub fn play_on(files: [(Str, [u8])], scene: fn()) {
  settings: [Str] = [
    "ADMIN_EMAIL=admin@example.com",
    "ADMIN_PASSWORD=a-password",
    "SMTP={scenarios.mail_relay_address("smtp")}",
    "MAIL_FROM=app@example.com",
    "SITE_URL=https://app.example",
  ]

  scenarios.run(main, settings: settings, files: files, scene)
}
