// Scenes run the real main on a simulated network, disk and clock.
import server/scenarios
import ./account { signed_in }  // This is here for stet eval.

// Starts the server and runs a scene. `stet eval` runs its lines in this, so it can take nothing
// else.
pub fn play(scene: fn()) { play_with_files([], scene) }

// The same, on a disk that has these files. Put any settings that the server needs here.
pub fn play_with_files(files: [(Str, [u8])], scene: fn()) {
  settings: [Str] = [
    "ADMIN_EMAIL=tech@example.com",
    "ADMIN_PASSWORD=a-password",
    "SMTP={scenarios.mail_relay_address("smtp")}",
    "MAIL_FROM=app@example.com",
    "SITE_URL=https://app.example",
  ]

  scenarios.run(main, settings: settings, files: files, scene)
}
