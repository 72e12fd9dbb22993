// Scenes run the real main on a simulated network, disk and clock.
import server/scenarios
import ./helpers/six { six_with_history }              // so that stet eval has it
import ./helpers/team { joined, manager, reconsider }  // and these

// Starts the server and runs a scene. stet eval calls this, and only if it takes nothing else.
pub fn play(scene: fn()) { play_on([], scene) }

// The same, with these saved files in its data folder. Put any settings that the server needs here,
// as in "LIMIT=5".
pub fn play_on(saved: [(Str, [u8])], scene: fn()) {
  settings: [Str] = [
    "ADMIN_EMAIL=marta@example.com",
    "ADMIN_PASSWORD=a-password",
    "SMTP={scenarios.mail_relay_address("smtp")}",
    "MAIL_FROM=app@example.com",
    "SITE_URL=https://app.example",
  ]

  files = saved.map(((name, bytes)) => (Text("data/{name}"), bytes))
  scenarios.run(main, settings: settings, files: files.map(it => (it.0[..], it.1[..])), scene)
}
