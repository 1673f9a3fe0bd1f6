// The tests in this folder run the real main on a simulated machine, with a file for each subject.
// This file has what they share.
import server/scenarios { CommandResult, run_command, write_file }
import ../main

pub const no_spaces = "No spaces."
pub const no_spaces_marked = "\{parking>No spaces.<parking}\n"
pub const permits = "Permits cost too much."
pub const permits_marked = `{parking/cost>Permits cost too much.<parking/cost}`

// Sets up the folders ana and ben. Takes each response's name, and then Ana's and Ben's copy of it.
pub fn with_responses(responses: [(Str, Str, Str)], scene: fn()) {
  var files = List<(Text, Str)>()
  for (name, ana, ben) in responses {
    files.push(("ana/{name}", ana))
    files.push(("ben/{name}", ben))
  }

  on_disk = files.map(file => (file.0[..], file.1.bytes))
  scenarios.run(main.main, autostart: false, files: on_disk, scene: scene)
}

// There's one response, 1.txt.
pub fn with_copies(ana: Str, ben: Str, scene: fn()) { with_responses([("1.txt", ana, ben)], scene) }

// Two responses that the readers partly agree on, and a hidden file.
pub fn with_permits_and_oaks(scene: fn()) {
  responses = [
    (
      "1.txt",
      `{parking/cost>Permits cost too much.<parking/cost} Thanks.`,
      `{Parking>Permits cost too much.<parking} Thanks.`,
    ),
    (
      "2.txt",
      `{shade>Plant oaks {parking>by the lot.<parking}<shade}`,
      `{shade>Plant oaks<shade} by the lot.`,
    ),
  ]
  with_responses(responses, () => {
    write_file("ben/.DS_Store", "hidden files aren't responses")
    scene()
  })
}

// A response of which both readers have the same copy.
pub fn agreed(name: Str, text: Str) -> (Str, Str, Str) { (name, text, text) }

// Runs the command with this text as its decisions file.
pub fn decide(text: Str, options: Str = "") -> CommandResult {
  write_file("decisions.txt", text)
  run_command("ana ben --decisions decisions.txt {options}")
}

pub fn refused(exit_code: Int, message: Str) -> CommandResult {
  CommandResult { exit_code, stderr: "themes: {message}\n" }
}
