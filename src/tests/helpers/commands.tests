// Runs the real main, as several processes on a simulated machine. The show is in the folder
// named street, and each house's sheet is a file with that house's name.
import server/scenarios { CommandResult, HostProcess, run_command, start_command }
import /src/main

// Elm's phrases of twinkle end every 4 beats, and oak's every 3. Ash isn't usually required.
const usual_sheets: List<(Text, Text)> = [
  ("elm", "twinkle: e0 e1 e2 e3\nchase: E0 E1\nwaltz: w"),
  ("oak", "twinkle: o0 o1 o2\nchase: O0 O1 O2"),
  ("ash", "twinkle: a0 a1 a2 a3 a4\nchase: A0 A1 A2 A3 A4"),
]

// A show that opens with twinkle: the other options of `start`, and each house's sheet.
pub data Setup { options: Text, sheets: List<(Text, Text)> = usual_sheets }

pub const usual = Setup { options: "--tempo 60 --require elm --require oak --in 1s" }

pub const elm_alone = Setup {
  options: "--tempo 120 --require elm",
  sheets: [("elm", "twinkle: 0 1\nchase: 0 1 2")],
}

pub fn Setup.start(self) -> CommandResult {
  run_command("start street --pattern twinkle {@options}")
}

pub fn without_show(scene: fn(), sheets: [(Text, Text)] = usual_sheets) {
  files = sheets.map(sheet => (sheet.0[..], sheet.1.bytes))
  scenarios.run(main.main, autostart: false, files: files, scene)
}

pub fn with_show(setup: Setup, scene: fn()) {
  without_show(sheets: setup.sheets, scene: () => {
    expect setup.start().exit_code == 0
    scene()
  })
}

pub fn start_house(
  name: Str,
  until: Int? = 30,
  lead: Duration? = none,
  sheet: Str? = none,
) -> HostProcess {
  var command = "play street --house {name} --sheet {sheet else name}"
  if until is some(last) { command.add(" --until {last}") }
  if lead is some(early) { command.add(" --lead {early}") }
  start_command(command)
}

pub fn printed(exit_code: Int, line: Str) -> CommandResult {
  CommandResult { exit_code, stdout: "{line}\n" }
}

pub fn failure(exit_code: Int, message: Str) -> CommandResult {
  CommandResult { exit_code, stderr: "lights: {message}\n" }
}
