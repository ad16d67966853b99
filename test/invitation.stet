// Checks that the built server won't start with an empty or short invitation. Telling an empty
// variable from an unset one is up to the runtime, which the simulated tests replace.
import exec
import io
import settings

fn main() {
  program = settings.program("PROGRAM") else panic("PROGRAM isn't set")
  for phrase in ["", "lantern"] {
    options = exec.Start {
      env: [
        exec.Variable { name: "INVITATION", value: phrase },
        exec.Variable { name: "DATA", value: "coast" },
      ],
      overrides: exec.any_environment(),
    }

    ended = exec.run(program, options, timeout: 30s)
    if ended.status is not :exited(2) { panic("the server didn't refuse to start") }
    if not ended.error.contains("INVITATION") { panic("the server didn't say why") }
    if io.exists("coast") { panic("the server touched its data") }
  }
}
