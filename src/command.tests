// Helpers that run the real main on a simulated machine.
import server/scenarios { CommandResult, run_command, write_file }
import ./main

// In the scene, the model is in a file named "model".
pub fn with_model(model: [u8], scene: fn()) {
  scenarios.run(main.main, autostart: false, () => {
    write_file("model", model)
    scene()
  })
}

pub fn expect_output(option: Str, model: [u8], exit_code: u8, stdout: Str) {
  with_model(model, () => {
    expect run_command("{option} model") == CommandResult { exit_code, stdout }
  })
}
