// Helpers for tests that run the real main on a simulated machine.
import server/scenarios { CommandResult, run_command, write_file }
import ./main

pub fn with_tool(scene: fn()) { scenarios.run(main.main, autostart: false, scene) }

// Runs the command on a world that's all in one file.
pub fn run_on(world: Str, options: Str = "") -> CommandResult {
  write_file("world.txt", world)
  run_command("world.txt {options}")
}
