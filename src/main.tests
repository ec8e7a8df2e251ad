// These tests run the real main on a simulated machine.
import server/scenarios { run_command }

fn on_machine(scene: fn()) { scenarios.run(main, autostart: false, scene) }

test "the lessons are listed in order" with scenarios {
  on_machine(() => {
    listed = run_command("lessons").stdout
    expect listed.starts_with("move        Move a file\nrename      Rename a folder\n")
  })
}
