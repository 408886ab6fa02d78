// The scenes in scenes/ run main with its settings in place. Each file there has one subject.
import server/scenarios { run_command }
import ./scenes/scene { run_morning }

test "a missing setting is reported before anything else" with scenarios {
  scenarios.run(main, autostart: false, () => {
    result = run_command(run_morning)
    expect result.exit_code == 2 and result.stderr.contains("PHONE_URL")
  })
}
