import server/scenarios { run_command }
import ./main

test "the program doesn't start without an ADMIN_TOKEN that's long enough" with scenarios {
  settings: List<Str> = if each(true, false) { ["ADMIN_TOKEN=short"] } else { [] }
  scenarios.run(main.main, autostart: false, settings: settings, () => {
    ended = run_command("")
    expect ended.exit_code == 2 and ended.stderr.contains("ADMIN_TOKEN")
  })
}
