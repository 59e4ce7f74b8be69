// These tests run the real main on a simulated machine.
import server/scenarios { run_command }

test "a wrong command line exits with 2" with scenarios {
  scenarios.run(main, autostart: false, () => {
    for arguments in ["", "log", "log 0", "log x", "log 2147483648"] {
      expect run_command(arguments).exit_code == 2
    }
  })
}
