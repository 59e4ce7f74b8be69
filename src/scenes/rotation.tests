// What happens to the file's name during a run.
import file_details
import io
import server/scenarios { CommandResult, main_host }
import /src/main { with_machine }
import ./machine { append_flags, open_file, set_process, write_flags }
import ./runs { watch_steps }

// What happens to the name /log between two samples. The watched file is also /kept.
type NameChange = nothing | removed | new_file | new_folder | link_to_other | link_back | given_back

fn change_name(change: NameChange) {
  if change is :nothing { return }
  main_host().run_function(() => {
    {
      io.remove("/log")
      match change {
        :nothing | :removed => {}
        :new_file => io.save("/log", "")
        :new_folder => io.make_folders("/log")
        :link_to_other => file_details.make_symlink("/other", "/log")
        :link_back => file_details.make_symlink("/kept", "/log")
        :given_back => file_details.make_hard_link("/kept", "/log")
      }
    } catch e {
      panic("{e}")
    }
  })
}

// Watches one writer, with a sample before and after each change.
fn watch_name(changes: [NameChange], flags: Str = append_flags, offset: Int = 10) -> CommandResult {
  main_host().run_function(() => {
    file_details.make_hard_link("/log", "/kept") catch e { panic("{e}") }
  })

  set_process(70, "dispatch")
  open_file(70, 1, "/kept", flags, offset)
  watch_steps("/log 70", changes.size + 1, done => change_name(changes[done - 1]))
}

test "a rotation is inconclusive, even if every writer appends" with scenarios {
  with_machine(() => {
    outcome = watch_name([:nothing, :nothing, :new_file, :nothing])
    expect outcome.exit_code == 3
    expect outcome.stdout.ends_with("""
        D1  70   dispatch  1   append  1-5      10 -> 10

      Verdict
        The name passed to another file, which wasn't watched (sample 4).
        Inconclusive.

      """)
  })
}

test "a rotation is mentioned beside an accusation, which keeps its exit code" with scenarios {
  with_machine(() => {
    outcome = watch_name([:new_file], write_flags, 90)
    expect outcome.exit_code == 1 and outcome.stdout.contains("wasn't watched (sample 2).")
  })
}

test "whatever happens to the name, a run is clean exactly if it never led to another file" (
  drawn: List<NameChange>,
) with scenarios {
  changes = drawn.first_items(5)
  with_machine(() => {
    outcome = watch_name(changes)
    if changes.find_where(change => change is :new_file | :new_folder | :link_to_other)
        is some(at) {
      expect outcome.exit_code == 3 and outcome.stdout.contains("watched (sample {at + 2}).")
    } else {
      expect outcome.exit_code == 0 and not outcome.stdout.contains("another file")
    }
  })
}
