// The two folders' paths, and arguments that can't be used.
import server/scenarios { CommandResult, run_command, write_file }
import ./setup { refused, with_permits_and_oaks, with_responses }

test "input that can't be used exits with 2" with scenarios {
  with_permits_and_oaks(() => {
    expect run_command("ana").exit_code == 2
    expect run_command("ana ben --show everything").exit_code == 2
    expect run_command("ana cy") == refused(2, "cy: no such file or folder")
    expect run_command("ana ./ana/") == refused(2, "FIRST and SECOND are the same folder")

    write_file("ana/1.txt", [0xe9])
    expect run_command("ana ben") == refused(2, "ana/1.txt: it isn't UTF-8 text")
  })
}

test "readers whose folders have the same name are named by their whole paths" with scenarios {
  with_responses([], () => {
    write_file("ana/done/1.txt", "\{shade>Keep the oaks.<shade}\n")
    write_file("ben/done/1.txt", "\{parks>Keep the oaks.<parks}\n")
    expect run_command("ana/done ben/done/ --show counts --show disagreements") == CommandResult {
      stdout: """
        # Respondents, out of 1

        theme  ana/done  ben/done  both  either
        parks         0         1     0       1
        shade         1         0     0       1

        # Disagreements

        1.txt, line 1 (ana/done only: shade; ben/done only: parks)
        > Keep the oaks.

        """,
    }
  })
}
