// Wrong arguments, and folders that can't be used.
import server/scenarios { run_command, write_file }
import ./setup { refused, with_permits_and_oaks }

test "input that can't be used exits with 2" with scenarios {
  with_permits_and_oaks(() => {
    expect run_command("ana").exit_code == 2
    expect run_command("ana ben --show everything").exit_code == 2
    expect run_command("ana cy") == refused(2, "cy: no such file or folder")
    expect run_command("ana ./ana/") == refused(2, "FIRST and SECOND are the same folder")

    write_file("ana/1.txt", [0xe9])
    expect run_command("ana ben") == refused(2, "ana/1.txt: it isn't UTF-8 text")
  })
}
