// Options that name files, and files that can't be read or written.
import server/scenarios { CommandResult, check_all_or_nothing, read_file, run_command }
import ../main { combined, old_index, refusal, with_tool }

test "a repeated option has its last value" with scenarios {
  with_tool(() => {
    expect run_command("v1 v2 -o old -o new -p missing -p old") == CommandResult {}
    expect read_file("old") == old_index and read_file("new") == combined
  })
}

test "files that can't be read or written" with scenarios {
  with_tool(() => {
    expect run_command("v1 v9") == refusal(2, "\"v9\": no such file or folder")
    expect run_command("v1 -o no/index")
      == refusal(3, "couldn't write the output: \"no/index\": no such file or folder")
    expect run_command("").exit_code == 2
  })
}

test "whatever fails, the saved index is the old one or the new one" with scenarios {
  with_tool(() => check_all_or_nothing("v1 v2 -o old"))
}
