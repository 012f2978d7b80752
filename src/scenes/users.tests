// Services that are listed with a user.
import server/scenarios { CommandResult, run_command, write_file }
import ./machine { end_process, files_in, set_users }
import ./setups { with_users }

test "a file is rewritten only for its own user's copy of the program" with scenarios {
  with_users(() => {
    is_running = each(true, false)
    if not is_running { end_process(10) }
    expect run_command("audit two two.json --plan plan").exit_code == 1
    expect run_command("repair two plan").exit_code == 0
    expect files_in("two").join(" ")
      == if is_running { "a/web.pid=10 b/web.pid=11" } else { "a/ b/web.pid=11" }
    expect run_command("audit two two.json").exit_code == 0
  })
}

test "the report gives the users of a process that fits in all else" with scenarios {
  with_users(() => {
    set_users(10, 7, 9)
    write_file("two/a/web.pid", "10\n")
    write_file("two/b/web.pid", "11\n")
    expect run_command("audit two two.json") == CommandResult {
      exit_code: 1,
      stdout: """
        a/web.pid  ambiguous  10 fits in all but its user; its real user is 7, and its effective user is 9
        b/web.pid  live       11 is the service

        """,
    }
  })
}
