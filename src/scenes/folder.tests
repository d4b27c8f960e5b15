// One daemon has the folder, and stops if that's replaced.
import io
import sim
import server/scenarios { main_host, move_clock, wait, write_file }
import ./machine {
  bo_works_thursday_night, fail_next_send, output, refusal, restart, run, set_clock, start_daemon,
  tried_after, tried_by, tried_in, with_daemon, with_monday_offered,
}

with scenarios

const folder_was_replaced = "offerclock: the folder has been replaced, so this daemon has stopped\n"

fn replace_folder() {
  main_host().run_function(() => {
    {
      io.rename("ward", "old")
      io.make_private_folders("ward")
      for name in ["board", "lock"] { io.copy_file("old/{name}", "ward/{name}") }
    } catch e {
      panic("{e}")
    }
  })
}

// All that a daemon does to the world.
data Traces { files: Map<Text, List<u8>>, send_count: Int }

fn traces() -> Traces {
  var files = main_host().edit_disk(disk => copy disk.files)
  files.retain((path, _) => path.starts_with("ward/"))
  Traces { files, send_count: Exec.start_settings.size }
}

type Occasion = request | archiving | next_round | retry | shutdown

test "a daemon won't start beside another, or on a damaged board" {
  with_daemon(bo_works_thursday_night(), first => {
    expect run("serve --send sms") == refusal(3, "another daemon is using this folder")
    first.signal(:term)
    expect first.wait_for_exit(20s) == 0
    write_file("ward/board", "scribble")
    expect run("serve --send sms") == refusal(3, "the saved board is damaged")
  })
}

test "deleting the lock file lets no second daemon in, and replacing it stops the first" {
  with_monday_offered(process => {
    scenarios.remove_file("ward/lock")
    expect run("serve --send sms") == refusal(3, "another daemon is using this folder")
    expect tried_by("decline 1 bo") == ""

    write_file("ward/lock", "")
    before = traces()
    expect run("accept 1 ann").exit_code == 3 and process.wait_for_exit(20s) == 3
    expect traces() == before
  })
}

test "a folder that's moved away and put back only holds the daemon up" {
  with_monday_offered(process => {
    main_host().run_function(() => io.rename("ward", "away") catch e { panic("{e}") })
    expect tried_after(() => move_clock(2h)) == "" and process.stderr().contains("can't save")
    main_host().run_function(() => io.rename("away", "ward") catch e { panic("{e}") })
    expect tried_in(1s) == "offer 1 cy, offer 1 di"
  })
}

test "a daemon whose folder is replaced stops, and leaves the next daemon's cover alone" {
  with_monday_offered(first => {
    replace_folder()
    second = start_daemon()
    expect tried_by("accept 1 ann") == "chosen 1 ann, not_chosen 1 bo"
    expect tried_after(() => if each(false, true) { first.signal(:term) } else { move_clock(2h) })
      == ""
    expect first.exit_code() == 3 and first.stderr().ends_with(folder_was_replaced)

    restart(second)
    expect output("list").ends_with("Filled by ann")
    expect run("accept 1 cy") == refusal(1, "there's no such offer")
  })
}

test "at whatever point its folder is replaced, a daemon saves nothing there and sends no more" {
  set_time_limit(120s)
  occasion = each(Occasion.all)
  operation = each(1..=200)
  with_monday_offered(process => {
    if occasion is :archiving { set_clock("20T12:00") }
    if occasion is :retry {
      fail_next_send()
      _ = output("cancel 1")
    }

    wait(5s)
    if occasion is :shutdown { _ = output("cancel 1") }

    (is_confirmed, copied) = sim.pause_at_file_operation(
      operation,
      1m,
      () => {
        var is_confirmed = false
        match occasion {
          :request => is_confirmed = run("accept 1 ann").exit_code == 0
          :archiving => _ = run("post nurse 25T07:00 25T19:30")
          :next_round | :retry => move_clock(2h)
          :shutdown => process.signal(:term)
        }

        wait(5s)
        is_confirmed
      },
      _ => {
        replace_folder()
        traces()
      },
    )

    before = copied else return
    expect operation < 200  // So none is left out.
    wait(5s)
    process.signal(:term)
    exit_code = process.wait_for_exit(20s)
    expect before.files.has("ward/board") and traces() == before
    expect exit_code == 3 and process.stderr().ends_with(folder_was_replaced)
    _ = start_daemon()
    if is_confirmed { expect output("list").ends_with("Filled by ann") }
  })
}
