// Saving with a disk that's full, fails or loses its power.
import server/scenarios { becomes_true }
import ../testing/fixtures { small_night }
import ../testing/machine { press, saved_order, screen, set_disk_full, with_open }

test "a save that finds the disk full is tried again" with scenarios {
  with_open(small_night(), process => {
    set_disk_full(true)
    press(process, "J", "NOT SAVED")
    expect saved_order() == ["polymer", "enzyme"]

    set_disk_full(false)
    expect becomes_true(1s, () => not screen(process).contains("NOT SAVED"))
    expect saved_order() == ["enzyme", "polymer"]
  })
}

test "a crash or a failing disk leaves the old queue or the new one" with scenarios {
  with_open(small_night(), process => {
    simulate(() => {
      process.type_text("J")
      _ = process.wait_for_exit(1s)
    })

    process.type_text("q")
    if process.wait_for_exit(10s) == 0 { expect saved_order() == ["enzyme", "polymer"] }
    expect saved_order().sorted() == ["enzyme", "polymer"]
  })
}

// A save can fail after it has replaced the file, which mustn't look like someone else's change.
test "once a failing disk recovers, the next change is saved" with scenarios {
  with_open(small_night(), process => {
    simulate(() => {
      process.type_text("J")
      _ = process.wait_for_exit(300ms)
    })

    // The simulation may have killed it, or sent a SIGTERM that it's still acting on.
    has_ended = process.exit_code() is not none
    process.type_text("dqq")
    exit_code = process.wait_for_exit(10s)
    if has_ended or exit_code == 143 {
      expect saved_order().sorted() == ["enzyme", "polymer"]
    } else {
      expect exit_code == 0 and saved_order() == ["enzyme"]
    }
  })
}

test "a save that replaced the file, but couldn't sync it, still counts as ours" with scenarios {
  with_open(small_night(), process => {
    // The new file is synced, but not the folder that it's then renamed in.
    scenarios.main_host().edit_disk(disk => disk.syncs_before_failure = 1)
    press(process, "J", "NOT SAVED")
    expect saved_order() == ["enzyme", "polymer"]

    press(process, "d", "Deleted")
    scenarios.main_host().edit_disk(disk => disk.syncs_before_failure = none)
    process.type_text("qq")
    expect process.wait_for_exit(3s) == 0 and saved_order() == ["enzyme"]
  })
}
