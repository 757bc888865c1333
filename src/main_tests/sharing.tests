// A save never replaces what someone else has saved.
import server/scenarios { becomes_true, write_file }
import ../app { App }
import ../night { Night }
import ../testing/fixtures { small_night }
import ../testing/keys { add_sample }
import ../testing/machine {
  file_changed, file_name, file_text, has_printed, on_machine, open_queue, press, saved_order,
  screen, set_disk_full, with_open, write_queue,
}

// Someone else can save any queue, and those that this copy has held are the easiest to mistake.
type Happening = move | remove | undo | another_saves(u8) | disk_fills | disk_clears

test "of two copies that change the queue at once, one is saved and the other says so"
    with scenarios {
  with_open(small_night(), first => {
    second = open_queue()
    first.type_text("J")
    second.type_text("d")
    warning = "NOT SAVED: someone else has changed the file"
    expect becomes_true(
      3s,
      () => screen(first).contains(warning) or screen(second).contains(warning),
    )

    first_lost = screen(first).contains(warning)
    (winner, loser) = if first_lost { (second, first) } else { (first, second) }
    winner.type_text(if first_lost { "qq" } else { "q" })
    loser.type_text(if first_lost { "q" } else { "qq" })
    expect winner.wait_for_exit(1s) == 0 and loser.wait_for_exit(3s) == 1
    expect saved_order() == if first_lost { ["enzyme"] } else { ["enzyme", "polymer"] }
    expect loser.terminal_output().contains(`"name": "enzyme"`)
  })
}

test "of two copies that start a new file, the second doesn't replace the first's" with scenarios {
  on_machine(() => {
    (first, second) = (open_queue(), open_queue())
    first.type_text(add_sample("polymer", group: "Okafor") + "q")
    expect first.wait_for_exit(1s) == 0

    second.type_text(add_sample("enzyme", group: "Lindqvist") + "q")
    expect second.wait_for_exit(3s) == 1 and saved_order() == ["polymer"]
  })
}

test "a copy that only looks at the queue leaves another's changes alone" with scenarios {
  with_open(small_night(), reader => {
    writer = open_queue()
    writer.type_text("Jq")
    expect writer.wait_for_exit(1s) == 0

    press(reader, "jr", "Run sheet")
    reader.type_text("q")
    expect reader.wait_for_exit(1s) == 0 and saved_order() == ["enzyme", "polymer"]
  })
}

test "what someone else writes is never replaced, and our queue is printed whole" with scenarios {
  // The first is a queue that this copy has held, but has since saved over.
  theirs = each(small_night().to_json(), Night {}.to_json(), "half an edit \{")
  with_open(small_night(), process => {
    press(process, "J", "Moved")
    expect becomes_true(1s, () => saved_order() == ["enzyme", "polymer"])

    write_file(file_name, theirs)
    press(process, "d", "NOT SAVED")
    process.type_text("qq")
    expect process.wait_for_exit(3s) == 1 and file_text() == theirs

    ours = Night { samples: [small_night().samples[1]] }
    expect has_printed(process, ours)
  })
}

test "a change that was refused doesn't make another copy's save look like ours" with scenarios {
  with_open(small_night(), first => {
    second = open_queue()
    press(first, "J", "Moved")
    expect becomes_true(1s, () => saved_order() == ["enzyme", "polymer"])

    // The second copy deletes the polymer, is refused, and backs out. Then the first deletes it.
    press(second, "d", "NOT SAVED")
    press(second, "u", "Undid deleting polymer.")
    first.type_text("dqq")
    expect first.wait_for_exit(1s) == 0

    scenarios.wait(1s)
    expect saved_order() == ["enzyme"] and screen(second).contains("NOT SAVED")
  })
}

test "a change is saved if the file is as this copy left it, and otherwise never" (
  happenings: List<Happening>,
) with scenarios {
  set_time_limit(120s)
  with_open(small_night(), process => {
    var ours = App.new(small_night()), is_full = false
    var in_file = small_night(), as_we_left_it = small_night()
    var choices: List<Night> = [Night { samples: [small_night().samples[0]] }, small_night()]
    for happening in happenings.first_items(16) {
      match happening {
        :move => {
          process.type_text("J")
          ours.move(:down)
        }
        :remove => {
          process.type_text("d")
          ours.remove()
        }
        :undo => {
          process.type_text("u")
          ours.retrace(:undo)
        }
        :another_saves(choice) => {
          in_file = choices[choice % choices.size]
          write_queue(in_file)
        }
        :disk_fills | :disk_clears => {
          is_full = happening is :disk_fills
          set_disk_full(is_full)
        }
      }

      choices.push_unique(ours.queue())
      can_save = in_file == ours.queue() or (in_file == as_we_left_it and not is_full)
      if ours.has_unsaved_changes and can_save {
        (in_file, as_we_left_it) = (ours.queue(), ours.queue())
        ours.mark_saved()
      }

      scenarios.wait(500ms)
      expect file_text() == in_file.to_json()
      expect screen(process).contains("NOT SAVED") == ours.has_unsaved_changes

      scenarios.wait(1500ms)
      is_stale = in_file != as_we_left_it and not ours.has_unsaved_changes
      expect screen(process).contains(file_changed) == is_stale
    }
  })
}
