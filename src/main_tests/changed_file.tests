// When the file stops holding the queue: what the screen says, and how the run ends.
import json
import server/scenarios { HostProcess, becomes_true, write_file }
import ../night { Night }
import ../testing/fixtures { example_night, small_night }
import ../testing/keys { add_sample, type_in }
import ../testing/machine {
  Ending, file_changed, file_name, file_text, has_printed, on_machine, open_queue, press,
  saved_order, saved_queue, screen, with_open, write_queue,
}

// What can become of the file while it's open.
type Fate = untouched | laid_out_anew | deleted | replaced | spoiled | emptied | unreadable

fn Fate.befall(self) {
  match self {
    :untouched => {}
    :laid_out_anew => write_file(file_name, json.encode(saved_queue()))
    :deleted => scenarios.remove_file(file_name)
    :replaced => write_queue(Night {})
    :spoiled => write_file(file_name, "\{")
    :emptied => write_file(file_name, "")
    :unreadable => scenarios.main_host().edit_disk(disk => disk.denied = [file_name])
  }
}

// Adds a sixth sample to the example, and returns the queue once it's saved.
fn add_sixth_sample(process: HostProcess) -> Night {
  process.type_text(add_sample("new"))
  expect becomes_true(1s, () => saved_order().size == 6)
  saved_queue()
}

test "a second copy says so while the file doesn't hold its queue" with scenarios {
  with_open(example_night(), first => {
    second = open_queue()
    press(second, "r", "Run sheet")
    for (key, is_changed) in [("J", true), ("u", false), ("U", true)] {
      first.type_text(key)
      expect becomes_true(2s, () => screen(second).contains(file_changed) == is_changed)
      expect screen(second).contains("13h40 used, 3h50 of it setup")
    }

    second.type_text("q")
    expect second.wait_for_exit(1s) == 0 and not second.terminal_output().contains(`"samples"`)
    expect saved_order()[..2] == ["Pd catalyst", "polyolefin"]
    expect not first.terminal_output().contains("CHANGED")
  })
}

test "every page says when the file has lost the queue, until it holds it again" with scenarios {
  set_time_limit(120s)
  (keys, shown) = each(
    ("", "├ HSQC"),
    ("J", "Moved"),
    ("dq", "q quits."),
    ("r", "Run sheet"),
    ("o", "Better order"),
    ("s" + type_in([(:name, "half")]), "half"),
    ("i", "Night starts"),
  )
  fate = each(Fate.all)
  with_open(example_night(), process => {
    press(process, keys, shown)
    scenarios.wait(2s)
    (held, before) = (file_text() else "", screen(process))
    fate.befall()
    scenarios.wait(2s)
    expect screen(process).starts_with(file_changed) == (fate is not :untouched | :laid_out_anew)
    expect screen(process).contains(shown)

    scenarios.main_host().edit_disk(disk => disk.denied = [])
    write_file(file_name, held)
    scenarios.wait(2s)
    expect screen(process) == before and not before.contains(file_changed)
  })
}

test "a new queue's file only counts as changed once there has been one" with scenarios {
  on_machine(() => {
    (first, second) = (open_queue(), open_queue())
    scenarios.wait(2s)
    expect not screen(first).contains(file_changed)

    first.type_text(add_sample("polymer", group: "Okafor"))
    scenarios.wait(2s)
    expect screen(second).contains(file_changed) and not screen(first).contains(file_changed)

    scenarios.remove_file(file_name)
    scenarios.wait(2s)
    expect screen(first).contains(file_changed) and not screen(second).contains(file_changed)

    // A save writes it again, and the warning doesn't wait for the next look.
    first.type_text("p")
    scenarios.wait(250ms)
    expect saved_order() == ["polymer"] and not screen(first).contains(file_changed)
  })
}

test "q writes the file again if it was deleted after the last save" with scenarios {
  with_open(example_night(), process => {
    ours = add_sixth_sample(process)
    scenarios.remove_file(file_name)
    process.type_text("q")
    expect process.wait_for_exit(1s) == 0 and file_text() == ours.to_json()
  })
}

test "q prints the queue if the file was replaced after the last save" with scenarios {
  theirs = each(example_night().to_json(), "\{")
  with_open(example_night(), process => {
    ours = add_sixth_sample(process)
    write_file(file_name, theirs)
    process.type_text("q")
    expect process.wait_for_exit(1s) == 1 and file_text() == theirs
    expect has_printed(process, ours)
  })
}

test "however it ends, a run's changed queue is in the file or printed, and nothing is replaced"
    with scenarios {
  set_time_limit(120s)

  // The first keys are saved before the file meets its fate, and the others come just before the
  // end.
  (early, late) = each(("", ""), ("J", ""), ("Ju", ""), ("", "J"), ("J", "u"))
  fate = each(Fate.all)
  ending = each(Ending.all)
  with_open(small_night(), process => {
    var ours = small_night()
    process.type_text(early)
    scenarios.wait(300ms)
    fate.befall()
    theirs = file_text()
    process.type_text(late)
    scenarios.wait(50ms)
    ending.send(process, q_warns: early + late == "Ju")

    if early + late == "J" { ours.samples.reverse() }
    has_changed = early + late != ""
    must_print = has_changed and fate is not :untouched | :laid_out_anew | :deleted
    exit_code = if must_print and ending is :q | :ctrl_c { 1 } else { ending.exit_code }
    expect process.wait_for_exit(3s) == exit_code and has_printed(process, ours) == must_print

    must_write = has_changed and not must_print and (fate is :deleted or late != "")
    expect file_text() == if must_write { some(ours.to_json()) } else { theirs }
  })
}
