// A sync replaces work.json while the desk is open.
import sim
import server/scenarios { HostProcess, main_host, read_file, remove_file, write_file }
import /src/main { sample_work, with_story }
import ./session {
  fill_disk, finish, gloss_first_word_of_story, make_room, open, press, screen, work,
}

fn kept(number: Int) -> Text? { read_file("glossing/work.kept-{number}.json") }

// Returns what has been printed since the full screen was given back.
fn parting(process: HostProcess) -> Text {
  parts = process.terminal_output().split_text("\x1b[?1049l")
  expect parts.size > 1
  parts[parts.size - 1]
}

// Leaves a desk that has just `ami` confirmed, and returns its work with `nisu` confirmed too.
fn prepare_other_work() -> Text {
  write_file("story.txt", "ami su.\nnisu pele")
  gloss_first_word_of_story()
  own = read_file(work) else panic("it was saved")

  elsewhere = open("story.txt")
  press(elsewhere, "j\rbird\r", "2 of 4")
  finish(elsewhere)
  other = read_file(work) else panic("it was saved")
  write_file(work, own)
  other
}

fn has_file_with(text: Str) -> Bool {
  main_host().edit_disk(disk => disk.files.any((_, bytes) => bytes.contains(text)))
}

test "work that arrives during a session is kept, and named" with scenarios {
  with_story(() => {
    other = prepare_other_work()
    first = open("story.txt")
    write_file(work, other)
    press(first, "\rdrink\r", "2 of 4")
    scenarios.wait(3s)
    expect kept(1) == other
    press(first, "l\rgo\r", "3 of 4")
    scenarios.wait(3s)
    expect screen(first).lines()[0].contains("work.kept-1.json")
    finish(first)
    expect kept(1) == other and kept(2) is none and parting(first).contains("work.kept-1.json")

    second = open("story.txt")
    press(second, "", "nisu isn't confirmed")
    expect screen(second).contains("3 of 4") and not screen(second).contains("kept")
    write_file(work, "<<<<<<< conflict")
    second.type_text("hxq")
    expect second.wait_for_exit(2s) == 0
    expect kept(1) == other and kept(2) == "<<<<<<< conflict"
    expect parting(second).contains("work.kept-2.json") and not parting(second).contains("kept-1")
    press(open(""), "", "2 of 4")
  })
}

test "nothing is kept or said unless a save would destroy something" with scenarios {
  with_story(() => {
    other = prepare_other_work()
    process = open("story.txt")
    arrival = each("deleted", "same", "other")
    match arrival {
      "deleted" => remove_file(work)
      "same" => write_file(work, read_file(work) else panic("it was saved"))
      else => write_file(work, other)
    }

    expect (read_file(work) is none) == (arrival == "deleted")
    if arrival != "other" { press(process, "\rdrink\r", "2 of 4") }
    scenarios.wait(3s)
    finish(process)
    expect kept(1) is none and not process.terminal_output().contains("kept")
    expect read_file(work) is some(saved)
      and if arrival == "other" { saved == other } else { saved.contains("drink") }
  })
}

type Contents = empty | conflict | other_work
type Happening = arrives(Contents) | deleted | name_taken | changed | changed_on_full_disk
type Happenings = List<Happening> where it.size <= 5

table Exit  | keys: Str {
  quit      | "q"
  interrupt | "\x03"
  hangup    | ""
}

test "whatever arrives, it's kept once if a save replaces it, and nothing else is" (
  happenings: Happenings,
  exit: Exit,
) with scenarios {
  set_time_limit(120s)
  with_story(() => {
    if each(true, false) { gloss_first_word_of_story() }
    process = open("story.txt")
    var own = read_file(work), expected = List<Text>(), names = List<Text>()
    for at, happening in happenings + [Happening.changed] {
      match happening {
        :arrives(:empty) => write_file(work, "")
        :arrives(:conflict) => write_file(work, "<<<<<<< {at}")
        :arrives(:other_work) => write_file(work, sample_work)
        :deleted => remove_file(work)
        :name_taken => {
          expected.push("mine")
          write_file("glossing/work.kept-{expected.size}.json", "mine")
        }
        :changed | :changed_on_full_disk => {
          if read_file(work) is some(found) and found != own {
            expected.push(found)
            names.push("work.kept-{expected.size}.json")
          }

          if happening == :changed_on_full_disk { fill_disk() }

          press(process, "t\x15take {at}\r", "‘take {at}’")
          if at == happenings.size { break }  // The last change is saved on the way out.

          scenarios.wait(2500ms)
          make_room()
          scenarios.wait(1500ms)
          own = read_file(work)
          expect own is some(saved) and saved.contains("take {at}")
          expect names.all(name => screen(process).lines()[0].contains(name))
        }
      }
    }

    if exit == :hangup { process.signal(:hup) } else { process.type_text(exit.keys) }
    expect process.wait_for_exit(10s) is not none
    expect read_file(work) is some(last) and last.contains("take {happenings.size}")
    for at in 0..=expected.size { expect kept(at + 1) == expected.get(at) }
    expect parting(process).count("work.kept-") == names.size
    expect names.all(name => parting(process).contains(name))
  })
}

test "work that arrives in the middle of a save is only lost just before the rename"
    with scenarios {
  set_time_limit(120s)
  var lost = 0
  has_arrived_already = each(true, false)
  for operation in 1..=70 {
    with_story(() => {
      gloss_first_word_of_story()
      process = open("story.txt")
      if has_arrived_already { write_file(work, "earlier") }
      (code, arrival) = sim.pause_at_file_operation(
        operation,
        1m,
        () => {
          process.type_text("\rdrink\rq")
          process.wait_for_exit(10s)
        },
        _ => {
          write_file(work, "theirs")
          has_file_with("drink")
        },
      )

      expect code == 0 and (operation < 70 or arrival is none)
      is_somewhere = [read_file(work), kept(1), kept(2)].any(contents => contents == "theirs")
      if arrival is some(was_drafted) and not is_somewhere {
        expect was_drafted
        lost += 1
      }
    })
  }

  // That's how many operations std takes from its last look at the file to the rename.
  expect lost <= 5
}
