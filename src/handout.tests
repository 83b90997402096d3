// Tests of --show, through the whole command.
import server/scenarios { CommandResult, read_file, run_command }
import ./main { differs, mistaken, read_pair, refused, save_and_read, with_tool }
import ./samples

test "a shown weight makes another puzzle, which is saved by the usual rules" with scenarios {
  command = "1 2 3 4 5 6 --seed 12"
  saved = CommandResult {
    stdout: "No. 12: 6 weights on 3 arms, with 1 revealed\npuzzles/12-puzzle.svg\npuzzles/12-key.svg\n",
  }

  with_tool(() => {
    expect run_command("{command} --show 6") == saved
    expect run_command("{command} --show 5") == refused(differs("puzzles/12-puzzle.svg"))
    expect run_command("{command} --show 5 --replace") == saved
    expect read_file("puzzles/12-key.svg")
      == sheet.key_page(maker.make(samples.one_to(6), :mixed, 0, 12), Number { seed: 12 }, :mixed)
  })
}

// The two hints of this puzzle are the 2 and the 6.
test "puzzles that reveal the same weights are the same file, however they were asked for"
    with scenarios {
  (first, second, count) = each(
    ("--hints 2 --show 8", "--show 8 --show 6 --show 2 --show 8", 3),
    ("--hints 2 --show 6", "--hints 2", 2),
  )
  saved = CommandResult {
    stdout: "No. 7: 8 weights on 4 arms, with {count} revealed\npuzzles/7-puzzle.svg\npuzzles/7-key.svg\n",
  }

  with_tool(() => {
    expect run_command("1 2 3 4 5 6 7 8 --seed 7 {first}") == saved
    expect run_command("1 2 3 4 5 6 7 8 --seed 7 {second}") == saved
  })
}

test "a weight is shown on each sheet of a set, and on a sheet by itself" with scenarios {
  command = "1 2 5 10 20 50 --seed 3 --easy --show 50"
  with_tool(() => {
    expect run_command("{command} --set 30") == CommandResult {
      stdout: "No. 3: a set of 30 puzzles with 6 weights\npuzzles/3-set-puzzles.html\npuzzles/3-set-keys.html\n",
    }

    expect run_command("{command} --sheet 7 --hints 1") == CommandResult {
      stdout: "No. 3-7: 6 weights on 5 arms, with 2 revealed\npuzzles/3-7-puzzle.svg\npuzzles/3-7-key.svg\n",
    }

    plain = class_set.make([1, 2, 5, 10, 20, 50], :easy, 0, 3, 30)
    expected = plain.map(made => Question {
      ..made.question(),
      clues: made.answer.map(weight => if weight == 50 { some(weight) } else { none }),
    })

    expect read_file("puzzles/3-set-puzzles.html") == booklet.puzzles(expected, 3, :easy)
    expect read_file("puzzles/3-set-keys.html") == booklet.keys(plain, 3, :easy)
  })
}

fn too_many_shown(label: Str) -> CommandResult {
  mistaken("--show has to leave a pan empty, but No. {label} would have every weight revealed")
}

// Two hints leave just the 2 of this puzzle to be found.
test "--show can't fill the last pan, and nothing is replaced if it would" with scenarios {
  options = each("--show 1 --show 2 --show 3", "--hints 2 --show 2")
  with_tool(() => {
    earlier = save_and_read("1 2 3", seed: 7)
    expect run_command("1 2 3 --seed 7 {options} --replace") == too_many_shown("7")
    expect read_pair(seed: 7) == earlier
  })
}

// Two hints leave just the 3 on this set's second sheet, and just the 2 on its others.
test "a set is refused if --show would fill any one sheet, but its others can be made"
    with scenarios {
  command = "1 2 3 --seed 7 --hints 2 --show 3"
  with_tool(() => {
    expect run_command("{command} --set 3") == too_many_shown("7-2")
    expect read_file("puzzles/7-set-puzzles.html") is none
    expect read_file("puzzles/7-set-keys.html") is none
    expect run_command("{command} --sheet 2") == too_many_shown("7-2")
    expect run_command("{command} --sheet 3") == CommandResult {
      stdout: "No. 7-3: 3 weights on 2 arms, with 2 revealed\npuzzles/7-3-puzzle.svg\npuzzles/7-3-key.svg\n",
    }
  })
}
