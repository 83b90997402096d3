// test/follow_links.py tries many more links, on a real disk.
import server/scenarios { run_command, write_file }
import ./main { refused, replace_not_advised, with_tool }

test "a key that's linked from another folder is refused in plain words" with scenarios {
  command = "1 2 3 4 5 6 --seed 12"
  with_tool(() => {
    expect run_command("{command} -o class").exit_code == 0
    io.make_folders("help")
    file_details.make_symlink("../class/12-key.svg", "help/12-key.svg")
    expect run_command("{command} --hints 2 -o help")
      == refused("help/12-key.svg is a link that leads out of the folder")
    expect io.list_names("help") == ["12-key.svg"]
    expect run_command("{command} --hints 2 -o help --replace").exit_code == 0
  })
}

test "a link within the folder that can't be followed is named, and isn't said to lead out"
    with scenarios {
  with_tool(() => {
    write_file("puzzles/shut/key", "a key")
    file_details.make_symlink("shut/key", "puzzles/7-key.svg")
    file_details.chmod("puzzles/shut", 0)
    expect run_command("1 2 --seed 7") == refused("can't read puzzles/7-key.svg: access is denied")
  })
}

test "a link that leads out doesn't get the advice to replace a folder too" with scenarios {
  with_tool(() => {
    io.make_folders("puzzles/7-key.svg")
    file_details.make_symlink("../taken", "puzzles/7-puzzle.svg")
    expect run_command("1 2 --seed 7") == refused(
      "puzzles/7-puzzle.svg is a link that leads out of the folder; puzzles/7-key.svg is a folder",
      replace_not_advised,
    )
  })
}
