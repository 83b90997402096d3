import server/scenarios { run_command }
import ./main { mistaken, with_tool }
import ./samples

table Mistake    | arguments: Str                     | message: Str {
  no_weights     | ""                                 | "at least two weights"
  one_weight     | "5"                                | "at least two weights"
  repeated       | "1 2 1"                            | "must all be different"
  zero           | "0 1"                              | "from 1 to 1,000,000"
  negative       | "1 -2"                             | "from 1 to 1,000,000"
  fraction       | "1 2.5"                            | "has to be an integer"
  too_heavy      | "1 1000000"                        | "add up to at most 1,000,000"
  all_hints      | "1 2 3 --hints 3"                  | "leave a pan empty"
  heavy_seeded   | "1 1000000 --seed 0"               | "add up to at most 1,000,000"
  repeat_seeded  | "4 7 4 --seed 1"                   | "must all be different"
  five_hints     | "1 2 3 4 5 --seed 1 --hints 5"     | "--hints has to leave a pan empty"
  no_number      | "1 2 3 --replace"                  | "--seed"
  no_set_number  | "1 2 3 4 5 6 --sheet 7"            | "--seed"
  sheet_zero     | "1 2 3 4 5 --seed 1 --sheet 0"     | "from 1 to 40"
  sheet_negative | "1 2 3 4 5 --seed 1 --sheet -1"    | "from 1 to 40"
  sheet_41       | "1 2 3 4 5 --seed 1 --sheet 41"    | "from 1 to 40"
  sheet_of_two   | "1 2 --seed 1 --sheet 2"           | "two weights allow just 1"
  sheet_of_three | "1 2 3 --seed 1 --sheet 4"         | "three allow 3"
  sheet_of_four  | "1 2 3 4 --seed 1 --sheet 16"      | "four allow 15"
  set_of_one     | "1 2 3 4 5 --set 1"                | "from 2 to 40"
  set_negative   | "1 2 3 4 5 --set -1"               | "from 2 to 40"
  set_41         | "1 2 3 4 5 --set 41"               | "from 2 to 40"
  set_of_two     | "1 2 --set 2"                      | "two weights allow just 1"
  set_of_three   | "1 2 3 --set 4 --easy"             | "three allow 3"
  set_of_four    | "1 2 4 8 --set 16 --seed 9"        | "four allow 15"
  set_and_sheet  | "1 2 3 --set 3 --sheet 1 --seed 1" | "not both"
  set_no_number  | "1 2 3 --set 3 --replace"          | "--seed"
}

test "a mistake in the command line is explained" with scenarios {
  mistake = each(Mistake.all)
  with_tool(() => {
    outcome = run_command(mistake.arguments)
    expect outcome.exit_code == 2 and outcome.stdout == ""
    expect outcome.stderr.contains(mistake.message)
  })
}

test "a set or a sheet can have 20 weights, but not 21" with scenarios {
  option = each("--sheet 1", "--set 2")
  twenty = samples.one_to(20).map(weight => "{weight}").join(" ")
  with_tool(() => {
    outcome = run_command("{twenty} 21 {option} --seed 1")
    expect outcome.exit_code == 2 and outcome.stdout == ""
    expect outcome.stderr.contains("at most 20 weights")
    expect run_command("{twenty} {option} --seed 1").exit_code == 0
  })
}

test "--show has to be one of the weights" with scenarios {
  word = each("7", "0", "-6", "1000001", "99999999999999999999", "2.5", "six")
  others = each("", " --show 6", " --set 2", " --sheet 1")
  with_tool(() => {
    expect run_command("1 2 3 4 5 6 --seed 12{others} --show {word}")
      == mistaken("--show has to be one of the weights")
  })
}
