// The command line. The comments on `Options` and its fields are the text of --help.
import cli
import ./builder { Style }
import ./class_set { max_weights, sheets_allowed }
import ./puzzle { WeightSet }

// Makes a hanging mobile puzzle for a set of different weights, and saves it and its key as SVG.
pub data Options {
  weights: WeightSet,  // two or more different whole numbers
  seed: Size?,         // the puzzle's or the set's number, which is random if it's left out
  hints: Size = 0,     // reveal at least N weights
  show: List<Text>,    // reveal the weight W, on top of any hints
  easy: Bool,          // hang just two loads from each arm
  set_size: Int?,      // make a set of N different puzzles, and save them and their keys as HTML
  place: Int?,         // make sheet N of the set whose number --seed gives, by itself
  out: cli.File?,      // the folder to save in, in place of "puzzles"
  replace: Bool,       // replace this run's two files, whose number --seed gives
}
  where hints < weights.size, "--hints has to leave a pan empty",
    show.all(word => word.to_int() is some(n) and weights.any(weight => weight == n)),
    "--show has to be one of the weights",
    seed is not none or not replace, "--replace needs --seed, to say which puzzle to replace",
    set_size is none or place is none,
    "give --set for a whole set or --sheet for one sheet, but not both",
    seed is not none or place is none, "--sheet needs --seed, to say which set it's from",
    (set_size is none and place is none) or weights.size <= max_weights,
    "--set and --sheet allow at most 20 weights",
    set_size is not some(n) or 2 <= n <= sheets_allowed(weights.size),
    "--set has to be from 2 to 40, but two weights allow just 1 sheet, three allow 3 and four allow 15",
    place is not some(n) or 1 <= n <= sheets_allowed(weights.size),
    "--sheet has to be from 1 to 40, but two weights allow just 1 sheet, three allow 3 and four allow 15"

Options is cli.Cli {
  weights as "WEIGHT",
  show as "--show W",
  set_size as "--set N",
  place as "--sheet N",
  out as "-o --out FOLDER"
}

pub fn Options.folder(self) -> Path { @out?.path() else "puzzles" }

pub fn Options.style(self) -> Style {
  if @easy { :easy } else { :mixed }
}

// --show is read as text, so that 2.5 gets the same message as anything else that isn't a weight.
pub fn Options.shown(self) -> List<Int> {
  claim result.size == @show.size and every at, word in @show { word.to_int() == result[at] }

  @show.map(word => word.to_int() else panic("--show was checked"))
}
