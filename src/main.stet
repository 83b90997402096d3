// The command, which reads the options and saves the sheets. No other module uses a port.
import cli
import io
import ./maker
import ./puzzle { Puzzle, WeightSet }
import ./sheet

// Makes a hanging mobile puzzle for a set of different weights, and saves it and its key as SVG.
data Options {
  weights: WeightSet,  // two or more different whole numbers
  seed: Size?,         // the puzzle's number, which is random if it's left out
  hints: Size = 0,     // reveal at least N weights
  easy: Bool,          // hang just two loads from each arm
  out: cli.File?,      // the folder to save in, in place of "puzzles"
  replace: Bool,       // replace any sheets that have the number given by --seed
}
  where hints < weights.size, "--hints has to leave a pan empty",
    seed is not none or not replace, "--replace needs --seed, to say which puzzle to replace"

Options is cli.Cli { weights as "WEIGHT", out as "-o --out FOLDER" }

fn Options.folder(self) -> Path { @out?.path() else "puzzles" }

// A random seed is short enough to read off a sheet and type in.
const random_seeds = 1_000_000

fn main() -> u8 {
  // A file is only ever removed or replaced if the command line gave --replace and its number.
  claim before io.remove(path, _) { was_told_to_replace(path) }
  claim before io.save(path, _, _) { was_told_to_replace(path) }
  claim never uses files except [io.make_folders, io.lock, io.exists, save_sheets]

  options = cli.read<Options>("hang-the-weights") catch e { return cli.report(e) }
  make_and_save(options) catch e { return io.report(1, "hang-the-weights: {e}") }

  0
}

spec fn was_told_to_replace(path: Path) -> Bool {
  any cli.read<Options>(_, _, _, _, _) returned asked {
    asked.replace
      and asked.seed is some(seed)
      and (path == puzzle_file(asked.folder(), seed) or path == key_file(asked.folder(), seed))
  }
}

fn make_and_save(options: Options) {
  folder = options.folder()
  io.make_folders(folder)
  _lock = io.lock("{folder}/")  // Another run may be saving sheets with the same number.

  seed = options.seed else unused_seed(folder)
  made = maker.make(options.weights, if options.easy { :easy } else { :mixed }, options.hints, seed)
  save_sheets(made, seed, folder)
}

// A random number that no sheet in the folder has. Counting up finds one however full it is.
fn unused_seed(folder: Path) -> Int {
  var seed = Random.below(random_seeds)
  while io.exists(puzzle_file(folder, seed)) or io.exists(key_file(folder, seed)) { seed += 1 }
  seed
}

fn puzzle_file(folder: Path, seed: Int) -> Path { "{folder}/{seed}-puzzle.svg" }

fn key_file(folder: Path, seed: Int) -> Path { "{folder}/{seed}-key.svg" }

fn save_sheets(made: Puzzle, seed: Int, folder: Path) {
  // Each file gets its own sheet, and the puzzle's is drawn from the question alone.
  claim before io.save(path, contents, _) {
    (path == key_file(folder, seed) and contents == sheet.key_page(made, seed).bytes)
      or (path == puzzle_file(folder, seed)
        and contents == sheet.puzzle_page(made.question(), seed).bytes)
  }

  claim never uses files except [io.remove, io.save]

  // An earlier puzzle with this number goes first, so that it's never left beside the new key.
  io.remove(puzzle_file(folder, seed))
  io.save(key_file(folder, seed), sheet.key_page(made, seed))
  io.save(puzzle_file(folder, seed), sheet.puzzle_page(made.question(), seed))

  arms = made.mobile.hook_counts().size.with_noun("arm", "arms")
  Console.print(
    "No. {seed}: {made.weights.size} weights on {arms}, with {made.clue_count()} revealed"
  )
  Console.print("{puzzle_file(folder, seed)}\n{key_file(folder, seed)}")
}
