// Names the two files that a run saves, and picks a number whose names are free.
import io
import ./class_set { max_sheets }
import ./sheet { Number }

// Something for each of a run's two files. A set has all its puzzles in one, and its keys in the
// other.
pub data Pair<T> { puzzle: T, key: T }

pub data File { folder: Path, name: Text }

pub fn File.path(self) -> Path { "{@folder}/{@name}" }

// One puzzle, which may be a sheet of a set that's made by itself.
pub fn for_one(folder: Path, number: Number) -> Pair<File> {
  Pair {
    puzzle: File { folder, name: "{number.label()}-puzzle.svg" },
    key: File { folder, name: "{number.label()}-key.svg" },
  }
}

pub fn for_set(folder: Path, seed: Int) -> Pair<File> {
  Pair {
    puzzle: File { folder, name: "{seed}-set-puzzles.html" },
    key: File { folder, name: "{seed}-set-keys.html" },
  }
}

pub fn unused_seed_for_one(folder: Path) -> Int {
  unused_seed(seed => is_taken(for_one(folder, Number { seed })))
}

// A sheet that was saved by itself takes its set's number too.
pub fn unused_seed_for_set(folder: Path) -> Int {
  unused_seed(seed => {
    for place in 1..=max_sheets {
      if is_taken(for_one(folder, Number { seed, place })) { return true }
    }

    is_taken(for_set(folder, seed))
  })
}

// A random seed is short enough to read off a sheet and type in.
const random_seeds = 1_000_000

// Counting up from a random number finds one however full the folder is.
fn unused_seed<E>(is_used: fn(Int) -> Bool fails E) -> Int {
  var seed = Random.below(random_seeds)
  while is_used(seed) { seed += 1 }
  seed
}

fn is_taken(files: Pair<File>) -> Bool {
  io.exists(files.puzzle.path()) or io.exists(files.key.path())
}
