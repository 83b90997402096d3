// The command, which makes the handout that the options ask for, and has it saved.
import cli
import file_details
import io
import ./handout { is_printed_as, was_asked_for }
import ./naming { File, Pair }
import ./options { Options }
import ./saving
import ./sheet { Number }

fn main() -> u8 {
  // A file is only ever removed or replaced if the command line gave --replace and its number.
  claim before io.remove(path, _) { was_told_to_replace(path) }
  claim before io.save(path, _, _) { was_told_to_replace(path) }
  claim before io.save_private(path, _) { was_told_to_replace(path) }
  claim before file_details.chmod(path, _) { was_told_to_replace(path) }

  // Any other save is under a name that was found to be free, and fails if it's been taken since.
  claim before io.save_new(path, _, _) { io.exists(path) returned false }
  claim never uses files except [
    io.make_folders,
    io.lock,
    io.exists,
    saving.save_missing,
    saving.replace_both,
  ]

  options = cli.read<Options>("hang-the-weights") catch e { return cli.report(e) }
  make_and_save(options) catch e {
    if e is cli.Error(mistake) { return cli.report(mistake) }
    return io.report(1, "hang-the-weights: {e}")
  }

  0
}

spec fn was_told_to_replace(path: Path) -> Bool {
  any cli.read<Options>(_, _, _, _, _) returned asked {
    asked.replace
      and asked.seed is some(seed)
      and is_one_of(
        path,
        if asked.set_size is none {
          naming.for_one(asked.folder(), Number { seed, place: asked.place })
        } else {
          naming.for_set(asked.folder(), seed)
        },
      )
  }
}

spec fn is_one_of(path: Path, files: Pair<File>) -> Bool {
  path == files.puzzle.path() or path == files.key.path()
}

fn make_and_save(options: Options) {
  claim before saving.save_missing(files, pages) { are_as_asked(files, pages, options) }
  claim before saving.replace_both(files, pages) { are_as_asked(files, pages, options) }

  folder = options.folder()
  io.make_folders(folder)
  _lock = io.lock("{folder}/")  // Another run may be saving files with the same number.

  made = handout.make(options, choose_seed(options))
  (files, pages) = (made.files(folder), made.pages())
  report = "{made.summary()}\n{files.puzzle.path()}\n{files.key.path()}"
  if options.replace {
    saving.replace_both(files, pages)

    // Losing this output fails the run too, and by then the old puzzle has been replaced.
    io.write_stdout("{report}\n") catch e { fail saving.PuzzleGone { cause: e } }
  } else {
    saving.save_missing(files, pages)
    Console.print(report)
  }
}

spec fn are_as_asked(files: Pair<File>, pages: Pair<Text>, options: Options) -> Bool {
  any handout.make(_, seed) returned made {
    was_asked_for(made, options, seed) and is_printed_as(made, options.folder(), files, pages)
  }
}

fn choose_seed(options: Options) -> Int {
  if options.seed is some(seed) { return seed }
  if options.set_size is none {
    naming.unused_seed_for_one(options.folder())
  } else {
    naming.unused_seed_for_set(options.folder())
  }
}
