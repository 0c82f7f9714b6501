// The files that a run reads, and so must never save over, even if they're linked or moved.
//
// Each output's name is compared with them three times:
// 1. At the start, before anything is read. A clash then is a mistake in the command, so the run is
//    refused, with exit code 1, and writes nothing.
// 2. Just before its file is begun, since a save follows any link as it begins.
// 3. When that file is finished, since the save then replaces whatever has the name.
//
// A clash at the second or the third has come about during the run, which may have saved the result
// by then. So it counts as a failed write, with exit code 3.
import io
import ./failure { Failure }

// `files` has what the paths led to earlier, since an input may lose its name. They're kept open,
// or a new file could get the identity of one that was removed.
pub type Inputs { pub readonly paths: List<Path>, files: List<io.File> = [] }

pub fn Inputs.new(take paths: List<Path>) -> Inputs {
  var inputs = Inputs { paths }
  inputs.remember_files()
  inputs
}

// Counts the files that the paths lead to now as inputs from here on, wherever they're moved.
pub fn Inputs.remember_files(edit self) {
  for path in @paths {
    // Trouble with an input is reported when it's read. Opening a pipe would wake its writer.
    {
      if io.stat(path)?.kind == :file { @files.push(io.open(path)) }
    } catch _ {}
  }
}

type Stage = starting | saving

// Returns the input whose name leads to the same file as `out`, if any.
fn Inputs.find_by_name(self, out: Path, stage: Stage) -> Text? {
  claim if succeeds and result is none {
    every path in @paths {
      io.is_same_file(out, path) returned false
        or (stage is :starting and io.is_same_file(out, path) failed)
    }
  }

  for path in @paths {
    is_input = io.is_same_file(out, path) catch e {
      if stage is :saving { fail e }
      continue  // Trouble with an input is reported in its turn, when that's read.
    }

    if is_input { return "{path}" }
  }

  none
}

// Returns the earlier name of an input that has been moved or linked to `out`, if any.
fn Inputs.find_remembered(self, out: Path) -> Text? {
  found = try io.stat(out)
  for file in @files {
    if file.stat().is_same_file(found) { return file.name }
  }

  none
}

// The first comparison. `option` is the one that asked for this output.
pub fn Inputs.check_at_start(self, option: Str, out: Path) {
  claim if succeeds {
    every path in @paths {
      io.is_same_file(out, path) returned false or io.is_same_file(out, path) failed
    }
  }

  found = {
    _ = io.stat(out)  // `is_same_file` doesn't say which of its two paths it failed on.
    @find_by_name(out, :starting)
  } catch e {
    fail Failure.write_failed("{e}")
  }

  if found is some(input) { fail Failure.refused("{option} would overwrite {input}") }
}

// The second comparison, and the third.
pub fn Inputs.check_at_save(self, out: Path) {
  claim if succeeds {
    every path in @paths { io.is_same_file(out, path) returned false }
  }

  claim never fails :refused(_) | :unreadable(_)

  found = (@find_by_name(out, :saving) else @find_remembered(out)) catch e {
    fail Failure.write_failed("{out}: couldn't check that it isn't an input: {e}")
  }

  if found is some(input) {
    fail Failure.write_failed("{out}: saving it would overwrite {input}")
  }
}
