// The files that a run reads, and so must never save over, even if they're linked or moved.
import io

// `files` has what the paths led to earlier, since an input may lose its name. They're kept open,
// or a new file could get the identity of one that was removed.
pub type Inputs { pub readonly paths: List<Path>, files: List<io.File> = [] }

pub fn Inputs.new(take paths: List<Path>) -> Inputs {
  var inputs = Inputs { paths }
  inputs.remember_files()
  inputs
}

// Counts the files that the paths lead to now as inputs from here on, wherever they're moved.
pub fn Inputs.remember_files(edit self) {
  for path in @paths {
    // Trouble with an input is reported when it's read. Opening a pipe would wake its writer.
    {
      if io.stat(path)?.kind == :file { @files.push(io.open(path)) }
    } catch _ {}
  }
}

// Why an output mustn't be saved.
pub type Clash = is_input(out: Text, input: Text) | unchecked(out: Text, cause: io.Error)

pub Clash is Shown {
  fn text(self) -> Text {
    match self {
      :is_input(out, input) => "{out}: saving it would overwrite {input}"
      :unchecked(out, cause) => "{out}: couldn't check that it isn't an input: {cause}"
    }
  }
}

// Returns the name of the input that `out` leads to now, if any.
fn Inputs.find(self, out: Path) -> Text? {
  for path in @paths {
    if io.is_same_file(out, path) { return "{path}" }
  }

  found = try io.stat(out)
  for file in @files {
    if file.stat().is_same_file(found) { return file.name }
  }

  none
}

pub fn Inputs.check_output(self, out: Path) {
  claim if succeeds {
    every path in @paths { io.is_same_file(out, path) returned false }
  }

  found = @find(out) catch cause { fail Clash.unchecked("{out}", cause) }
  if found is some(input) { fail Clash.is_input("{out}", input) }
}
