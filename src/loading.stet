// Reads the outline and the two pictures.
import cores
import io
import ./cutout { Cutout, OutsideSource }
import ./failure { Failure }
import ./outline { Outline }
import ./png { Png }
import ./shape { TooLarge }
import ./transform { Transform }
import ./view

// Small enough to stay in the cache while it's checked and decoded.
const piece_size = 1 << 17

// Anything but an ordinary file, such as a pipe, is read whole.
type Contents = open(file: io.File, size: Size) | whole(List<u8>)

fn Contents.new(path: Path) -> Contents {
  if io.stat(path) is some(stat) and stat.kind is :file and stat.size > 0 {
    file = io.open(path)
    size = file.size()
    :open(file, size)
  } else {
    :whole(io.read(path))
  }
}

fn Contents.piece_at(self, offset: Size) -> List<u8> {
  match self {
    :open(file, size) =>
      file.read_exact(offset, min(size - offset, piece_size)) else fail file.error(:changed)
    :whole(bytes) => bytes[offset..].first_items(piece_size)
  }
}

pub fn read_outline(path: Path) -> Outline {
  text = io.read_text(path) catch e { fail Failure.unreadable("{e}") }
  outline.parse(text) catch e { fail Failure.refused("{e}") }
}

type PictureFile = source(Path) | background(Path)
type Loaded = cutout(Cutout) | background(Png) | failed(Failure)

fn load(file: PictureFile, traced: Outline, transform: Transform) -> Loaded {
  :source(path) | :background(path) = file
  {
    contents = Contents.new(path)
    if file is :background(_) {
      return :background(png.read(offset => contents.piece_at(offset)))
    }

    (source, _) = png.read_excerpt(
      (top, end) => view.columns(traced, transform.scale, top, end),
      offset => contents.piece_at(offset),
    )
    Loaded.cutout(Cutout.new(source, traced, transform))
  } catch e {
    :failed(match e {
      io.Error(error) => :unreadable("{error}")
      png.Problem(problem) => :unreadable("{path}: {problem.message}")
      OutsideSource(outside) => :refused("{outside}")
      TooLarge(large) => :refused("{large}")
    })
  }
}

// Reads both pictures at once. If both have a problem, it's always the source's that is reported.
pub fn read_pictures(
  source: Path,
  traced: Outline,
  transform: Transform,
  background: Path,
) -> (Cutout, Png) {
  files: List<PictureFile> = [:source(source), :background(background)]
  var loaded = cores.map(files, file => load(file, traced, transform))
  second = loaded.remove(1)
  match take (loaded.remove(0), second) {
    (:cutout(cutout), :background(picture)) => (cutout, picture)
    (:failed(failure), _) | (_, :failed(failure)) => fail failure
    else => panic("the results are in the files' order")
  }
}
