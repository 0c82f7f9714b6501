// A run from start to finish, with the claims about which files it saves, and when.
import cli
import cores
import io
import system
import ./blend { Blend }
import ./cutout { Cutout }
import ./failure { Failure }
import ./geometry { Position }
import ./inputs { Inputs }
import ./loading { read_outline, read_pictures }
import ./options { Options, layer_path }
import ./picture { Picture, parts_per_level }
import ./placement { Placement, Search }
import ./saving { save }
import ./transform { Transform }

// Only `save` writes a file, and only to a path that has been found not to be one of the inputs.
claim never uses files except [files.read, save]
claim never uses save except [run]

// It rounds toward the top left, even for a cutout that's larger than the background.
fn centered(background: Picture, cutout: Cutout) -> Position {
  Position {
    x: (background.width - cutout.width).floor_div(2),
    y: (background.height() - cutout.height()).floor_div(2),
  }
}

fn summary(cutout: Cutout, chosen: Placement) -> Text {
  root_mean_square = (F64(chosen.cost) / F64(3 * cutout.border.size)).sqrt() / F64(parts_per_level)
  "placed at {chosen.at}, with a border correction of {root_mean_square.to_fixed(1)} levels"
}

// A link can make the layer's file the result's, which only shows for sure once that's been saved.
fn check_layer_is_not_result(layer: Path, out: Path) {
  is_result = io.is_same_file(layer, out) catch e {
    fail Failure.write_failed("{layer}: couldn't check that it isn't the result: {e}")
  }

  if is_result {
    fail Failure.write_failed("{layer}: it's the same file as {out}")
  }
}

// If standard output can't be looked at, then neither could an `out` that leads there.
fn is_standard_output(out: Path) -> Bool {
  io.is_same_file(out, "/dev/stdout") catch _ { false }
}

spec fn was_found_to_be_no_input(path: Path, options: Options) -> Bool {
  every input in [options.background, options.source, options.outline] {
    io.is_same_file(path, input.path()) returned false
  }
}

fn run(options: Options) {
  // Each file is compared with the inputs after all the slow work that comes before it, which is
  // reading them, finding the placement and saving any earlier file.
  claim before save(path, _, _, _, _) {
    Blend.new returned _
      and (after Blend.new returned _ { was_found_to_be_no_input(path, options) })
      and after save returned _ { was_found_to_be_no_input(path, options) }
  }

  // The limits allow any file, so this is what keeps it to those that were asked for.
  claim before save(path, _, _, export, _) {
    match export {
      :flat => path == options.out.path()
      :layer => options.layer and path == layer_path(options.out.setting())
    }
  }

  // The layer is of the blend that was saved as the result, and doesn't replace that.
  claim before save(path, picture, layered, export, _) {
    if export is :layer {
      (any save(_, saved_picture, saved, saved_export, _) returned _ {
        saved_export is :flat and identical(saved, layered) and identical(saved_picture, picture)
      }) and last io.is_same_file(path, options.out.path()) returned false
    }
  }

  // A run that's refused writes nothing, and one that succeeds has saved all that was asked for.
  claim if fails :refused(_) | :unreadable(_) { save never called }
  claim if succeeds { save(export: :flat) returned _ }
  claim if succeeds and options.layer { save(export: :layer) returned _ }

  // Nothing is printed until then.
  claim before save(_, _, _, _, _) { not Console.print called and not io.print_error called }
  claim if fails { Console.print never called and io.print_error never called }

  // The search is told of every title area, and of where the artist wants the cutout.
  claim before Blend.new(_, _, search) {
    search.titles == options.titles
      and search.radius == options.radius
      and search.overhang == options.overhang
      and if options.at is some(at) { search.wanted == at }
  }

  claim before read_pictures(_, _, asked, _) {
    asked.is_flipped == options.flip and asked.scale == options.scale
  }

  (background_path, source_path) = (options.background.path(), options.source.path())
  (outline_path, out) = (options.outline.path(), options.out.path())
  layer: Path? = if options.layer { layer_path(options.out.setting()) } else { none }
  var inputs = Inputs.new([background_path, source_path, outline_path])
  inputs.check_at_start("--out", out)
  if layer is some(path) { inputs.check_at_start("--layer", path) }
  is_printed = is_standard_output(out) or (layer is some(path) and is_standard_output(path))
  transform = Transform { is_flipped: options.flip, scale: options.scale }
  traced = read_outline(outline_path)
  inputs.remember_files()  // The pictures may have been replaced while the outline was arriving.
  (cutout, background) = read_pictures(source_path, traced, transform, background_path)

  wanted = options.at else centered(background.picture, cutout)
  search = Search {
    wanted,
    radius: options.radius,
    titles: options.titles,
    overhang: options.overhang,
  }

  blend = Blend.new(background.picture, cutout, search) catch problem {
    fail Failure.refused("{problem.message}")
  }

  inputs.check_at_save(out)
  save(out, background, blend, :flat, inputs)
  if layer is some(path) {
    inputs.check_at_save(path)
    check_layer_is_not_result(path, out)
    save(path, background, blend, :layer, inputs)
  }

  line = summary(cutout, blend.placement)
  if is_printed { io.print_error(line) } else { Console.print(line) }
}

fn report(exit_code: u8, message: Str) -> u8 {
  io.report(exit_code, "blend: {system.unquoted_line(message)}")
}

fn main() -> u8 {
  cores.use_huge_pages()
  options = cli.read<Options>("blend") catch e { return cli.report(e) }
  run(options) catch failure {
    return match failure {
      :refused(message) => report(1, message)
      :unreadable(message) => report(2, message)
      :write_failed(message) => report(3, message)
    }
  }

  0
}
