// These tests run the real main on a simulated machine.
import server/scenarios {
  CommandResult, check_all_or_nothing, main_host, read_file_bytes, remove_file, run_command,
  write_file,
}
import file_details
import random
import sim
import system { FakeDisk }
import ./outline
import ./picture { Color }
import ./plain
import ./png { Chunk, Png }
import ./samples { flat, gray, spotted }
import ./transform { Scale }

fn profile() -> List<Chunk> { [Chunk { name: "sRGB".bytes, body: [0] }] }

fn with_tool(scene: fn()) {
  files = [
    ("box", "1 1\n5 1\n5 5\n1 5\n"),
    ("bow", "0 0\n4 4\n4 0\n0 4\n"),
    ("wide", "0 0\n7 0\n0 4\n"),
  ]
  scenarios.run(main, autostart: false, files: files.map(z => (z.0, z.1.bytes)), () => {
    write_file("sky", samples.encode(Png { picture: flat(15, 15, 20), color_space: profile() }))
    write_file("sun", samples.encode(Png { picture: spotted(7, 100, (3, 3)) }))
    write_file("tiny", samples.encode(Png { picture: flat(2, 2, 0) }))
    scene()
  })
}

// Adds files for the runs that stop before they've decoded a picture.
fn with_bad_pictures(scene: fn()) {
  with_tool(() => {
    for name in ["back.png", "photo.png"] { write_file(name, "not a picture\n") }
    write_file("simple", "0 0\n90 0\n0 60\n")
    write_file("crossed", "10 20\n410 320\n390 30\n25 300\n")
    scene()
  })
}

fn bytes_of(path: Str) -> List<u8> { read_file_bytes(path) else panic("there's no {path}") }

fn read_png(path: Str) -> Png { samples.decode(bytes_of(path)) }

fn expect_placed(options: Str, x: Int, y: Int) {
  expect run_command("sky sun box -o out{options}")
    == CommandResult { stdout: "placed at {x},{y}, with a border correction of 80.0 levels\n" }
  expect read_png("out") == Png { picture: spotted(15, 20, (x + 2, y + 2)), color_space: profile() }
}

fn expect_failure(arguments: Str, exit_code: u8, message: Str) {
  expect run_command(arguments) == CommandResult { exit_code, stderr: "blend: {message}\n" }
  expect read_file_bytes("out") is none
}

// Expects a run that prints nothing but a message, which has `named` in it.
fn expect_stopped(arguments: Str, exit_code: Int, named: Str) {
  result = run_command(arguments)
  expect (arguments, Int(result.exit_code), result.stdout) == (arguments, exit_code, "")
  expect result.stderr.contains(named)
}

test "writes the blend, and says where it went" with scenarios {
  with_tool(() => {
    expect_placed("", 5, 5)
    expect_placed(" --at 1,8", 1, 8)
    expect_placed(" --at 13,0", 10, 0)
    expect_placed(" --at -3,4", 0, 4)
    expect_placed(" --at -2147483647,-2147483647 --radius 9999999999", 0, 0)
    expect_placed(" --title 0,0,15,7", 5, 7)
    expect_placed(" --title 0,0,15,7 --title 9,0,100,100", 4, 7)
  })
}

test "hangs off the frame as far as it's allowed to" with scenarios {
  with_tool(() => {
    expect_placed(" --at -2,13 --overhang 3", -2, 13)
    expect_placed(" --at -40,13 --overhang 1 --radius 50", -1, 11)
    expect run_command("tiny sun box -o out --overhang 2")
      == CommandResult { stdout: "placed at -2,-2, with a border correction of 100.0 levels\n" }
    expect read_png("out").picture == spotted(2, 0, (0, 0))
  })
}

test "refuses what it can't blend, and writes nothing" with scenarios {
  with_tool(() => {
    crossing = "the edge from 0,0 to 4,4 meets the one from 4,0 to 0,4"
    expect_failure("sky sun bow -o out", 1, "the outline crosses itself: {crossing}")
    expect_failure(
      "sky sun wide -o out",
      1,
      "the outline reaches column 7 and row 4, outside the source picture",
    )
    expect_failure(
      "tiny sun box -o out",
      1,
      "the cutout doesn't fit within the background at any nearby placement",
    )
    expect_failure(
      "sky sun box -o out --title 0,0,15,7 --radius 1",
      1,
      "every nearby placement covers a title area",
    )
    expect_failure(
      "sky sun box -o out --at -40,0 --overhang 99",
      1,
      "none of the cutout's pixels lands on the background at any nearby placement",
    )
    expect_failure("box sun box -o out", 2, "box: it isn't a PNG file")
    expect_failure("sky moon box -o out", 2, "\"moon\": no such file or folder")
    expect_failure("sky sun box -o nowhere/out", 3, "\"nowhere/out\": no such file or folder")
  })
}

test "a path that can't be used exits with 2 for any input, and with 3 for the output"
    with scenarios {
  with_tool(() => {
    main_host().edit_disk(disk => {
      disk.write_file("folder/file", [])
      disk.denied = ["locked"]
    })

    for bad in ["a".repeat(300), "locked", "folder", "nowhere/file", "sky/file"] {
      for place in 0..4 {
        var paths: List<Text> = ["sky", "sun", "box", "out"]
        paths[place] = bad
        result = run_command("{paths[..3].join(" ")} -o {paths[3]}")
        expect (bad, place, result.exit_code) == (bad, place, if place == 3 { 3 } else { 2 })
        expect result.stderr.contains(bad) and read_file_bytes("out") is none
      }
    }
  })
}

test "an old result or layer doesn't bring up a picture's overlong name too early" with scenarios {
  long = "{"x".repeat(297)}.png"
  with_bad_pictures(() => {
    for name in ["out.png", "out-cutout.png"] { write_file(name, "from an earlier run\n") }
    write_file("line", "0 0\n90 0\n")
    for (arguments, exit_code, named) in [
      ("LONG photo.png crossed -o out.png", 1, "410,320"),
      ("back.png LONG crossed -o out.png --layer", 1, "410,320"),
      ("LONG photo.png line -o out.png", 1, "three"),
      ("LONG photo.png simple -o out.png", 2, "photo.png"),
      ("back.png LONG simple -o out.png --layer", 2, "xxxxxxxx"),
      ("back.png LONG simple -o back.png", 1, "overwrite"),
    ] {
      expect_stopped(arguments.replace("LONG", long), exit_code, named)
    }
  })
}

test "whatever is wrong with the inputs, an old result or layer doesn't change what's reported"
    with scenarios {
  troubles: List<Text> = [
    "a".repeat(300),
    "loop",
    "locked",
    "folder",
    "missing",
    "sky/file",
    "bow",
    "wide",
  ]
  background = each(troubles + ["sky", "tiny"])
  with_tool(() => {
    main_host().edit_disk(disk => {
      disk.write_file("folder/file", [])
      disk.denied = ["locked"]
      with Fs, Disk, FileInfo, FileControl = edit disk { file_details.make_symlink("loop", "loop") }
    })

    outputs = ["out.png", "out-cutout.png"]
    for source in troubles + ["sun"] {
      for corners in troubles + ["box"] {
        command = "{background} {source} {corners} -o out.png --layer"
        for name in outputs { write_file(name, "from an earlier run") }
        with_old_files = run_command(command)
        for name in outputs { remove_file(name) }
        expect (command, with_old_files) == (command, run_command(command))
      }
    }
  })
}

test "never overwrites an input" with scenarios {
  with_tool(() => {
    for input in ["sky", "sun", "box"] {
      before = read_file_bytes(input)
      expect_failure("sky sun box -o ./{input}", 1, "--out would overwrite {input}")
      expect read_file_bytes(input) == before
    }
  })
}

test "refuses a bad option" with scenarios {
  with_tool(() => {
    for option in [
      "--at 1", "--at=--1,2", "--at=-,2", "--title=-1,1,4,4", "--title 1,1,0,4", "--title 1,1,4",
      "--radius=-1",
      "--overhang -1",
      "--overhang 1.5",
      "--scale 0.9",
      "--scale 400.1",
      "--scale 62.55",
    ] {
      result = run_command("sky sun box -o out {option}")
      expect result.exit_code == 2 and result.stderr.contains(option[..4])
      expect read_file_bytes("out") is none
    }
  })
}

test "an outline is judged as it was written, before the pictures, at any size and mirrored or not"
    with scenarios {
  with_bad_pictures(() => {
    write_file("slit", "0 0\n400 0\n400 250\n401 250\n401 0\n800 0\n800 300\n0 300\n")
    write_file("huge", "0 0\n2147483647 0\n0 60\n")
    crossing = "the edge from 10,20 to 410,320 meets the one from 390,30 to 25,300"
    for options in [
      "--scale 1 --flip",
      "--scale 1.5",
      "--at -40,-10 --overhang 50 --scale 400 --flip",
    ] {
      expect_failure(
        "back.png photo.png crossed -o out {options}",
        1,
        "the outline crosses itself: {crossing}",
      )
      for simple in ["slit", "box", "huge"] {
        expect_failure(
          "back.png photo.png {simple} -o out {options}",
          2,
          "photo.png: it isn't a PNG file",
        )
      }

      expect_failure(
        "back.png photo.png box -o photo.png {options}",
        1,
        "--out would overwrite photo.png",
      )
      expect_failure(
        "sky sun wide -o out {options}",
        1,
        "the outline reaches column 7 and row 4, outside the source picture",
      )
    }
  })
}

test "the options, the output's name and the outline are each judged before the pictures"
    with scenarios {
  command = "back.png photo.png outline.txt -o"
  untidy = "# Commas, a repeat and a closing corner are all fine.\r\n0,0\r\n90, 0\r\n90 0 crisp # the horizon\r\n\r\n0 60\r\n0 0\r\n"
  two_shapes = "0 0\n100 0\n100 100\n0 100\n0 0\n\n300 0\n400 0\n400 100\n300 100\n300 0\n"
  with_bad_pictures(() => {
    expect_stopped("{command} out.png", 2, "outline.txt")
    for (corners, rest, exit_code, named) in [
      ("# Comments and blank lines are counted.\n0 0\n\n90.5 0\n0 60\n", "out.png", 1, "line 4"),
      ("0 0\n80 0\n80 60\n40 0\n0 60\n", "out.png", 1, "crosses"),
      (untidy, "out.png", 2, "photo.png"),
      ("0 0\n90 0\n90 0\n0 0\n", "out.png", 1, "three"),
      (two_shapes, "out.png", 1, "crosses"),
      ("0 0\n90 0\n0 60\n", "out.png --title 50,140,0,110", 2, "--title"),
      ("10 20\n410 320\n390 30\n25 300\n", "./outline.txt", 1, "overwrite"),
    ] {
      write_file("outline.txt", corners)
      expect_stopped("{command} {rest}", exit_code, named)
      expect read_file_bytes("out.png") is none and bytes_of("outline.txt") == corners.bytes
    }
  })
}

fn write_paste(paste: plain.Paste) {
  write_file("back", samples.encode(Png { picture: paste.background }))
  write_file("photo", samples.encode(Png { picture: paste.source }))
  write_file(
    "lasso",
    paste.corners
      .map(corner => {
        "{corner.point.x} {corner.point.y} {if corner.is_crisp { "crisp" } else { "" }}\n"
      })
      .join(""),
  )
}

test "--flip gives just what mirroring beforehand does, and --scale what the plain version does"
    with scenarios {
  (percent, parts) = each(("100", 1000), ("37.5", 375), ("150", 1500), ("9.3", 93))
  var rng = random.new(6)
  paste = plain.Paste {
    background: samples.noise(edit rng, 24, 20),
    source: samples.noise(edit rng, 60, 50),
    corners: outline.parse("13 14\n45 14\n40 22 crisp\n47 41\n13 36").corners,
    at: Position { x: -2, y: 1 },
  }

  mirrored = paste.transformed(Transform { is_flipped: true, scale: Scale { parts } })
  command = "back photo lasso -o out --at -2,1 --radius 0 --overhang 40 --scale {percent}"
  with_tool(() => {
    write_paste(paste)
    flipped = (run_command("{command} --flip"), bytes_of("out"))
    mirrored.expect_result(read_png("out").picture)
    write_paste(mirrored)
    expect (run_command(command), bytes_of("out")) == flipped
  })
}

test "whatever fails, the output is whole or missing" with scenarios {
  with_tool(() => check_all_or_nothing("sky sun box -o out"))
}

// The cutout's top row starts a band, so even this picture has two.
test "the result is the same however the tasks take turns" with scenarios {
  with_tool(() => simulate(only: [], () => expect_placed("", 5, 5)))
}

const tall_outline = "0 0\n8 2 crisp\n7 34\n1 30"

// A picture that's wide enough for three bands, and noisy enough to need several writes.
fn wide_paste() -> plain.Paste {
  var rng = random.new(1)
  (background, source) = (samples.noise(edit rng, 1024, 38), samples.noise(edit rng, 9, 35))
  corners = outline.parse(tall_outline).corners
  plain.Paste { background, source, corners, at: Position { x: 500, y: 3 } }
}

const wide_command = "wide strip tall -o out --at 500,3 --radius 0"

fn with_wide_picture(scene: fn(plain.Paste)) {
  paste = wide_paste()
  with_tool(() => {
    write_file("wide", samples.encode(Png { picture: paste.background }))
    write_file("strip", samples.encode(Png { picture: paste.source }))
    write_file("tall", tall_outline)
    scene(paste)
  })
}

test "a picture of several bands matches the plain version" with scenarios {
  with_wide_picture(paste => {
    expect run_command(wide_command).exit_code == 0
    paste.expect_result(read_png("out").picture)
  })
}

test "whatever fails, a picture of several bands replaces the old output whole or not at all"
    with scenarios {
  with_wide_picture(_ => {
    write_file("out", "an earlier result")
    check_all_or_nothing(wide_command)
  })
}

test "a refused run leaves an earlier output as it was" with scenarios {
  with_tool(() => {
    write_file("out", "an earlier result")
    for inputs in ["sky sun bow", "sky sun wide", "tiny sun box", "sky sun box --title 0,0,15,15"] {
      expect run_command("{inputs} -o out").exit_code == 1
      expect read_file_bytes("out") == "an earlier result".bytes
    }
  })
}

const placed_in_middle = "placed at 5,5, with a border correction of 80.0 levels\n"

// The layer for the sun's box, in the middle of the sky.
fn sun_layer() -> Png {
  picture = Picture.filled_by(15, 15, (x, y) => {
    if not (5 <= x <= 9 and 5 <= y <= 9) { return gray(0, alpha: 0) }
    gray(if (x, y) == (7, 7) { 70 } else { 20 })
  })

  Png { picture, color_space: profile() }
}

test "--layer saves the cutout beside the result, and replaces an earlier layer" with scenarios {
  with_tool(() => {
    write_file("art.png/notes", "a folder")
    for (out, layer) in [
      ("out.png", "out-cutout.png"),
      ("art.png/ep.12.PNG", "art.png/ep.12-cutout.PNG"),
      ("./art.png/../a.png.pNg", "a.png-cutout.pNg"),
      ("été..png", "été.-cutout.png"),
      (".png", "-cutout.png"),
      ("art.png/.png", "art.png/-cutout.png"),
    ] {
      write_file(layer, "an earlier layer")
      expect run_command("sky sun box -o {out}").exit_code == 0
      expect read_file_bytes(layer) == "an earlier layer".bytes
      expect run_command("sky sun box --layer -o {out}")
        == CommandResult { stdout: placed_in_middle }
      expect read_png(layer) == sun_layer()
    }
  })
}

test "a layer of several bands matches the plain version, and changes nothing else" with scenarios {
  with_wide_picture(paste => {
    without = run_command(wide_command)
    expect run_command("wide strip tall -o out.png --at 500,3 --radius 0 --layer") == without
    expect read_file_bytes("out.png") == read_file_bytes("out")
    paste.expect_layer(read_png("out").picture, read_png("out-cutout.png").picture)
  })
}

test "a cutout that fills the frame has a layer that's the whole result" with scenarios {
  with_tool(() => {
    expect run_command("tiny sun box -o out.png --overhang 2 --layer").exit_code == 0
    expect read_png("out-cutout.png") == Png { picture: spotted(2, 0, (0, 0)) }

    // Byte 25 is the color type, which is 2 for RGB and 6 for RGBA.
    expect bytes_of("out.png")[25] == 2
    expect bytes_of("out-cutout.png")[25] == 6
  })
}

test "--layer needs an -o that ends in .png, which is checked before any file" with scenarios {
  with_bad_pictures(() => {
    write_file("art/notes.txt", "a folder\n")
    write_file("art.png/notes.txt", "a folder\n")
    for (arguments, exit_code, named) in [
      ("simple -o out.jpg --layer", 2, "--layer"),
      ("simple -o /dev/stdout --layer", 2, "--layer"),
      ("simple --layer -o art.png/out", 2, "--layer"),
      ("simple --layer -o art.png/", 2, "--layer"),
      ("simple --layer -o png", 2, "--layer"),
      ("simple -o out.png --layer=yes", 2, "--layer"),
      ("crossed -o out.png.bak --layer", 2, "--layer"),
      ("simple -o art/ep.12.PNG --layer", 2, "photo.png"),
      ("crossed --layer -o out.png --scale 50 --flip", 1, "410,320"),
      ("simple -o out.jpg", 2, "photo.png"),
    ] {
      expect_stopped("back.png photo.png {arguments}", exit_code, named)
      expect read_file_bytes("out.png") is none and read_file_bytes("out-cutout.png") is none
    }
  })
}

test "the layer never overwrites an input, and that run writes nothing" with scenarios {
  with_tool(() => {
    for place in 0..3 {
      var inputs: List<Text> = ["sky", "sun", "box"]
      before = bytes_of(inputs[place])
      write_file("out-cutout.png", before)
      inputs[place] = "./out-cutout.png"
      expect run_command("{inputs.join(" ")} -o out.png --layer") == CommandResult {
        exit_code: 1,
        stderr: "blend: --layer would overwrite ./out-cutout.png\n",
      }

      expect read_file_bytes("out-cutout.png") == before and read_file_bytes("out.png") is none
    }
  })
}

test "a layer that can't be written exits with 3, and is named in place of the placement"
    with scenarios {
  with_tool(() => {
    main_host().edit_disk(disk => {
      disk.write_file("folder-cutout.png/file", [])
      disk.denied = ["locked-cutout.png"]
    })

    // Only the layer's name is too long.
    for stem in ["folder", "locked", "a".repeat(250)] {
      expect_stopped("sky sun box -o {stem}.png --layer", 3, "{stem}-cutout.png")
    }
  })
}

test "whatever fails, neither file is half written, and the line is only printed after both"
    with scenarios {
  with_tool(() => {
    command = "sky sun box --layer -o"
    expect run_command("{command} whole.png").exit_code == 0
    earlier = "from an earlier run".bytes
    write_file("out.png", earlier)
    write_file("out-cutout.png", earlier)

    ran = simulate(() => run_command("{command} out.png"))
    (result, layer) = (read_file_bytes("out.png"), read_file_bytes("out-cutout.png"))
    has_result = result == read_file_bytes("whole.png")
    has_layer = layer == read_file_bytes("whole-cutout.png")
    expect (has_result or result == earlier) and (has_layer or layer == earlier)
    if ran.exit_code == 0 or ran.stdout != "" {
      expect has_result and has_layer and ran.stdout == placed_in_middle
    }

    // The result's own save can fail even once it's in place, and then the layer isn't tried.
    if ran.exit_code == 3 {
      expect ran.stderr.contains("out-cutout.png")
        or (ran.stderr.contains("out.png") and not has_layer)
    }
  })
}

test "a disk that fills up after the result has no layer, and says so" with scenarios {
  with_tool(() => {
    expect_placed("", 5, 5)
    result = bytes_of("out")
    main_host().edit_disk(disk => { disk.free_bytes = result.size + 10 })
    expect run_command("sky sun box -o out.png --layer")
      == CommandResult { exit_code: 3, stderr: "blend: \"out-cutout.png\": the disk is full\n" }
    expect read_file_bytes("out.png") == result and read_file_bytes("out-cutout.png") is none
  })
}

test "the layer is named even if it's the result that can't be looked at"
    with Fs, Disk, FileInfo, FileControl = FakeDisk.new() {
  for name in ["out.png", "out-cutout.png"] { io.save("./{name}", name) }
  Fs.denied = ["out.png"]
  expect check_layer_is_not_result("out-cutout.png", "out.png") fails :write_failed(
    "out-cutout.png: couldn't check that it isn't the result: \"out.png\": access is denied"
  )
}

// The ways in which another program can make a free name mean a file.
type Alias = symbolic_link | hard_link | move | move_and_replace

fn Alias.make(self, file: Path, name: Path) {
  contents = bytes_of("{file}")
  main_host().edit_disk(disk => with Fs, Disk, FileInfo, FileControl = edit disk {
    match self {
      :symbolic_link => file_details.make_symlink(file, name)
      :hard_link => file_details.make_hard_link(file, name)
      :move | :move_and_replace => expect Fs.rename(:path(file), :path(name)) is :done
    }
  })

  if self is :move_and_replace { write_file("{file}", contents) }
}

// This follows links, and differs once the file has been written or replaced.
fn stat_of(path: Path) -> io.Stat? {
  main_host().edit_disk(disk => with Fs, Disk, FileInfo, FileControl = edit disk { io.stat(path) })
}

// Runs the command, and makes the alias just before one of its file operations. Returns the exit
// code, or none if the output had been saved by then.
fn exit_code_with_alias(alias: Alias, input: Path, output: Path, operation: Int) -> Int? {
  before = stat_of(input)
  (result, was_made) = sim.pause_at_file_operation(
    operation,
    1m,
    () => run_command("sky sun box -o out.png --layer"),
    _ => {
      is_free = stat_of(output) is none
      if is_free { alias.make(input, output) }
      is_free
    },
  )

  if was_made != true { return none }
  if alias is :symbolic_link | :hard_link { expect stat_of(input) == before }
  if result.exit_code != 0 { expect stat_of(output) == before and result.stdout == "" }
  if result.exit_code == 3 { expect result.stderr.contains("{output}") }
  result.exit_code
}

test "whenever an output's name comes to mean an input, the run stops and leaves it alone"
    with scenarios {
  (inputs, outputs): (List<Path>, List<Path>) =
    (["sky", "sun", "box"], ["out.png", "out-cutout.png"])
  (alias, input, output) = (each(Alias.all), inputs[each(0..3)], outputs[each(0..2)])
  var codes = List<Int>()
  loop {
    var code: Int? = none
    with_tool(() => {
      code = exit_code_with_alias(alias, input, output, codes.size + 1)
    })

    codes.push(code else break)
  }

  // These are README.md's limits. The first six operations find and open the inputs, so a file
  // that's replaced by then isn't one. The last two put the finished file in place.
  covered = codes[if alias is :move_and_replace { 6 } else { 0 }..codes.size - 2]

  // It's refused at the very start, and an input that's moved before it's read is missing.
  expect covered.chunks_by(code => code).map(run => run[0]) == match alias {
    :symbolic_link | :hard_link => [1, 3]
    :move => [2, 3]
    :move_and_replace => [3]
  }
}
