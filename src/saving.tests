import server/scenarios { check_all_or_nothing, read_file_bytes, run_command }
import ./geometry { Position }
import ./outline
import ./placement { Search }
import ./samples { flat, spotted }

// The command syncs after every 4 MB. This syncs after each of a small picture's two bands.
fn save_with_syncs() -> u8 {
  background = Png { picture: flat(15, 15, 20) }
  {
    cutout = samples.cut(spotted(7, 100, (3, 3)), outline.parse("1 1\n5 1\n5 5\n1 5"))
    blend =
      Blend.new(background.picture, cutout, Search { wanted: Position { x: 5, y: 5 }, radius: 0 })
    save_by_bands("out", Encoder.new(background, blend, :flat), Inputs.new([]), sync_size: 1)
  } catch _ {
    return 3
  }

  0
}

test "whatever fails, bands that were synced never show as a part of the output" with scenarios {
  scenarios.run(save_with_syncs, autostart: false, files: [("out", "an earlier result")], () => {
    check_all_or_nothing("")
    expect run_command("").exit_code == 0
    saved = read_file_bytes("out") else panic("nothing was written")
    expect samples.decode(saved).picture == spotted(15, 20, (7, 7))
  })
}
