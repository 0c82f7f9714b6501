// Saves the result or the layer as a PNG, whole or not at all.
import cores
import file_changes { Writer }
import io
import parallel
import ./adler { Adler }
import ./blend { Band, Blend }
import ./failure { Failure }
import ./inputs { Inputs }
import ./picture { Row }
import ./png { EncodedBand, Png }

// What a file shows: the background with the cutout blended in, or just that cutout.
pub type Export = flat | layer

fn Export.rows(self, blend: Blend, band: Band) -> List<Row> {
  claim if self is :flat { result == blend.rows(band) }
  claim if self is :layer { result == blend.layer_rows(band) }

  match self {
    :flat => blend.rows(band)
    :layer => blend.layer_rows(band)
  }
}

// Whether these are all of the export's bands, in order.
spec fn are_bands_of(encoded: [EncodedBand], blend: Blend, export: Export) -> Bool {
  encoded.size == blend.bands().size
    and every i, band in blend.bands() { encoded[i].rows == export.rows(blend, band) }
}

// All that it takes to make the parts of one file.
type Encoder { background: read Png, blend: read Blend, export: Export, has_alpha: Bool }

fn Encoder.new(background: Png, blend: Blend, export: Export) -> Encoder {
  claim identical(result.blend, blend) and result.export == export

  has_alpha = export is :layer or not background.picture.is_opaque()
  Encoder { background, blend, export, has_alpha }
}

// Blends a band and compresses it.
fn Encoder.encode(self, band: Band) -> EncodedBand {
  claim result.rows == @export.rows(@blend, band)

  png.encode_band(@export.rows(@blend, band), @has_alpha)
}

// The disk is set to work after every so many bytes, so that little is left for the last sync.
const bytes_per_sync = 1 << 22

// `added` has the bands that have gone into the file.
type Output {
  file: Writer,
  sync_size: Size,
  checksum: Adler = Adler.new(),
  added: ProofOnly<List<EncodedBand>> = proof_only([]),
}

fn Output.add(edit self, band: EncodedBand) {
  syncs = @file.position() / @sync_size
  @file.add(band.chunks)
  @added = proof_only(@added + [band])
  @checksum = @checksum.then(band.checksum)
  if @file.position() / @sync_size > syncs { @file.sync() }
}

// Ends the file, which has to have the whole picture, and waits until that's on the disk.
fn Output.finish(take self, _encoder: Encoder) -> Writer {
  proved require are_bands_of(@added, _encoder.blend, _encoder.export)

  var file = take @file
  file.add(png.closing(@checksum))
  file.sync()
  file
}

// Encodes the bands on all cores, and writes each as soon as its turn comes.
fn save_by_bands(out: Path, encoder: Encoder, inputs: Inputs, sync_size: Size = bytes_per_sync) {
  file_changes.save_by_writer(out, (edit file) => {
    file.add(png.opening(encoder.background, encoder.has_alpha))
    written = cores.fold(
      encoder.blend.bands(),
      :in_order,
      Output { file: file.take(), sync_size },
      band => encoder.encode(band),
      (edit output, take band) => output.add(band),
    )

    file = written.finish(encoder)
    inputs.check_at_save(out)
  })
}

// A device, such as /dev/null, can only be given a whole file at once.
fn save_whole(out: Path, encoder: Encoder, inputs: Inputs) {
  bands = parallel.map(encoder.blend.bands(), band => encoder.encode(band))
  whole = png.join(encoder.background, bands, encoder.has_alpha)
  inputs.check_at_save(out)
  io.save(out, whole)
}

// The caller has just compared `out` with the inputs. That's done again when the file is finished.
pub fn save(out: Path, background: Png, blend: Blend, export: Export, inputs: Inputs) {
  claim before file_changes.save_by_writer(path, _, _) { path == out }
  claim before io.save(path, _, _) { path == out }
  claim before png.join(_, bands, _) { are_bands_of(bands, blend, export) }
  claim never fails Failure.refused(_) | Failure.unreadable(_)

  encoder = Encoder.new(background, blend, export)
  {
    save_by_bands(out, encoder, inputs) catch io.Error { reason: :invalid, .. } {
      save_whole(out, encoder, inputs)
    }
  } catch io.Error(e) {
    fail Failure.write_failed("{e}")
  }
}
