import cli
import io
import system { Setting }
import ./aseprite
import ./atlas
import ./atlas_files
import ./background { Background }
import ./customer { Victim }
import ./hair { Seconds }
import ./sheet { Backdrop }

// Draws a PPM sprite sheet of a barber's customer, with the hair that he had left when the power
// went out. Its 16 rows show the mirror, his walks and runs, the comb-over, the hat, the barber,
// and how he stands.
data Options {
  seed: Int,          // a whole number from -2^63 to 2^63 - 1, which picks the customer
  cut: Seconds = 40,  // when the power fails, from 0 to 60 seconds into the haircut
  bare: Bool,         // draw only the sprites, on one flat colour, for a game
  out: cli.File?,     // where to save the sheet, in place of standard output

  // for a game engine, in place of the sheet: save the frames, trimmed and packed,
  // in NAME.ppm, and their places, rates and speeds in NAME.json, as Aseprite does
  // (not with -o, and --bare changes nothing)
  atlas: cli.Setting?,

  // the colour behind the sprites, with --bare or --atlas: six hexadecimal digits
  // for red, green and blue, such as ff00ff or '#FF00FF' (252d33 by default)
  background: Background?,
}
  where atlas is none or out is none, "--atlas names its own files, so it can't go with -o",
    background is none or bare or atlas is not none,
    "--background needs --bare or --atlas, since the chalkboard is always slate"

Options is cli.Cli {
  seed as "SEED",
  cut as "-c --cut SECONDS",
  out as "-o --out FILE",
  atlas as "--atlas NAME",
  background as "--background COLOUR"
}

fn main() -> u8 {
  // The limits allow any file, so these say when one is written.
  claim never uses files except [save_atlas, io.save_or_print]
  claim before save_atlas(_, name, _) {
    any cli.read<Options>(_, _, _, _, _) returned asked {
      asked.out is none and asked.atlas is some(given) and identical(name, given.setting())
    }
  }

  claim before io.save_or_print(path, _) {
    any cli.read<Options>(_, _, _, _, _) returned asked {
      asked.atlas is none and identical(path, asked.out?.path())
    }
  }

  options = cli.read<Options>("half-a-haircut", reject_repeats: true) catch e {
    return cli.report(e)
  }

  if options.atlas is some(name) and not atlas_files.can_name_files(name.setting()) {
    return refuse("--atlas needs a name for its files, which can't be empty or end in /")
  }

  if options.atlas is none and options.out is none and Terminal.is_terminal(:output) {
    return refuse("the sheet is a picture, so name a file with -o")
  }

  save_as_asked(options) catch e { return io.report(1, "half-a-haircut: {e}") }
  0
}

fn refuse(reason: LogLine) -> u8 { cli.report(cli.invalid("half-a-haircut", reason)) }

fn save_as_asked(options: Options) {
  victim = customer.visit(options.seed, options.cut)
  colour = options.background else background.default
  if options.atlas is some(name) {
    save_atlas(victim, name.setting(), colour)
  } else {
    save_sheet(victim, options.out?.path(), if options.bare { :bare } else { :chalkboard }, colour)
  }
}

// Prints the sheet if there's no `out`.
fn save_sheet(victim: Victim, out: Path?, backdrop: Backdrop, colour: Background) {
  var page = sheet.draw(victim, backdrop)
  if backdrop == :bare { colour.paint(edit page) }
  file = page.ppm()
  io.save_or_print(out, add => add(file))
}

fn save_atlas(victim: Victim, name: Setting, colour: Background) {
  claim never uses files except [atlas_files.save]
  claim before atlas_files.save(saved, _, _) { identical(saved, name) }
  claim if succeeds { atlas_files.save returned _ }

  var packed = atlas.pack(sheet.draw(victim, :bare))
  colour.paint(edit packed.picture)
  description = aseprite.describe(packed, victim, atlas_files.picture_name(name), colour)
  atlas_files.save(name, packed.picture.ppm(), description)
}
