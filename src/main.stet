import cli
import io
import ./customer
import ./hair { Seconds }
import ./sheet

// Draws a PPM sprite sheet of a barber's customer, with the hair that he had left when the power
// went out.
data Options {
  seed: Int,          // a whole number from -2^63 to 2^63 - 1, which picks the customer
  cut: Seconds = 40,  // when the power fails, from 0 to 60 seconds into the haircut
  bare: Bool,         // draw only the sprites, on one flat colour, for a game
  out: cli.File?,     // where to save the sheet, in place of standard output
}

Options is cli.Cli {
  seed as "SEED", cut as "-c --cut SECONDS", out as "-o --out FILE"
}

fn main() -> u8 {
  options = cli.read<Options>("half-a-haircut") catch e { return cli.report(e) }
  if options.out is none and Terminal.is_terminal(:output) {
    return cli.report(
      cli.invalid("half-a-haircut", "the sheet is a picture, so name a file with -o")
    )
  }

  victim = customer.visit(options.seed, options.cut)
  file = sheet.draw(victim, if options.bare { :bare } else { :chalkboard }).ppm()
  io.save_or_print(options.out?.path(), add => add(file)) catch e {
    return io.report(1, "half-a-haircut: {e}")
  }

  0
}
