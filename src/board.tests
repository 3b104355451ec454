import ./styles { Style }

test verdict {
  Lean { left: 0, forward: 0 }    => "STILL UPRIGHT"
  Lean { left: 20, forward: -3 }  => "LISTS TO PORT"
  Lean { left: -20, forward: -3 } => "LISTS TO STARBOARD"
  Lean { left: 4, forward: 20 }   => "ON HIS TOES"
  Lean { left: 4, forward: -20 }  => "BACK ON HIS HEELS"
  Lean { left: 4, forward: -10 }  => "BACK ON HIS HEELS"
  Lean { left: 4, forward: -9 }   => "STILL UPRIGHT"
}

test "the longest footer fits on the board" {
  var victim = customer.visit(Int.min_value(), 60)
  victim.customer.name = "MR LINDQVIST"
  victim.customer.style = each(Style.all)
  victim.lean = Lean { left: -20, forward: 0 }
  var sheet = Picture(13 * 128, 104, chalk.slate)
  footer(edit sheet, 0, victim)
  for y in 0..104 { expect sheet.at(13 * 128 - 10, y) == chalk.slate_pixel }
}
