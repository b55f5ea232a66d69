// Losses that point back at a statement, as in "52 leaves, lacking the last".
import ./description { Description }
import ./helpers { collation, describe, messages }

const which_leaf: Text = `Say which leaf is missing, as in "lacks the blank G4".`

test "a loss that points back at the stated leaves asks which" {
  expect messages(describe("52 leaves, lacking the last.")) == [which_leaf]
}

const statements = ["52 leaves", "ff. [4], 48", "pp. [8], 96", "104 pp.", "52 leaves, 30 cm"]

test "whatever is lost from a statement or the formula, and isn't named, is asked for" {
  loss = each(
    ", lacking the last",
    ", lacking the first and last",
    ", wanting the last two, as usual",
    ", lacking the last but otherwise fine",
    ", lacking the last, B2 torn",
    ", lacking the last, with 3 plates",
    ", lacking the last; lacks A1",
    ", of which two are missing",
    ", one missing",
    ", some lacking",
    " (last lacking)",
    ", the last (blank) missing",
    " (1 wanting)",
    "; lacks the 52nd",
    ", the last was cut out",
    ", without the first",
  )
  stated = statements[each(0..statements.size)]
  text = each("{collation} {stated}{loss}.", "Collation: A-F8 G4{loss}. {stated}.")
  expect Description.read(text).flags.any(flag => flag.message.ends_with(which_leaf))
}

test "it isn't if it's named, or is something else" {
  rest = each(
    ", lacking the last (G4)",
    ", of which two are missing. Lacks A1 and G4",
    ", none missing",
    ", lacking the ties",
    ", lacking one clasp",
    ", lacking 1 (of 2) clasps",
    ", lacking 3/4 of the spine",
    ", with ties, one missing",
    ". Brass bosses, one missing",
    ". Lacks (as usual) the ties",
  )
  expect describe("{statements[each(0..statements.size)]}{rest}.").flags == []
}
