import cli
import msdf
import ./snooker { Effort }
import ./tables

// Picks the first collision on made-up snooker tables, and counts the digits that are saved by
// stopping early.
data Options {
  tables: TableCount = 3000,  // how many tables to make up
  digits: msdf.Count = 32,    // the digit limit, which is also the full length
}

type TableCount = Int where it >= 1

Options is cli.Cli {}

type Tally { cushions: Int = 0, balls: Int = 0, undecided: Int = 0, digits: Int = 0 }

fn main() -> u8 {
  options = cli.read<Options>("snooker") catch e { return cli.report(e) }
  Console.print(
    "{options.tables.with_commas()} tables of 22 balls, to at most {options.digits} digits"
  )
  on_demand = survey(options, :on_demand)
  Console.print("  {on_demand.balls.with_commas()} begin with two balls meeting")
  Console.print("  {on_demand.cushions.with_commas()} begin with a ball meeting a cushion")
  Console.print("  {on_demand.undecided.with_commas()} are undecided")

  full_length = survey(options, :full_length)
  saved = full_length.digits - on_demand.digits
  percent = 100.0 * F64(saved) / F64(full_length.digits)
  print_digits("On demand", on_demand.digits)
  print_digits("Full length", full_length.digits)
  print_digits("Saved", saved, " ({percent.to_fixed(1)}%)")
  0
}

fn survey(options: Options, effort: Effort) -> Tally {
  var tally = Tally {}
  for number in 0..options.tables {
    forecast = snooker.forecast(tables.made_up(number), options.digits, effort)
    tally.digits += forecast.digits_computed
    match forecast.outcome {
      :certain(:cushion(_, _)) => tally.cushions += 1
      :certain(:balls(_, _)) => tally.balls += 1
      :tie(_) | :graze => tally.undecided += 1
      :at_rest => panic("a made-up table has balls that are rolling")
    }
  }

  tally
}

fn print_digits(label: Str, count: Int, note: Str = "") {
  Console.print("{label.pad_end(12)}{count.with_commas().pad_start(12)} digits{note}")
}
