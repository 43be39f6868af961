// Times a snooker simulator's calls. What it found goes to standard output, so that two builds can
// be compared, and the times go to standard error.
import cli
import ../demo/snooker { Collision }
import ../demo/tables
import ./rally

// Picks the first collision on many tables, and then follows a few through many collisions.
data Options {
  tables: Size = 30_000,   // how many tables to pick the first collision on
  rallies: Size = 50,      // how many tables to follow
  collisions: Size = 100,  // how many collisions to follow each through
}

Options is cli.Cli {}

const limit = 32

// The checksum depends on every collision that was found, and on their order.
type Tally { collisions: Int = 0, checksum: u32 = 0, digits: Int = 0 }

fn Tally.add(edit self, collision: Collision) {
  code = match collision {
    :cushion(ball, axis) => 2 * ball + axis
    :balls(first, second) => 100 * second + first
  }

  @collisions += 1
  @checksum = @checksum *% 1_000_003 +% u32(code)
}

fn main() -> u8 {
  options = cli.read<Options>("simulator") catch e { return cli.report(e) }
  report("First collisions", () => first_collisions(options))
  report("Rallies", () => rallies(options))
  0
}

fn first_collisions(options: Options) -> Tally {
  var tally = Tally {}
  for number in 0..options.tables {
    forecast = snooker.forecast(tables.made_up(number), limit, :on_demand)
    if forecast.outcome is :certain(collision) { tally.add(collision) }
    tally.digits += forecast.digits_computed
  }

  tally
}

fn rallies(options: Options) -> Tally {
  var tally = Tally {}
  for number in 0..options.rallies {
    followed = rally.follow(tables.made_up(number), options.collisions, limit)
    for collision in followed.collisions { tally.add(collision) }
    tally.digits += followed.digits_computed
  }

  tally
}

fn report<E>(name: Str, work: fn() -> Tally fails E) fails E {
  start = Clock.monotonic()
  tally = work()
  elapsed = Clock.monotonic() - start
  Console.print(
    "{name}: {tally.collisions} decided, checksum {tally.checksum.hex(8)}, {tally.digits} digits"
  )
  _ = Stdout.flush()
  Log.line("  in {elapsed}")
}
