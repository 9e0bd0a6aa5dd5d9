import cli
import io
import system
import ./chronicle
import ./orders { Orders, Refusal }
import ./rehearsal

// Chronicles the growing contest of the golden jellyfish of Jellyfish Lake.
// An order is a line with a season, a grower and one to four directions:
// 3 Mabel Parasol: Lie in until ten. Ignore the anemones.
data Options {
  seed: Int?,                   // which history to tell (default: a new one)
  seasons: chronicle.Seasons?,  // how many seasons to tell (default: until a revival)
  orders: cli.File?,            // give growers the orders in this file (needs --seed)
  log: Bool,                    // write the hourly log in place of the chronicle (needs --seed)
  out: cli.File?,               // save to this file in place of printing
}

Options is cli.Cli {
  seed as "--seed N", seasons as "--seasons N", orders as "--orders FILE", out as "-o --out FILE"
}

// A log doesn't name its seed, so it's only ever written for the one that the user gave.
claim before chronicle.write_log(seed, _, _, _) {
  any cli.read<Options>(_, _, _, _, _) returned options { options.seed == seed }
}

// No output is begun until the orders have been read, and have passed their rehearsal.
claim before io.save_or_print(_, _) { read_orders returned _ }

// If either file can't be looked at, reading or saving it will say why.
fn Options.would_replace_orders(self) -> Bool {
  (some(orders), some(out)) = (@orders?.path(), @out?.path()) else return false
  io.is_same_file(orders, out) catch _ { false }
}

// `reject_repeats` only covers the options that take a value. A value that starts with a dash has
// to be joined to its option, so none is mistaken for a flag here.
fn repeated_flag() -> LogLine? {
  arguments = Env.args()
  if arguments.count(each => each == "--log") > 1 { return "--log" }

  // Short flags may be run together, so "-hh" is "-h -h".
  helps = arguments.count(each => each == "--help" or each == "-h")
  if helps > 1 or arguments.any(each => each.starts_with("-hh")) { "--help" } else { none }
}

fn invalid(reason: LogLine) -> cli.Error { cli.invalid("growers", reason) }

// Every refusal of the command line is made here.
fn read_options() -> Options {
  // A log or a file of orders belongs to one history, so neither goes with a fresh seed.
  claim if succeeds and result.seed is none { not result.log and result.orders is none }

  // This comes first, since `cli.read` answers --help at once.
  if repeated_flag() is some(flag) { fail invalid("{flag} was given twice") }
  options = cli.read<Options>("growers", reject_repeats: true)
  if options.seed is none and (options.log or options.orders is not none) {
    name: LogLine = if options.log { "--log" } else { "--orders" }
    fail invalid("{name} needs --seed, with the number in your chronicle's masthead")
  }

  if options.would_replace_orders() { fail invalid("--out would replace your orders") }
  options
}

// `Orders.parse` refuses a line that's badly written or repeated, and the rehearsal refuses one for
// a grower who won't be there.
fn read_orders(options: Options, seed: Int) -> Orders {
  claim if succeeds and options.orders is not none { rehearsal.rehearse returned _ }

  path = options.orders?.path() else return Orders()
  orders = Orders.parse(io.read_text(path))
  rehearsal.rehearse(seed, options.seasons, orders)
  orders
}

fn main() -> u8 {
  options = read_options() catch e { return cli.report(e) }
  seed = options.seed else Random.below(1_000_000)
  orders = read_orders(options, seed) catch e {
    return match e {
      io.Error(unread) => io.report(2, "growers: {unread}")
      Refusal(refusal) =>
        io.report(2, "growers: line {refusal.line}: {system.unquoted_line(refusal.reason)}")
    }
  }

  io.save_or_print(options.out?.path(), add => {
    if options.log {
      chronicle.write_log(seed, options.seasons, orders, add)
    } else {
      chronicle.write(seed, options.seasons, orders, add)
    }
  }) catch e {
    return io.report(1, "growers: {e}")
  }

  0
}
