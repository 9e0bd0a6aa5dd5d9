import cli
import io
import ./chronicle

// Chronicles the growing contest of the golden jellyfish of Jellyfish Lake.
data Options {
  seed: Int?,                   // which history to tell (default: a new one)
  seasons: chronicle.Seasons?,  // how many seasons to tell (default: until a revival)
  log: Bool,                    // write the hourly log in place of the chronicle (needs --seed)
  out: cli.File?,               // save to this file in place of printing
}
  where not log or seed is not none,
    "--log needs --seed, with the number in your chronicle's masthead"

Options is cli.Cli {
  seed as "--seed N", seasons as "--seasons N", out as "-o --out FILE"
}

// A log doesn't name its seed, so it's only ever written for the one that the user gave.
claim before chronicle.write_log(seed, _, _) {
  any cli.read<Options>(_, _, _, _, _) returned options { options.seed == seed }
}

fn main() -> u8 {
  options = cli.read<Options>("growers") catch e { return cli.report(e) }
  seed = options.seed else Random.below(1_000_000)
  io.save_or_print(options.out?.path(), add => {
    if options.log {
      chronicle.write_log(seed, options.seasons, add)
    } else {
      chronicle.write(seed, options.seasons, add)
    }
  }) catch e {
    return io.report(1, "growers: {e}")
  }

  0
}
