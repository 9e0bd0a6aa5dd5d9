// These tests run the real main on a simulated machine.
import server/scenarios { CommandResult, read_file, run_command, write_file }

fn with_tool(scene: fn()) { scenarios.run(main, autostart: false, scene) }

fn printed(arguments: Str) -> Text {
  result = run_command(arguments)
  expect result.exit_code == 0 and result.stderr == ""
  result.stdout
}

fn printed_with(orders: Str, arguments: Str) -> Text {
  write_file("orders.txt", orders)
  printed("{arguments} --orders orders.txt")
}

// What comes after the masthead and before the catalog.
fn seasons_in(chronicle: Str) -> Text {
  chronicle.cut_text("THE BACK CATALOG").0.cut_text("SEASON 1").1 else panic("it has a season")
}

// Every file, with its contents, and every folder.
fn on_disk() -> (Map<Text, List<u8>>, Map<Text, Bool>) {
  scenarios.main_host().edit_disk(disk => (copy disk.files, copy disk.folders))
}

// Why a command is refused. It has to print nothing else, and make or change no file or folder. For
// its output, it may name kept.txt, which exists.
fn refusal_of(arguments: Str, exit_code: Int = 2) -> Text {
  write_file("kept.txt", "an old log")
  before = on_disk()
  refusal = run_command(arguments)
  expect refusal.exit_code == exit_code and refusal.stdout == ""
  expect on_disk() == before
  refusal.stderr
}

// The same, for a chronicle or a log, printed or saved.
fn refusal_with_any_output(arguments: Str) -> Text {
  refusal_of("{arguments} {each("", "--log", "--out kept.txt", "--log -o new.txt")}")
}

// ## Chronicles and logs

test "the same seed tells the same history, printed or saved" with scenarios {
  with_tool(() => {
    history = printed("--seed 7 --seasons 2")
    expect run_command("--seed 7 --seasons 2 --out lake.txt") == CommandResult {}
    expect read_file("lake.txt") == history
    expect printed("--seed 8 --seasons 2") != history
  })
}

test "a longer history begins with the shorter one" with scenarios {
  with_tool(() => {
    short = printed("--seed 7 --seasons 2")
    expect printed("--seed 7 --seasons 3").starts_with(short.cut_text("THE BACK CATALOG").0)
  })
}

test "a history without a seed names the seed that tells it again" with scenarios {
  with_tool(() => {
    history = printed("--seasons 1")
    after = history.cut_text("Seed ").1 else panic("no seed is named")
    expect printed("--seasons 1 --seed {after.words().first() else ""}") == history
  })
}

test "a late riser hugs the eastern shore, and an early one the western" with scenarios {
  with_tool(() => {
    expect printed("--seed 11 --seasons 3").contains("Lie in until ten. Hug the eastern shore.")
    expect printed("--seed 122 --seasons 3").contains("Rise before dawn. Hug the western shore.")

    // A report quotes the changed habit as the packet has it.
    expect printed("--seed 158 --seasons 3").contains("\"Hug the eastern shore.\" She had the")
  })
}

test "a chart's key leaves out the marks that it doesn't show" with scenarios {
  with_tool(() => {
    expect printed("--seed 11 --seasons 3").contains("    Day 25, 8 am.  O the fad   . others\n")
    expect printed("--seed 100 --seasons 3").contains("    Day 7, 6 am.  O the fad\n")
  })
}

test "the log has a heading, and a row for each waking hour" with scenarios {
  with_tool(() => {
    log = printed("--seed -1 --seasons 1 --log")
    rows = log.lines()
    expect rows[0].starts_with("season\tday\thour")
    expect 36 * 28 * 8 <= rows.size - 1 <= 36 * 28 * 9
    expect rows.all(row => row.count("\t") == 9)
  })
}

// ## Orders

test "the same seed and orders tell the same history, printed or saved" with scenarios {
  with_tool(() => {
    history = printed_with("2 Ruby Ruffle: Plant one fathom deep.", "--seed 11 --seasons 2")
    expect history.contains("A true record. Seed 11, with orders\n")
    expect history.contains("Under orders: Ruby Ruffle.")
    expect printed("--seed 11 --seasons 2 --orders orders.txt --out lake.txt") == ""
    expect read_file("lake.txt") == history
  })
}

test "a file with no orders changes nothing" with scenarios {
  with_tool(() => {
    expect printed_with(each("", "# Not yet.\n\n"), "--seed 11 --seasons 1")
      == printed("--seed 11 --seasons 1")
  })
}

test "orders with bare CR line ends are obeyed, even after a comment" with scenarios {
  with_tool(() => {
    file = "# Mine\r3 Mabel Parasol: Lie in until ten.\r3 Josephine Fringe: Rise before dawn.\r"
    history = printed_with(file, "--seed 11 --seasons 3")
    expect history.count("Under orders: ") == 2
    expect history == printed_with(file.replace("\r", "\n"), "--seed 11 --seasons 3")
  })
}

// Mabel's grudge is born in season 2, and dropped in season 3.
test "an order changes its own season's report and log, and no earlier one" with scenarios {
  with_tool(() => {
    history = printed_with("3 Mabel Parasol: Lie in until ten.", "--seed 11 --seasons 3")
    expect seasons_in(history).starts_with(seasons_in(printed("--seed 11 --seasons 2")))
    log = printed("--seed 11 --seasons 3 --log --orders orders.txt")
    expect log.starts_with(printed("--seed 11 --seasons 2 --log"))
    expect log != printed("--seed 11 --seasons 3 --log")
  })
}

// Seed 11 ends with Ida's revival in season 10.
test "the chronicle doesn't end before the last order's season" with scenarios {
  with_tool(() => {
    history = printed_with("11 Ida Brackish: Rise before dawn.", "--seed 11")
    expect seasons_in(history).starts_with(seasons_in(printed("--seed 11")))
    expect history.contains("Under orders: Ida Brackish.")
  })
}

test "the help shows an order that can be given" with scenarios {
  with_tool(() => {
    help = printed("--help")
    order = help.lines().first_where(line => line.contains("Mabel")) else panic("there is no order")
    expect printed_with(order, "--seed 11 --seasons 3").contains("Under orders: Mabel Parasol.")
  })
}

// A champion stays to defend her title, and Jemima only wins season 3 if she's told how.
test "orders decide who is in the lake for later ones" with scenarios {
  with_tool(() => {
    orders =
      "5 Jemima Eddy: Rise at eight.\n3 Jemima Eddy: Lie in until ten. Hug the eastern shore."
    expect printed_with(orders, "--seed 11 --seasons 6").contains("Past all orders: Jemima Eddy")
  })
}

test "an order keeps a grower in the log for its season, and changes no earlier one"
    with scenarios {
  with_tool(() => {
    log = printed_with("4 Jemima Eddy: Rise at eight.", "--seed 11 --seasons 5 --log")
    expect log.starts_with(printed("--seed 11 --seasons 3 --log"))
    expect log.lines().last_where(row => row.contains("Jemima Eddy"))?.cut('\t').0 == "4"
    history = printed("--seed 11 --seasons 5 --orders orders.txt")
    expect seasons_in(history).starts_with(seasons_in(printed("--seed 11 --seasons 3")))
  })
}

// ## Refused options

test "mistakes are refused" with scenarios {
  with_tool(() => {
    _ = refusal_of(each("--seasons 0", "--seasons -3", "--seed jelly", "extra"))
  })
}

test "a refused command makes no file, and changes none" with scenarios {
  with_tool(() => {
    mistake = each("--log", "--seasons 1 --log", "--seed 7 --seasons 0")
    _ = refusal_of("{mistake} {each("--out kept.txt", "-o new.txt")}")
  })
}

test "a log without a seed is refused" with scenarios {
  with_tool(() => {
    expect refusal_of("--log --seasons 1").contains("--seed")
    expect printed("--help").contains("needs --seed")
  })
}

test "orders without a seed are refused" with scenarios {
  with_tool(() => {
    write_file("orders.txt", "1 Zelda Wafture: Rise at eight.\n")
    expect refusal_with_any_output("--seasons 1 --orders orders.txt").contains("needs --seed")
  })
}

test "any option that's given twice is refused by name, even with the same value" with scenarios {
  with_tool(() => {
    write_file("orders.txt", "1 Ruby Ruffle: Rise at eight.")
    out = each("kept.txt", "new.txt")
    (name, again) = each(
      ("--seed", "--seed 11"),
      ("--seed", "--seed=12"),
      ("--seasons", "--seasons 1"),
      ("--orders", "--orders orders.txt"),
      ("--log", "--log"),
      ("--help", "--help -h"),
      ("--help", "-hh"),
      ("--out", "--out kept.txt"),
      ("--out", "-o kept.txt"),
      ("--out", "-onew.txt"),
    )

    once = "--seed 11 --seasons 1 --orders orders.txt --log --out {out}"
    expect refusal_of(each("{once} {again}", "{again} {once}")).contains("{name} was given twice")
  })
}

test "a second file of orders is refused, and neither is replaced" with scenarios {
  with_tool(() => {
    write_file("a.txt", "3 Mabel Parasol: Lie in until ten.\n")
    write_file("b.txt", "3 Josephine Fringe: Rise before dawn.\n")
    out = each("--out a.txt", "--out b.txt", "")
    expect refusal_of("--seed 11 --seasons 3 --orders a.txt --orders b.txt {out}")
      .contains("--orders")
  })
}

test "the output never replaces the orders" with scenarios {
  with_tool(() => {
    write_file("orders.txt", "1 Ruby Ruffle: Rise at eight.")
    out = "{each("--out", "--seasons 3 -o")} {each("", "./")}orders.txt"
    expect refusal_of("--seed 11 --orders orders.txt {out}").contains("--out")

    folder = each("nowhere", "orders.txt")
    _ = refusal_of("--seed 11 --orders orders.txt --out {folder}/x", exit_code: 1)
  })
}

test "a file that can't be saved is reported" with scenarios {
  with_tool(() => {
    reason = refusal_of("{each("", "--seed 11")} --seasons 1 --out nowhere/lake.txt", exit_code: 1)
    expect reason.contains("nowhere") and reason.contains("no such file or folder")
  })
}

// ## Refused orders

test "a file of orders that can't be read is refused" with scenarios {
  with_tool(() => {
    write_file("folder/binary.txt", [0xff, 0xfe])
    file = each("missing.txt", "folder", "folder/binary.txt")
    expect refusal_with_any_output("--seed 11 --orders {file}").contains(file)
  })
}

test "a badly written order is refused by its line, even beyond the last season" with scenarios {
  with_tool(() => {
    write_file("orders.txt", "# Undecided.\n\n5 Zelda Wafture: Rise at eight. Lie in until ten.\n")
    expect refusal_with_any_output("--seed 11 --seasons 1 --orders orders.txt")
      == "growers: line 3: \"Lie in until ten.\" is a second direction for one habit\n"
  })
}

test "each kind of line end counts once toward a refusal's line" with scenarios {
  with_tool(() => {
    write_file(
      "orders.txt",
      "# Mine\r\n\r3 Mabel Parasol: Lie in until ten.\n# Hers\r3 Josephine Fringe: Rise at noon.\n",
    )

    expect refusal_with_any_output("--seed 11 --seasons 3 --orders orders.txt")
      == "growers: line 5: no packet says \"Rise at noon.\"\n"
  })
}

// Jemima's last season is 3, and Winifred hatches in season 4. An order for season 5 comes too late
// to keep Jemima, since it would have to change season 4.
test "an order for a grower who isn't in the lake is refused before anything is written"
    with scenarios {
  with_tool(() => {
    (order, reason) = each(
      ("5 Jemima Eddy", "Jemima Eddy has died, and her last season was 3"),
      ("9223372036854775807 Jemima Eddy", "Jemima Eddy has died, and her last season was 3"),
      ("3 Winifred Osmose", "Winifred Osmose isn't in the lake in season 3"),
      ("2 Jemima", "Jemima isn't in the lake in season 2"),
      ("12 Nobody Yet", "Nobody Yet isn't in the lake in season 12"),
    )

    write_file("orders.txt", "3 Jemima Eddy: Rise before dawn.\n{order}: Rise at eight.\n")
    expect refusal_with_any_output("--seed 11 --orders orders.txt") == "growers: line 2: {reason}\n"
  })
}

test "an order beyond the last season may be for anyone" with scenarios {
  with_tool(() => {
    history =
      printed_with("5 {each("Jemima Eddy", "Nobody Yet")}: Rise at eight.", "--seed 11 --seasons 4")
    expect seasons_in(history) == seasons_in(printed("--seed 11 --seasons 4"))
    expect refusal_with_any_output("--seed 11 --seasons 5 --orders orders.txt").contains("line 1")
  })
}

test "an order after a gap is refused, even if she was kept before it" with scenarios {
  with_tool(() => {
    (start, line) = each(("", 1), ("3 Jemima Eddy: Rise before dawn.\n", 2))
    write_file(
      "orders.txt",
      "{start}6 Jemima Eddy: Rise at eight.\n4 Jemima Eddy: Rise at eight.\n",
    )
    expect refusal_with_any_output("--seed 11 --orders orders.txt")
      == "growers: line {line}: Jemima Eddy has died, and her last season was 4\n"
  })
}

test "an order for the hatchling who would have replaced a kept grower is refused" with scenarios {
  with_tool(() => {
    order = "3 Prudence Sunderland: Lie in until ten.\n"
    expect printed_with(order, "--seed 12 --seasons 3").contains("Under orders: Prudence")
    write_file("orders.txt", "3 Maud Glimmer: Rise before dawn.\n{order}")
    expect refusal_with_any_output("--seed 12 --seasons 3 --orders orders.txt")
      == "growers: line 2: Prudence Sunderland isn't in the lake in season 3\n"
  })
}
