// Runs the real main against two fake distributors, on a simulated network and clock. Each test
// begins on 2027-03-01 at 17:00, China time.
//
// This file has the helpers and the tests of the main job. Each other subject is in scenes/.
import server/scenarios {
  Behavior, CommandResult, Peers, checkpoint, peer_address, set_peer_behavior, start_command,
  write_file,
}
import ./scenes/sellers { Sellers, default_limits, expect_limits_kept, sold }

with scenarios
with Peers = Sellers {}

// ## Running the tool

pub const header = "assembly,part,quantity,waste_percent,setup_loss,alternatives\n"
pub const full_header = "assembly,part,quantity,waste_percent,setup_loss,alternatives,one_offer\n"
const usual_rows = ",R,4,2,10,\n,C,1,,,\n,probe,2,,,\nprobe,U,1,,,V\nprobe,J,1,,,\n"

// The program is only told the limits that aren't its defaults.
fn limit_settings(seller: Str) -> List<Text> {
  limits = Peers.limits[seller]
  if limits == default_limits { return [] }
  [
    "DISTRIBUTOR_{seller}_BATCH_SIZE={limits.batch_size}",
    "DISTRIBUTOR_{seller}_CALLS_PER_MINUTE={limits.calls_per_minute}",
  ]
}

pub fn with_sellers(scene: fn()) {
  variables = ["A", "B"].flat_map(
    seller => limit_settings(seller) + [
      "DISTRIBUTOR_{seller}_URL={peer_address(seller)}",
      "DISTRIBUTOR_{seller}_TOKEN=token-of-{seller}",
    ]
  )
  settings: List<Str> = variables.map(variable => variable[..])
  list = header + usual_rows
  scenarios.run(main, autostart: false, settings: settings, files: [("parts.csv", list)], scene)
}

// No distributor is set, so input that's accepted is refused for want of DISTRIBUTOR_A_URL.
pub fn without_sellers(scene: fn()) { scenarios.run(main, autostart: false, scene) }

// Runs the program once, and checks that it kept to both sellers' limits.
pub fn run_within_limits(arguments: Str) -> CommandResult {
  start = checkpoint()
  process = start_command(arguments)
  exit_code = process.wait_for_exit(2h) else panic("the run ends")
  expect_limits_kept(start)
  CommandResult { exit_code, stdout: process.stdout(), stderr: process.stderr() }
}

// Adds a header to these rows. It has a one_offer column if the first row does.
fn list_of(rows: Str) -> Text {
  (if rows.lines()[0].count(",") == 6 { full_header } else { header }) + rows
}

// `arguments` begins with the number of modules.
pub fn quote_rows(rows: Str, arguments: Str, a: Behavior = Behavior {}) -> CommandResult {
  var run = CommandResult {}
  with_sellers(() => {
    set_peer_behavior("A", a)
    write_file("rows.csv", list_of(rows))
    run = run_within_limits("rows.csv {arguments}")
  })

  run
}

// Runs the program on this list, in a scene, and checks that it refuses with all of these phrases.
pub fn expect_refused(list: Str, arguments: Str, phrases: [Str]) {
  write_file("list.csv", list)
  run = run_within_limits("list.csv {arguments}")
  expect run.exit_code == 2 and run.stdout == ""
  for phrase in phrases { expect run.stderr.contains(phrase) }
}

pub fn expect_firm(run: CommandResult, total: Str) {
  expect run.exit_code == 0
  summary = run.stdout.lines()[3].words().list()
  expect summary[2] == total and summary.has("firm")
}

pub fn warnings_of(run: CommandResult) -> List<Text> {
  run.stdout.lines().filter_map(line => line.strip_prefix("Warning: ").map(rest => "{rest}"))
}

// Has A sell R at ¥1 and B at ¥2, and checks that A's behavior loses its offer with this reason.
pub fn expect_reason(behavior: Behavior, reason: Str) {
  Peers.items = [sold("A", "R", 1), sold("B", "R", 2)]
  Peers.use_default_limits()
  run = quote_rows(",R,1,,,", "10", a: behavior)
  expect_firm(run, "¥20.00")
  expect warnings_of(run) == ["A gave no answer for 1 of 1 part: {reason}"] and run.stderr == ""
}

// Returns the summary's first row, and then the lines under the purchase list's header, unpadded.
pub fn results(run: CommandResult) -> List<Text> {
  lines = run.stdout.lines().map(line => line.words().list().join(" "))
  start = lines.find_where(line => line.starts_with("Purchases for")) else panic("there's a list")
  [lines[3]] + lines[start + 1..].filter(line => not line.starts_with("Part Seller"))
}

const usual_report = """
  Quoted at 2027-03-01 17:01:01, China time

  Modules  Per module      Total  Parts by    Limited by  Status
       10      ¥18.36    ¥183.55  2027-03-15  V           firm until 2027-03-01 18:00:00
      500      ¥18.16  ¥9,080.00  2027-03-15  V           firm until 2027-03-01 18:00:00

  Purchases for 10 modules
  Part  Seller  SKU  Packaging  Need  Buy   Each     Cost  Days  Note
  R     B       b-r  bag          51   51  ¥0.05    ¥2.55     3
  C     A       a-c  bag          10   10  ¥0.10    ¥1.00     3
  V     B       b-v  bag          20   20  ¥8.00  ¥160.00    14  replaces 20 of U
  J     A       a-j  bag          20   20  ¥1.00   ¥20.00     3

  Purchases for 500 modules
  Part  Seller  SKU  Packaging   Need    Buy   Each       Cost  Days  Note
  R     A       a-r  bag        2,050  3,000  ¥0.01     ¥30.00     3
  C     A       a-c  bag          500    500  ¥0.10     ¥50.00     3
  V     B       b-v  bag        1,000  1,000  ¥8.00  ¥8,000.00    14  replaces 1,000 of U
  J     A       a-j  bag        1,000  1,000  ¥1.00  ¥1,000.00     3

  """

// ## Tests

test "it quotes several quantities from one round of calls" {
  with_sellers(() => {
    expect run_within_limits("parts.csv 10 500") == CommandResult { stdout: usual_report }
    expect Peers.asked_of("A") == ["R C", "U V", "J"] and Peers.asked_of("B") == ["R C U", "V J"]
  })
}

test "a quantity that's beyond the stock has no price, and the others keep theirs" {
  with_sellers(() => {
    run = run_within_limits("parts.csv 10 5000")
    expect run.exit_code == 1 and run.stdout.count("firm until") == 1
    expect run.stdout.contains("Short: need 20,410 of R, and 19,990 can be had\n")
  })
}

test "--max-days gives up a cheaper offer for a sooner one" {
  with_sellers(() => {
    expect run_within_limits("parts.csv 10 500 --max-days 14").stdout == usual_report

    run = run_within_limits("parts.csv 10 --max-days 13")
    expect run.exit_code == 0 and run.stdout.contains("¥203.55  2027-03-04  R and 3 more")
    expect run.stdout.contains("Warning: --max-days ruled out 1 offer\n")
    expect run_within_limits("parts.csv 10 --max-days 2").exit_code == 1
  })
}

test "output that's lost is reported" {
  with_sellers(() => {
    process = start_command("parts.csv 10")
    process.close_output()
    expect process.wait_for_exit(10m) == 4
  })
}
