// Lists, options and settings that are refused, and odd ones that are accepted.
import server/scenarios { Peers, peer_address, write_file }
import ../main {
  expect_refused, full_header, header, run_within_limits, with_sellers, without_sellers,
}
import ./sellers { Sellers }

with scenarios
with Peers = Sellers {}

test "bad input is refused before any call is made" {
  with_sellers(() => {
    write_file("typo.csv", header + ",R,two,,,")
    (arguments, message) = each(
      ("parts.csv", "MODULES"),
      ("parts.csv 0", "MODULES"),
      ("missing.csv 1", "no such file"),
      ("typo.csv 1", "line 2"),
      ("parts.csv 1 1000000000000", "more than a trillion of R"),
      ("DISTRIBUTOR_B_URL=nowhere parts.csv 1", "DISTRIBUTOR_B_URL"),
      ("DISTRIBUTOR_A_BATCH_SIZE=0 parts.csv 1", "DISTRIBUTOR_A_BATCH_SIZE"),
    )
    run = run_within_limits(arguments)
    expect run.exit_code == 2 and run.stderr.contains(message) and Peers.calls.is_empty()
  })
}

test "a number that's out of range is refused with its true range" {
  (modules, row, message) = each(
    ("-5", ",R,1,,,", "MODULES must be 1 to 1000000000000"),
    ("10 0", ",R,1,,,", "MODULES must be 1 to 1000000000000"),
    ("1000000000001", ",R,1,,,", "MODULES must be 1 to 1000000000000"),
    ("10", ",R,-1,,,", "quantity: must be 1 to 1000000000000"),
    ("10", ",R,0,,,", "quantity: must be 1 to 1000000000000"),
    ("10", ",R,1,,-1,", "setup_loss: must be 0 to 1000000000000"),
    ("--max-days 7 1 -- 99999999999999999999", ",R,1,,,", "MODULES must be 1 to 1000000000000"),
    ("10 --min-saving -1", ",R,1,,,", "must be 0 to 1000000"),
    ("10 --min-saving 1000001", ",R,1,,,", "must be 0 to 1000000"),
    ("10 --min-saving 0.5", ",R,1,,,", "--min-saving has to be an integer"),
    ("1.5", ",R,1,,,", "MODULES has to be an integer"),
    ("10", ",R,1.5,,,", "quantity: must be a whole number"),
    ("10", ",R,-,,,", "quantity: must be a whole number"),
  )
  with_sellers(() => expect_refused(header + row, modules, [message]))
}

test "a whole number gets the same refusal however far out of range it is" {
  with_sellers(() => {
    for sign in ["", "+", "-"] {
      for digits in [13, 18, 19, 20, 40, 400] {
        number = sign + "9".repeat(digits)
        expect_refused(header + ",R,1,,,", number, [
          "MODULES must be 1 to 1000000000000 (see --help)",
        ])
        for option in ["--min-saving {number}", "--min-saving={number}"] {
          expect_refused(header + ",R,1,,,", "1 {option}", [
            "--min-saving must be 0 to 1000000 (see --help)",
          ])
        }

        expect_refused(header + ",R, {number} ,,,", "1", [
          "quantity: must be 1 to 1000000000000, on line 2",
        ])
        expect_refused(header + ",R,1,,{number},", "1", [
          "setup_loss: must be 0 to 1000000000000, on line 2",
        ])
      }
    }
  })
}

test "a one_offer that makes no sense is refused by name" {
  list = each(",R,1,,,,maybe\n", ",probe,2,,,,yes\nprobe,R,1,,,,\n")
  with_sellers(() => expect_refused(full_header + list, "10", ["one_offer"]))
}

test "the ends of --min-saving's range, and one_offer's words, are accepted" {
  (list, saving) = each(
    (full_header + ",probe,2,,,,no\nprobe,R,1,,,,Yes\n,S,1,,,,\n", 0),
    (header + ",R,1,,,\n", 1_000_000),
  )
  without_sellers(() => expect_refused(list, "10 --min-saving {saving}", ["DISTRIBUTOR_A_URL"]))
}

const described_header =
  "assembly,part,quantity,waste_percent,setup_loss,alternatives,description\n"

test "ditto marks that join two rows are refused, with the line of the first" {
  reordered = "assembly,part,description,quantity,waste_percent,setup_loss,alternatives\n"
  wide = described_header.replace("description", "maker,package,description")
  (list, line) = each(
    (described_header + ",R,1,,,,resistor\n,S,1,,,,\"\n,T,1,,,,\"\n", 3),
    (
      reordered + ",Q,sensor,1,,,\n,R,resistor,1,,,\n,S,\",1,,,\n,C,capacitor,2,,,\n,T,\",5,,,\n",
      4,
    ),
    (wide + ",R,1,,,,Yageo,0402,resistor\n,S,1,,,,\",\",\"\n,T,1,,,,\",\",\"\n", 3),
    ((header + ",R,1,,,X\n,S,1,,,\"\n,T,1,,,\"\n").replace("\n", "\r\n"), 3),
    (described_header + ",R,8,,,,\"R1\nR2,R3,R4,R5,R6,R7,R8\"\n", 2),
  )
  without_sellers(() => expect_refused(list, "10", ["line {line}:", "stray quote"]))
}

test "a cell may have several lines, if only one line of its row has the header's commas" {
  rows = each(
    ",R,1,,,,\"resistor, 10K\nfit by hand\"\n,S,1,,,,\n",
    ",R,7,,,,\"R1\nR2,R3,R4,R5,R6,R7\"\n",
    ",R,8,,,,\"R1,R2,R3,R4,R5,R6,R7,R8\nfit by hand\"\n",
  )
  without_sellers(() => expect_refused(described_header + rows, "10", ["DISTRIBUTOR_A_URL"]))
}

test "only the commas between the header's columns count, and not one in a heading" {
  list = described_header.replace("description", "\"value, size\"")
    + ",R,1,,,,10K\n,S,1,,,,\"\n,T,1,,,,\"\n"
  without_sellers(() => expect_refused(list, "10", ["line 3:", "stray quote"]))
}

test "a mistake after a cell of several lines is given its line in the file" {
  list = described_header + ",R,1,,,,\"10K\nfit by hand\"\n,,1,,,,\n"
  without_sellers(() => expect_refused(list, "10", ["line 4:"]))
}

test "a lead time, a waste or a need that's beyond its limit is refused, whatever is on the shelf" {
  (row, arguments, message) = each(
    (",R,1,,,\n", "10 --max-days 36501", "must be 0 to 36500"),
    (",R,1,0.125,,\n", "10", "at most 2 decimal places"),
    (",R,2,,,\n", "1000000000000 --have R=1000000000000", "more than a trillion of R"),
  )
  without_sellers(() => expect_refused(header + row, arguments, [message]))
}

test "the most days and the most waste are accepted, and a column headed One_Offer is ignored" {
  list = full_header.replace("one_offer", "One_Offer") + ",R,1,100,,,maybe\n"
  without_sellers(() => expect_refused(list, "10 --max-days 36500", ["DISTRIBUTOR_A_URL"]))
}

test "one service can't stand for both distributors" {
  with_sellers(() => {
    // A has 10,000 of C, and these rows need 12,000.
    write_file("two.csv", header + ",C,1,,,\n,X,1,,,C\n")
    settings = "DISTRIBUTOR_B_URL={peer_address("A")} DISTRIBUTOR_B_TOKEN=token-of-A"
    run = run_within_limits("{settings} two.csv 6000")
    expect run.stdout == "" and run.exit_code == 2 and Peers.calls.is_empty()
    expect run.stderr.contains("DISTRIBUTOR_A_URL and DISTRIBUTOR_B_URL")
  })
}

// The addresses in each list are spellings of one service's.
const services: List<List<Text>> = [
  ["https://parts.example", "HTTPS://PARTS.example/", "https://parts.example.:443"],
  ["https://parts.example:8443"],
  ["https://parts.example/b", "https://parts.example/b/"],
  ["https://parts.example?seller=b"],
  ["https://parts.example/100%"],
  ["https://other.example"],
  ["http://127.0.0.1", "http://127.0.0.1:80"],
]

test "two addresses are refused just when they're for one service, however they're spelled" {
  with_sellers(() => {
    addresses = services.flat_map(spellings => spellings)
    for a in addresses {
      for b in addresses {
        run = run_within_limits("DISTRIBUTOR_A_URL={a} DISTRIBUTOR_B_URL={b} parts.csv 1")
        is_same = services.any(spellings => spellings.has(a) and spellings.has(b))
        expect run.exit_code == if is_same { 2 } else { 3 }
      }
    }
  })
}

const probe_list = header + ",probe,2,,,\nprobe,RC0402,1,,,WGF1002\n,R=10K,1,,,\n"

test "a --have in any other form is refused" {
  entry = each(
    "RC0402",
    "RC0402=",
    "=5",
    "R=10K",
    "RC0402=-1",
    "RC0402=+1",
    "RC0402=1.0",
    "RC0402=1,000",
    "RC0402=1000000000001",
    "RC0402=99999999999999999999999",
  )
  without_sellers(() => expect_refused(probe_list, "10 --have {entry}", [
    "parts-quote: --have takes PART=COUNT",
  ]))
}

test "a part that's given twice, is an assembly or isn't on the list is refused by name" {
  (options, message) = each(
    ("--have RC0402=5 --have RC0402=5", "--have gives RC0402 twice"),
    ("--have RC0402=0 --have=RC0402=5", "--have gives RC0402 twice"),
    ("--have RC0402=5 --have ' RC0402\u{3000}=5'", "--have gives RC0402 twice"),
    ("--have probe=5", "--have gives probe, which is an assembly"),
    ("--have RC0403=5", "--have gives RC0403, which isn't a part or an alternative"),
    ("--have rc0402=0", "--have gives rc0402, which isn't a part or an alternative"),
  )
  without_sellers(() => expect_refused(probe_list, "10 {options}", [message]))
}

test "the ends of --have's range, an alternative and a name with = in it are accepted" {
  options = "--have RC0402=0 --have WGF1002=1000000000000 --have R=10K=7"
  without_sellers(() => expect_refused(probe_list, "10 {options}", ["DISTRIBUTOR_A_URL"]))
}
