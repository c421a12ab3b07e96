// parts-quote [--max-days N] [--min-saving YUAN] [--have PART=COUNT]... PARTS MODULES...
//
// Prices a module's parts list from two distributors, for each of several production quantities.
import cli
import client
import io
import system
import ./config
import ./distributors
import ./market { Market, Round }
import ./money { PositiveCount, max_count }
import ./offers { Days }
import ./parts { Need }
import ./quotes { Quote }
import ./report
import ./search { MinSaving, default_min_saving, max_min_saving }
import ./shelves { Shelf }

// Every call goes through the function that keeps to a distributor's batch size and rate.
claim never uses network except [distributors.Distributor.ask]

// No call is made outside the loop that ends by reading the clock.
claim never uses distributors.Distributor.ask except [Market.run_round]
claim never uses Market.run_round except [work_out_quotes]

// Prices a module's parts list from two distributors.
data Options {
  parts_list: cli.File,  // the parts list, as CSV
  quantities: Quantities,  // how many modules to quote for
  max_days: Days?,  // leave out offers that take longer than this to arrive
  min_saving: MinSaving = default_min_saving,  // split a line only to save more than this per offer
  have: List<Text>,  // use these pieces from the shelf before buying any
}

Options is cli.Cli {
  parts_list as "PARTS",
  quantities as "MODULES",
  min_saving as "--min-saving YUAN",
  have as "--have PART=COUNT"
}

type Quantities = List<PositiveCount> where it.size > 0

// The ways that a run can fail. Each one holds the message for the user.
type Failure = bad_input(Text) | no_answers(Text) | write_failed(Text)

data ProductionRun { modules: PositiveCount, needs: List<Need> }

// Returns the parts to ask about, what each quantity needs, and the shelf.
fn read_runs(options: Options) -> (List<Text>, List<ProductionRun>, Shelf) {
  claim if succeeds {
    result.1.map(run => run.modules) == options.quantities and any parts.read(_) returned list {
      every run in result.1 { list.adds_up_to(run.needs, run.modules) }
    }
  }

  claim if succeeds {
    any shelves.read(entries, _) returned shelf {
      entries == options.have and identical(result.2, shelf)
    }
  }

  text = io.read_text(options.parts_list.path()) catch e { fail Failure.bad_input("{e}") }
  {
    list = parts.read(text)
    shelf = shelves.read(options.have, list)
    var runs = List<ProductionRun>()
    for done, modules in options.quantities {
      invariant runs.map(run => run.modules) == options.quantities[..done]
      invariant every run in runs { list.adds_up_to(run.needs, run.modules) }

      runs.push(ProductionRun { modules, needs: list.needs(modules) })
    }

    (list.purchasable(), runs, shelf)
  } catch e {
    if e is shelves.Problem(problem) { fail Failure.bad_input("{problem}") }
    fail Failure.bad_input("{options.parts_list}: {e}")
  }
}

// The HTTP client reads the clock too, so claims name this function to tell our readings apart.
fn read_clock() -> Moment {
  claim last Clock.now returned time and time == result

  Clock.now()
}

// Returns the quotes, and the time at which the work on them ended.
fn work_out_quotes(
  runs: [ProductionRun],
  shelf: Shelf,
  min_saving: MinSaving,
  edit market: Market,
) -> (List<Quote>, Moment) {
  claim result.0.size == runs.size and every at, quote in result.0 {
    quote.modules == runs[at].modules
      and quote.allocation.needs == runs[at].needs
      and identical(quote.allocation.shelf, shelf)
      and quote.plan.needs == quote.allocation.rest
  }

  // **Each purchase is on the terms that its seller last gave for that part.**
  claim every quote in result.0 {
    every purchase in quote.plan.purchases { market.has_offered(purchase.listing) }
  }

  // **The time is read after the last call,** so no offer can have expired unseen during one.
  claim last read_clock returned time and time == result.1
  claim after Market.run_round returned _ { read_clock called }

  var round = Round.first
  loop {
    market.run_round(round)
    listings = market.listings(read_clock())
    quoted = runs.map(run => {
      (allocation, plan) =
        search.best_with_shelf(shelf, run.needs, listings, read_clock(), min_saving: min_saving)
      Quote { modules: run.modules, allocation, plan }
    })

    // The clock is read last, since an offer may have expired during the calls or the planning.
    now = read_clock()
    round = market.round_after(round, now) else return (quoted, now)
  }
}

// Returns true if every quote is firm.
fn run(options: Options) -> Bool {
  // **There's a quote for each quantity, and its picks and its plan are for all that the parts list
  // needs. Each starts with the whole shelf.**
  claim before report.write(quoted, _, _) {
    quoted.map(quote => quote.modules) == options.quantities and any parts.read(_) returned list {
      any read_runs(_) returned found {
        every quote in quoted {
          list.adds_up_to(quote.allocation.needs, quote.modules)
            and identical(quote.allocation.shelf, found.2)
            and quote.plan.needs == quote.allocation.rest
        }
      }
    }
  }

  // The report and the exit code judge just those quotes, at the time when the work ended.
  claim before report.write(quoted, _, now) {
    last work_out_quotes returned work and identical(work.0, quoted) and work.1 == now
  }

  claim if succeeds {
    any report.write(quoted, _, now) returned _ {
      result == every quote in quoted { quote.standing(now) is :firm(_) }
    }
  }

  (names, runs, shelf) = read_runs(options)
  sellers = config.read_distributors() catch e { fail Failure.bad_input("{e}") }
  var market = Market(sellers, names, options.max_days)
  (quoted, now) = work_out_quotes(runs, shelf, options.min_saving, edit market)
  warnings = market.warnings(now)
  if not market.has_answers() { fail Failure.no_answers(warnings.join("; ")) }

  io.write_stdout(report.write(quoted, warnings, now)) catch e {
    fail Failure.write_failed("the output is incomplete: {e.text()}")
  }

  quoted.all(quote => quote.standing(now) is :firm(_))
}

// Prints the message on standard error, with any control characters escaped, and returns the code.
fn report_error(exit_code: u8, message: Str) -> u8 {
  io.report(exit_code, "parts-quote: {system.unquoted_line(message)}")
}

// std/cli doesn't give the range for a number that's too long for an Int.
fn with_range(e: cli.Error) -> cli.Error {
  at = e.position else return e
  (name, value) = ("{e.name}", Env.args()[at].trim_prefix("--min-saving="))
  if not money.is_whole_number(value) { return e }
  match name {
    "MODULES" => cli.invalid("parts-quote", "MODULES must be 1 to {max_count}")
    "--min-saving" => cli.invalid("parts-quote", "--min-saving must be 0 to {max_min_saving}")
    else => e
  }
}

fn main() -> u8 {
  options = cli.read<Options>("parts-quote") catch e { return cli.report(with_range(e)) }

  // The report's warnings say what went wrong with a call, so the HTTP client needn't log it too.
  is_firm = with Http = client.new_pool(quiet: true) { run(options) } catch failure {
    return match failure {
      :bad_input(message) => report_error(2, message)
      :no_answers(message) => report_error(3, message)
      :write_failed(message) => report_error(4, message)
    }
  }

  if is_firm { 0 } else { 1 }
}
