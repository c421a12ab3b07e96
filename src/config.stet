// Sets up the two distributors from the environment. README.md lists the variables.
import error
import settings
import web
import ./distributors { Distributor }

const default_batch_size = 20
const default_calls_per_minute = 30

pub fn read_distributors() -> List<Distributor> {
  // One service under two names would have its stock spent twice.
  claim if succeeds {
    result.size == 2 and result[0].endpoint() != result[1].endpoint()
  }

  a = Distributor(
    "A",
    web.from_env(url: "DISTRIBUTOR_A_URL", bearer: "DISTRIBUTOR_A_TOKEN"),
    settings.int("DISTRIBUTOR_A_BATCH_SIZE", 1) else default_batch_size,
    settings.int("DISTRIBUTOR_A_CALLS_PER_MINUTE", 1, 0x7fff_ffff) else default_calls_per_minute,
  )
  b = Distributor(
    "B",
    web.from_env(url: "DISTRIBUTOR_B_URL", bearer: "DISTRIBUTOR_B_TOKEN"),
    settings.int("DISTRIBUTOR_B_BATCH_SIZE", 1) else default_batch_size,
    settings.int("DISTRIBUTOR_B_CALLS_PER_MINUTE", 1, 0x7fff_ffff) else default_calls_per_minute,
  )
  if a.endpoint() == b.endpoint() {
    fail error.other("DISTRIBUTOR_A_URL and DISTRIBUTOR_B_URL are the same service")
  }

  [a, b]
}
