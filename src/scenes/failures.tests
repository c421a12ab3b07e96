// Distributors that give no answer, and what the warnings say.
import server/scenarios { Behavior, Peers, set_peer, set_peer_behavior }
import ../main { expect_reason, run_within_limits, with_sellers }
import ./sellers { Sellers, asking_to_wait }

with scenarios
with Peers = Sellers {}

test "if one distributor fails, the other's offers are quoted with a warning" {
  with_sellers(() => {
    set_peer("A", each(:down, :stall, :drop, :status(401), :status(429), :status(503)))
    run = run_within_limits("parts.csv 10")
    expect run.exit_code == 0 and run.stdout.contains("¥204.55")
    expect run.stdout.contains("Warning: A gave no answer for 5 of 5 parts: ")
    expect not (run.stdout + run.stderr).contains("token-of")
  })
}

test "if both fail, there's no quote" {
  with_sellers(() => {
    set_peer("A", :down)
    set_peer_behavior("B", Behavior { body: "<html>" })
    run = run_within_limits("parts.csv 10")
    expect run.exit_code == 3 and run.stdout == ""
    expect run.stderr.contains("A gave no answer") and run.stderr.contains("B gave no answer")
  })
}

test "a redirect is explained in a buyer's words" {
  expect_reason(
    Behavior { response: :status(302), headers: [("location", "/elsewhere")] },
    "it redirected the call (302), so check its address",
  )
}

test "whatever status a distributor fails with, its warning gives that and what it means" {
  meanings: List<(List<Int>, Text)> = [
    ([301, 302, 303, 307, 308], "it redirected the call (#), so check its address"),
    ([401, 403], "it refused access (#), so check its token"),
    ([404, 405, 410], "it doesn't take such calls (#), so check its address"),
    ([400, 408, 409, 413, 422], "it refused the call (#)"),
    ([429, 503], "it was busy (#)"),
    ([500, 501, 502, 504, 507, 599], "it had a fault (#)"),
  ]
  (statuses, reason) = each(meanings)
  status = each(statuses)
  expect_reason(Behavior { response: :status(status) }, reason.replace("#", "{status}"))
}

test "however else a distributor fails, its warning says what it did" {
  (behavior, reason) = each(
    (Behavior { response: :down }, "it couldn't be reached, so check its address"),
    (Behavior { response: :stall }, "it didn't reply in time"),
    (Behavior { response: :drop }, "it broke off the call"),
    (Behavior { send_duration: 1m }, "it didn't finish its reply"),
    (Behavior { body: "<html>" }, "its reply couldn't be read as offers"),
    (Behavior { body: `{"currency": "CNY", "offers": 1}` }, "its reply couldn't be read as offers"),
    (Behavior { body: `{"currency": "USD", "offers": {}}` }, "its prices aren't in CNY"),
    (asking_to_wait(429, 1), "it was busy (429)"),
    (asking_to_wait(429, 200), "it was busy (429) and asked for too long a wait"),
    (asking_to_wait(503, 600), "it was busy (503) and asked for too long a wait"),
    (asking_to_wait(500, 600), "it had a fault (500) and asked for too long a wait"),
  )
  expect_reason(behavior, reason)
}
