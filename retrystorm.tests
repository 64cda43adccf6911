const small = """
  \{"services": [\{"name": "db", "workers": 1, "work_ms": 5}],
   "clients": [\{"name": "users", "per_second": 10, "until_ms": 1000,
                "call": \{"service": "db", "timeout_ms": 50}}]}
  """

fn refusal(scenario: Str, options: Str = `{}`) -> Text {
  _ = simulate(scenario, options) catch e { return "{e.refusal.name}: {e.message}" }
  "none"
}

test "a scenario goes in as JSON, and its report comes out" {
  report = json.parse(simulate(small, `{}`))
  expect report.at("clients").item(0).at("requests").at("succeeded").int() == 10
  expect report.at("services").item(0).at("useful").at("work_ms").int() == 50
}

test "a refusal says what's wrong, and where" {
  expect refusal(small.replace(`"workers": 1`, `"workers": 0`))
    == `invalid_scenario: "services[0].workers": must be 1 to 1000000000`
  expect refusal(small.replace(`"until_ms"`, `"from_ms": 1001, "until_ms"`))
    == `invalid_scenario: "clients[0]": until_ms can't be before from_ms`
  expect refusal(small.replace(`"until_ms"`, `"from_ms": 1000, "until_ms"`))
    == `invalid_scenario: "clients[0]": until_ms can't equal from_ms, or the client would last no time`
  expect refusal(small.replace(`50}`, `50, "backoff_ms": 2, "max_backoff_ms": 1}`))
    == `invalid_scenario: "clients[0].call": max_backoff_ms can't be below backoff_ms`
  expect refusal(small.replace(`"service": "db"`, `"service": "cache"`))
    == `invalid_scenario: there's no service named "cache"`
  expect refusal(small, `{"max_attempts": 0}`)
    == `invalid_options: "max_attempts": must be 1 to 1000000000`
  expect refusal(small, `{"max_attempts": 9}`)
    == "too_large: the scenario needs more than max_attempts, which is 9"
}

test "a misspelled setting is refused, and doesn't take its default" {
  expect refusal(small.replace("work_ms", "work")).starts_with(`invalid_scenario: "services[0]"`)
}

test "a scenario that's been read gives the same report, and one that lacks a setting is refused" {
  expect simulate(read_scenario(small), `{}`) == simulate(small, `{}`)
  expect read_scenario(small.replace(`"until_ms": 1000,`, "")) fails Error {
    refusal: :invalid_scenario,
    ..,
  }
}

test "a misspelled option is refused too" {
  expect refusal(small, `{"top_path": 3}`).starts_with("invalid_options: ")
}

test "a fault can't end before it begins, last no time, or fail more than every job" {
  (settings, message) = each(
    (`"from_ms": 2`, `"faults[0]": until_ms can't be before from_ms`),
    (`"from_ms": 1`, `"faults[0]": until_ms can't equal from_ms, or the fault would last no time`),
    (`"error_percent": 101`, `"faults[0].error_percent": must be 0 to 100`),
  )

  faults = `"faults": [{"service": "db", "until_ms": 1, ` + settings + `}], "clients"`
  expect refusal(small.replace(`"clients"`, faults)) == "invalid_scenario: {message}"
}

test "a retry_after_ms has the usual range, and needs a service that can reject or drop" {
  asking = small.replace(`"work_ms"`, `"retry_after_ms": 90, "work_ms"`)
  expect refusal(asking)
    == `invalid_scenario: the service "db" has a retry_after_ms but never rejects or drops an `
      + "attempt: it needs a queue_limit or honor_deadlines"

  limited = asking.replace(`"work_ms"`, `"queue_limit": 0, "work_ms"`)
  expect refusal(limited.replace("90", each("0", "1000000000"))) == "none"
  expect refusal(limited.replace("90", each("-1", "1000000001")))
    == `invalid_scenario: "services[0].retry_after_ms": must be 0 to 1000000000`
}

test "jitter and a largest backoff need a backoff" {
  (settings, named) = each(
    (`"jitter": true`, "jitter"),
    (`"max_backoff_ms": 5000`, "max_backoff_ms"),
    (`"jitter": true, "max_backoff_ms": 5000`, "jitter"),
  )

  scenario = """
    \{"services": [\{"name": "db", "workers": 1, "work_ms": 100, "queue_limit": 0,
                   "retry_after_ms": {each(0, 90)}}],
     "clients": [\{"name": "users", "per_second": 100, "until_ms": 20,
                  "call": \{"service": "db", "timeout_ms": 1000, "max_attempts": {each(10, 1)},
                           {settings}}}]}
    """

  expect refusal(scenario)
    == `invalid_scenario: the call from "users" to "db" has no backoff: `
      + "{named} needs backoff_ms"
  expect refusal(scenario.replace(settings, `"backoff_ms": 1, ` + settings)) == "none"
  expect refusal(
    scenario.replace(settings, `"backoff_ms": 0, "max_backoff_ms": 0, "jitter": false`)
  ) == "none"
}

test "the default options are those that the Go package documents" {
  expect json.decode_strict<Options>(`{}`)
    == Options { max_attempts: 1_000_000, top_paths: 10, interval_ms: 1000, max_samples: 100_000 }
}

test "an empty scenario has an empty report" {
  expect simulate(`{}`, `{}`) == `{"clients":[],"services":[],"paths":[],"timeline":[]}`
}
