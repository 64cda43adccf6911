// Checks what the random settings mean, without relying on the order in which numbers are drawn.

import random
import ./numbers { Percent }
import ./plan { Plan }
import ./runs { history_of }
import ./samples { to, users }
import ./scenario { CallPolicy, Client, Fault, Scenario, Service }

// How many of 20,000 jobs fail while all of these faults are in force.
fn failures(percents: List<Percent>) -> Int {
  history_of(Scenario {
    services: [Service { name: "db", workers: 1 }],
    clients: [users(20_000, to("db", 9))],
    faults: percents.map(error_percent => Fault {
      service: "db",
      until_ms: 200_000,
      error_percent,
    }),
  }).attempts.count(job => not job.is_ok)
}

// Each margin is four standard deviations. At the ends, one point is over three times that.
test "an error percentage is the share of jobs that fail, to the point" {
  (percent, margin) = each((0, 0), (1, 56), (2, 79), (50, 283), (98, 79), (99, 56), (100, 0))
  expect (failures([Percent(percent)]) - 200 * percent).abs() <= margin
}

test "the percentages of overlapping faults add up, and from 100 on every job fails" {
  expect (failures([1, 1]) - 400).abs() <= 79
  expect (failures([20, 30, 49]) - 19_800).abs() <= 56
  expect failures([50, 50]) == 20_000 and failures([70, 99]) == 20_000
}

// The same faults, as one for each service and millisecond.
fn flattened(faults: [Fault], until_ms: u8) -> List<Fault> {
  var flat = List<Fault>()
  for service, its_faults in faults.group_by(fault => fault.service) {
    for now in 0..until_ms {
      in_force = its_faults.filter(fault => fault.from_ms <= now < fault.until_ms)
      flat.push(Fault {
        service,
        from_ms: now,
        until_ms: now + 1,
        delay_ms: in_force.sum(fault => Int(fault.delay_ms)),
        error_percent: min(in_force.sum(fault => Int(fault.error_percent)), 100),
      })
    }
  }

  flat
}

test "faults that overlap do just what one with their totals would" (seed: Int) {
  var rng = random.new(seed)
  faults = List.filled_by(5, _ => {
    from_ms = rng.below(20)
    Fault {
      service: if rng.chance(0.5) { "api" } else { "db" },
      from_ms,
      until_ms: from_ms + rng.between(1, 19),
      delay_ms: rng.below(3),
      error_percent: rng.below(60),
    }
  })

  api = Service { name: "api", workers: 9, calls: [to("db", 9, 2)] }
  scenario = Scenario {
    services: [api, Service { name: "db", workers: 9 }],
    clients: [Client { ..users(4, to("api", 30)), per_second: 2000 }],
    faults,
    seed,
  }

  expect history_of(scenario) == history_of(Scenario { ..scenario, faults: flattened(faults, 40) })
}

// Each of two clients and two services draws 200 numbers from 0 to 999.
test "no two clients or services get the same random numbers, even with seeds that are close" {
  names: List<Text> = ["a", "b"]
  var draws = List<List<Int>>()
  for seed in 0..4 {
    history = history_of(Scenario {
      services: names.map(name => Service { name: "{name}.db", workers: 999, work_spread_ms: 999 }),
      clients: names.map(name => Client {
        name: "{name}.users",
        per_second: 200,
        until_ms: 1000,
        random_arrivals: true,
        call: to("{name}.db", 9999),
      }),
      seed,
    })

    for _, calls in history.calls.group_by(record => Int(record.link)) {
      draws.push(calls.map(record => record.opened_ms))
    }

    for _, jobs in history.attempts.group_by(job => Int(history.calls[job.call].link)) {
      draws.push(jobs.map(job => job.work_ms()))
    }
  }

  // By chance, two lists share about 33 of their values. With one stream, it's at least half.
  expect draws.size == 16
  for at, one in draws {
    for other in draws[..at] { expect Set.of(one).intersection(Set.of(other)).size < 65 }
  }
}

test "jitter spreads a wait over the whole of a backoff that has doubled" {
  call = CallPolicy { ..to("db", 1, 4), backoff_ms: 2, max_backoff_ms: 7, jitter: true }
  db = Service { name: "db", workers: 99, work_ms: 1 }
  history = history_of(Scenario { services: [db], clients: [users(200, call)] })
  calls = history.attempts.group_by(attempt => Int(attempt.call)).values()
  (retry, longest) = each((1, 2), (2, 4), (3, 7))
  waits = calls.map(attempts => attempts[retry].sent_ms - attempts[retry - 1].sent_ms - 1)
  expect Set.of(waits) == Set.of(List.filled_by(longest + 1, wait => wait))
}

// The order in which each of 6,000 jobs sent its calls to a, b and c. They come two to a
// millisecond, and each request has three, since its client times out and retries.
fn orders_of_calls(parallel_calls: Bool, seed: Int) -> List<Text> {
  callees = ["a", "b", "c"].map(name => Service { name, workers: 99 })
  calls = callees.map(callee => to(callee.name, 9))
  api = Service { name: "api", workers: 99, work_ms: 1, calls, parallel_calls }
  client = Client { name: "users", per_second: 2000, until_ms: 1000, call: to("api", 1, 3) }
  plan = Plan(Scenario { services: [api] + callees, clients: [client], seed })
  history = history_of(plan.scenario)
  var orders = Map<Int, Text>()
  for attempt in history.attempts {
    record = history.calls[attempt.call]
    job = record.parent else continue
    orders.get_or_insert(Int(job), "").add(plan.links[record.link].policy.service)
  }

  orders.values()
}

// Each margin is four standard deviations.
test "each job sends its parallel calls in a random order of its own, which the seed decides" {
  orders = orders_of_calls(true, 1)
  for order in ["abc", "acb", "bac", "bca", "cab", "cba"] {
    expect (orders.count(each => each == order) - 1000).abs() <= 115
  }

  for gap in 1..10 {
    repeats =
      List.filled_by(6000 - gap, at => orders[at] == orders[at + gap]).count(is_same => is_same)
    expect (repeats - 1000).abs() <= 115
  }

  expect orders == orders_of_calls(true, 1) and orders != orders_of_calls(true, 2)
}

test "calls that are made in turn keep their listed order" {
  expect orders_of_calls(false, 1) == List.filled(6000, "abc")
}
