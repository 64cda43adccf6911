import ./runs { report_of }
import ./samples { to, users }
import ./scenario { Scenario, Service }

// Five requests, 10 ms apart, reach a worker that needs 30 ms for each.
fn crowded(options: Options) -> List<Interval> {
  db = Service { name: "db", workers: 1, work_ms: 30 }
  report_of(Scenario { services: [db], clients: [users(5, to("db", 60))] }, options).timeline
}

test "an interval has the requests that began in it, and the queue at its end" {
  intervals = crowded(Options { interval_ms: 20 })
  expect intervals.map(each => (each.from_ms, each.requests.succeeded, each.requests.timed_out))
    == [(0, 2, 0), (20, 0, 2), (40, 0, 1)]
  expect intervals.map(each => each.services[0]) == [
    Sample { attempts: 2, useful: 2, queued: 1 },
    Sample { attempts: 2, queued: 2 },
    Sample { attempts: 1, queued: 3 },
  ]
}

test "a timeline may use all of max_samples, and no more" {
  expect crowded(Options { interval_ms: 1, max_samples: 50 }).size == 50
  expect crowded(Options { interval_ms: 1, max_samples: 49 }) fails TooManySamples { limit: 49 }
}

test "each service's samples count toward max_samples" {
  db = Service { name: "db", workers: 1 }
  scenario = Scenario {
    services: [db, Service { ..db, name: "idle" }],
    clients: [users(5, to("db", 60))],
  }

  expect report_of(scenario, Options { interval_ms: 1, max_samples: 100 }).timeline.size == 50
  expect report_of(scenario, Options { interval_ms: 1, max_samples: 99 }) fails TooManySamples {
    limit: 99,
  }
}
