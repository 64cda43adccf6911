import ./options { Options }
import ./runs { report_of }
import ./samples { to, users }
import ./scenario { Client, Fault, Scenario, Service }

fn paths_of(
  services: List<Service>,
  clients: List<Client>,
  top_paths: u8 = 10,
  faults: List<Fault> = [],
) -> List<PathReport> {
  report_of(Scenario { services, clients, faults }, Options { top_paths }).paths
}

fn summary(paths: [PathReport]) -> List<Text> {
  paths.map(each => "{each.path.join(">")} {each.amplification}")
}

fn slow_db() -> Service { Service { name: "db", workers: 99, work_ms: 10 } }

test "three attempts at each of three hops make 27" {
  web = Service { name: "web", workers: 9, calls: [to("api", 99, 3)] }
  api = Service { name: "api", workers: 9, calls: [to("db", 1, 3)] }
  paths = paths_of([web, api, slow_db()], [users(2, to("web", 999, 3))])
  expect summary(paths) == ["users>web>api>db 27", "users>web>api 9", "users>web 3"]
  expect (paths[0].requests, paths[0].attempts, paths[0].retries, paths[0].wasted_ms)
    == (2, 54, 36, 540)
}

test "two ways to a service are two paths, but two calls from one service are one" {
  api = Service { name: "api", workers: 9, calls: [to("db", 99), to("db", 99), to("auth", 99)] }
  auth = Service { name: "auth", workers: 9, calls: [to("db", 1, 3)] }
  paths = paths_of([api, auth, slow_db()], [users(1, to("api", 999))], 2)
  expect summary(paths) == ["users>api>auth>db 3", "users>api>db 2"]
}

test "a tie goes to the busier path, and then to the one that was taken first" {
  // Each has two extra attempts.
  early = Client { name: "early", per_second: 100, until_ms: 10, call: to("db", 1, 3) }
  late = Client { ..early, name: "late", from_ms: 10, until_ms: 20 }
  busy = Client { ..early, name: "busy", from_ms: 20, until_ms: 40, call: to("db", 1, 2) }
  expect summary(paths_of([slow_db()], [late, early, busy]))
    == ["busy>db 2", "early>db 3", "late>db 3"]
}

test "a client with no requests has no path" {
  idle = Client { ..users(1, to("db", 1, 5)), name: "idle", per_second: 0 }
  few = Client { ..users(1, to("db", 1, 2)), name: "few" }
  expect summary(paths_of([slow_db()], [idle, few, users(5, to("db", 1, 2))]))
    == ["users>db 2", "few>db 2"]
}

test "the path with the most extra attempts comes first, though a quiet one multiplies more" {
  db = Service { name: "db", workers: 10, work_ms: 1 }
  faults: List<Fault> = [Fault { service: "db", until_ms: 2000, error_percent: 100 }]
  clients: List<Client> = [
    Client { name: "quiet", per_second: 1, until_ms: 1000, call: to("db", 100, 5) },
    Client { name: "mid", per_second: 4, until_ms: 1000, call: to("db", 100, 2) },
    Client { name: "busy", per_second: 100, until_ms: 1000, call: to("db", 100, 2) },
  ]

  paths = paths_of([db], clients, 10, faults)
  expect summary(paths) == ["busy>db 2", "mid>db 2", "quiet>db 5"]
  expect paths.map(each => each.attempts) == [200, 8, 5]
  expect summary(paths_of([db], clients, 1, faults)) == ["busy>db 2"]
}

test "of the paths with fewer attempts than requests, the one that's short by most comes last" {
  db = Service { name: "db", workers: 10, work_ms: 1 }
  api = Service { ..db, name: "api", calls: [to("db", 50)] }
  busy = Client { name: "busy", per_second: 100, until_ms: 1000, call: to("api", 100) }
  quiet = Client { ..busy, name: "quiet", per_second: 2 }
  fault = Fault { service: "api", until_ms: 500, error_percent: 100 }
  paths = paths_of([api, db], [busy, quiet], faults: [fault])
  expect summary(paths) == ["busy>api 1", "quiet>api 1", "quiet>api>db 0.5", "busy>api>db 0.5"]
  expect paths.map(each => each.attempts) == [100, 2, 1, 50]
}
