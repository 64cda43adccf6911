import ./engine
import ./options { Options }
import ./report { Report }
import ./samples { to, users }
import ./scenario { Client, Scenario, Service }

fn paths_of(
  services: List<Service>,
  clients: List<Client>,
  top_paths: u8 = 10,
) -> List<PathReport> {
  plan = Plan(Scenario { services, clients })
  Report(plan, engine.run(plan, 1000), Options { top_paths }).paths
}

fn summary(paths: [PathReport]) -> List<Text> {
  paths.map(each => "{each.path.join(">")} {each.amplification}")
}

fn slow_db() -> Service { Service { name: "db", workers: 99, work_ms: 10 } }

test "three attempts at each of three hops make 27" {
  web = Service { name: "web", workers: 9, calls: [to("api", 99, 3)] }
  api = Service { name: "api", workers: 9, calls: [to("db", 1, 3)] }
  paths = paths_of([web, api, slow_db()], [users(2, to("web", 999, 3))])
  expect summary(paths) == ["users>web>api>db 27", "users>web>api 9", "users>web 3"]
  expect (paths[0].requests, paths[0].attempts, paths[0].retries, paths[0].wasted_ms)
    == (2, 54, 36, 540)
}

test "two ways to a service are two paths, but two calls from one service are one" {
  api = Service { name: "api", workers: 9, calls: [to("db", 99), to("db", 99), to("auth", 99)] }
  auth = Service { name: "auth", workers: 9, calls: [to("db", 1, 3)] }
  paths = paths_of([api, auth, slow_db()], [users(1, to("api", 999))], 2)
  expect summary(paths) == ["users>api>auth>db 3", "users>api>db 2"]
}

test "a tie goes to the busier path, and a client with no requests has none" {
  idle = Client { ..users(0, to("db", 1, 5)), name: "idle" }
  few = Client { ..users(1, to("db", 1, 2)), name: "few" }
  expect summary(paths_of([slow_db()], [idle, few, users(5, to("db", 1, 2))]))
    == ["users>db 2", "few>db 2"]
}
