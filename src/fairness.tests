// Checks that nobody is favored when attempts compete for a service that has too little room.

import ./engine
import ./options { Options }
import ./plan { Plan }
import ./report { Report }
import ./samples { to }
import ./scenario { CallPolicy, Client, Scenario, Service }

fn report_of(scenario: Scenario) -> Report {
  plan = Plan(scenario)
  Report(plan, engine.run(plan, 1_000_000), Options {})
}

test "two clients with the same settings get the same preview, though one is listed first" {
  db = Service { name: "db", workers: 30, queue_limit: 100, work_ms: 8, work_spread_ms: 4 }
  call = CallPolicy { ..to("db", 2000, 3), backoff_ms: 50, jitter: true }
  web = Client { name: "web", per_second: 2000, until_ms: 5000, random_arrivals: true, call }
  report = report_of(Scenario { services: [db], clients: [web, Client { ..web, name: "app" }] })

  // Each makes 10,000 requests, so this is 3 points.
  expect (report.clients[0].requests.succeeded - report.clients[1].requests.succeeded).abs() <= 300
  expect report.paths[0].amplification - report.paths[1].amplification <= 0.05
}
