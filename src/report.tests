import ./budget { Allowance }
import ./runs { report_of }
import ./samples { to, users }
import ./scenario { Scenario, Service }

test "each request and each attempt is counted once" {
  db = Service { name: "db", workers: 1, queue_limit: 1, work_ms: 30 }
  report = report_of(Scenario { services: [db], clients: [users(3, to("db", 40))] })
  requests = report.clients[0].requests
  expect (requests.total, requests.succeeded, requests.failed, requests.timed_out) == (3, 1, 1, 1)
  expect report.services[0] == ServiceReport {
    name: "db",
    attempts: 3,
    rejected: 1,
    useful: Work { jobs: 1, work_ms: 30 },
    wasted: Work { jobs: 1, work_ms: 30 },
    late_replies: 1,
    retries: Retries { sent: 0, refused: 0 },
  }
}

test "a prompt reply is wasted if a requester further up has given up" {
  api = Service { name: "api", workers: 1, work_ms: 2, calls: [to("db", 50)] }
  db = Service { name: "db", workers: 1, work_ms: 10 }
  report = report_of(Scenario { services: [api, db], clients: [users(1, to("api", 5))] })
  expect report.services[0].wasted == Work { jobs: 1, work_ms: 2, blocked_ms: 10 }
  expect report.services[1].wasted == Work { jobs: 1, work_ms: 10 }
  expect report.services.map(service => service.late_replies) == [1, 0]
}

test "a good reply is wasted if its requester's next call fails" {
  api = Service { name: "api", workers: 1, calls: [to("db", 50), to("db", 5)] }
  db = Service { name: "db", workers: 1, work_ms: 10 }
  report = report_of(Scenario { services: [api, db], clients: [users(1, to("api", 99))] })
  expect report.services[1].wasted.jobs == 2
}

test "a service's budget covers all of its jobs, and not its client's retries" {
  retry_budget = Allowance { percent: 0, burst: 1 }
  api = Service { name: "api", workers: 9, calls: [to("db", 5, 3)], retry_budget }
  db = Service { name: "db", workers: 9, work_ms: 10 }
  report = report_of(Scenario { services: [api, db], clients: [users(1, to("api", 99, 3))] })
  expect report.clients[0].retries == Retries { sent: 2, refused: 0 }
  expect report.services[0].retries == Retries { sent: 1, refused: 3 }
  expect report.services[1].attempts == 4
}
