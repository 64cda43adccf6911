// The terms in which the report claims to count everything once. Each is about the first `done`
// calls or attempts of a history.

part of report

spec fn counts_requests(clients: [ClientReport], plan: Plan, history: History, done: Size) -> Bool {
  calls = history.calls[..min(done, history.calls.size)]
  clients.size == plan.scenario.clients.size and every index, client in clients {
    node = plan.scenario.services.size + index
    client.requests.total == calls.count(record => record.is_request_by(plan, node))
      and client.requests.succeeded == count_ended(calls, plan, node, :success)
      and client.requests.failed == count_ended(calls, plan, node, :failure)
      and client.requests.timed_out == count_ended(calls, plan, node, :timeout)
      and history.ledgers.get(node) is some(ledger)
      and client.retries.sent == ledger.retries
  }
}

spec fn count_ended(calls: [CallRecord], plan: Plan, node: Int, outcome: Outcome) -> Int {
  calls.count(record => record.is_request_by(plan, node) and record.call.state == :ended(outcome))
}

spec fn counts_work(services: [ServiceReport], plan: Plan, history: History, done: Size) -> Bool {
  attempts = history.attempts[..min(done, history.attempts.size)]
  services.size == plan.scenario.services.size and every node, service in services {
    arrived = attempts.filter(attempt => attempt.target(plan, history.calls) == node)
    service.attempts == arrived.size
      and service.rejected == arrived.count(attempt => attempt.fate is :rejected)
      and service.dropped == arrived.count(attempt => attempt.fate is :dropped)
      and service.useful.jobs + service.wasted.jobs
        == arrived.size - service.rejected - service.dropped
      and service.useful.work_ms + service.wasted.work_ms
        == arrived.sum(job => if job.fate is :served { job.worked_ms - job.started_ms } else { 0 })
      and history.ledgers.get(node) is some(ledger)
      and service.retries.sent == ledger.retries
  }
}
