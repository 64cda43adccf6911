// What a run came to, for each client and each service.

part proofs/counting

import json { Json }
import ./call { Outcome }
import ./history { Attempt, AttemptId, CallRecord, History }
import ./options { Options }
import ./outcomes { Outcomes }
import ./paths { PathReport, worst_paths }
import ./plan { Plan }
import ./timeline { Interval }

pub data Report is Json {
  clients: List<ClientReport>,
  services: List<ServiceReport>,
  paths: List<PathReport>,
  timeline: List<Interval>,
}

pub data ClientReport { name: Text, requests: Outcomes = Outcomes(), retries: Retries }

pub data ServiceReport {
  name: Text,
  // Each attempt that arrived was rejected by a full queue, was dropped for lack of time, or became
  // a useful or a wasted job.
  attempts: Int = 0,
  rejected: Int = 0,
  dropped: Int = 0,
  useful: Work = Work {},
  wasted: Work = Work {},
  // The wasted jobs that replied after their own requester had given up.
  late_replies: Int = 0,
  retries: Retries,
}

// A job holds its worker for its own work, and then while it's blocked on its calls.
pub data Work { jobs: Int = 0, work_ms: Int = 0, blocked_ms: Int = 0 }

// The retries that a service or a client sent, those that only its budget stopped, and those that
// the attempt limit allowed and a deadline stopped.
pub data Retries { sent: Int, refused: Int, out_of_time: Int = 0 }

pub fn Report.new(plan: Plan, history: History, options: Options) -> Report {
  // Each original request is counted once, for its own client and under its own outcome.
  claim if succeeds {
    counts_requests(result.clients, plan, history, history.calls.size)
  }

  // Each attempt is counted once at its service, and so is its job's work, as useful or wasted.
  claim if succeeds {
    counts_work(result.services, plan, history, history.attempts.size)
  }

  is_useful = find_useful(history)
  Report {
    clients: report_clients(plan, history),
    services: report_services(plan, history, is_useful),
    paths: worst_paths(plan, history, is_useful, options.top_paths),
    timeline: timeline.intervals_of(plan, history, is_useful, options),
  }
}

// An attempt was useful if its good reply came in time, and so did that of each attempt above it.
fn find_useful(history: History) -> SideTable<AttemptId, Bool> {
  var is_useful = SideTable<AttemptId, Bool>.filled(history.attempts, false)
  for id: AttemptId, attempt in history.attempts {
    parent = history.calls[attempt.call].parent
    is_wanted = if parent is some(above) { is_useful[above] } else { true }
    is_useful[id] = attempt.is_ok and attempt.was_in_time and is_wanted
  }

  is_useful
}

fn report_clients(plan: Plan, history: History) -> List<ClientReport> {
  claim counts_requests(result, plan, history, history.calls.size)

  var clients = List<ClientReport>()
  for index, client in plan.scenario.clients {
    invariant clients.size == index and every at, done in clients {
      done.requests.total == 0
        and history.ledgers.get(plan.scenario.services.size + at) is some(ledger)
        and done.retries.sent == ledger.retries
    }

    retries = retries_of(history, plan.client_node(index))
    clients.push(ClientReport { name: client.name, retries })
  }

  for at, record in history.calls {
    invariant counts_requests(clients, plan, history, at)

    if record.parent is none {
      clients[plan.client_at(plan.links[record.link].sender)].requests.add(record.call)
    }
  }

  clients
}

fn report_services(
  plan: Plan,
  history: History,
  is_useful: SideTable<AttemptId, Bool>,
) -> List<ServiceReport> {
  claim counts_work(result, plan, history, history.attempts.size)

  var services = List<ServiceReport>()
  for node, service in plan.scenario.services {
    invariant services.size == node and every at, done in services {
      done == ServiceReport { name: done.name, retries: done.retries }
        and history.ledgers.get(at) is some(ledger)
        and done.retries.sent == ledger.retries
    }

    services.push(ServiceReport { name: service.name, retries: retries_of(history, node) })
  }

  for id: AttemptId, attempt in history.attempts {
    invariant counts_work(services, plan, history, Int(id))

    services[history.service_of(plan, id)].add(attempt, is_useful[id])
  }

  services
}

fn ServiceReport.add(edit self, attempt: Attempt, is_useful: Bool) {
  @attempts += 1
  match attempt.fate {
    :rejected => @rejected += 1
    :dropped => @dropped += 1
    :served => @add_job(attempt, is_useful)
  }
}

fn ServiceReport.add_job(edit self, attempt: Attempt, is_useful: Bool) {
  if not attempt.was_in_time { @late_replies += 1 }
  edit work = if is_useful { @useful } else { @wasted }
  work.jobs += 1
  work.work_ms += attempt.work_ms()
  work.blocked_ms += attempt.replied_ms - attempt.worked_ms
}

fn retries_of(history: History, node: Int) -> Retries {
  ledger = history.ledgers[node]
  Retries { sent: ledger.retries, refused: ledger.refusals, out_of_time: ledger.out_of_time }
}
