// What a run came to, for each client and each service.

import json { Json }
import ./history { Attempt, AttemptId, History }
import ./options { Options }
import ./outcomes { Outcomes }
import ./paths { PathReport, worst_paths }
import ./plan { Plan }
import ./timeline { Interval }

pub data Report is Json {
  clients: List<ClientReport>,
  services: List<ServiceReport>,
  paths: List<PathReport>,
  timeline: List<Interval>,
}

pub data ClientReport { name: Text, requests: Outcomes = Outcomes(), retries: Retries }

pub data ServiceReport {
  name: Text,
  // Each attempt that arrived was rejected by a full queue, or became a useful or a wasted job.
  attempts: Int = 0,
  rejected: Int = 0,
  useful: Work = Work {},
  wasted: Work = Work {},
  // The wasted jobs that replied after their own requester had given up.
  late_replies: Int = 0,
  retries: Retries,
}

// A job holds its worker for its own work, and then while it's blocked on its calls.
pub data Work { jobs: Int = 0, work_ms: Int = 0, blocked_ms: Int = 0 }

// The retries that a service or a client sent, and those that only its budget stopped.
pub data Retries { sent: Int, refused: Int }

pub fn Report.new(plan: Plan, history: History, options: Options) -> Report {
  is_useful = find_useful(history)
  Report {
    clients: report_clients(plan, history),
    services: report_services(plan, history, is_useful),
    paths: worst_paths(plan, history, is_useful, options.top_paths),
    timeline: timeline.intervals_of(plan, history, is_useful, options),
  }
}

// An attempt was useful if its good reply came in time, and so did that of each attempt above it.
fn find_useful(history: History) -> SideTable<AttemptId, Bool> {
  var is_useful = SideTable<AttemptId, Bool>.filled(history.attempts, false)
  for id: AttemptId, attempt in history.attempts {
    parent = history.calls[attempt.call].parent
    is_wanted = if parent is some(above) { is_useful[above] } else { true }
    is_useful[id] = attempt.is_ok and attempt.was_in_time and is_wanted
  }

  is_useful
}

fn report_clients(plan: Plan, history: History) -> List<ClientReport> {
  var clients = List<ClientReport>()
  for index, client in plan.scenario.clients {
    retries = retries_of(history, plan.client_node(index))
    clients.push(ClientReport { name: client.name, retries })
  }

  for record in history.calls {
    if record.parent is none {
      clients[plan.client_at(plan.links[record.link].sender)].requests.add(record.call)
    }
  }

  clients
}

fn report_services(
  plan: Plan,
  history: History,
  is_useful: SideTable<AttemptId, Bool>,
) -> List<ServiceReport> {
  var services = List<ServiceReport>()
  for node, service in plan.scenario.services {
    services.push(ServiceReport { name: service.name, retries: retries_of(history, node) })
  }

  for id: AttemptId, attempt in history.attempts {
    services[plan.links[history.calls[attempt.call].link].target].add(attempt, is_useful[id])
  }

  services
}

fn ServiceReport.add(edit self, attempt: Attempt, is_useful: Bool) {
  @attempts += 1
  if attempt.is_rejected {
    @rejected += 1
    return
  }

  if not attempt.was_in_time { @late_replies += 1 }
  edit work = if is_useful { @useful } else { @wasted }
  work.jobs += 1
  work.work_ms += attempt.work_ms()
  work.blocked_ms += attempt.replied_ms - attempt.worked_ms
}

fn retries_of(history: History, node: Int) -> Retries {
  Retries { sent: history.budgets[node].retries, refused: history.budgets[node].refusals }
}
