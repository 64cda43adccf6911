// What the backend supplies, as it's written in JSON. plan.stet checks how the parts fit together.

import json { Json }
import random { Rng }
import ./budget { Allowance }
import ./numbers { Count, Percent, Positive }

pub type Name = Text where not it.is_empty(), "can't be empty"

pub data Scenario is Json {
  services: List<Service> = [],
  clients: List<Client> = [],
  faults: List<Fault> = [],
  seed: Int = 0,
}

// A job holds a worker while it does its own work, and then while it makes its calls.
pub data Service {
  name: Name,
  workers: Positive,
  // How many attempts may wait for a worker. With none, any number may.
  queue_limit: Count? = none,
  // A job's own work takes work_ms, and a random time from 0 to work_spread_ms.
  work_ms: Count = 0,
  work_spread_ms: Count = 0,
  // They're made in turn, and the first to fail or time out fails the job.
  calls: List<CallPolicy> = [],
  // Whether to make them all at once instead, in a random order, and wait for every one to end.
  parallel_calls: Bool = false,
  retry_budget: Allowance? = none,
  // Whether each job has a deadline, which is when its attempt expires. A job is then dropped, and
  // not started, if it has no time left or less than min_time_left_ms. Its calls have that deadline
  // too, and if it has come, the job makes none and fails.
  honor_deadlines: Bool = false,
  min_time_left_ms: Count = 0,
  // How long a rejection or a drop asks its sender to wait. The retry waits the longer of this and
  // its own backoff.
  retry_after_ms: Count = 0,
}

// A source of original requests. It keeps to its rate however earlier requests fare.
pub data Client {
  name: Name,
  per_second: Count,
  from_ms: Count = 0,
  until_ms: Count,
  // Whether its requests come at random times, and not evenly spaced. There are just as many.
  random_arrivals: Bool = false,
  call: CallPolicy,
  retry_budget: Allowance? = none,
}
  where from_ms <= until_ms, "until_ms can't be before from_ms",
    from_ms != until_ms, "until_ms can't equal from_ms, or the client would last no time"

pub data CallPolicy {
  service: Name,
  // For each attempt, including its time in the queue.
  timeout_ms: Positive,
  // For the whole call, from its first attempt, including its backoffs. With 0, there's none.
  deadline_ms: Count = 0,
  // This counts the first attempt, so 1 means no retries.
  max_attempts: Positive = 1,
  // The wait before the first retry. It doubles for each later one, up to max_backoff_ms, and stays
  // the same if that's none.
  backoff_ms: Count = 0,
  max_backoff_ms: Count? = none,
  // Whether to wait a random time from 0 to the backoff, and not all of it.
  jitter: Bool = false,
} where backoff_ms <= (max_backoff_ms else backoff_ms), "max_backoff_ms can't be below backoff_ms"

// A fault affects the jobs that get a worker from from_ms until just before until_ms. Where faults
// overlap, their delays add up, and so do their percentages.
pub data Fault {
  service: Name,
  from_ms: Count = 0,
  until_ms: Count,
  // This is added to each job's own work.
  delay_ms: Count = 0,
  // The share of jobs that fail after their own work, without making their calls.
  error_percent: Percent = 0,
}
  where from_ms <= until_ms, "until_ms can't be before from_ms",
    from_ms != until_ms, "until_ms can't equal from_ms, or the fault would last no time"

// What a service and a client have in common, as senders of calls.
pub data Node { name: Text, policies: List<CallPolicy>, allowance: Allowance? }

// The services in order, and then the clients. Elsewhere, a node goes by its position in this list.
pub fn Scenario.nodes(self) -> List<Node> {
  claim @has_nodes(result)

  services = @services.map(service => Node {
    name: service.name,
    policies: service.calls,
    allowance: service.retry_budget,
  })

  services + @clients.map(client => Node {
    name: client.name,
    policies: [client.call],
    allowance: client.retry_budget,
  })
}

// Claims speak of the nodes in these terms, which go by the scenario alone.
pub spec fn Scenario.node_count(self) -> Int { @services.size + @clients.size }

pub spec fn Scenario.policies_of(self, node: Int) -> [CallPolicy] {
  if @services.get(node) is some(service) { return service.calls }
  if @clients.get(node - @services.size) is some(client) { [client.call] } else { [] }
}

pub spec fn Scenario.allowance_of(self, node: Int) -> Allowance? {
  if @services.get(node) is some(service) { return service.retry_budget }
  (try @clients.get(node - @services.size)).retry_budget
}

pub spec fn Scenario.has_nodes(self, nodes: [Node]) -> Bool {
  nodes.size == @node_count() and every at, node in nodes {
    node.policies == @policies_of(at)
      and node.allowance == @allowance_of(at)
      and if @services.get(at) is some(service) { node.name == service.name }
  }
}

// How many requests a client makes: those that fit in its time, if they're evenly spaced.
pub fn Client.request_count(self) -> Int {
  claim 1000 * (result - 1) < (@until_ms - @from_ms) * @per_second <= 1000 * result

  ((@until_ms - @from_ms) * @per_second).ceil_div(1000)
}

// The wait before a retry, after `failures` attempts have failed or timed out.
pub fn CallPolicy.backoff(self, failures: Int) -> Int {
  claim @backoff_ms <= result <= (@max_backoff_ms else @backoff_ms)

  longest = @max_backoff_ms else @backoff_ms
  var wait: Int = @backoff_ms
  for _ in 1..failures {
    if wait == 0 or wait == longest { break }
    wait = min(2 * wait, longest)
  }

  wait
}

// A retry's own wait, which is drawn from its backoff if the policy has jitter.
pub fn CallPolicy.draw_wait(self, backoff: Count, edit dice: Rng) -> Int {
  claim 0 <= result <= backoff and (@jitter or result == backoff)

  if @jitter { dice.between(0, backoff) } else { backoff }
}
