// What can be wrong with a scenario whose settings are each right by themselves. `Plan.new` decides
// the order of the checks.

import graph
import ./budget { Allowance }
import ./numbers { max_number }
import ./scenario { CallPolicy, Fault, Node, Service }

pub type Problem =
  | repeated_name(Text)
  | unknown_service(Text)
  | cycle(List<Text>)
  | long_delays(Text)
  | budget_without_calls(Text)
  | percent_without_burst(Text)
  | missing_backoff(caller: Text, service: Text, setting: Text)
  | minimum_without_deadlines(Text)
  | unused_retry_after(Text)

pub Problem is Shown {
  fn text(self) -> Text {
    match self {
      :repeated_name(name) => "the name \"{name}\" is used twice"
      :unknown_service(name) => "there's no service named \"{name}\""
      :cycle(names) => "these services call each other in a cycle: {names.join(", ")}"
      :long_delays(name) => "the delays of the faults on \"{name}\" add up to over {max_number} ms"
      :budget_without_calls(name) =>
        "the service \"{name}\" has a retry budget but makes no calls: "
          + "a budget limits the retries that its owner sends, so it belongs on the callers"
      :percent_without_burst(name) =>
        "the retry budget of \"{name}\" has a burst of 0, so it allows no retries: "
          + "a percentage needs a burst of at least 1"
      :missing_backoff(caller, service, setting) =>
        "the call from \"{caller}\" to \"{service}\" has no backoff: {setting} needs backoff_ms"
      :minimum_without_deadlines(name) =>
        "the service \"{name}\" has a min_time_left_ms but doesn't honor deadlines: "
          + "a minimum needs honor_deadlines"
      :unused_retry_after(name) =>
        "the service \"{name}\" has a retry_after_ms but never rejects or drops an attempt: "
          + "it needs a queue_limit or honor_deadlines"
    }
  }
}

// Whether a budget that earns retries can hold one.
pub spec fn has_burst(allowance: Allowance?) -> Bool {
  if allowance is some(allowed) and allowed.percent > 0 { allowed.burst >= 1 }
}

// Whether each call that varies or lengthens its backoff has one.
pub spec fn has_backoffs(policies: [CallPolicy]) -> Bool {
  every policy in policies {
    if policy.jitter or (policy.max_backoff_ms else 0) > 0 { policy.backoff_ms >= 1 }
  }
}

// Such a budget would send no retries, and a customer would take a generous one for a cure.
pub fn refuse_percents_without_bursts(nodes: [Node]) fails Problem {
  claim succeeds == every node in nodes { has_burst(node.allowance) }

  for node in nodes {
    if node.allowance is some(allowed) and allowed.percent > 0 and allowed.burst == 0 {
      fail :percent_without_burst(node.name)
    }
  }
}

// A backoff of 0 stays 0 however it's doubled or jittered, and a customer would conclude that
// backoff doesn't help.
pub fn refuse_missing_backoffs(nodes: [Node]) fails Problem {
  claim succeeds == every node in nodes { has_backoffs(node.policies) }

  for node in nodes {
    for policy in node.policies {
      if policy.backoff_ms == 0 and (policy.jitter or (policy.max_backoff_ms else 0) > 0) {
        setting = if policy.jitter { "jitter" } else { "max_backoff_ms" }
        fail :missing_backoff(node.name, policy.service, setting)
      }
    }
  }
}

// Every job makes all of its calls, so a request that entered a cycle would never leave it.
// `callees` has the nodes that each node calls.
pub fn refuse_cycles(nodes: [Node], callees: [List<Int>]) fails Problem {
  _ = graph.Graph.of_lists(callees).reverse_toposort() catch cycle {
    fail :cycle(cycle.nodes.map(node => nodes[node].name))
  }
}

// Each attempt can then move the clock by only a few times max_number, so no run can overflow it.
// `targets` has the node of each fault.
pub fn refuse_long_delays(nodes: [Node], faults: [Fault], targets: [Size]) fails Problem {
  var delays = List.filled(nodes.size, 0)
  for index, node in targets {
    delays[node] += faults[index].delay_ms
    if delays[node] > max_number { fail :long_delays(nodes[node].name) }
  }
}

// Each of these settings would change nothing, and a customer would conclude that it doesn't help.
// All of the services are searched for one kind before the next.
pub fn refuse_unused_settings(services: [Service]) fails Problem {
  if services.first_where(has_budget_without_calls) is some(service) {
    fail :budget_without_calls(service.name)
  }

  if services.first_where(has_minimum_without_deadlines) is some(service) {
    fail :minimum_without_deadlines(service.name)
  }

  if services.first_where(has_unused_retry_after) is some(service) {
    fail :unused_retry_after(service.name)
  }
}

fn has_budget_without_calls(service: Service) -> Bool {
  service.retry_budget is not none and service.calls.is_empty()
}

fn has_minimum_without_deadlines(service: Service) -> Bool {
  service.min_time_left_ms > 0 and not service.honor_deadlines
}

// Only a rejection or a drop can ask for a wait.
fn has_unused_retry_after(service: Service) -> Bool {
  service.retry_after_ms > 0 and service.queue_limit is none and not service.honor_deadlines
}
