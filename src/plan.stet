// A scenario that has been checked, with numbers in place of names.

import graph
import ./numbers { max_number }
import ./scenario { CallPolicy, Scenario }

pub type Problem =
  | repeated_name(Text)
  | unknown_service(Text)
  | cycle(List<Text>)
  | long_delays(Text)
  | budget_without_calls(Text)
  | percent_without_burst(Text)
  | missing_backoff(caller: Text, service: Text, setting: Text)
  | minimum_without_deadlines(Text)
  | unused_retry_after(Text)

pub Problem is Shown {
  fn text(self) -> Text {
    match self {
      :repeated_name(name) => "the name \"{name}\" is used twice"
      :unknown_service(name) => "there's no service named \"{name}\""
      :cycle(names) => "these services call each other in a cycle: {names.join(", ")}"
      :long_delays(name) => "the delays of the faults on \"{name}\" add up to over {max_number} ms"
      :budget_without_calls(name) =>
        "the service \"{name}\" has a retry budget but makes no calls: "
          + "a budget limits the retries that its owner sends, so it belongs on the callers"
      :percent_without_burst(name) =>
        "the retry budget of \"{name}\" has a burst of 0, so it allows no retries: "
          + "a percentage needs a burst of at least 1"
      :missing_backoff(caller, service, setting) =>
        "the call from \"{caller}\" to \"{service}\" has no backoff: {setting} needs backoff_ms"
      :minimum_without_deadlines(name) =>
        "the service \"{name}\" has a min_time_left_ms but doesn't honor deadlines: "
          + "a minimum needs honor_deadlines"
      :unused_retry_after(name) =>
        "the service \"{name}\" has a retry_after_ms but never rejects or drops an attempt: "
          + "it needs a queue_limit or honor_deadlines"
    }
  }
}

// An edge of the graph. Its ends are nodes: the services in order, and then the clients.
pub data Link { sender: Size, target: Size, policy: CallPolicy }

pub type LinkId = index of Plan.links

pub type Plan {
  pub readonly scenario: Scenario,
  pub readonly links: List<Link>,
  // These have an item for each node.
  pub readonly names: List<Text>,
  pub readonly links_from: List<List<LinkId>>,
  // The node of each of the scenario's faults.
  pub readonly fault_targets: List<Size>,
}
  claim is_wired(@scenario, @links, @links_from)
  // Only a plan can be run, so no other scenario gets a report.
  claim has_bursts(@scenario)
  claim every node in 0..@scenario.node_count() { has_backoffs(@scenario.policies_of(node)) }

// Whether the links say what the scenario does.
spec fn is_wired(scenario: Scenario, links: [Link], links_from: [List<LinkId>]) -> Bool {
  // A link leads to the service that its policy names.
  leads_right = every link in links {
    link.sender < scenario.node_count()
      and scenario.services.get(link.target) is some(service)
      and service.name == link.policy.service
  }

  // A node's links have it as their sender, and its policies, in order.
  leads_right and links_from.size == scenario.node_count() and every node, ids in links_from {
    every at, id in ids {
      links.get(Int(id)) is some(link)
        and link.sender == node
        and scenario.policies_of(node).get(at) == link.policy
    }
  }
}

// Whether each budget that earns retries can hold one.
spec fn has_bursts(scenario: Scenario) -> Bool {
  every node in 0..scenario.node_count() {
    if scenario.allowance_of(node) is some(allowed) and allowed.percent > 0 { allowed.burst >= 1 }
  }
}

// Whether each call that varies or lengthens its backoff has one.
spec fn has_backoffs(policies: [CallPolicy]) -> Bool {
  every policy in policies {
    if policy.jitter or (policy.max_backoff_ms else 0) > 0 { policy.backoff_ms >= 1 }
  }
}

pub fn Plan.new(take scenario: Scenario) -> Plan fails Problem {
  claim if succeeds { result.scenario == old scenario }

  // No call is left out.
  claim if succeeds {
    every node, ids in result.links_from { ids.size == result.scenario.policies_of(node).size }
  }

  names: List<Text> =
    scenario.services.map(service => service.name) + scenario.clients.map(client => client.name)
  var nodes = Map<Text, Size>()
  for node, name in names {
    invariant every known, at in nodes { names.get(at) == known }

    if nodes.has(name) { fail :repeated_name(name) }
    nodes[name] = node
  }

  policies = scenario.services.map(service => service.calls)
    + scenario.clients.map(client => List.filled(1, client.call))
  fault_targets = scenario.faults.map(fault => find_service(scenario, nodes, fault.service))
  refuse_percents_without_bursts(scenario, names)
  refuse_missing_backoffs(policies, names)
  links_from = List.filled(names.size, List<LinkId>())
  var plan = Plan { scenario, links: [], names, links_from, fault_targets }
  prove every node, outgoing in policies { outgoing == plan.scenario.policies_of(node) }
  for sender, outgoing in policies {
    invariant plan.scenario == old scenario and is_wired(plan.scenario, plan.links, plan.links_from)
    invariant every node, ids in plan.links_from {
      ids.size == if node < sender { policies[node].size } else { 0 }
    }

    for at, policy in outgoing {
      invariant plan.scenario == old scenario
        and is_wired(plan.scenario, plan.links, plan.links_from)
      invariant every node, ids in plan.links_from {
        ids.size
          == if node < sender { policies[node].size } else if node == sender { at } else { 0 }
      }

      target = find_service(plan.scenario, nodes, policy.service)
      plan.links.push(Link { sender, target, policy })
      plan.links_from[sender].push(LinkId.at(plan.links, plan.links.size - 1))
    }
  }

  plan.refuse_cycles()
  plan.refuse_long_delays()
  plan.refuse_budgets_without_calls()
  plan.refuse_minimums_without_deadlines()
  plan.refuse_unused_retry_afters()
  plan
}

// Such a budget would send no retries, and a customer would take a generous one for a cure.
fn refuse_percents_without_bursts(scenario: Scenario, names: [Text]) fails Problem {
  claim succeeds == has_bursts(scenario)

  budgets = scenario.services.map(service => service.retry_budget)
    + scenario.clients.map(client => client.retry_budget)
  for node, budget in budgets {
    if budget is some(allowed) and allowed.percent > 0 and allowed.burst == 0 {
      fail :percent_without_burst(names[node])
    }
  }
}

// A backoff of 0 stays 0 however it's doubled or jittered, and a customer would conclude that
// backoff doesn't help.
fn refuse_missing_backoffs(policies: [List<CallPolicy>], names: [Text]) fails Problem {
  claim succeeds == every outgoing in policies { has_backoffs(outgoing) }

  for node, outgoing in policies {
    for policy in outgoing {
      if policy.backoff_ms == 0 and (policy.jitter or (policy.max_backoff_ms else 0) > 0) {
        setting = if policy.jitter { "jitter" } else { "max_backoff_ms" }
        fail :missing_backoff(names[node], policy.service, setting)
      }
    }
  }
}

// Every job makes all of its calls, so a request that entered a cycle would never leave it.
fn Plan.refuse_cycles(self) fails Problem {
  calls = graph.Graph.of_lists(@links_from.map(ids => ids.map(id => Int(@links[id].target))))
  _ = calls.reverse_toposort() catch cycle { fail :cycle(cycle.nodes.map(node => @names[node])) }
}

// Each attempt can then move the clock by only a few times max_number, so no run can overflow it.
fn Plan.refuse_long_delays(self) fails Problem {
  var delays = List.filled(@scenario.services.size, 0)
  for index, node in @fault_targets {
    delays[node] += @scenario.faults[index].delay_ms
    if delays[node] > max_number { fail :long_delays(@names[node]) }
  }
}

// Such a budget would change nothing, and a customer would conclude that budgets don't help.
fn Plan.refuse_budgets_without_calls(self) fails Problem {
  for service in @scenario.services {
    if service.retry_budget is not none and service.calls.is_empty() {
      fail :budget_without_calls(service.name)
    }
  }
}

// Such a minimum would change nothing either.
fn Plan.refuse_minimums_without_deadlines(self) fails Problem {
  for service in @scenario.services {
    if service.min_time_left_ms > 0 and not service.honor_deadlines {
      fail :minimum_without_deadlines(service.name)
    }
  }
}

// Nor would a wait that only a rejection or a drop can ask for, at a service that has neither.
fn Plan.refuse_unused_retry_afters(self) fails Problem {
  for service in @scenario.services {
    if service.retry_after_ms > 0 and service.queue_limit is none and not service.honor_deadlines {
      fail :unused_retry_after(service.name)
    }
  }
}

// The node of the client at this position in the scenario.
pub fn Plan.client_node(self, client: Int) -> Int { @scenario.services.size + client }

// The position in the scenario of the client at this node.
pub fn Plan.client_at(self, node: Int) -> Size { node - @scenario.services.size }

fn find_service(scenario: Scenario, nodes: Map<Text, Size>, name: Str) -> Size fails Problem {
  proved require every known, node in nodes {
    if scenario.services.get(node) is some(service) { service.name == known }
  }

  claim if succeeds {
    scenario.services.get(result) is some(service) and service.name == name
  }

  if nodes.get(name) is some(node) and node < scenario.services.size { return node }
  fail :unknown_service(name)
}
