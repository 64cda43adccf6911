// A scenario that has been checked, with numbers in place of names.

import ./budget { Allowance }
import ./problems { Problem, has_backoffs, has_burst }
import ./scenario { CallPolicy, Node, Scenario }

// An edge of the graph. Its ends are positions in `Scenario.nodes`.
pub data Link { sender: Size, target: Size, policy: CallPolicy }

pub type LinkId = index of Plan.links

pub type Plan {
  pub readonly scenario: Scenario,
  pub readonly links: List<Link>,
  // These have an item for each node.
  pub readonly names: List<Text>,
  pub readonly allowances: List<Allowance?>,
  pub readonly links_from: List<List<LinkId>>,
  // The node of each of the scenario's faults.
  pub readonly fault_targets: List<Size>,
}
  claim is_wired(@scenario, @links, @links_from)
  claim @allowances.size == @scenario.node_count()
    and every node, allowance in @allowances { allowance == @scenario.allowance_of(node) }
  // Only a plan can be run, so no other scenario gets a report.
  claim every node in 0..@scenario.node_count() { has_burst(@scenario.allowance_of(node)) }
  claim every node in 0..@scenario.node_count() { has_backoffs(@scenario.policies_of(node)) }

// Whether the links say what the scenario does.
spec fn is_wired(scenario: Scenario, links: [Link], links_from: [List<LinkId>]) -> Bool {
  // A link leads to the service that its policy names.
  leads_right = every link in links {
    link.sender < scenario.node_count()
      and scenario.services.get(link.target) is some(service)
      and service.name == link.policy.service
  }

  // A node's links have it as their sender, and its policies, in order.
  leads_right and links_from.size == scenario.node_count() and every node, ids in links_from {
    every at, id in ids {
      links.get(Int(id)) is some(link)
        and link.sender == node
        and scenario.policies_of(node).get(at) == link.policy
    }
  }
}

pub fn Plan.new(take scenario: Scenario) -> Plan fails Problem {
  claim if succeeds { result.scenario == old scenario }

  // No call is left out.
  claim if succeeds {
    every node, ids in result.links_from { ids.size == result.scenario.policies_of(node).size }
  }

  // Each of these steps can fail, and a customer sees only the first problem. So their order
  // decides which message that is, and has to stay as it is.
  nodes = scenario.nodes()
  numbers = number_nodes(nodes)
  fault_targets = scenario.faults.map(fault => find_service(scenario, numbers, fault.service))
  problems.refuse_percents_without_bursts(nodes)
  problems.refuse_missing_backoffs(nodes)

  var plan = Plan {
    scenario,
    links: [],
    names: nodes.map(node => node.name),
    allowances: nodes.map(node => node.allowance),
    links_from: List.filled(nodes.size, List<LinkId>()),
    fault_targets,
  }

  plan.wire(nodes, numbers)
  problems.refuse_cycles(nodes, plan.callees())
  problems.refuse_long_delays(nodes, plan.scenario.faults, plan.fault_targets)
  problems.refuse_unused_settings(plan.scenario.services)
  plan
}

// The node of the client at this position in the scenario.
pub fn Plan.client_node(self, client: Int) -> Int { @scenario.services.size + client }

// The position in the scenario of the client at this node.
pub fn Plan.client_at(self, node: Int) -> Size { node - @scenario.services.size }

// Gives each node's position by its name, and fails if two have the same one.
fn number_nodes(nodes: [Node]) -> Map<Str, Size> fails Problem {
  claim if succeeds {
    every name, at in result { nodes.get(at) is some(node) and node.name == name }
  }

  var numbers = Map<Str, Size>()
  for at, node in nodes {
    if numbers.has(node.name) { fail :repeated_name(node.name) }
    numbers[node.name] = at
  }

  numbers
}

// Whether each number that's a service's goes by that service's name.
spec fn numbers_services(scenario: Scenario, numbers: Map<Str, Size>) -> Bool {
  every name, node in numbers {
    if scenario.services.get(node) is some(service) { service.name == name }
  }
}

fn find_service(scenario: Scenario, numbers: Map<Str, Size>, name: Str) -> Size fails Problem {
  proved require numbers_services(scenario, numbers)
  claim if succeeds {
    scenario.services.get(result) is some(service) and service.name == name
  }

  if numbers.get(name) is some(node) and node < scenario.services.size { return node }
  fail :unknown_service(name)
}

// Makes a link for each call, and fails if there's no such service.
fn Plan.wire(edit self, nodes: [Node], numbers: Map<Str, Size>) fails Problem {
  proved require @scenario.has_nodes(nodes) and numbers_services(@scenario, numbers)
  proved require every ids in @links_from { ids.is_empty() }
  claim @scenario == old @scenario
  claim if succeeds {
    every node, ids in @links_from { ids.size == @scenario.policies_of(node).size }
  }

  for sender, caller in nodes {
    for at, policy in caller.policies {
      invariant every node, ids in @links_from {
        ids.size
          == if node < sender { nodes[node].policies.size } else if node == sender { at } else { 0 }
      }

      target = find_service(@scenario, numbers, policy.service)
      @links.push(Link { sender, target, policy })
      @links_from[sender].push(LinkId.at(@links, @links.size - 1))
    }
  }
}

// The nodes that each node calls.
fn Plan.callees(self) -> List<List<Int>> {
  @links_from.map(ids => ids.map(id => Int(@links[id].target)))
}
