// Finds the call paths that add the most load.

import ./history { AttemptId, History }
import ./plan { Plan }

pub data PathReport {
  // A client, and then each service on the way.
  path: List<Text>,
  // The attempts that reached the last service by this path, for each of the client's requests.
  amplification: F64,
  requests: Int,
  attempts: Int,
  // How many of those were retries of the last hop. The other extra ones come from further up.
  retries: Int,
  // The last service's own work on them that was wasted.
  wasted_ms: Int,
}

// A path, as the one before it and one more node. The graph can have exponentially many, so only
// those that an attempt took are made.
data Branch {
  before: Size?,
  node: Size,
  requests: Size,
  attempts: Size = 0,
  retries: Int = 0,
  wasted_ms: Int = 0,
}

// It's negative if some of the client's requests never got this far, and retries didn't make up
// for them.
fn Branch.extra_attempts(self) -> Int { @attempts - @requests }

spec fn PathReport.is_of(self, branch: Branch, plan: Plan, branches: [Branch]) -> Bool {
  @path == names_along(plan, branches, branch)
    and @attempts == branch.attempts
    and @requests == branch.requests
}

// Returns at most `count` paths, the worst first.
pub fn worst_paths(
  plan: Plan,
  history: History,
  is_useful: SideTable<AttemptId, Bool>,
  count: Size,
) -> List<PathReport> {
  spec candidates = grow_branches(plan, history, is_useful)

  // A path that an attempt took is left out only for lack of room, and then it has no more extra
  // attempts than any that's in.
  claim every branch in candidates {
    if branch.attempts > 0 and not result.any(shown => shown.is_of(branch, plan, candidates)) {
      result.size == count and every shown in result {
        branch.attempts - branch.requests <= shown.attempts - shown.requests
      }
    }
  }

  // Those with the most extra attempts come first.
  claim every at, shown in result {
    every later in result[at..] {
      later.attempts - later.requests <= shown.attempts - shown.requests
    }
  }

  branches = grow_branches(plan, history, is_useful)
  var taken = branches.filter(branch => branch.attempts > 0)
  taken.sort_with(is_worse)
  taken.first_items(count).map(branch => PathReport {
    path: names_along(plan, branches, branch),
    amplification: F64(branch.attempts) / F64(branch.requests),
    requests: branch.requests,
    attempts: branch.attempts,
    retries: branch.retries,
    wasted_ms: branch.wasted_ms,
  })
}

// The first branches are the clients, in order.
fn grow_branches(
  plan: Plan,
  history: History,
  is_useful: SideTable<AttemptId, Bool>,
) -> List<Branch> {
  var branches = List<Branch>()
  for index, client in plan.scenario.clients {
    node = plan.client_node(index)
    branches.push(Branch { before: none, node, requests: client.request_count() })
  }

  var known = Map<(Size, Size), Size>()
  var branch_of = SideTable<AttemptId, Size>.filled(history.attempts, 0)
  for id: AttemptId, attempt in history.attempts {
    link = history.link_of(plan, attempt.call)
    before: Size = if history.calls[attempt.call].parent is some(parent) {
      branch_of[parent]
    } else {
      plan.client_at(link.sender)
    }

    at = known.get_or_insert((before, link.target), branches.size)
    if at == branches.size {
      branches.push(Branch { before, node: link.target, requests: branches[before].requests })
    }

    branch_of[id] = at
    edit branch = branches[at]
    branch.attempts += 1
    if attempt.number > 1 { branch.retries += 1 }
    if not is_useful[id] { branch.wasted_ms += attempt.work_ms() }
  }

  branches
}

// The sort is stable, so of two that are equal in both, the one that was taken first stays first.
fn is_worse(a: Branch, b: Branch) -> Bool {
  (a.extra_attempts(), a.attempts) > (b.extra_attempts(), b.attempts)
}

fn names_along(plan: Plan, branches: [Branch], last: Branch) -> List<Text> {
  var names = List<Text>(), branch = last
  loop {
    names.push(plan.names[branch.node])
    branch = branches[branch.before else break]
  }

  names.reversed()
}
