// Cuts a run into intervals, which show whether an outage outlasts its cause.

import ./history { AttemptId, History }
import ./options { Options }
import ./outcomes { Outcomes }
import ./plan { Plan }

pub data Interval {
  from_ms: Int,
  // The original requests that began in it, by how they ended later.
  requests: Outcomes = Outcomes(),
  services: List<Sample>,
}

// The attempts that reached a service in an interval, how many of those proved useful, and the
// length of its queue at the end.
pub data Sample { attempts: Int = 0, useful: Int = 0, queued: Int = 0 }

pub data TooManySamples { limit: Int }

pub TooManySamples is Shown {
  fn text(self) -> Text {
    "the timeline needs more than max_samples, which is {@limit}, so it needs a longer interval_ms"
  }
}

// The timeline goes on until the last client has stopped.
pub fn intervals_of(
  plan: Plan,
  history: History,
  is_useful: SideTable<AttemptId, Bool>,
  options: Options,
) -> List<Interval> fails TooManySamples {
  width = options.interval_ms
  count = (plan.scenario.clients.map(client => Int(client.until_ms)).max() else 0).ceil_div(width)
  service_count = plan.scenario.services.size
  if count * service_count > options.max_samples {
    fail TooManySamples { limit: options.max_samples }
  }

  var intervals = List.filled_by(count, index => Interval {
    from_ms: index * width,
    services: List.filled(service_count, Sample {}),
  })

  for record in history.calls {
    if record.parent is none {
      intervals[record.opened_ms / width].requests.add(record.call)
    }
  }

  // At first, `queued` is the change over the interval.
  for id: AttemptId, attempt in history.attempts {
    service = history.service_of(plan, id)
    if edit intervals.get(attempt.sent_ms / width) is some(interval) {
      interval.services[service].attempts += 1
      interval.services[service].useful += Int(is_useful[id])
      interval.services[service].queued += 1
    }

    if edit intervals.get(attempt.started_ms / width) is some(interval) {
      interval.services[service].queued -= 1
    }
  }

  for index in 1..count {
    for service in 0..service_count {
      intervals[index].services[service].queued += intervals[index - 1].services[service].queued
    }
  }

  intervals
}
