// Short ways to write a scenario in a test.

import ./numbers { Positive }
import ./scenario { CallPolicy, Client, Name }

pub fn to(service: Name, timeout_ms: Positive, max_attempts: Positive = 1) -> CallPolicy {
  CallPolicy { service, timeout_ms, max_attempts }
}

// A client that makes a request every 10 ms, from 0.
pub fn users(requests: u16, take call: CallPolicy) -> Client {
  Client { name: "users", per_second: 100, until_ms: 10 * Int(requests), call }
}
