// What the backend chooses, whatever the customer's scenario says.

import json { Json }
import ./numbers { Count, Positive }

pub data Options is Json {
  // A run's time and memory grow with its attempts, which retries can multiply at every hop.
  max_attempts: Positive = 1_000_000,
  top_paths: Count = 10,
  interval_ms: Positive = 1000,
  // The timeline has a sample for each service in each interval.
  max_samples: Positive = 100_000,
}
