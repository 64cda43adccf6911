package retrystorm

// Options are what the backend chooses, whatever a customer's scenario says. A zero means the default.
type Options struct {
	// MaxAttempts limits the attempts in a whole run, and so its time and memory. The default is 1,000,000.
	MaxAttempts int64 `json:"max_attempts,omitempty"`
	// TopPaths is how many call paths to report. The default is 10.
	TopPaths int64 `json:"top_paths,omitempty"`
	// IntervalMs is the length of the timeline's intervals. The default is 1,000.
	IntervalMs int64 `json:"interval_ms,omitempty"`
	// MaxSamples limits the timeline's intervals times its services. The default is 100,000.
	MaxSamples int64 `json:"max_samples,omitempty"`
}

// A Scenario is a graph of services and the load on it. Numbers run from 0 to 1,000,000,000.
type Scenario struct {
	Services []Service `json:"services,omitempty"`
	Clients  []Client  `json:"clients,omitempty"`
	Faults   []Fault   `json:"faults,omitempty"`
	// Seed decides whatever is random, including the order of attempts that are sent in the same
	// millisecond. It may be any number. A report is one draw, so run several seeds before you call
	// settings safe or blame an edit.
	Seed int64 `json:"seed,omitempty"`
}

// names lists every name that the scenario gives or refers to.
func (scenario Scenario) names() (names []string) {
	for _, service := range scenario.Services {
		names = append(names, service.Name)
		for _, call := range service.Calls {
			names = append(names, call.Service)
		}
	}
	for _, client := range scenario.Clients {
		names = append(names, client.Name, client.Call.Service)
	}
	for _, fault := range scenario.Faults {
		names = append(names, fault.Service)
	}
	return names
}

// A Service runs a job for each attempt that it accepts. The job holds a worker while it does its own
// work, and then while it makes its calls.
type Service struct {
	Name    string `json:"name"`
	Workers int64  `json:"workers"`
	// QueueLimit is how many attempts may wait for a worker. If it's nil, any number may.
	QueueLimit *int64 `json:"queue_limit,omitempty"`
	// A job's own work takes WorkMs, and a random time from 0 to WorkSpreadMs.
	WorkMs       int64 `json:"work_ms,omitempty"`
	WorkSpreadMs int64 `json:"work_spread_ms,omitempty"`
	// Calls are made in turn, and the first to fail or time out fails the job.
	Calls []CallPolicy `json:"calls,omitempty"`
	// ParallelCalls makes them all at once instead, in a random order, and waits for every one to end.
	ParallelCalls bool `json:"parallel_calls,omitempty"`
	// RetryBudget limits the retries that this service sends. If it's nil, only MaxAttempts does.
	// A service that makes no calls can't have one.
	RetryBudget *RetryBudget `json:"retry_budget,omitempty"`
	// HonorDeadlines gives each job a deadline, which is when its attempt expires. When the job would
	// get a worker, it's dropped if it has no time left, or less than MinTimeLeftMs. Its calls have
	// that deadline too, or their own if that's sooner. If it has come, the job makes none and fails.
	HonorDeadlines bool `json:"honor_deadlines,omitempty"`
	// MinTimeLeftMs can be above 0 only with HonorDeadlines.
	MinTimeLeftMs int64 `json:"min_time_left_ms,omitempty"`
	// RetryAfterMs is how long a rejection or a drop asks its sender to wait. The retry waits the longer
	// of this and its own backoff, and isn't sent if that would reach its call's deadline. A zero means
	// none. It can be above 0 only with a QueueLimit or HonorDeadlines.
	RetryAfterMs int64 `json:"retry_after_ms,omitempty"`
}

// A Client makes original requests from FromMs until just before UntilMs, however earlier ones fare.
// UntilMs has to be after FromMs. To switch a client off, set PerSecond to 0.
type Client struct {
	Name      string `json:"name"`
	PerSecond int64  `json:"per_second"`
	FromMs    int64  `json:"from_ms,omitempty"`
	UntilMs   int64  `json:"until_ms"`
	// RandomArrivals has the requests come at random times, and not evenly spaced. There are just as many.
	RandomArrivals bool         `json:"random_arrivals,omitempty"`
	Call           CallPolicy   `json:"call"`
	RetryBudget    *RetryBudget `json:"retry_budget,omitempty"`
}

// A CallPolicy says which service to call, how long to wait and how to retry.
type CallPolicy struct {
	Service string `json:"service"`
	// TimeoutMs is for each attempt, including its time in the queue.
	TimeoutMs int64 `json:"timeout_ms"`
	// DeadlineMs is for the whole call, from its first attempt, including its backoffs. An attempt
	// times out then at the latest, and no retry is sent from then on. A zero means none.
	DeadlineMs int64 `json:"deadline_ms,omitempty"`
	// MaxAttempts counts the first attempt, so 1 means no retries. A zero means 1.
	MaxAttempts int64 `json:"max_attempts,omitempty"`
	// BackoffMs is the wait before the first retry. It doubles for each later one, up to
	// MaxBackoffMs, and stays the same if that's zero. With no BackoffMs, a call can have neither
	// a MaxBackoffMs nor Jitter.
	BackoffMs    int64 `json:"backoff_ms,omitempty"`
	MaxBackoffMs int64 `json:"max_backoff_ms,omitempty"`
	// Jitter waits a random time from 0 to the backoff, and not all of it.
	Jitter bool `json:"jitter,omitempty"`
}

// A RetryBudget earns Percent hundredths of a retry for each first attempt. It starts with Burst
// retries, and never holds more, so a Percent above 0 needs a Burst of at least 1. With both at 0, it
// turns retries off.
type RetryBudget struct {
	Percent int64 `json:"percent"`
	Burst   int64 `json:"burst"`
}

// A Fault affects the jobs that get a worker from FromMs until just before UntilMs. Where faults
// overlap, their delays add up, and so do their percentages. UntilMs has to be after FromMs. To
// switch a fault off, set DelayMs and ErrorPercent to 0.
type Fault struct {
	Service string `json:"service"`
	FromMs  int64  `json:"from_ms,omitempty"`
	UntilMs int64  `json:"until_ms"`
	// DelayMs is added to each job's own work.
	DelayMs int64 `json:"delay_ms,omitempty"`
	// ErrorPercent of the jobs fail after their own work, without making their calls.
	ErrorPercent int64 `json:"error_percent,omitempty"`
}
