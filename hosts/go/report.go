package retrystorm

// A Report lists clients and services in the scenario's order.
type Report struct {
	Clients  []ClientReport  `json:"clients"`
	Services []ServiceReport `json:"services"`
	// Paths are the call paths with the most extra attempts (Attempts less Requests), the worst first.
	Paths []PathReport `json:"paths"`
	// Timeline runs from 0 until the last client has stopped.
	Timeline []Interval `json:"timeline"`
}

// A ClientReport says how one client's original requests ended.
type ClientReport struct {
	Name     string   `json:"name"`
	Requests Outcomes `json:"requests"`
	Retries  Retries  `json:"retries"`
}

// Outcomes counts original requests. Total is the sum of the other three.
type Outcomes struct {
	Total     int64 `json:"total"`
	Succeeded int64 `json:"succeeded"`
	Failed    int64 `json:"failed"`
	TimedOut  int64 `json:"timed_out"`
}

// A ServiceReport says what became of the attempts that reached one service. Each was rejected by a
// full queue, was dropped for lack of time, or became a useful or a wasted job.
type ServiceReport struct {
	Name     string `json:"name"`
	Attempts int64  `json:"attempts"`
	Rejected int64  `json:"rejected"`
	Dropped  int64  `json:"dropped"`
	// Useful jobs are those whose replies were used all the way up to a request that succeeded.
	Useful Work `json:"useful"`
	Wasted Work `json:"wasted"`
	// LateReplies counts the wasted jobs that replied after their own requester had given up.
	LateReplies int64   `json:"late_replies"`
	Retries     Retries `json:"retries"`
}

// Work is the time for which jobs held workers: doing their own work, and blocked on their calls.
type Work struct {
	Jobs      int64 `json:"jobs"`
	WorkMs    int64 `json:"work_ms"`
	BlockedMs int64 `json:"blocked_ms"`
}

// Retries counts those that a service or a client sent, those that only its budget stopped, and
// those that the attempt limit allowed and a deadline stopped.
type Retries struct {
	Sent      int64 `json:"sent"`
	Refused   int64 `json:"refused"`
	OutOfTime int64 `json:"out_of_time"`
}

// A PathReport is about the attempts that reached a service by one path.
type PathReport struct {
	// Path is a client, and then each service on the way.
	Path []string `json:"path"`
	// Amplification is Attempts divided by the client's Requests, over the whole run.
	Amplification float64 `json:"amplification"`
	Requests      int64   `json:"requests"`
	Attempts      int64   `json:"attempts"`
	// Retries counts the attempts that were retries of the last hop.
	Retries int64 `json:"retries"`
	// WastedMs is the last service's own work on them that was wasted.
	WastedMs int64 `json:"wasted_ms"`
}

// An Interval is one step of the timeline.
type Interval struct {
	FromMs int64 `json:"from_ms"`
	// Requests are the original requests that began in the interval, by how they ended later.
	Requests Outcomes `json:"requests"`
	// Services has a sample for each service, in the scenario's order.
	Services []Sample `json:"services"`
}

// A Sample has the attempts that reached a service in an interval, how many of those proved useful,
// and the length of its queue at the end.
type Sample struct {
	Attempts int64 `json:"attempts"`
	Useful   int64 `json:"useful"`
	Queued   int64 `json:"queued"`
}
