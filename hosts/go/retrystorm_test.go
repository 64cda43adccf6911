package retrystorm

import (
	"errors"
	"reflect"
	"sync"
	"testing"
)

// Three requests, 10 ms apart, reach one worker that needs 30 ms for each and has room to queue one.
func crowded() Scenario {
	one := int64(1)
	return Scenario{
		Services: []Service{{Name: "données", Workers: 1, QueueLimit: &one, WorkMs: 30}},
		Clients: []Client{{
			Name: "users", PerSecond: 100, UntilMs: 30,
			Call:        CallPolicy{Service: "données", TimeoutMs: 40, MaxAttempts: 2},
			RetryBudget: &RetryBudget{Burst: 1},
		}},
	}
}

func simulate(t *testing.T, scenario Scenario) *Report {
	t.Helper()
	report, err := Simulate(scenario, Options{})
	if err != nil {
		t.Fatal(err)
	}
	return report
}

func expect[T any](t *testing.T, got, want T) {
	t.Helper()
	if !reflect.DeepEqual(got, want) {
		t.Errorf("got %+v, want %+v", got, want)
	}
}

func expectRefusal(t *testing.T, scenario Scenario, options Options, kind error, message string) {
	t.Helper()
	report, err := Simulate(scenario, options)
	if report != nil || !errors.Is(err, kind) || err.Error() != message {
		t.Errorf("got %v and %v, want %s", report, err, message)
	}
}

func TestReport(t *testing.T) {
	report := simulate(t, crowded())
	expect(t, report.Clients, []ClientReport{{
		Name:     "users",
		Requests: Outcomes{Total: 3, Succeeded: 1, Failed: 1, TimedOut: 1},
		Retries:  Retries{Sent: 1, Refused: 1},
	}})
	expect(t, report.Services, []ServiceReport{{
		Name: "données", Attempts: 4, Rejected: 2, LateReplies: 1,
		Useful: Work{Jobs: 1, WorkMs: 30}, Wasted: Work{Jobs: 1, WorkMs: 30},
	}})
	expect(t, report.Paths, []PathReport{{
		Path: []string{"users", "données"}, Amplification: 4.0 / 3,
		Requests: 3, Attempts: 4, Retries: 1, WastedMs: 30,
	}})
}

func TestTimeline(t *testing.T) {
	report, err := Simulate(crowded(), Options{IntervalMs: 15})
	if err != nil {
		t.Fatal(err)
	}
	expect(t, report.Timeline, []Interval{
		{0, Outcomes{Total: 2, Succeeded: 1, TimedOut: 1}, []Sample{{Attempts: 2, Useful: 1, Queued: 1}}},
		{15, Outcomes{Total: 1, Failed: 1}, []Sample{{Attempts: 2, Queued: 1}}},
	})
}

func TestFault(t *testing.T) {
	scenario := crowded()
	scenario.Clients[0].UntilMs = 1
	scenario.Faults = []Fault{{Service: "données", UntilMs: 1, DelayMs: 5, ErrorPercent: 100}}
	service := simulate(t, scenario).Services[0]
	expect(t, service.Wasted, Work{Jobs: 1, WorkMs: 35})
	expect(t, service.Useful, Work{Jobs: 1, WorkMs: 30})
}

func TestEmptyScenario(t *testing.T) {
	expect(t, len(simulate(t, Scenario{}).Services), 0)
}

func TestRefusals(t *testing.T) {
	noWorkers := crowded()
	noWorkers.Services[0].Workers = 0
	idleMinimum, badMinimum, badDeadline := crowded(), crowded(), crowded()
	idleMinimum.Services[0].MinTimeLeftMs = 60
	badMinimum.Services[0].HonorDeadlines, badMinimum.Services[0].MinTimeLeftMs = true, -1
	badDeadline.Clients[0].Call.DeadlineMs = -1
	idleRetryAfter := crowded()
	idleRetryAfter.Services[0].QueueLimit, idleRetryAfter.Services[0].RetryAfterMs = nil, 90
	for _, c := range []struct {
		scenario Scenario
		options  Options
		kind     error
		message  string
	}{
		{noWorkers, Options{}, ErrInvalidScenario, `invalid scenario: "services[0].workers": must be 1 to 1000000000`},
		{idleMinimum, Options{}, ErrInvalidScenario, `invalid scenario: the service "données" has a min_time_left_ms ` +
			"but doesn't honor deadlines: a minimum needs honor_deadlines"},
		{badMinimum, Options{}, ErrInvalidScenario, `invalid scenario: "services[0].min_time_left_ms": must be 0 to 1000000000`},
		{badDeadline, Options{}, ErrInvalidScenario, `invalid scenario: "clients[0].call.deadline_ms": must be 0 to 1000000000`},
		{idleRetryAfter, Options{}, ErrInvalidScenario, `invalid scenario: the service "données" has a retry_after_ms ` +
			"but never rejects or drops an attempt: it needs a queue_limit or honor_deadlines"},
		{crowded(), Options{MaxAttempts: -1}, ErrInvalidOptions, `invalid options: "max_attempts": must be 1 to 1000000000`},
		{crowded(), Options{MaxAttempts: 3}, ErrTooLarge, "too large: the scenario needs more than max_attempts, which is 3"},
		{crowded(), Options{IntervalMs: 1, MaxSamples: 29}, ErrTooLarge,
			"too large: the timeline needs more than max_samples, which is 29, so it needs a longer interval_ms"},
	} {
		expectRefusal(t, c.scenario, c.options, c.kind, c.message)
	}
}

// Three clients make 1, 4 and 100 requests to a database that fails every job.
func failing() Scenario {
	client := func(name string, perSecond, maxAttempts int64) Client {
		call := CallPolicy{Service: "db", TimeoutMs: 100, MaxAttempts: maxAttempts}
		return Client{Name: name, PerSecond: perSecond, UntilMs: 1000, Call: call}
	}
	return Scenario{
		Services: []Service{{Name: "db", Workers: 10, WorkMs: 1}},
		Clients:  []Client{client("quiet", 1, 5), client("mid", 4, 2), client("busy", 100, 2)},
		Faults:   []Fault{{Service: "db", UntilMs: 2000, ErrorPercent: 100}},
	}
}

func TestAFaultOrAClientThatLastsNoTimeIsRefused(t *testing.T) {
	const (
		fault  = `invalid scenario: "faults[0]": until_ms can't equal from_ms, or the fault would last no time`
		client = `invalid scenario: "clients[1]": until_ms can't equal from_ms, or the client would last no time`
	)
	for _, c := range []struct {
		change  func(*Scenario)
		message string
	}{
		{func(s *Scenario) { s.Faults[0] = Fault{Service: "db", ErrorPercent: 100} }, fault},
		{func(s *Scenario) { s.Faults[0].FromMs, s.Faults[0].UntilMs = 500, 500 }, fault},
		{func(s *Scenario) { s.Faults[0] = Fault{Service: "db"} }, fault},
		{func(s *Scenario) { s.Clients[1].FromMs = 1000 }, client},
		{func(s *Scenario) { s.Clients[1].PerSecond, s.Clients[1].UntilMs = 0, 0 }, client},
	} {
		scenario := failing()
		c.change(&scenario)
		expectRefusal(t, scenario, Options{}, ErrInvalidScenario, c.message)
	}
}

func TestOneMillisecondIsLongEnough(t *testing.T) {
	scenario := failing()
	scenario.Faults[0].UntilMs, scenario.Clients[1].UntilMs = 1, 1
	client := simulate(t, scenario).Clients[1]
	expect(t, client.Requests, Outcomes{Total: 1, Succeeded: 1})
	expect(t, client.Retries, Retries{Sent: 1})
}

func TestAFaultOrAClientCanBeSwitchedOff(t *testing.T) {
	scenario := failing()
	scenario.Faults[0].ErrorPercent, scenario.Clients[1].PerSecond = 0, 0
	report := simulate(t, scenario)
	for i, count := range []int64{1, 0, 100} {
		expect(t, report.Clients[i].Requests, Outcomes{Total: count, Succeeded: count})
	}
}

func TestConcurrentCallsDontMix(t *testing.T) {
	var group sync.WaitGroup
	for i := int64(1); i <= 16; i++ {
		scenario := crowded()
		scenario.Clients[0].UntilMs = 1000 * i
		want := simulate(t, scenario)
		group.Add(1)
		go func() {
			defer group.Done()
			for round := 0; round < 20; round++ {
				got, err := Simulate(scenario, Options{})
				expect(t, err, nil)
				expect(t, got, want)
			}
		}()
	}
	group.Wait()
}

// These are "café" and "cafè" in Latin-1.
func TestACallDoesntReachAServiceWhoseNameIsOnlySimilar(t *testing.T) {
	scenario := crowded()
	scenario.Services[0].Name, scenario.Clients[0].Call.Service = "caf\xe9", "caf\xe8"
	if _, err := Simulate(scenario, Options{}); !errors.Is(err, ErrInvalidScenario) {
		t.Errorf("got %v", err)
	}
}
