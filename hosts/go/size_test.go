package retrystorm

import (
	"errors"
	"fmt"
	"math"
	"testing"
)

const maxNumber = 1_000_000_000

// One request enters a chain in which each service calls the next by this policy, `width` times at once.
func chain(length, width int, policy CallPolicy) Scenario {
	to := func(index int) CallPolicy {
		policy.Service = fmt.Sprint("s", index)
		return policy
	}
	scenario := Scenario{Clients: []Client{{Name: "users", PerSecond: 1, UntilMs: 1, Call: to(0)}}}
	for i := 0; i < length; i++ {
		service := Service{Name: to(i).Service, Workers: maxNumber, ParallelCalls: true}
		for i+1 < length && len(service.Calls) < width {
			service.Calls = append(service.Calls, to(i+1))
		}
		scenario.Services = append(scenario.Services, service)
	}
	return scenario
}

func TestAMillionRequestsInOneQueue(t *testing.T) {
	report := simulate(t, Scenario{
		Services: []Service{{Name: "db", Workers: 1, WorkMs: maxNumber}},
		Clients: []Client{{
			Name: "users", PerSecond: 10_000, UntilMs: 100_000, RandomArrivals: true,
			Call: CallPolicy{Service: "db", TimeoutMs: maxNumber},
		}},
	})
	expect(t, report.Clients[0].Requests, Outcomes{Total: 1_000_000, TimedOut: 1_000_000})
	expect(t, report.Services[0].Wasted, Work{Jobs: 1_000_000, WorkMs: 1_000_000 * maxNumber})
}

// The worker is freed when all the others have expired, so it drops them in one go.
func TestAMillionStaleJobsInOneQueue(t *testing.T) {
	report := simulate(t, Scenario{
		Services: []Service{{Name: "db", Workers: 1, WorkMs: maxNumber, HonorDeadlines: true}},
		Clients: []Client{{
			Name: "users", PerSecond: 10_000, UntilMs: 100_000,
			Call: CallPolicy{Service: "db", TimeoutMs: maxNumber, DeadlineMs: 1000},
		}},
	})
	expect(t, report.Clients[0].Requests, Outcomes{Total: 1_000_000, TimedOut: 1_000_000})
	expect(t, report.Services[0].Dropped, 999_999)
}

// No attempt has the minimum left, so each is dropped and asked for the longest wait there is.
func TestAMillionOfTheLongestWaits(t *testing.T) {
	scenario := chain(2, 1, CallPolicy{TimeoutMs: 1, MaxAttempts: 999_999})
	scenario.Clients[0].Call.MaxAttempts = 1
	db := &scenario.Services[1]
	db.HonorDeadlines, db.MinTimeLeftMs, db.RetryAfterMs = true, 2, maxNumber
	report := simulate(t, scenario)
	expect(t, report.Services[1].Dropped, 999_999)
	expect(t, report.Services[0].Wasted, Work{Jobs: 1, BlockedMs: 999_998 * maxNumber})
}

func TestAChainOfAHundredThousandServices(t *testing.T) {
	report := simulate(t, chain(100_000, 1, CallPolicy{TimeoutMs: 1}))
	expect(t, report.Clients[0].Requests, Outcomes{Total: 1, Succeeded: 1})
	expect(t, report.Services[99_999].Useful.Jobs, 1)
}

func TestRunawayScenariosAreRefused(t *testing.T) {
	flood := chain(1, 0, CallPolicy{TimeoutMs: 1})
	flood.Clients[0].PerSecond, flood.Clients[0].UntilMs = maxNumber, maxNumber

	// These retries take no simulated time at all.
	spin := chain(1, 0, CallPolicy{TimeoutMs: 1, MaxAttempts: maxNumber})
	spin.Faults = []Fault{{Service: "s0", UntilMs: 1, ErrorPercent: 100}}

	fanOut := chain(60, 1000, CallPolicy{TimeoutMs: 1})
	for name, scenario := range map[string]Scenario{"flood": flood, "spin": spin, "fan-out": fanOut} {
		if _, err := Simulate(scenario, Options{}); !errors.Is(err, ErrTooLarge) {
			t.Errorf("%s gave %v", name, err)
		}
	}
}

func TestEverySettingAtItsLargest(t *testing.T) {
	const most = maxNumber
	queueLimit, budget := int64(most), &RetryBudget{Percent: most, Burst: most}
	policy := CallPolicy{TimeoutMs: most, MaxAttempts: 100, BackoffMs: most, MaxBackoffMs: most, Jitter: true}
	scenario := chain(2, 2, policy)
	scenario.Seed = math.MinInt64
	scenario.Clients[0].FromMs, scenario.Clients[0].UntilMs = most-1, most
	scenario.Clients[0].RetryBudget, scenario.Services[0].RetryBudget = budget, budget
	scenario.Faults = []Fault{{Service: "s0", FromMs: most - 1, UntilMs: most, DelayMs: most}}
	for i := range scenario.Services {
		service := &scenario.Services[i]
		service.WorkMs, service.WorkSpreadMs, service.QueueLimit = most, most, &queueLimit
	}
	options := Options{MaxAttempts: most, TopPaths: most, IntervalMs: most, MaxSamples: most}
	report, err := Simulate(scenario, options)
	if err != nil {
		t.Fatal(err)
	}
	expect(t, report.Clients[0].Requests, Outcomes{Total: 1, TimedOut: 1})
	expect(t, report.Paths[0].Amplification, 100*2*100)

	// The one attempt has just the minimum left, and its work uses all of that up.
	scenario.Clients[0].Call.DeadlineMs = most
	scenario.Services[0].HonorDeadlines, scenario.Services[0].MinTimeLeftMs = true, most
	if report, err = Simulate(scenario, options); err != nil {
		t.Fatal(err)
	}
	expect(t, report.Clients[0].Retries, Retries{OutOfTime: 1})
	expect(t, report.Services[0].Wasted.Jobs, 1)
	expect(t, report.Services[1].Attempts, 0)
}
