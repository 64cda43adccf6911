package retrystorm

import (
	"encoding/json"
	"errors"
	"fmt"
	"reflect"
	"strings"
	"testing"
)

// These tests find the fields by reflection, so one that's added later has to be added here too.

// A scenario in which every setting makes a difference.
func everySetting() (Scenario, Options) {
	queueLimit := int64(3)
	scenario := Scenario{
		Services: []Service{{
			Name: "api", Workers: 6, WorkMs: 2, ParallelCalls: true,
			RetryBudget: &RetryBudget{Percent: 45, Burst: 8},
			Calls: []CallPolicy{
				{Service: "db", TimeoutMs: 14, MaxAttempts: 4, BackoffMs: 5, MaxBackoffMs: 17, Jitter: true},
				{Service: "db", TimeoutMs: 30},
			},
		}, {
			Name: "db", Workers: 2, QueueLimit: &queueLimit, WorkMs: 1, WorkSpreadMs: 7,
			HonorDeadlines: true, MinTimeLeftMs: 4, RetryAfterMs: 6,
		}},
		Clients: []Client{{
			Name: "users", PerSecond: 120, FromMs: 100, UntilMs: 2000, RandomArrivals: true,
			Call:        CallPolicy{Service: "api", TimeoutMs: 40, DeadlineMs: 39, MaxAttempts: 2},
			RetryBudget: &RetryBudget{Percent: 15, Burst: 9},
		}},
		Faults: []Fault{{Service: "db", FromMs: 600, UntilMs: 1100, DelayMs: 3, ErrorPercent: 35}},
		Seed:   -42,
	}
	return scenario, Options{MaxAttempts: 5000, TopPaths: 1, IntervalMs: 250, MaxSamples: 50}
}

// The same, written by hand as the library reads it.
const (
	everySettingJSON = `{
		"services": [{
			"name": "api", "workers": 6, "work_ms": 2, "parallel_calls": true,
			"retry_budget": {"percent": 45, "burst": 8},
			"calls": [
				{"service": "db", "timeout_ms": 14, "max_attempts": 4, "backoff_ms": 5, "max_backoff_ms": 17, "jitter": true},
				{"service": "db", "timeout_ms": 30}
			]
		}, {
			"name": "db", "workers": 2, "queue_limit": 3, "work_ms": 1, "work_spread_ms": 7,
			"honor_deadlines": true, "min_time_left_ms": 4, "retry_after_ms": 6
		}],
		"clients": [{
			"name": "users", "per_second": 120, "from_ms": 100, "until_ms": 2000, "random_arrivals": true,
			"call": {"service": "api", "timeout_ms": 40, "deadline_ms": 39, "max_attempts": 2},
			"retry_budget": {"percent": 15, "burst": 9}
		}],
		"faults": [{"service": "db", "from_ms": 600, "until_ms": 1100, "delay_ms": 3, "error_percent": 35}],
		"seed": -42
	}`
	everyOptionJSON = `{"max_attempts": 5000, "top_paths": 1, "interval_ms": 250, "max_samples": 50}`
)

// eachField visits every field inside a value, with the name of the type that it belongs to.
func eachField(value reflect.Value, visit func(owner string, field reflect.StructField, value reflect.Value)) {
	switch value.Kind() {
	case reflect.Pointer:
		eachField(value.Elem(), visit)
	case reflect.Slice:
		for i := 0; i < value.Len(); i++ {
			eachField(value.Index(i), visit)
		}
	case reflect.Struct:
		for i := 0; i < value.NumField(); i++ {
			visit(value.Type().Name(), value.Type().Field(i), value.Field(i))
			eachField(value.Field(i), visit)
		}
	}
}

// expectOfEachField expects a test to pass for each field in at least one of the places that it occurs.
func expectOfEachField(t *testing.T, value any, complaint string, passes func(reflect.Value) bool) {
	t.Helper()
	passed := map[string]bool{}
	eachField(reflect.ValueOf(value), func(owner string, field reflect.StructField, value reflect.Value) {
		name := owner + "." + field.Name
		passed[name] = passed[name] || passes(value)
	})
	for name, ok := range passed {
		if !ok {
			t.Error(name, complaint)
		}
	}
}

func parse(t *testing.T, data []byte, err error) (tree any) {
	t.Helper()
	if err == nil {
		err = json.Unmarshal(data, &tree)
	}
	if err != nil {
		t.Fatal(err)
	}
	return tree
}

func TestEverySettingReachesTheLibrary(t *testing.T) {
	scenario, options := everySetting()
	outcome := func() string { return fmt.Sprint(Simulate(scenario, options)) }
	usual := outcome()

	// A limit shows only when it's reached, so a number is also tried at 1.
	matters := func(field reflect.Value) bool {
		defer field.Set(reflect.ValueOf(field.Interface()))
		field.SetZero()
		if outcome() == usual && field.CanInt() {
			field.SetInt(1)
		}
		return outcome() != usual
	}
	expectOfEachField(t, &scenario, "makes no difference", matters)
	expectOfEachField(t, &options, "makes no difference", matters)
}

func TestEverySettingIsParsed(t *testing.T) {
	want, _ := everySetting()
	want.Services[0].Calls[1].MaxAttempts, want.Services[1].Calls = 1, []CallPolicy{}
	got, err := ParseScenario([]byte(everySettingJSON))
	expect(t, err, nil)
	expect(t, got, want)

	_, err = ParseScenario(nil)
	expect(t, errors.Is(err, ErrInvalidScenario), true)
}

func TestEveryResultComesBackAsTheLibraryGaveIt(t *testing.T) {
	report, err := Simulate(everySetting())
	if err != nil {
		t.Fatal(err)
	}
	expectOfEachField(t, report, "is always zero", func(field reflect.Value) bool { return !field.IsZero() })

	got, err := json.Marshal(report)
	gotTree := parse(t, got, err)
	want, err := simulateJSON([]byte(everySettingJSON), []byte(everyOptionJSON))
	expect(t, gotTree, parse(t, want, err))
}

// Two tags that were swapped would pass the test above, since it writes the report back by them.
func TestEveryResultHasTheTagOfItsOwnName(t *testing.T) {
	scenario, _ := everySetting()
	eachField(reflect.ValueOf(simulate(t, scenario)), func(_ string, field reflect.StructField, _ reflect.Value) {
		expect(t, strings.ReplaceAll(field.Tag.Get("json"), "_", ""), strings.ToLower(field.Name))
	})
}

// Elsewhere a zero means the default, but these two mean "none at all".
func TestZerosThatAreSent(t *testing.T) {
	scenario := crowded()
	*scenario.Services[0].QueueLimit = 0
	scenario.Clients[0].RetryBudget = &RetryBudget{}
	client := simulate(t, scenario).Clients[0]
	expect(t, client.Requests, Outcomes{Total: 3, Succeeded: 1, Failed: 2})
	expect(t, client.Retries, Retries{Refused: 2})
}

func TestEveryNumberButTheSeedIsRefusedOutsideItsRange(t *testing.T) {
	scenario, options := everySetting()
	for kind, settings := range map[error]any{ErrInvalidScenario: &scenario, ErrInvalidOptions: &options} {
		eachField(reflect.ValueOf(settings), func(owner string, field reflect.StructField, value reflect.Value) {
			number := reflect.Indirect(value)
			if !number.CanInt() || field.Name == "Seed" {
				return
			}
			defer number.SetInt(number.Int())
			for _, bad := range []int64{-1, maxNumber + 1} {
				number.SetInt(bad)
				if _, err := Simulate(scenario, options); !errors.Is(err, kind) || !strings.Contains(err.Error(), "must be") {
					t.Errorf("%s.%s = %d gave %v", owner, field.Name, bad, err)
				}
			}
		})
	}
}

// Each text in turn gets bytes that aren't UTF-8, where the others have the character that Go's
// encoder would put in their place.
func TestTextArrivesUnchangedOrIsRefused(t *testing.T) {
	scenario, _ := everySetting()
	eachText := func(visit func(name string, text reflect.Value)) {
		eachField(reflect.ValueOf(&scenario), func(owner string, field reflect.StructField, value reflect.Value) {
			if value.Kind() == reflect.String {
				visit(owner+"."+field.Name, value)
			}
		})
	}
	const odd = " \x00\n\"\\ufffd<&\u2028😀\ufffd"
	eachText(func(_ string, text reflect.Value) { text.SetString(text.String() + odd) })
	report := simulate(t, scenario)
	expect(t, report.Clients[0].Name, "users"+odd)
	expect(t, report.Services[1].Name, "db"+odd)
	expect(t, report.Paths[0].Path, []string{"users" + odd, "api" + odd, "db" + odd})

	eachText(func(name string, text reflect.Value) {
		valid := text.String()
		defer text.SetString(valid)
		for _, bad := range []string{"\xe9", "\x80", "\xff"} {
			text.SetString(strings.TrimSuffix(valid, "\ufffd") + bad)
			want := fmt.Sprintf("invalid scenario: the name %q isn't UTF-8", text.String())
			if _, err := Simulate(scenario, Options{}); !errors.Is(err, ErrInvalidScenario) || err.Error() != want {
				t.Errorf("%s ending in %q gave %v", name, bad, err)
			}
		}
	})
}
