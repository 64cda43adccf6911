package main

import (
	"encoding/json"
	"fmt"
	"strings"
	"testing"
)

func TestDeadlinesEndTheStormOnlyWithAMinimum(t *testing.T) {
	printed := map[string]string{}
	for flags, want := range map[string]struct{ fewest, most int }{
		"":                         {5048, 5048},
		"-deadlines 0":             {0, 5499},
		"-deadlines 15":            {19_300, 19_600},
		"-deadlines 15 -budget 10": {19_000, 19_300},
	} {
		printed[flags] = command(t, append(strings.Fields(flags), storm)...)
		if got := numberAfter(t, " users 20000", printed[flags]); got < want.fewest || got > want.most {
			t.Errorf("with %q, %d succeeded", flags, got)
		}
	}
	const dropped = `service attempts rejected dropped late replies useful ms wasted ms [^>]* db \d+ \d+`
	if got := numberAfter(t, dropped, printed["-deadlines 0"]); got <= 60_000 {
		t.Errorf("with no minimum, db dropped %d", got)
	}
	for seconds := 12; seconds < 40; seconds += 2 {
		if got := numberAfter(t, fmt.Sprintf(" %ds [#.]+", seconds), printed["-deadlines 15"]); got != 100 {
			t.Errorf("with a minimum, %d%% succeeded at %d s", got, seconds)
		}
	}
}

func TestTheStormKeepsItsNumbersWithoutRetryAfter(t *testing.T) {
	for flags, want := range map[string]int{"": 5048, "-deadlines 15": 19_497} {
		words := command(t, append(strings.Fields(flags), storm)...)
		if got := numberAfter(t, " users 20000", words); got != want {
			t.Errorf("with %q, %d succeeded", flags, got)
		}
	}
}

// The flag replaces what the file says, even a minimum that would be refused by itself.
func TestTheDeadlinesFlagDoesWhatSettingsInTheFileWould(t *testing.T) {
	fileWith := func(honors bool, ms int64) string {
		scenario, err := load(storm)
		if err != nil {
			t.Fatal(err)
		}
		scenario.Clients[0].Call.DeadlineMs = 500
		for i := range scenario.Services {
			scenario.Services[i].HonorDeadlines, scenario.Services[i].MinTimeLeftMs = honors, ms
		}
		data, err := json.Marshal(scenario)
		if err != nil {
			t.Fatal(err)
		}
		return fileOf(t, string(data))
	}
	for _, ms := range []int64{0, 1, 15, 1_000_000_000} {
		if command(t, "-deadlines", fmt.Sprint(ms), fileWith(false, 60)) != command(t, fileWith(true, ms)) {
			t.Errorf("-deadlines %d gave another preview", ms)
		}
	}
}

func TestTheDeadlinesFlagIsRefusedOutsideItsRange(t *testing.T) {
	for _, path := range []string{storm, fileOf(t, "{}")} {
		for _, ms := range []string{"-1", "1000000001", "soon"} {
			expectFailure(t, 2, "must be 0 to 1000000000", "-deadlines", ms, path)
		}
	}
}
