package main

import (
	"fmt"
	"strings"
	"testing"

	"retrystorm"
)

// These are the rows of README.md's table. Saved previews have to keep their numbers, so they're exact.
func TestDeadlinesEndTheStormOnlyWithAMinimum(t *testing.T) {
	const db = `service attempts rejected dropped late replies useful ms wasted ms [^>]* db \d+ \d+`
	for _, c := range []struct {
		flags                           string
		succeeded, dropped, lateReplies int
		endsWithTheFault                bool
	}{
		{"", 5048, 0, 24_919, false},
		{"-deadlines 0", 5148, 65_261, 24_351, false},
		{"-deadlines 15", 19_497, 4426, 165, true},
		{"-deadlines 15 -budget 10", 19_185, 949, 165, true},
	} {
		words := command(t, append(strings.Fields(c.flags), storm)...)
		succeeded := numberAfter(t, " users 20000", words)
		dropped, lateReplies := numberAfter(t, db, words), numberAfter(t, db+` \d+`, words)
		if succeeded != c.succeeded || dropped != c.dropped || lateReplies != c.lateReplies {
			t.Errorf("with %q, %d succeeded, and db dropped %d and was late with %d",
				c.flags, succeeded, dropped, lateReplies)
		}
		for seconds := 12; seconds < 40; seconds += 2 {
			percent := numberAfter(t, fmt.Sprintf(" %ds [#.]+", seconds), words)
			if (percent == 100) != c.endsWithTheFault {
				t.Errorf("with %q, %d%% succeeded at %d s", c.flags, percent, seconds)
			}
		}
	}
}

// The flag replaces what the file says, even a minimum that would be refused by itself.
func TestTheDeadlinesFlagDoesWhatSettingsInTheFileWould(t *testing.T) {
	fileWith := func(honors bool, ms int64) string {
		return stormWith(t, func(s *retrystorm.Scenario) {
			s.Clients[0].Call.DeadlineMs = 500
			for i := range s.Services {
				s.Services[i].HonorDeadlines, s.Services[i].MinTimeLeftMs = honors, ms
			}
		})
	}
	for _, ms := range []int64{0, 1, 15, 1_000_000_000} {
		if command(t, "-deadlines", fmt.Sprint(ms), fileWith(false, 60)) != command(t, fileWith(true, ms)) {
			t.Errorf("-deadlines %d gave another preview", ms)
		}
	}
}

func TestTheDeadlinesFlagIsRefusedOutsideItsRange(t *testing.T) {
	for _, path := range []string{storm, fileOf(t, "{}")} {
		for _, ms := range []string{"-1", "1000000001", "soon"} {
			expectFailure(t, 2, "must be 0 to 1000000000", "-deadlines", ms, path)
		}
	}
}
