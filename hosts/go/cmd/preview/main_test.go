package main

import (
	"fmt"
	"strings"
	"testing"
)

func TestAWholePreview(t *testing.T) {
	path := fileOf(t, `{
		"services": [{"name": "db", "workers": 1, "work_ms": 30, "queue_limit": 1}],
		"clients": [{"name": "users", "per_second": 100, "from_ms": 500, "until_ms": 530,
			"call": {"service": "db", "timeout_ms": 40}}]
	}`)
	const want = `time  requests that succeeded    db in  queue
0s    (no requests)              0      0
0.5s  ######..............  33%  3      0

client  requests  succeeded  failed  timed out
users   3         1          1       1

service  attempts  rejected  dropped  late replies  useful ms  wasted ms
db       3         1         0        1             30         30

path        load   attempts  retries
users > db  1.00x  3         0
`
	if stdout, stderr, status := execute(t, "-interval", "500", path); stdout != want || stderr != "" || status != 0 {
		t.Errorf("exited with %d and %q, and printed:\n%s", status, stderr, stdout)
	}
}

func TestItNeedsOneFileThatExists(t *testing.T) {
	expectFailure(t, 2, "usage: preview ")
	expectFailure(t, 2, "usage: preview ", storm, storm)
	expectFailure(t, 1, "no such file", "missing.json")
}

func TestTheIntervalFlagIsFollowedOrRefused(t *testing.T) {
	for _, ms := range []int{5, 1000, 7000} {
		_, timeline, _ := strings.Cut(command(t, "-interval", fmt.Sprint(ms), storm), " 0s ")
		// A line has a time, a bar, a percentage and two numbers for each of three services.
		if got, want := strings.Fields(timeline)[8], fmt.Sprint(float64(ms)/1000, "s"); got != want {
			t.Errorf("-interval %d gave a second line at %s", ms, got)
		}
	}
	expectFailure(t, 2, "-interval must be 1 to 1000000000", "-interval", "0", storm)
	expectFailure(t, 1, `"interval_ms": must be 1 to 1000000000`, "-interval", "-1", storm)
}
