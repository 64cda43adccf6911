// Preview simulates the scenario in a JSON file, and prints what a console would show.
package main

import (
	"flag"
	"fmt"
	"io"
	"os"
	"strconv"
	"strings"
	"text/tabwriter"

	"retrystorm"
)

const (
	barWidth    = 20
	budgetBurst = 10
	maxNumber   = 1_000_000_000
)

func main() {
	var options retrystorm.Options
	flag.Int64Var(&options.IntervalMs, "interval", 2000, "the timeline's step, in `ms`")
	var budget *retrystorm.RetryBudget
	usage := fmt.Sprint("give every client, and every service that makes calls, a retry budget of this `percent`, and a burst of ", budgetBurst)
	flag.Func("budget", usage, func(text string) error {
		percent, err := strconv.ParseInt(text, 10, 64)
		budget = &retrystorm.RetryBudget{Percent: percent, Burst: budgetBurst}
		return err
	})
	var minTimeLeftMs *int64
	flag.Func("deadlines", "make every service honor deadlines, and drop jobs with less than this many `ms` left", func(text string) error {
		ms, err := strconv.ParseInt(text, 10, 64)
		if err != nil || ms < 0 || ms > maxNumber {
			return fmt.Errorf("must be 0 to %d", maxNumber)
		}
		minTimeLeftMs = &ms
		return nil
	})
	flag.Parse()
	if flag.NArg() != 1 {
		fmt.Fprintln(os.Stderr, "usage: preview [-interval MS] [-budget PERCENT] [-deadlines MS] SCENARIO.json")
		os.Exit(2)
	}
	// Simulate would take a zero for its own default.
	if options.IntervalMs == 0 {
		fmt.Fprintln(os.Stderr, "preview: -interval must be 1 to 1000000000")
		os.Exit(2)
	}
	if err := preview(os.Stdout, flag.Arg(0), budget, minTimeLeftMs, options); err != nil {
		fmt.Fprintln(os.Stderr, "preview:", err)
		os.Exit(1)
	}
}

// If budget is nil, the scenario keeps its own budgets. If minTimeLeftMs is, its services treat
// deadlines as it says.
func preview(out io.Writer, path string, budget *retrystorm.RetryBudget, minTimeLeftMs *int64, options retrystorm.Options) error {
	scenario, err := load(path)
	if err != nil {
		return err
	}
	if budget != nil {
		setBudgets(&scenario, budget)
	}
	if minTimeLeftMs != nil {
		honorDeadlines(&scenario, *minTimeLeftMs)
	}
	report, err := retrystorm.Simulate(scenario, options)
	if err != nil {
		return err
	}
	table := tabwriter.NewWriter(out, 0, 0, 2, ' ', 0)
	printTimeline(table, report)
	printTotals(table, report)
	return table.Flush()
}

func load(path string) (scenario retrystorm.Scenario, err error) {
	data, err := os.ReadFile(path)
	if err != nil {
		return scenario, err
	}
	if scenario, err = retrystorm.ParseScenario(data); err != nil {
		return scenario, fmt.Errorf("%s: %w", path, err)
	}
	return scenario, nil
}

func setBudgets(scenario *retrystorm.Scenario, budget *retrystorm.RetryBudget) {
	for i := range scenario.Clients {
		scenario.Clients[i].RetryBudget = budget
	}
	for i := range scenario.Services {
		if len(scenario.Services[i].Calls) > 0 {
			scenario.Services[i].RetryBudget = budget
		}
	}
}

func honorDeadlines(scenario *retrystorm.Scenario, minTimeLeftMs int64) {
	for i := range scenario.Services {
		scenario.Services[i].HonorDeadlines = true
		scenario.Services[i].MinTimeLeftMs = minTimeLeftMs
	}
}

func printTimeline(out io.Writer, report *retrystorm.Report) {
	fmt.Fprint(out, "time\trequests that succeeded")
	for _, service := range report.Services {
		fmt.Fprintf(out, "\t%s in\tqueue", service.Name)
	}
	fmt.Fprintln(out)
	for _, interval := range report.Timeline {
		fmt.Fprintf(out, "%gs\t%s", float64(interval.FromMs)/1000, bar(interval.Requests))
		for _, sample := range interval.Services {
			fmt.Fprintf(out, "\t%d\t%d", sample.Attempts, sample.Queued)
		}
		fmt.Fprintln(out)
	}
}

func bar(requests retrystorm.Outcomes) string {
	if requests.Total == 0 {
		return "(no requests)"
	}
	filled := int(barWidth * requests.Succeeded / requests.Total)
	return fmt.Sprintf("%s%s %3d%%", strings.Repeat("#", filled), strings.Repeat(".", barWidth-filled),
		100*requests.Succeeded/requests.Total)
}

func printTotals(out io.Writer, report *retrystorm.Report) {
	fmt.Fprintln(out, "\nclient\trequests\tsucceeded\tfailed\ttimed out")
	for _, client := range report.Clients {
		requests := client.Requests
		fmt.Fprintf(out, "%s\t%d\t%d\t%d\t%d\n",
			client.Name, requests.Total, requests.Succeeded, requests.Failed, requests.TimedOut)
	}
	fmt.Fprintln(out, "\nservice\tattempts\trejected\tdropped\tlate replies\tuseful ms\twasted ms")
	for _, service := range report.Services {
		fmt.Fprintf(out, "%s\t%d\t%d\t%d\t%d\t%d\t%d\n", service.Name, service.Attempts, service.Rejected,
			service.Dropped, service.LateReplies, service.Useful.WorkMs, service.Wasted.WorkMs)
	}
	fmt.Fprintln(out, "\npath\tload\tattempts\tretries")
	for _, path := range report.Paths {
		fmt.Fprintf(out, "%s\t%.2fx\t%d\t%d\n",
			strings.Join(path.Path, " > "), path.Amplification, path.Attempts, path.Retries)
	}
}
