// Preview simulates the scenario in a JSON file, and prints what a console would show.
package main

import (
	"fmt"
	"io"
	"os"
	"strings"
	"text/tabwriter"

	"retrystorm"
)

const barWidth = 20

func main() {
	if err := preview(os.Stdout, parseArguments()); err != nil {
		exit(1, fmt.Sprint("preview: ", err))
	}
}

func exit(status int, message string) {
	fmt.Fprintln(os.Stderr, message)
	os.Exit(status)
}

func preview(out io.Writer, args arguments) error {
	scenario, err := load(args.path)
	if err != nil {
		return err
	}
	for _, change := range args.edits {
		change(&scenario)
	}
	report, err := retrystorm.Simulate(scenario, args.options)
	if err != nil {
		return err
	}
	table := tabwriter.NewWriter(out, 0, 0, 2, ' ', 0)
	printTimeline(table, report)
	printTotals(table, report)
	return table.Flush()
}

func load(path string) (scenario retrystorm.Scenario, err error) {
	data, err := os.ReadFile(path)
	if err != nil {
		return scenario, err
	}
	if scenario, err = retrystorm.ParseScenario(data); err != nil {
		return scenario, fmt.Errorf("%s: %w", path, err)
	}
	return scenario, nil
}

func printTimeline(out io.Writer, report *retrystorm.Report) {
	fmt.Fprint(out, "time\trequests that succeeded")
	for _, service := range report.Services {
		fmt.Fprintf(out, "\t%s in\tqueue", service.Name)
	}
	fmt.Fprintln(out)
	for _, interval := range report.Timeline {
		fmt.Fprintf(out, "%gs\t%s", float64(interval.FromMs)/1000, bar(interval.Requests))
		for _, sample := range interval.Services {
			fmt.Fprintf(out, "\t%d\t%d", sample.Attempts, sample.Queued)
		}
		fmt.Fprintln(out)
	}
}

func bar(requests retrystorm.Outcomes) string {
	if requests.Total == 0 {
		return "(no requests)"
	}
	filled := int(barWidth * requests.Succeeded / requests.Total)
	return fmt.Sprintf("%s%s %3d%%", strings.Repeat("#", filled), strings.Repeat(".", barWidth-filled),
		100*requests.Succeeded/requests.Total)
}

func printTotals(out io.Writer, report *retrystorm.Report) {
	fmt.Fprintln(out, "\nclient\trequests\tsucceeded\tfailed\ttimed out")
	for _, client := range report.Clients {
		requests := client.Requests
		fmt.Fprintf(out, "%s\t%d\t%d\t%d\t%d\n",
			client.Name, requests.Total, requests.Succeeded, requests.Failed, requests.TimedOut)
	}
	fmt.Fprintln(out, "\nservice\tattempts\trejected\tdropped\tlate replies\tuseful ms\twasted ms")
	for _, service := range report.Services {
		fmt.Fprintf(out, "%s\t%d\t%d\t%d\t%d\t%d\t%d\n", service.Name, service.Attempts, service.Rejected,
			service.Dropped, service.LateReplies, service.Useful.WorkMs, service.Wasted.WorkMs)
	}
	fmt.Fprintln(out, "\npath\tload\tattempts\tretries")
	for _, path := range report.Paths {
		fmt.Fprintf(out, "%s\t%.2fx\t%d\t%d\n",
			strings.Join(path.Path, " > "), path.Amplification, path.Attempts, path.Retries)
	}
}
