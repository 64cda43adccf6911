package main

import (
	"flag"
	"fmt"
	"strconv"

	"retrystorm"
)

const (
	budgetBurst = 10
	maxNumber   = 1_000_000_000
)

// arguments are what the command line asks for.
type arguments struct {
	path string
	// The edits are made to the file's scenario before it's run.
	edits   []edit
	options retrystorm.Options
}

type edit func(*retrystorm.Scenario)

// parseArguments exits with 2 if the command line is wrong. It leaves the ranges of -interval and
// -budget to Simulate, whose refusals exit with 1.
func parseArguments() arguments {
	var args arguments
	flag.Int64Var(&args.options.IntervalMs, "interval", 2000, "the timeline's step, in `ms`")
	args.addEditFlag("budget", parseBudget, fmt.Sprint(
		"give every client, and every service that makes calls, a retry budget of this `percent`, and a burst of ", budgetBurst))
	args.addEditFlag("deadlines", parseDeadlines,
		"make every service honor deadlines, and drop jobs with less than this many `ms` left")
	flag.Parse()
	if flag.NArg() != 1 {
		exit(2, "usage: preview [-interval MS] [-budget PERCENT] [-deadlines MS] SCENARIO.json")
	}
	// Simulate would take a zero for its own default.
	if args.options.IntervalMs == 0 {
		exit(2, fmt.Sprint("preview: -interval must be 1 to ", maxNumber))
	}
	args.path = flag.Arg(0)
	return args
}

func (args *arguments) addEditFlag(name string, parse func(string) (edit, error), usage string) {
	flag.Func(name, usage, func(text string) error {
		change, err := parse(text)
		if err == nil {
			args.edits = append(args.edits, change)
		}
		return err
	})
}

func parseBudget(text string) (edit, error) {
	percent, err := strconv.ParseInt(text, 10, 64)
	if err != nil {
		return nil, err
	}
	budget := &retrystorm.RetryBudget{Percent: percent, Burst: budgetBurst}
	return func(scenario *retrystorm.Scenario) {
		for i := range scenario.Clients {
			scenario.Clients[i].RetryBudget = budget
		}
		for i := range scenario.Services {
			if len(scenario.Services[i].Calls) > 0 {
				scenario.Services[i].RetryBudget = budget
			}
		}
	}, nil
}

func parseDeadlines(text string) (edit, error) {
	minTimeLeftMs, err := strconv.ParseInt(text, 10, 64)
	if err != nil || minTimeLeftMs < 0 || minTimeLeftMs > maxNumber {
		return nil, fmt.Errorf("must be 0 to %d", maxNumber)
	}
	return func(scenario *retrystorm.Scenario) {
		for i := range scenario.Services {
			scenario.Services[i].HonorDeadlines = true
			scenario.Services[i].MinTimeLeftMs = minTimeLeftMs
		}
	}, nil
}
