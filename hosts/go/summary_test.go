package frontier

import (
	"fmt"
	"reflect"
	"strings"
	"testing"
)

func TestSummaryFollowsTheSettings(t *testing.T) {
	settings := DefaultSettings(50)
	settings.MinSample, settings.MinAgreements, settings.ClosingSamples = 4, 2, 1
	crawl := start(t, settings)

	page := Content{Links: []string{"//b.test"}, Fingerprint: []Block{{Hash: 1, Size: 500}}}
	for i := range 10 {
		page.Links = append(page.Links, fmt.Sprint("?from=", i))
	}
	must(t, crawl.Accept(take(t, crawl, home, Seed), page))
	for i := range 6 {
		must(t, crawl.Accept(take(t, crawl, fmt.Sprint(home, "?from=", i), Page), page))
	}
	sample, err := crawl.Next()
	must(t, err)
	if sample == nil || sample.Purpose != Sample {
		t.Fatalf("got %+v, want a sample", sample)
	}

	got, err := crawl.Summary()
	must(t, err)
	example := home + "?from=6"
	if sample.Address == example {
		example = home + "?from=7"
	}
	want := Summary{
		Allowance: 50, Spent: 8, Fetched: 7, InFlight: 1, Skipped: 4,
		Groups: []GroupYield{
			{Name: "a.test/", Fetched: 1, Productive: 1},
			{Name: "a.test/?from", Fetched: 2, DullStreak: 2},
			{Name: "a.test/?{repeats}", Fetched: 4, DullStreak: 4, IsSetAside: true},
		},
		Ignored: []IgnoredParameter{{Scope: "a.test/", Name: "from", Agreements: 6}},
		Omissions: []Omission{
			{Reason: Repeat, Group: "a.test/?{repeats}", Count: 3, Example: example},
			{Reason: OtherSite, Count: 1, Example: "http://b.test/"},
		},
	}
	if !reflect.DeepEqual(got, want) {
		t.Errorf("got  %+v\nwant %+v", got, want)
	}

	text, err := crawl.Explain()
	must(t, err)
	if !strings.HasPrefix(text, "Spent 8 of 50 fetches.\n") {
		t.Errorf("the explanation is %q", text)
	}
}
