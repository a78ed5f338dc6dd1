package main

import (
	"errors"
	"flag"
	"fmt"
	"io"
	"net/http/httptest"
	"strings"
	"testing"

	"frontier"
)

func parseQuotas(args ...string) (*quotaFlags, error) {
	flags := flag.NewFlagSet("crawl", flag.ContinueOnError)
	flags.SetOutput(io.Discard)
	quotas := addQuotaFlags(flags)
	return quotas, flags.Parse(args)
}

func TestQuotaFlagsSteerTheCrawl(t *testing.T) {
	server := httptest.NewServer(demoSite())
	defer server.Close()
	site := strings.TrimPrefix(server.URL, "http://")
	quotas, err := parseQuotas(
		"-ceiling", site+"/news/=7", "-floor", site+"/calendar/=100", "-ceiling", site+"/a=b/=0",
		"-ceiling", site+"/calendar/=100", "-ceiling", site+"/news/=30")
	if err != nil {
		t.Fatal(err)
	}

	var out strings.Builder
	if err := run(&out, []string{server.URL}, frontier.DefaultSettings(2000), quotas, 8, false); err != nil {
		t.Fatal(err)
	}
	want := fmt.Sprintf(`
Quotas:
     30  %[1]s/news/: at most 30
    100  %[1]s/calendar/: at least 100, at most 100
      0  %[1]s/a=b/: at most 0

Pages fetched:
`, site)
	if !strings.Contains(out.String(), want) {
		t.Errorf("got %s\nwant it to have %s", out.String(), want)
	}
}

func TestBadQuotaFlagsAreRefused(t *testing.T) {
	for _, text := range []string{"", "5", "a.test/", "a.test/=", "a.test/=many"} {
		if _, err := parseQuotas("-floor", text); err == nil {
			t.Errorf("%q was taken", text)
		}
	}

	quotas, err := parseQuotas("-floor", "a.test/=10", "-ceiling", "a.test/=5")
	if err == nil {
		err = run(io.Discard, []string{"http://a.test/"}, frontier.DefaultSettings(0), quotas, 1, false)
	}
	if !errors.Is(err, frontier.ErrFloorAboveCeiling) {
		t.Errorf("a floor above its ceiling gave %v", err)
	}
}
