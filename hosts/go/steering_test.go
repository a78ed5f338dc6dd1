package frontier

import (
	"errors"
	"reflect"
	"strings"
	"testing"
)

func expectError(t *testing.T, err, kind error, words string) {
	t.Helper()
	if !errors.Is(err, kind) || errors.Is(err, ErrStopped) || !strings.Contains(err.Error(), words) {
		t.Errorf("got %v, want %v with %q", err, kind, words)
	}
}

func TestALargerAllowanceSetsACrawlGoingAgain(t *testing.T) {
	crawl := start(t, DefaultSettings(1))
	must(t, crawl.Accept(take(t, crawl, home, Seed), Content{Links: []string{"a"}}))
	expectError(t, crawl.SetAllowance(0), ErrBadSetting, "Allowance must be from 1 to 72057594037927936")
	must(t, crawl.SetAllowance(2))
	take(t, crawl, home+"a", Page)
}

func summaryOf(t *testing.T, crawl *Crawl) Summary {
	t.Helper()
	summary, err := crawl.Summary()
	must(t, err)
	return summary
}

func TestQuotasAreKeptAndListed(t *testing.T) {
	crawl := start(t, DefaultSettings(10))
	must(t, crawl.SetQuota("a.test/cal/", Quota{Ceiling: Pages(0)}))
	must(t, crawl.SetQuota("a.test/", Quota{Floor: Pages(0)}))
	must(t, crawl.Accept(take(t, crawl, home, Seed), Content{Links: []string{"cal/1"}}))

	summary := summaryOf(t, crawl)
	want := []QuotaCount{
		{Section: "a.test/cal/", Quota: Quota{Ceiling: Pages(0)}},
		{Section: "a.test/", Quota: Quota{Floor: Pages(0)}, Count: 1},
	}
	if !reflect.DeepEqual(summary.Quotas, want) || summary.Omissions[0].Reason != OverQuota {
		t.Errorf("got %+v", summary)
	}

	must(t, crawl.SetQuota("a.test/cal/", Quota{}))
	take(t, crawl, home+"cal/1", Page)
}

func TestARefusalSaysWhatIsWrongAndChangesNothing(t *testing.T) {
	crawl := start(t, DefaultSettings(20_000))
	must(t, crawl.SetQuota("a.test/", Quota{Floor: Pages(3), Ceiling: Pages(1 << 56)}))
	before := summaryOf(t, crawl)

	for _, section := range []string{"a.test", "www.a.test/", "https://a.test/cal/", "b.test/", ""} {
		expectError(t, crawl.SetQuota(section, Quota{Floor: Pages(1)}), ErrBadSection, section)
	}
	expectError(t, crawl.SetQuota("a.test/", Quota{Floor: Pages(-1)}), ErrBadSetting, "Floor must be")
	expectError(t, crawl.SetQuota("a.test/", Quota{Ceiling: Pages(1<<56 + 1)}), ErrBadSetting, "Ceiling must be")
	expectError(t, crawl.SetQuota("a.test/", Quota{Floor: Pages(10), Ceiling: Pages(5)}), ErrFloorAboveCeiling, "above")
	expectError(t, crawl.AddSeed("b.test"), ErrBadSeed, "b.test")

	if after := summaryOf(t, crawl); !reflect.DeepEqual(after, before) {
		t.Errorf("got  %+v\nwant %+v", after, before)
	}
}

func TestAnAddedSeedBringsItsSite(t *testing.T) {
	crawl := start(t, DefaultSettings(10))
	must(t, crawl.Redirect(take(t, crawl, home, Seed), "http://b.test/moved"))
	must(t, crawl.AddSeed("http://b.test/"))
	must(t, crawl.SetQuota("b.test/", Quota{Ceiling: Pages(5)}))
	take(t, crawl, "http://b.test/", Seed)
	take(t, crawl, "http://b.test/moved", Page)
}
