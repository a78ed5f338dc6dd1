package frontier

import (
	"errors"
	"fmt"
	"reflect"
	"strings"
	"sync"
	"sync/atomic"
	"testing"
)

func expectError(t *testing.T, err, kind error, words string) {
	t.Helper()
	if !errors.Is(err, kind) || errors.Is(err, ErrStopped) || !strings.Contains(err.Error(), words) {
		t.Errorf("got %v, want %v with %q", err, kind, words)
	}
}

func TestALargerAllowanceSetsACrawlGoingAgain(t *testing.T) {
	crawl := start(t, DefaultSettings(1))
	must(t, crawl.Accept(take(t, crawl, home, Seed), Content{Links: []string{"a"}}))
	expectError(t, crawl.SetAllowance(0), ErrBadSetting, "Allowance must be from 1 to 72057594037927936")
	must(t, crawl.SetAllowance(2))
	take(t, crawl, home+"a", Page)
}

func summaryOf(t *testing.T, crawl *Crawl) Summary {
	t.Helper()
	summary, err := crawl.Summary()
	must(t, err)
	return summary
}

func TestQuotasAreKeptAndListed(t *testing.T) {
	crawl := start(t, DefaultSettings(10))
	must(t, crawl.SetQuota("a.test/cal/", Quota{Ceiling: Pages(0)}))
	must(t, crawl.SetQuota("a.test/", Quota{Floor: Pages(0)}))
	must(t, crawl.Accept(take(t, crawl, home, Seed), Content{Links: []string{"cal/1"}}))

	summary := summaryOf(t, crawl)
	want := []QuotaCount{
		{Section: "a.test/cal/", Quota: Quota{Ceiling: Pages(0)}},
		{Section: "a.test/", Quota: Quota{Floor: Pages(0)}, Count: 1},
	}
	if !reflect.DeepEqual(summary.Quotas, want) || summary.Omissions[0].Reason != OverQuota {
		t.Errorf("got %+v", summary)
	}

	must(t, crawl.SetQuota("a.test/cal/", Quota{}))
	take(t, crawl, home+"cal/1", Page)
}

func TestARefusalSaysWhatIsWrongAndChangesNothing(t *testing.T) {
	crawl := start(t, DefaultSettings(20_000))
	must(t, crawl.SetQuota("a.test/", Quota{Floor: Pages(3), Ceiling: Pages(1 << 56)}))
	before := summaryOf(t, crawl)

	for _, section := range []string{"a.test", "www.a.test/", "https://a.test/cal/", "b.test/", ""} {
		expectError(t, crawl.SetQuota(section, Quota{Floor: Pages(1)}), ErrBadSection, section)
	}
	expectError(t, crawl.SetQuota("a.test/", Quota{Floor: Pages(-1)}), ErrBadSetting, "Floor must be")
	expectError(t, crawl.SetQuota("a.test/", Quota{Ceiling: Pages(1<<56 + 1)}), ErrBadSetting, "Ceiling must be")
	expectError(t, crawl.SetQuota("a.test/", Quota{Floor: Pages(10), Ceiling: Pages(5)}), ErrFloorAboveCeiling, "above")
	expectError(t, crawl.AddSeed("b.test"), ErrBadSeed, "b.test")

	if after := summaryOf(t, crawl); !reflect.DeepEqual(after, before) {
		t.Errorf("got  %+v\nwant %+v", after, before)
	}
}

func TestAnAddedSeedBringsItsSite(t *testing.T) {
	crawl := start(t, DefaultSettings(10))
	must(t, crawl.Redirect(take(t, crawl, home, Seed), "http://b.test/moved"))
	must(t, crawl.AddSeed("http://b.test/"))
	must(t, crawl.SetQuota("b.test/", Quota{Ceiling: Pages(5)}))
	take(t, crawl, "http://b.test/", Seed)
	take(t, crawl, "http://b.test/moved", Page)
}

func TestCuratorsAndWorkersShareACrawl(t *testing.T) {
	const sites, ceiling = 8, 50
	crawl := start(t, DefaultSettings(0))
	must(t, crawl.SetQuota("a.test/cal/", Quota{Ceiling: Pages(ceiling)}))

	// Every page is new, and leads on into the endless calendar of a.test.
	var months atomic.Int64
	work := func() {
		for {
			fetch, err := crawl.Next()
			if fetch != nil {
				if strings.Contains(fetch.Address, "/cal/") {
					months.Add(1)
				}
				err = crawl.Accept(fetch.ID, Content{
					Links:       []string{fmt.Sprint(home, "cal/", 2*fetch.ID), fmt.Sprint(home, "cal/", 2*fetch.ID+1)},
					Fingerprint: []Block{{Hash: uint64(fetch.ID), Size: 500}},
				})
			}
			if err != nil {
				t.Error(err)
			}
			if fetch == nil || err != nil {
				return
			}
		}
	}

	var all sync.WaitGroup
	for n := range int64(sites) {
		all.Add(1)
		go func() {
			defer all.Done()
			for range 20 {
				if err := errors.Join(
					crawl.SetAllowance(1000+n),
					crawl.AddSeed(fmt.Sprintf("http://site-%d.test/", n)),
					crawl.SetQuota("a.test/cal/", Quota{Floor: Pages(n), Ceiling: Pages(ceiling)}),
				); err != nil {
					t.Error(err)
				}
				work()
			}
		}()
	}
	all.Wait()

	summary := summaryOf(t, crawl)
	if months.Load() != ceiling || summary.Spent != 1+sites+ceiling || summary.Pending != 0 {
		t.Errorf("%d months went out, and the summary is %+v", months.Load(), summary)
	}
}
