package frontier

import (
	"errors"
	"fmt"
	"math"
	"reflect"
	"slices"
	"strings"
	"sync"
	"testing"
)

const home = "http://a.test/"

func start(t *testing.T, settings Settings) *Crawl {
	t.Helper()
	crawl, err := New([]string{home}, settings)
	must(t, err)
	t.Cleanup(crawl.Close)
	return crawl
}

func must(t *testing.T, err error) {
	t.Helper()
	if err != nil {
		t.Fatal(err)
	}
}

func take(t *testing.T, crawl *Crawl, address string, purpose Purpose) int64 {
	t.Helper()
	fetch, err := crawl.Next()
	must(t, err)
	if fetch == nil || fetch.Address != address || fetch.Purpose != purpose {
		t.Fatalf("got %+v, want the %s %s", fetch, purpose, address)
	}
	return fetch.ID
}

func TestEachKindOfReportIsRecorded(t *testing.T) {
	crawl := start(t, DefaultSettings(4))
	must(t, crawl.Accept(take(t, crawl, home, Seed), Content{
		Links:    []string{"caf\xe9", "", "tel:1", "//b.test", "http://"},
		Embedded: []string{"a.png"},
	}))
	must(t, crawl.GiveUp(take(t, crawl, home+"a.png", File), "404"))
	must(t, crawl.Redirect(take(t, crawl, home+"caf%E9", Page), "cafe"))
	must(t, crawl.Accept(take(t, crawl, home+"cafe", Page), Content{Links: []string{"menu"}}))

	var got []Record
	for record, err := range crawl.Records() {
		must(t, err)
		got = append(got, record)
	}
	want := []Record{
		{Address: home, Status: Fetched, Group: "a.test/"},
		{Address: home + "a.png", Status: Skipped, Reason: FetchFailed, Detail: "404", FoundOn: home},
		{Address: home + "caf%E9", Status: Fetched, Group: "a.test/*", FoundOn: home},
		{Address: "tel:1", Status: Skipped, Reason: NotWeb, FoundOn: home},
		{Address: "http://b.test/", Status: Skipped, Reason: OtherSite, FoundOn: home},
		{Address: "http://", Status: Skipped, Reason: Malformed, FoundOn: home},
		{Address: home + "cafe", Status: Fetched, Group: "a.test/*", FoundOn: home + "caf%E9"},
		{Address: home + "menu", Status: Skipped, Reason: AllowanceSpent, Group: "a.test/*", FoundOn: home + "cafe"},
	}
	if !slices.Equal(got, want) {
		t.Errorf("got  %+v\nwant %+v", got, want)
	}
}

func TestMistakesAreErrors(t *testing.T) {
	if _, err := New([]string{"a.test"}, DefaultSettings(1)); !errors.Is(err, ErrBadSeed) {
		t.Errorf("a bad seed gave %v", err)
	}
	if _, err := New([]string{home}, DefaultSettings(-1)); !errors.Is(err, ErrBadSetting) {
		t.Errorf("a negative allowance gave %v", err)
	}

	crawl := start(t, DefaultSettings(1))
	if err := crawl.GiveUp(-5, ""); !errors.Is(err, ErrNotInFlight) {
		t.Errorf("an unknown fetch gave %v", err)
	}
	if record, err := crawl.LookUp(""); record != nil || err != nil {
		t.Errorf("an unknown address gave %v, %v", record, err)
	}
	take(t, crawl, home, Seed)

	crawl.Close()
	if _, err := crawl.Next(); !errors.Is(err, ErrClosed) {
		t.Errorf("a closed crawl gave %v", err)
	}
}

func expectRefusal(t *testing.T, settings Settings, want string) {
	t.Helper()
	crawl, err := New([]string{home}, settings)
	if crawl != nil || !errors.Is(err, ErrBadSetting) || errors.Is(err, ErrStopped) || !strings.Contains(err.Error(), want) {
		t.Errorf("%+v gave %v, want a refusal with %q", settings, err, want)
	}
}

func TestABadSettingIsRefusedByName(t *testing.T) {
	settings := DefaultSettings(20_000)
	settings.MaxNesting = -1
	expectRefusal(t, settings, "MaxNesting")

	settings = DefaultSettings(20_000)
	settings.MinSample = 0
	expectRefusal(t, settings, "MinSample")

	settings = DefaultSettings(math.MaxInt64)
	expectRefusal(t, settings, "Allowance")

	settings.MinSample, settings.MaxNesting = 0, -1
	expectRefusal(t, settings, "Allowance")

	start(t, DefaultSettings(0))
	start(t, DefaultSettings(1<<56))
}

func TestABadEndingIsRefusedAndQuoted(t *testing.T) {
	settings := DefaultSettings(20_000)
	for _, bad := range []string{"mp4", ".", ".tar.gz", ".abcdefghi", ".mp4 ", ".é", ""} {
		settings.Unwanted = []string{".iso", bad, "zip"}
		expectRefusal(t, settings, `Unwanted has "`+bad+`"`)
	}

	settings.Unwanted = []string{".7z", ".abcdefgh", ".7z"}
	start(t, settings)
}

func TestAnUnwantedEndingIsSkipped(t *testing.T) {
	settings := DefaultSettings(20_000)
	settings.Unwanted = []string{".mp4", ".tif"}
	crawl := start(t, settings)
	must(t, crawl.Accept(take(t, crawl, home, Seed), Content{Links: []string{"a.TIF", "b"}}))
	take(t, crawl, home+"b", Page)

	record, err := crawl.LookUp(home + "a.TIF")
	must(t, err)
	want := Record{Address: home + "a.TIF", Status: Skipped, Reason: Unwanted, FoundOn: home}
	if record == nil || *record != want {
		t.Errorf("got %+v, want %+v", record, want)
	}
}

// Settings has its fields in the order of README.md's table. All but the last are numbers.
func TestEachSettingIsRefusedOrWorks(t *testing.T) {
	const most = 1 << 56
	leastOf := map[string]int64{"MinSample": 1, "MinAgreements": 1, "SampleEvery": 1, "MaxShapes": 1}
	all := reflect.VisibleFields(reflect.TypeFor[Settings]())
	numbers := all[:len(all)-1]
	for at, field := range numbers {
		least := leastOf[field.Name]
		for _, value := range []int64{math.MinInt64, -1, 0, 1, most, most + 1, math.MaxInt64} {
			settings := DefaultSettings(300)
			fields := reflect.ValueOf(&settings).Elem()
			fields.Field(at).SetInt(value)
			if least <= value && value <= most {
				crawlATrap(t, settings)
				continue
			}

			want := fmt.Sprintf("%s must be from %d to %d", field.Name, least, int64(most))
			expectRefusal(t, settings, want)
			for later := at + 1; later < len(numbers); later++ {
				fields.Field(later).SetInt(-1)
			}
			settings.Unwanted = []string{"mp4"}
			expectRefusal(t, settings, want)
		}
	}
}

// crawlATrap makes up to 300 fetches of copies, files and redirects, and expects no error.
func crawlATrap(t *testing.T, settings Settings) {
	t.Helper()
	crawl := start(t, settings)
	for n := range 300 {
		fetch, err := crawl.Next()
		must(t, err)
		if fetch == nil {
			break
		}
		if n%5 == 4 {
			must(t, crawl.Redirect(fetch.ID, fmt.Sprint("/moved/", n)))
			continue
		}
		content := Content{Fingerprint: []Block{{Hash: 1, Size: 500}}}
		content.Links = []string{fmt.Sprint("/view?sid=", n), fmt.Sprint("/month/", n)}
		if n%3 != 2 {
			content.Embedded = []string{fmt.Sprint("/style/", n)}
		}
		must(t, crawl.Accept(fetch.ID, content))
	}
	_, err := crawl.Explain()
	must(t, err)
}

func TestWorkersShareACrawl(t *testing.T) {
	const allowance = 2000
	crawl := start(t, DefaultSettings(allowance))
	var links []string
	for i := range 2 * allowance {
		links = append(links, fmt.Sprint("/page/", i))
	}
	must(t, crawl.Accept(take(t, crawl, home, Seed), Content{Links: links}))

	handedOut := make(chan string, 2*allowance)
	var workers sync.WaitGroup
	for range 8 {
		workers.Add(1)
		go func() {
			defer workers.Done()
			for {
				fetch, err := crawl.Next()
				if fetch != nil {
					handedOut <- fetch.Address
					err = crawl.Accept(fetch.ID, Content{
						Embedded:    []string{"/logo.png"},
						Fingerprint: []Block{{Hash: uint64(fetch.ID), Size: 500}},
					})
				}
				if err != nil {
					t.Error(err)
				}
				if fetch == nil || err != nil {
					return
				}
			}
		}()
	}
	workers.Wait()
	close(handedOut)

	seen := map[string]bool{home: true}
	for address := range handedOut {
		if seen[address] {
			t.Errorf("%s was handed out twice", address)
		}
		seen[address] = true
	}
	if len(seen) != allowance {
		t.Errorf("%d fetches were handed out, want %d", len(seen), allowance)
	}
}

func TestFilesThatAreLeftOutHaveTheirReason(t *testing.T) {
	for want, size := range map[Reason]uint64{DullFiles: 20, EndlessFiles: 500} {
		crawl := start(t, DefaultSettings(2000))
		for {
			fetch, err := crawl.Next()
			must(t, err)
			if fetch == nil {
				break
			}
			must(t, crawl.Accept(fetch.ID, Content{
				Embedded:    []string{"css/site.css", "js/site.js", "img/logo.png"},
				Fingerprint: []Block{{Hash: uint64(fetch.ID), Size: size}},
			}))
		}

		summary, err := crawl.Summary()
		must(t, err)
		if len(summary.Omissions) != 1 || summary.Omissions[0].Reason != want || summary.Spent > 200 {
			t.Errorf("got %+v, want only %s", summary, want)
		}
	}
}
