package main

import (
	"fmt"
	"net/http"
	"net/http/httptest"
	"reflect"
	"sync"
	"testing"

	"frontier"
)

// crawlDemo returns the crawl, and what the server was asked for, in order.
func crawlDemo(t *testing.T, allowance int64, workers int) (*frontier.Crawl, []*http.Request) {
	t.Helper()
	var mutex sync.Mutex
	var requests []*http.Request
	site := demoSite()
	server := httptest.NewServer(http.HandlerFunc(func(w http.ResponseWriter, r *http.Request) {
		mutex.Lock()
		requests = append(requests, r)
		mutex.Unlock()
		site.ServeHTTP(w, r)
	}))
	defer server.Close()

	crawl, err := frontier.New([]string{server.URL}, frontier.DefaultSettings(allowance))
	if err != nil {
		t.Fatal(err)
	}
	t.Cleanup(crawl.Close)
	if err := fetchAll(crawl, workers); err != nil {
		t.Fatal(err)
	}
	return crawl, requests
}

func TestTheDemoSiteIsPreservedWithAllowanceToSpare(t *testing.T) {
	for _, workers := range []int{1, 8, 64} {
		t.Run(fmt.Sprint(workers, " workers"), func(t *testing.T) {
			crawl, requests := crawlDemo(t, 5000, workers)
			served := map[string]bool{}
			for _, request := range requests {
				served[request.URL.Path] = true
				served["topic "+request.URL.Query().Get("topic")] = true
			}
			for format, count := range map[string]int{
				"/news/%d": stories, "/pictures/%d.png": stories, "/product/%d": products,
				"/event/%d": events, "topic %d": topics,
			} {
				for n := range count {
					if name := fmt.Sprintf(format, n); !served[name] {
						t.Errorf("%s wasn't fetched", name)
					}
				}
			}
			if !served["/pictures/paper.png"] {
				t.Error("the style sheet's picture wasn't fetched")
			}

			summary, err := crawl.Summary()
			if err != nil {
				t.Fatal(err)
			}
			if summary.Spent != int64(len(requests)) || summary.Spent > 1200 {
				t.Errorf("spent %d, and the server saw %d", summary.Spent, len(requests))
			}
			if summary.Pending != 0 || summary.InFlight != 0 {
				t.Errorf("%d are pending and %d in flight", summary.Pending, summary.InFlight)
			}
		})
	}
}

func TestTheServerSeesNoMoreThanTheAllowance(t *testing.T) {
	if _, requests := crawlDemo(t, 100, 8); len(requests) != 100 {
		t.Errorf("the server saw %d requests", len(requests))
	}
}

func TestParse(t *testing.T) {
	got := parse("text/html; charset=utf-8", []byte(
		`<h1>Fair</h1><script>x = 1</script><p>Come <a href="/a?b=1&amp;c=2">early</a>
		today</p><img alt="" src='tent.png'>`))
	want := frontier.Content{
		Links:    []string{"/a?b=1&c=2"},
		Embedded: []string{"tent.png"},
		Fingerprint: []frontier.Block{
			frontier.BlockOf([]byte("Fair")), frontier.BlockOf([]byte("Come early today")),
		},
	}
	if !reflect.DeepEqual(got, want) {
		t.Errorf("got  %+v\nwant %+v", got, want)
	}
}
