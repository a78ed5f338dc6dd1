package main

import (
	"fmt"
	"net/http"
	"net/http/httptest"
	"os/exec"
	"path/filepath"
	"slices"
	"strings"
	"sync"
	"testing"
)

// crawlTalk runs the crawler on a page that links some downloads and shows a scan. It returns the
// paths that were asked for, sorted, and what the crawler printed.
func crawlTalk(t *testing.T, flags ...string) (paths []string, printed string, err error) {
	t.Helper()
	crawler := filepath.Join(t.TempDir(), "crawl")
	if out, err := exec.Command("go", "build", "-o", crawler).CombinedOutput(); err != nil {
		t.Fatalf("%v: %s", err, out)
	}

	var mutex sync.Mutex
	server := httptest.NewServer(http.HandlerFunc(func(w http.ResponseWriter, r *http.Request) {
		mutex.Lock()
		defer mutex.Unlock()
		paths = append(paths, r.URL.Path)
		w.Header().Set("Content-Type", "text/html")
		if r.URL.Path == "/" {
			fmt.Fprint(w, `<a href="a.mp4"></a><a href="b.TIF"></a><a href="c.pdf"></a><img src="d.tif">`)
		}
	}))

	out, err := exec.Command(crawler, append(flags, server.URL)...).CombinedOutput()
	server.Close()
	slices.Sort(paths)
	return paths, string(out), err
}

func TestUnwantedFlagsLeaveOutDownloads(t *testing.T) {
	paths, printed, err := crawlTalk(t, "-unwanted", ".mp4", "-unwanted", ".tif")
	if err != nil || !slices.Equal(paths, []string{"/", "/c.pdf", "/d.tif"}) ||
		!strings.Contains(printed, "2  its ending isn't wanted") {
		t.Errorf("it fetched %v, ended with %v and printed %s", paths, err, printed)
	}
}

func TestABadUnwantedFlagIsRefused(t *testing.T) {
	paths, printed, err := crawlTalk(t, "-unwanted", ".iso", "-unwanted", "mp4")
	if err == nil || len(paths) > 0 || !strings.Contains(printed, `Unwanted has "mp4"`) {
		t.Errorf("it fetched %v, ended with %v and printed %s", paths, err, printed)
	}
}
