package main

import (
	"net/http/httptest"
	"os"
	"regexp"
	"strings"
	"testing"

	"frontier"
)

func TestTheDemoPrintsWhatTheReadmeShows(t *testing.T) {
	server := httptest.NewServer(demoSite())
	defer server.Close()
	var out strings.Builder
	if err := run(&out, []string{server.URL}, frontier.DefaultSettings(2000), &quotaFlags{}, 1, false); err != nil {
		t.Fatal(err)
	}

	readme, err := os.ReadFile("../../../../README.md")
	if err != nil {
		t.Fatal(err)
	}
	_, shown, isFound := strings.Cut(string(readme), "```text\n")
	if !isFound {
		t.Fatal("README.md doesn't show the demo")
	}
	shown, _, _ = strings.Cut(shown, "```")

	port := regexp.MustCompile(`:\d+/`)
	printed := port.ReplaceAllString(out.String(), "/")
	for _, excerpt := range strings.Split(port.ReplaceAllString(shown, "/"), "...\n") {
		if _, printed, isFound = strings.Cut(printed, excerpt); !isFound {
			t.Fatalf("the demo doesn't print:\n%s", excerpt)
		}
	}
}
