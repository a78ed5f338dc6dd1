package frontier

import (
	"errors"
	"strings"
	"testing"
)

func expectError(t *testing.T, err, kind error, words string) {
	t.Helper()
	if !errors.Is(err, kind) || errors.Is(err, ErrStopped) || !strings.Contains(err.Error(), words) {
		t.Errorf("got %v, want %v with %q", err, kind, words)
	}
}

func TestALargerAllowanceSetsACrawlGoingAgain(t *testing.T) {
	crawl := start(t, DefaultSettings(1))
	must(t, crawl.Accept(take(t, crawl, home, Seed), Content{Links: []string{"a"}}))
	expectError(t, crawl.SetAllowance(0), ErrBadSetting, "Allowance must be from 1 to 72057594037927936")
	must(t, crawl.SetAllowance(2))
	take(t, crawl, home+"a", Page)
}
