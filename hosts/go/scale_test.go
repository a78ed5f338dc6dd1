package frontier

import (
	"flag"
	"fmt"
	"net/url"
	"strconv"
	"strings"
	"testing"
)

var siteCount = flag.Int("sites", 10, "how many sites the large crawl has")

// Each site has a thousand stories with a picture each, session ids, a calendar and endless filters.
func TestALargeCrawl(t *testing.T) {
	const storiesPerSite = 1000
	var seeds []string
	for n := range *siteCount {
		seeds = append(seeds, fmt.Sprintf("https://site-%d.test/story?id=0", n))
	}
	crawl, err := New(seeds, DefaultSettings(int64(*siteCount)*3*storiesPerSite))
	must(t, err)
	defer crawl.Close()

	stories := map[string]bool{}
	for {
		fetch, err := crawl.Next()
		must(t, err)
		if fetch == nil {
			break
		}
		address, err := url.Parse(fetch.Address)
		must(t, err)

		var content Content
		switch address.Path {
		case "/story":
			id, _ := strconv.Atoi(address.Query().Get("id"))
			story := fmt.Sprint(address.Host, " ", id)
			stories[story] = true
			content.Fingerprint = []Block{BlockOf([]byte(strings.Repeat(story, 20)))}
			content.Embedded = []string{"/style.css", fmt.Sprint("/pictures/", id)}
			content.Links = []string{"/calendar?month=1", "/shop?sort=price"}
			for n := range 10 {
				content.Links = append(content.Links,
					fmt.Sprintf("?id=%d&session=%d", (id*3+n)%storiesPerSite, fetch.ID))
			}
		case "/calendar":
			month, _ := strconv.Atoi(address.Query().Get("month"))
			content.Links = []string{fmt.Sprint("?month=", month+1)}
		case "/shop":
			for filter := 'a'; filter <= 'z'; filter++ {
				content.Links = append(content.Links, fmt.Sprintf("%s&%c=1", fetch.Address, filter))
			}
		}
		must(t, crawl.Accept(fetch.ID, content))
	}

	summary, err := crawl.Summary()
	must(t, err)
	t.Logf("%d fetched, %d skipped", summary.Fetched, summary.Skipped)
	if len(stories) != *siteCount*storiesPerSite || summary.Spent == summary.Allowance {
		t.Errorf("%d stories took %d of %d fetches", len(stories), summary.Spent, summary.Allowance)
	}
}
