package frontier

import (
	"flag"
	"fmt"
	"net/url"
	"strconv"
	"strings"
	"testing"
)

var siteCount = flag.Int("sites", 10, "how many sites the large crawl has")

// crawlToEnd keeps up to width fetches in flight, and reports the oldest first. A fetch is given up
// if serve returns nil.
func crawlToEnd(t *testing.T, crawl *Crawl, width int, serve func(*Fetch, *url.URL) *Content) {
	t.Helper()
	var inFlight []*Fetch
	for {
		for len(inFlight) < width {
			fetch, err := crawl.Next()
			must(t, err)
			if fetch == nil {
				break
			}
			inFlight = append(inFlight, fetch)
		}
		if len(inFlight) == 0 {
			return
		}
		fetch := inFlight[0]
		inFlight = inFlight[1:]
		address, err := url.Parse(fetch.Address)
		must(t, err)

		if content := serve(fetch, address); content != nil {
			must(t, crawl.Accept(fetch.ID, *content))
		} else {
			must(t, crawl.GiveUp(fetch.ID, "403"))
		}
	}
}

// Each site has a thousand stories with a picture each, session ids, a calendar and endless filters.
func TestALargeCrawl(t *testing.T) {
	const storiesPerSite = 1000
	var seeds []string
	for n := range *siteCount {
		seeds = append(seeds, fmt.Sprintf("https://site-%d.test/story?id=0", n))
	}
	crawl, err := New(seeds, DefaultSettings(int64(*siteCount)*3*storiesPerSite))
	must(t, err)
	defer crawl.Close()

	stories := map[string]bool{}
	crawlToEnd(t, crawl, 1, func(fetch *Fetch, address *url.URL) *Content {
		var content Content
		switch address.Path {
		case "/story":
			id, _ := strconv.Atoi(address.Query().Get("id"))
			story := fmt.Sprint(address.Host, " ", id)
			stories[story] = true
			content.Fingerprint = []Block{BlockOf([]byte(strings.Repeat(story, 20)))}
			content.Embedded = []string{"/style.css", fmt.Sprint("/pictures/", id)}
			content.Links = []string{"/calendar?month=1", "/shop?sort=price"}
			for n := range 10 {
				content.Links = append(content.Links,
					fmt.Sprintf("?id=%d&session=%d", (id*3+n)%storiesPerSite, fetch.ID))
			}
		case "/calendar":
			month, _ := strconv.Atoi(address.Query().Get("month"))
			content.Links = []string{fmt.Sprint("?month=", month+1)}
		case "/shop":
			for filter := 'a'; filter <= 'z'; filter++ {
				content.Links = append(content.Links, fmt.Sprintf("%s&%c=1", fetch.Address, filter))
			}
		}
		return &content
	})

	summary := summaryOf(t, crawl)
	t.Logf("%d fetched, %d skipped", summary.Fetched, summary.Skipped)
	if len(stories) != *siteCount*storiesPerSite || summary.Spent == summary.Allowance {
		t.Errorf("%d stories took %d of %d fetches", len(stories), summary.Spent, summary.Allowance)
	}
}

// The style's address has the session id, and every topic links one that can't be fetched.
func TestALargeForumWithManyFetchesInFlight(t *testing.T) {
	const width = 500
	size := *siteCount * 500
	crawl, err := New([]string{"https://a.test/topic?t=1"}, DefaultSettings(int64(5*size)))
	must(t, err)
	defer crawl.Close()

	topics := map[int]bool{}
	crawlToEnd(t, crawl, width, func(fetch *Fetch, address *url.URL) *Content {
		topic, _ := strconv.Atoi(address.Query().Get("t"))
		if topic == -1 {
			return nil
		}
		words := strings.Repeat(fmt.Sprint(address.Path, " ", topic), 20)
		content := Content{Fingerprint: []Block{BlockOf([]byte(words))}}
		if address.Path == "/topic" {
			topics[topic] = true
			content.Embedded = []string{fmt.Sprint("/style?sid=", fetch.ID)}
			for _, other := range []int{-1, topic / 2, (topic + 1) % size, 2 * topic % size} {
				content.Links = append(content.Links, fmt.Sprintf("?t=%d&sid=%d", other, fetch.ID))
			}
		}
		return &content
	})

	summary := summaryOf(t, crawl)
	t.Logf("%d fetched, %d skipped", summary.Fetched, summary.Skipped)
	if len(topics) != size || summary.Spent == summary.Allowance || summary.Pending != 0 {
		t.Errorf("%d topics took %d fetches, and %d are pending", len(topics), summary.Spent, summary.Pending)
	}
}

// A directory links many sites, which are added one by one. It has a quota for each of its folders.
func TestALargeCrawlThatIsSteered(t *testing.T) {
	const pagesEach, ceiling = 100, 10
	count := *siteCount * 20
	settings := DefaultSettings(1)
	settings.MaxShapes = 1 << 56
	crawl := start(t, settings)

	folder := func(n int) string {
		return strings.Map(func(digit rune) rune { return digit - '0' + 'a' }, strconv.Itoa(n))
	}
	var links []string
	for n := range count {
		for page := range pagesEach {
			links = append(links, fmt.Sprintf("/%s/%d", folder(n), page), fmt.Sprintf("//site-%d.test/%d", n, page))
		}
	}
	must(t, crawl.Accept(take(t, crawl, home, Seed), Content{Links: links}))

	must(t, crawl.SetAllowance(1<<56))
	for n := range count {
		must(t, crawl.SetQuota("a.test/"+folder(n)+"/", Quota{Ceiling: Pages(ceiling)}))
		must(t, crawl.AddSeed(fmt.Sprintf("http://site-%d.test/", n)))
		must(t, crawl.SetQuota(fmt.Sprintf("site-%d.test/", n), Quota{Floor: Pages(1 << 56)}))
	}
	crawlToEnd(t, crawl, 1, func(*Fetch, *url.URL) *Content { return &Content{} })

	summary := summaryOf(t, crawl)
	t.Logf("%d fetched, %d skipped", summary.Fetched, summary.Skipped)
	if summary.Fetched != int64(1+count*(ceiling+1+pagesEach)) || summary.Skipped != int64(count*(pagesEach-ceiling)) {
		t.Errorf("%d were fetched, and %d skipped", summary.Fetched, summary.Skipped)
	}
}

// Each talk links a hundred downloads, whose endings are from a long list of unwanted ones.
func TestALargeCrawlWithManyUnwantedEndings(t *testing.T) {
	const downloadsEach = 100
	talks := *siteCount * 100
	settings := DefaultSettings(1 << 56)
	for n := range 20 * talks {
		settings.Unwanted = append(settings.Unwanted, fmt.Sprint(".X", n))
	}
	crawl := start(t, settings)

	talk := 0
	crawlToEnd(t, crawl, 1, func(*Fetch, *url.URL) *Content {
		talk++
		content := Content{Fingerprint: []Block{{Hash: uint64(talk), Size: 2000}}}
		for n := range downloadsEach {
			ending := (talk*downloadsEach + n) % len(settings.Unwanted)
			content.Links = append(content.Links, fmt.Sprintf("/films/%d.x%d", talk, ending))
		}
		if talk < talks {
			content.Links = append(content.Links, fmt.Sprint("/talks/", talk))
		}
		return &content
	})

	summary := summaryOf(t, crawl)
	if summary.Fetched != int64(talks) || summary.Skipped != int64(talks*downloadsEach) {
		t.Errorf("%d were fetched, and %d skipped", summary.Fetched, summary.Skipped)
	}
}

// Each item looks like the others, and has a token for a name on its links. It links a download
// page and embeds a frame, and each of those links a document.
func TestALargeCatalog(t *testing.T) {
	size := *siteCount * 200
	crawl, err := New([]string{"https://a.test/view?id=0"}, DefaultSettings(int64(6*size)))
	must(t, err)
	defer crawl.Close()

	documents := 0
	crawlToEnd(t, crawl, 1, func(fetch *Fetch, address *url.URL) *Content {
		id, _ := strconv.Atoi(address.Query().Get("id"))
		content := Content{Fingerprint: []Block{BlockOf([]byte(address.Path))}}
		switch address.Path {
		case "/view":
			for _, other := range []int{0, id / 2, (id + 1) % size} {
				content.Links = append(content.Links, fmt.Sprintf("?id=%d&x%d=1", other, fetch.ID))
			}
			content.Links = append(content.Links, fmt.Sprint("/dl?id=", id))
			content.Embedded = []string{fmt.Sprint("/bar?id=", id)}
		case "/dl", "/bar":
			content.Links = []string{fmt.Sprintf("/doc%s/%d.pdf", address.Path, id)}
		default:
			documents++
			content.Fingerprint[0].Size = 9000
		}
		return &content
	})

	summary := summaryOf(t, crawl)
	t.Logf("%d fetched, %d skipped", summary.Fetched, summary.Skipped)
	if documents != 2*size || len(summary.Ignored) != 1 || summary.Ignored[0].Name != "{token}" {
		t.Errorf("%d documents were fetched, and these were ignored: %v", documents, summary.Ignored)
	}
}

// A thread's number is the first word of its query. Every link has a session id, and every page a
// quotation that changes.
func TestALargeBoard(t *testing.T) {
	const threadsEach = 100
	forums := *siteCount * 2
	crawl := start(t, DefaultSettings(int64(5*forums*threadsEach)))

	threads := map[int]bool{}
	served := 0
	crawlToEnd(t, crawl, 1, func(_ *Fetch, address *url.URL) *Content {
		word, _, _ := strings.Cut(address.RawQuery, "-")
		n, _ := strconv.Atoi(word)
		content := Content{Fingerprint: []Block{
			BlockOf([]byte(strings.Repeat(address.Path+word, 100))),
			{Hash: uint64(served % 3), Size: 300},
		}}
		link := func(program string, number int, rest string) {
			content.Links = append(content.Links, fmt.Sprintf("/%s?%d-Title%s&sid=x%d", program, number, rest, served))
		}
		switch address.Path {
		case "/showthread.php":
			threads[n] = true
			link("forumdisplay.php", n/threadsEach, "")
			link("showthread.php", n, fmt.Sprint("&p=", 100*n))
			link("showthread.php", n, "&print=yes")
		case "/forumdisplay.php":
			for at := range threadsEach {
				link("showthread.php", n*threadsEach+at, "")
			}
		default:
			for forum := range forums {
				link("forumdisplay.php", forum, "")
			}
		}
		served++
		return &content
	})

	summary := summaryOf(t, crawl)
	t.Logf("%d fetched, %d skipped", summary.Fetched, summary.Skipped)
	if len(threads) != forums*threadsEach || summary.Spent == summary.Allowance {
		t.Errorf("%d threads took %d of %d fetches", len(threads), summary.Spent, summary.Allowance)
	}
}
