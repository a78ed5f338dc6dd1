package main

import (
	"fmt"
	"html"
	"net/http"
	"slices"
	"strconv"
	"strings"
	"sync/atomic"
	"time"
)

// What's worth preserving on the demo site.
const (
	stories  = 120
	products = 60
	topics   = 80
	events   = 12 // one a month, from January 2027
)

var filters = []string{"brand", "color", "fabric", "fit", "price", "season", "size", "style"}

// demoSite serves a town's website, with an endless calendar, a shop with 390,625 combinations of
// filters, a forum that puts a new session id in every link, and a folder that links into itself.
func demoSite() http.Handler {
	site := http.NewServeMux()
	site.HandleFunc("/{$}", func(w http.ResponseWriter, r *http.Request) {
		writePage(w, "Welcome", prose("the town"), link("/news/0"), link("/calendar/2027-01"),
			link("/shop"), link("/forum?topic=0"), link("/help/"), link("/old-news"), link("/missing"),
			link("mailto:clerk@town.test"), link("https://county.test/"))
	})
	site.Handle("/old-news", http.RedirectHandler("/news/0", http.StatusMovedPermanently))
	site.HandleFunc("/news/{n}", serveStory)
	site.HandleFunc("/calendar/{month}", serveMonth)
	site.HandleFunc("/shop", serveShop)
	site.HandleFunc("/forum", forum())
	site.HandleFunc("/event/{n}", serveArticle)
	site.HandleFunc("/product/{n}", serveArticle)
	site.HandleFunc("/help/", func(w http.ResponseWriter, r *http.Request) {
		writePage(w, "Help", prose("help"), link("more/"), link("index/"))
	})
	site.HandleFunc("/pictures/", func(w http.ResponseWriter, r *http.Request) {
		w.Header().Set("Content-Type", "image/png")
		fmt.Fprint(w, strings.Repeat(r.URL.Path, 100))
	})
	site.HandleFunc("/style.css", func(w http.ResponseWriter, r *http.Request) {
		w.Header().Set("Content-Type", "text/css")
		fmt.Fprint(w, `body { background: url("pictures/paper.png") }`)
	})
	return site
}

func serveArticle(w http.ResponseWriter, r *http.Request) {
	writePage(w, r.URL.Path, prose(r.URL.Path))
}

func serveStory(w http.ResponseWriter, r *http.Request) {
	n, _ := strconv.Atoi(r.PathValue("n"))
	writePage(w, r.URL.Path, prose(r.URL.Path), fmt.Sprintf(`<img src="/pictures/%d.png">`, n),
		link("/news/%d", (n+1)%stories), link("/news/%d", (n+10)%stories))
}

func serveMonth(w http.ResponseWriter, r *http.Request) {
	month, err := time.Parse("2006-01", r.PathValue("month"))
	if err != nil {
		http.NotFound(w, r)
		return
	}
	parts := []string{
		link("%s", month.AddDate(0, -1, 0).Format("2006-01")),
		link("%s", month.AddDate(0, 1, 0).Format("2006-01")),
	}
	if n := (month.Year()-2027)*12 + int(month.Month()) - 1; 0 <= n && n < events {
		parts = append(parts, link("/event/%d", n))
	}
	writePage(w, month.Format("January 2006"), parts...)
}

// serveShop lists some of the products, and offers each filter that isn't chosen yet.
func serveShop(w http.ResponseWriter, r *http.Request) {
	var parts []string
	query := r.URL.Query()
	for n := range products {
		isLeftOut := slices.ContainsFunc(filters, func(filter string) bool {
			return query.Get(filter) == strconv.Itoa((n+len(filter))%4)
		})
		if !isLeftOut {
			parts = append(parts, fmt.Sprintf("<li>Product %d%s</li>", n, link("/product/%d", n)))
		}
	}
	for _, filter := range filters {
		if query.Has(filter) {
			continue
		}
		for value := range 4 {
			query.Set(filter, strconv.Itoa(value))
			parts = append(parts, link("/shop?%s", query.Encode()))
		}
		query.Del(filter)
	}
	writePage(w, "Shop", parts...)
}

func forum() http.HandlerFunc {
	var sessions atomic.Int64
	return func(w http.ResponseWriter, r *http.Request) {
		topic, _ := strconv.Atoi(r.URL.Query().Get("topic"))
		session := sessions.Add(1)
		parts := []string{prose(fmt.Sprint("topic ", topic))}
		for _, other := range []int{0, topic / 2, (2*topic + 1) % topics, (2*topic + 2) % topics} {
			parts = append(parts, link("/forum?topic=%d&session=%d", other, session))
		}
		writePage(w, "Forum", parts...)
	}
}

func writePage(w http.ResponseWriter, heading string, parts ...string) {
	w.Header().Set("Content-Type", "text/html")
	fmt.Fprintf(w, `<link rel="stylesheet" href="/style.css"><h1>%s</h1>%s`,
		html.EscapeString(heading), strings.Join(parts, "\n"))
}

func link(format string, values ...any) string {
	return fmt.Sprintf(`<p><a href="%s">More</a></p>`, html.EscapeString(fmt.Sprintf(format, values...)))
}

func prose(subject string) string {
	return "<p>" + strings.Repeat("A few words about "+html.EscapeString(subject)+". ", 20) + "</p>"
}
