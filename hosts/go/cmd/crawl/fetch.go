package main

import (
	"io"
	"net/http"
	"time"

	"frontier"
)

// The library decides whether to follow a redirect, so the client mustn't.
var client = &http.Client{
	Timeout:       30 * time.Second,
	CheckRedirect: func(*http.Request, []*http.Request) error { return http.ErrUseLastResponse },
}

// fetchAll makes the crawl's fetches, up to workers at a time, until the crawl is over.
func fetchAll(crawl *frontier.Crawl, workers int) error {
	reported := make(chan error, workers)
	for inFlight := 0; ; inFlight-- {
		for inFlight < workers {
			fetch, err := crawl.Next()
			if err != nil {
				return err
			}
			if fetch == nil {
				break
			}
			inFlight++
			go func() { reported <- fetchOne(crawl, fetch) }()
		}

		if inFlight == 0 {
			return nil
		}
		if err := <-reported; err != nil {
			return err
		}
	}
}

// fetchOne makes a fetch and reports how it went.
func fetchOne(crawl *frontier.Crawl, fetch *frontier.Fetch) error {
	response, err := client.Get(fetch.Address)
	if err != nil {
		return crawl.GiveUp(fetch.ID, err.Error())
	}
	defer response.Body.Close()

	if target := response.Header.Get("Location"); response.StatusCode/100 == 3 && target != "" {
		return crawl.Redirect(fetch.ID, target)
	}
	if response.StatusCode/100 != 2 {
		return crawl.GiveUp(fetch.ID, response.Status)
	}

	body, err := io.ReadAll(response.Body)
	if err != nil {
		return crawl.GiveUp(fetch.ID, err.Error())
	}
	return crawl.Accept(fetch.ID, parse(response.Header.Get("Content-Type"), body))
}
