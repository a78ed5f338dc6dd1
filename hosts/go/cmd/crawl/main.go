// Crawl is a small crawler that shows how to call the library. It fetches what it's told to, keeps
// nothing, and prints the library's explanation.
//
// It doesn't read robots.txt or pause between fetches, so only point it at sites of your own.
package main

import (
	"encoding/json"
	"flag"
	"fmt"
	"io"
	"net/http/httptest"
	"os"

	"frontier"
)

func main() {
	allowance := flag.Int64("allowance", 2000, "the most fetches to make")
	workers := flag.Int("workers", 4, "how many fetches to make at once")
	demo := flag.Bool("demo", false, "crawl a built-in site that's full of traps")
	records := flag.Bool("records", false, "print a line of JSON for each address, in place of the explanation")
	quotas := addQuotaFlags(flag.CommandLine)
	var unwanted []string
	flag.Func("unwanted", "skip addresses with this `ENDING`, such as .mp4 (may be repeated)", func(ending string) error {
		unwanted = append(unwanted, ending)
		return nil
	})
	flag.Parse()

	if *demo == (flag.NArg() > 0) || *workers < 1 || *allowance < 0 {
		fmt.Fprintln(os.Stderr, "usage: crawl [options] (-demo | SEED...)")
		flag.PrintDefaults()
		os.Exit(2)
	}

	seeds := flag.Args()
	if *demo {
		server := httptest.NewServer(demoSite())
		defer server.Close()
		seeds = []string{server.URL}
	}

	settings := frontier.DefaultSettings(*allowance)
	settings.Unwanted = unwanted
	if err := run(os.Stdout, seeds, settings, quotas, *workers, *records); err != nil {
		fmt.Fprintln(os.Stderr, err)
		os.Exit(1)
	}
}

func run(out io.Writer, seeds []string, settings frontier.Settings, quotas *quotaFlags, workers int, printsRecords bool) error {
	crawl, err := frontier.New(seeds, settings)
	if err != nil {
		return err
	}
	defer crawl.Close()

	if err := quotas.apply(crawl); err != nil {
		return err
	}
	if err := fetchAll(crawl, workers); err != nil {
		return err
	}
	if printsRecords {
		return writeRecords(out, crawl)
	}
	text, err := crawl.Explain()
	if err != nil {
		return err
	}
	_, err = fmt.Fprint(out, text)
	return err
}

func writeRecords(out io.Writer, crawl *frontier.Crawl) error {
	encoder := json.NewEncoder(out)
	encoder.SetEscapeHTML(false)
	for record, err := range crawl.Records() {
		if err != nil {
			return err
		}
		if err := encoder.Encode(record); err != nil {
			return err
		}
	}
	return nil
}
