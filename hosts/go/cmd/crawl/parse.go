package main

import (
	"html"
	"regexp"
	"strings"

	"frontier"
)

// These are enough for tidy pages. A real crawler has a real parser.
var (
	linkPattern     = regexp.MustCompile(`(?i)<a\s[^>]*?href=["']([^"']*)`)
	embeddedPattern = regexp.MustCompile(`(?i)<(?:(?:img|script|iframe)\s[^>]*?src|link\s[^>]*?stylesheet[^>]*?href)=["']([^"']*)`)
	stylePattern    = regexp.MustCompile(`(?i)url\(\s*["']?([^"')]+)`)
	blockBoundary   = regexp.MustCompile(`(?is)<script.*?</script>|<style.*?</style>|</?(?:p|div|li|td|h[1-6]|nav|title|br)\b[^>]*>`)
	anyTag          = regexp.MustCompile(`<[^>]*>`)
)

func parse(contentType string, body []byte) frontier.Content {
	if strings.HasPrefix(contentType, "text/html") {
		page := string(body)
		return frontier.Content{
			Links:       findAll(linkPattern, page),
			Embedded:    findAll(embeddedPattern, page),
			Fingerprint: paragraphs(page),
		}
	}

	content := frontier.Content{Fingerprint: []frontier.Block{frontier.BlockOf(body)}}
	if strings.HasPrefix(contentType, "text/css") {
		content.Embedded = findAll(stylePattern, string(body))
	}
	return content
}

func findAll(pattern *regexp.Regexp, text string) []string {
	var found []string
	for _, match := range pattern.FindAllStringSubmatch(text, -1) {
		found = append(found, html.UnescapeString(match[1]))
	}
	return found
}

// paragraphs fingerprints only what a reader sees, since markup is full of addresses that change.
func paragraphs(page string) []frontier.Block {
	var blocks []frontier.Block
	for _, part := range blockBoundary.Split(page, -1) {
		if words := strings.Fields(anyTag.ReplaceAllString(part, " ")); len(words) > 0 {
			blocks = append(blocks, frontier.BlockOf([]byte(strings.Join(words, " "))))
		}
	}
	return blocks
}
