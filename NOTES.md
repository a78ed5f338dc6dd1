# Notes

## Open questions
None.

## Rules that must always hold
README.md explains the words, and its "Limits" says where rules 1, 6, 7, 8 and 10 stop.

1. An accepted page's own pictures and styles are handed out ahead of further pages from that site.
2. No group is set aside before its minimum sample has been fetched.
3. Every discovered address is fetched, pending or skipped with a recorded reason, which is true however the curator steers.
4. The crawl never goes over its allowance, and no address is handed out twice.
5. The crawl doesn't end while an address is pending, however many fetches were in flight, however they ended and however the curator steers.
6. An endless part of a site, whether pages, files or redirects, can't keep the rest of the crawl from being fetched.
7. A parameter that has been seen to select new material, or to lead to it, isn't ignored for the sake of words that its pages share, wherever in the address it's written.
8. No page but a seed is handed out from a section that has reached its ceiling.
9. An address is only skipped as `unwanted` if it has one of the crawl's unwanted endings.
10. A forum doesn't lose pages because a parameter's name, and not its value, says which page is meant.

## Other rules
### Addresses
- A site is a seed's host and port, with or without `www.`, over http or https. Pages of other hosts are skipped, even subdomains and a host that a seed redirects to, until a seed there is added.
- Links, embedded files and redirects are read as browsers read them. One with its page's own scheme and then fewer than two slashes, as in `https:/a.png`, is relative. With the other web scheme, or two or more leading slashes, the host comes after however many there are. One with no host, or with one that isn't ASCII, is malformed. Bytes that aren't UTF-8 are percent-encoded. Seeds, and addresses that are looked up, have to be whole.
- Addresses that differ only in a fragment, the case of the scheme or host, a usual port, dot segments or needless escapes in the path are the same. A query is kept in the order that it was written.
- Parameters are in the query, after a `;` in a page's name, or in a folder whose whole name is capital letters with values in brackets, as in `/(X(1)S(x1))/`. Such a value may be empty, and has no brackets of its own. Escaped brackets don't count, and nor does a page's own name. The address goes out as it was written, but its group is named as in `/topic.aspx?S&t`. A folder's `S` is learned apart from any other `S`, and is listed as `(S)` if a shape's pages have both.
- Two addresses differ in `{token}` if each has a name with a digit that the other lacks. Once it's ignored or a stamp, it covers every name with a digit on those pages.
- A first word isn't read as a value if the page's own name begins with a digit, as in `/topic/6?x17`. Otherwise it's one parameter for each path's shape, which `{token}` doesn't cover, and groups are named for it as if it were a name, as in `/showthread.php?*&page`. If it makes no difference, it's listed as `{token}`, or as `{first}` if those pages have both.

### Shapes
- A shape keeps the words of its folders and the names of its parameters, and an id is `*`. A top folder has room for a quarter of MaxShapes, and a folder inside that, or one page's parameters, for a sixteenth. Further addresses share the catch-alls of the narrowest of those that's full.
- Two addresses only share a catch-all if both are directly in the full folder or both are deeper, both names are numbers or neither is, both have parameters or neither has, and they have the same kind of ending. The kinds are a slash, no extension, `.pdf`, a page, a feed, a document, media and any other, and core/shapes.stet lists their extensions. On a full site, both have no folder, one, or several, and the top folder is written `{any}`.
- A full page has one catch-all, apart from those for names that none of its own shapes has. An address with several such names goes by the one that was found last. The 16 of those that a full page, folder or site has room for, and the 16 sections that a full site keeps out of each catch-all, are a sixteenth of MaxShapes.

### Order and turns
- The same calls in the same order give the same crawl.
- Embedded files are fetched from any host, and go ahead of every site's pages. They're paid for from the allowance, so the last pages of a crawl that runs out may lack some. Seeds come next, and are never set aside.
- Sites take turns, and so do a site's groups. A group that has had n dull or failed fetches in a row gets one turn for every n + 1 of a group that has had none. At most MinSample of the failures count toward that, and under a floor at most MinSample - 1 of the dull pages do.
- A failed fetch is listed as skipped, isn't handed out again, and is no part of a group's or a family's sample. Any other skipped address may yet go out, if a sample, a page that embeds it or the curator brings it back.

### New material and redirects
- A page yields if it has enough itself, if one of its files does, or if a page that was first found on it yields, directly or through any number of redirects. So every page and redirect on the way to new material has yielded, however far back. A page is still first if another finds the target while its redirects are being followed. It counts once, and brings its group back if that was set aside.
- A redirect, of a page or a file, is dull unless its target is pending, or would be but for the spent allowance. A page's is also dull once more than MaxNesting have come in a row. Up to there, a sample's redirects are followed as part of that sample, even if their targets are set aside too, but not past a ceiling.

### Files
- A page's own files, and whatever they redirect to within MaxNesting, are never left out for being dull or for their endings. That's so even if one was waiting or skipped as a link, or went out for another reason before the page embedded it, unless its fetch failed. An accepted page is any that's reported as fetched, even if it's dull.
- A file that a page links isn't left out for being dull or nested too deeply, on any host. Nor is an address on one of the crawl's sites that a file links, and if that had been left out as a file, it takes its turn as a page.
- Families are kept for each site. What a dull file embeds stays in that file's own family, unless that's the family of a file with new material.
- A family is set aside, as `dull_files`, once MinSample of its files in a row have been dull, or ten times as many if the file that embeds them had new material. It comes back if one that was in flight has new material, and a file that's left out is fetched if a family that's still going embeds it.
- On each site, 100 files that are three or more steps from their page may lead on to further files. A page's own style is one step, a style that it imports is two, and a redirect is a step too. After those 100, such a file ends its family, and the rest of that and whatever it embeds are skipped as `endless_files`. A file that embeds nothing, or only what's unwanted, doesn't count.
- An address with an unwanted ending costs no fetch and has no group, and no floor or sample brings it back. That goes for what a file embeds, on any host and before anything is said of its nesting or its family, and for what a seed redirects to. But a link to another site stays `other_site` until that site is added.

### Steering
- A section's count includes its seeds, samples, redirects, failures, copies and pages in flight. What goes out as a file is never held back.
- At its floor, each of a section's groups is judged by its whole run again. One that's set aside again after a floor got it a page has its closing samples again. At a ceiling, `over_quota` comes before any other reason, and the groups aren't set aside for it.
- `Summary` and `Explain` list the quotas and their counts, and one that's replaced keeps its place. Removing a quota that a section doesn't have isn't refused. In the small crawler, a section's `-floor` and `-ceiling` make one quota, and a later number replaces an earlier one.
- An added seed that has been handed out stays as it is. One that's in line as a file stays there, and is no longer left out with its family. Any other stays in its group. Its record no longer says where it was found, but that page is still credited if it yields.
- An added site's `other_site` addresses wait in the order of discovery. Each keeps where it was found, and that page is credited if it yields. Links to the site then count when pages are compared, including those of pages that were fetched before.

### When two pages are the same
- They have the same words if neither has MinNewBytes that the other lacks. A page with no fingerprint is never compared, though its links can show a stamp and its copies are revisits.
- Their files are compared in the order that they're embedded, by what they hold and not by their addresses, and each is still fetched. A file that redirects is known by where that ends. What files embed or link is judged like the page's own links. So a page is first compared once its files have been reported, and its copies are held until then.
- Two links that differ just as the pages' own addresses do count as one until each has yielded material of its own, however many pages that look alike stand in the way. A link that's still pending shows no difference.
- Pages that look the same, but may hold or lead to something different, aren't the same. That covers a link to a random story, and a link that only one has if it failed, or if it had new material and the other has it with other parameters. It also covers files that only differ in blocks smaller than MinNewBytes, and a file that failed or has no fingerprint, unless the other's is also missing and has the same address as far as any `;`.
- A page is compared with the earlier one that's most like it, and then nearest in its address. If no page that looks like it had new material, the two also need the same words exactly, or the same links apart from the page's own parameters, unless one that looks like it has led to some since, or their addresses differ only in stamps. It's compared again when the first, second, fourth (and so on) of the links that were first found on it, or on its files, yields.
- A page with no new words is taken for a copy until it has been compared. One that looked like an earlier page has yielded material of its own once it has led to some, unless it may still be the same as that page. A page whose link is dead can pass for any other, so that one doesn't count if it differs in all the parameters that tell this page from the last to lead somewhere.

### Ignored parameters
- Parameters are learned for each path's shape. Before one is ignored, one pair of different pages keeps it counting. Afterward it takes over a tenth of the comparisons, and a page only counts against it once. One that's refuted or counts again needs twice as many pairs the next time, unless it was refuted along with others.
- If a parameter could be ignored by itself, but not along with those that are, it takes their place if it leaves fewer distinct pages. If several couldn't be ignored together, pages that differ in all of them say nothing more about any.
- Pairs that are told apart later don't count toward listing a parameter, and if that's over a tenth of them, only a session id is still listed. Parameters that only leave a page's looks the same are learned in the same way, but aren't listed, and nor is a stamp until it's ignored.
- The ignored stamps are taken for session ids. If there are none, it's whichever of the ignored parameters and the stamps have had the most values. If a variant is different after all, that doesn't count against the ids.

### Stamps
- A page stamps a parameter if over three quarters of its links that have it share a value that isn't its own. One link to its own path tells nothing, and nor does a value that has been a stamp before. For `{token}`, a link's value is a name with a digit that the page lacks, or else the page's first such name if the link keeps that. For a first word, only two or more links of the page's own shape tell anything.
- The parameter is a stamp once MinAgreements pages have stamped it, and they're the majority. It stops being one when they're under a third. Apart from a first word, pages with no telling links go by the site's other pages, and so do redirects, even those that were set aside before the stamp was known.
- A redirect to a page that has yielded counts as a visit to it, but only the first with its parameters' names, since unrelated addresses may be sent to one error page. The parameters in which later ones differ from it become stamps once that's been so for MinAgreements pages, unless they also say which page is meant.
- Two dull redirects that differ only in stamps count as a visit too. Among a shape's redirects that have parameters, the first MinSample that repeat an earlier one's target aren't dull, since a stamp is learned from them.

### Copies
- An address is a repeat or a variant if it can be, or else a revisit, or else a lookalike. Repeats and variants are both skipped as `repeat`, and an address with no parameters is neither. Another spelling has the other scheme, has or lacks `www.` or a user, or has its parameters in another order.
- A copy that went out before its parameter was learned doesn't count against its group, if it's compared afterward.
- When a parameter counts again, or starts or stops being a stamp or a session id, waiting copies move to the groups that they now belong in. Such a group's run of dull pages is cut to that of the group that they left, and the revisits get a fresh sample. When one becomes a stamp, so do all the groups of its path's shape, apart from the repeats and variants.
- An address that differs only in ignored parameters and stamps from one that's in flight is held, and stays pending. If that fetch brings no page, the copy that has been held longest goes next, unless its group is set aside or at a ceiling. A repeat isn't held, and nor is an address with no parameters, or any before some parameter of its path's shape has been learned. A revisit is only held if it differs in ignored parameters alone, since a stamp may be what selects the page. While none of a shape's parameters is ignored or a stamp, the first fetch of a page holds its lookalikes instead.
