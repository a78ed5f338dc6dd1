# Notes

## Open questions
None.

## Rules that must always hold
1. An accepted page's own pictures and styles are handed out ahead of further pages from that site.
2. No group is set aside before its minimum sample has been fetched.
3. Every discovered address is fetched, pending or skipped with a recorded reason, which is true however the curator steers.
4. The crawl never goes over its allowance, and no address is handed out twice.
5. The crawl doesn't end while an address is pending, however many fetches were in flight, however they ended and however the curator steers.
6. An endless part of a site, whether pages, files or redirects, can't keep the rest of the crawl from being fetched. README.md describes the limits: pages that share a catch-all with a trap, since they have no new parameter or there's no room left for one; an id that isn't a stamp, on pages that can't be seen to be the same; an id in a folder that isn't written like `(S(x1))`; an id in a page's own name, as in `/topic/6/x17` or `/topic/6-x17.html`; an id whose name is also used for what selects the page, since a name that's used twice is one parameter; a token as a name that has no digit, or that's beside a name with one that selects the page; and a token that's a query's first word, on pages that change and don't link their own shape.
7. A parameter that has been seen to select new material, or to lead to it, isn't ignored for the sake of words that its pages share, wherever in the address it's written.
8. No page but a seed is handed out from a section that has reached its ceiling.
9. An address is only skipped as `unwanted` if it has one of the crawl's unwanted endings.
10. A forum doesn't lose pages because a parameter's name, and not its value, says which page is meant. README.md gives the limits: a name that isn't read as a query's first word, and forums and threads that have one shape.

## Other rules
- A fingerprint is a list of blocks, each with a hash and a size. A crawler that only has one digest sends one block, and then only exact copies count as old.
- An accepted page is any that the crawler reports as fetched, even if it has nothing new.
- The allowance is one number for the whole crawl, and covers pictures and styles. So the last pages of a crawl that runs out may lack some files, which are listed as skipped.
- A site is a seed's host and port, with or without `www.`, over http or https. Pages of other hosts are skipped, even subdomains and a host that a seed redirects to, until a seed there is added.
- A file that's in line when it's added as a seed is no longer left out with its family.
- An address that becomes a seed stays in the group that it was in. Its record no longer says where it was found, but that page is still credited if it yields.
- Once a site is added, the links to it count when pages are compared, including those of pages that were fetched before.
- Embedded files are fetched from any host, and go ahead of every site's pages. Seeds come next, and are never set aside.
- An address that was waiting or skipped as a link is fetched as a file if a page embeds it, unless its fetch already failed.
- If a page embeds an address that went out for another reason, whatever that redirects to is still fetched as the page's file.
- A page's own files, and whatever they redirect to within MaxNesting, are never left out for being dull, or for their endings, even if they had been skipped as `unwanted`. Nor is a file that a page links to left out for being dull, on any host, or for being nested too deeply.
- Nor is an address on one of the crawl's sites that a frame or another file links to. If it had been left out as a file, it takes its turn as a page.
- Any other file with an unwanted ending is skipped as `unwanted`, on any host, and before anything is said of its nesting or its family. If a link to it was skipped as `other_site` first, it stays so. Embedding one doesn't count as leading on to further files.
- What a seed redirects to isn't a seed, so it's skipped if its ending is unwanted.
- A family of files is kept for each site. What a dull file embeds stays in that file's own family, unless that's the family of a file with new material.
- A style's long run of dull files is taken for a list of missing ones. A file with new material gets ten times the usual sample for what it embeds, so a font that comes after 200 dull files in a row is left out.
- A family that's set aside isn't sampled. It comes back if one of its files that was in flight has new material, and a file that's left out is fetched if a family that's still going embeds it.
- A file's redirect is dull unless its target is pending, or would be but for the spent allowance. A file that fails is no part of its family's sample.
- Addresses that differ only in a fragment, the case of the scheme or host, a usual port, dot segments or needless escapes in the path are the same. A query is kept in the order that it was written.
- A value in a folder of parameters may be empty, and has no brackets of its own. Escaped brackets don't count, and nor does a page's own name, which has no slash after it. A group is named for such parameters as for any others, as in `/topic.aspx?S&t`.
- A folder's parameter is learned apart from one with the same letter elsewhere in the address, as in `/(S(x1))/topic.aspx?S=6`. If a shape's pages have both, the folder's is listed as `(S)`.
- Links, embedded files and redirects are read as browsers read them. One with its page's own scheme and then fewer than two slashes, as in `https:/a.png`, is relative. With the other web scheme, or with two or more leading slashes, the host comes after however many there are, and without a host it's malformed. Seeds, and addresses that are looked up, have to be whole.
- A host that isn't ASCII is malformed, so the crawler has to convert it. Bytes in a link that aren't UTF-8 are percent-encoded.
- A shape keeps the words of its folders and the names of its parameters. A number or a date is `{n}`, and an id or a page's own name is `*`. A top folder has room for a quarter of MaxShapes, and a folder inside that, or one page's parameters, for a sixteenth. Further addresses share the catch-alls of the narrowest of those that's full. A page has just one, apart from those for names that are new to it. An address with several such names goes by the one that was found last.
- A page yields new material if it has enough itself, if one of its files does, or if a page that was first found on it yields, directly or through any number of redirects. So every page on the way to new material has yielded, however far back. It's still first if another page finds the target while those are being followed. Each redirect on the way has yielded too. A page counts once, and brings its group back if that was set aside.
- Sites take turns, and so do a site's groups. A group that has had n dull or failed fetches in a row gets one turn for every n + 1 of a group that has had none. Only MinSample of the failures count toward that.
- If a group is set aside again after a floor got it a page, it has its closing samples again.
- Removing a quota that a section doesn't have isn't refused.
- A failed fetch is listed as skipped, isn't handed out again, and is no part of a group's sample.
- A redirect is dull unless its target is pending, or would be but for the spent allowance. It's also dull once more than MaxNesting have come in a row. Up to there, a sample's redirects are followed as part of that sample, even if their targets are set aside too, but not past a ceiling.
- Parameters are learned for each path's shape, from pages that are the same, as README.md defines that.
- Before a parameter is ignored, one pair of different pages keeps it counting. Afterward it takes over a tenth of the comparisons, since one such page can't be told from an edit.
- A page is compared with the earlier one that's most like it, and then nearest in its address. If no page that looks like it had new material, the two also need the same words exactly, or the same links apart from the page's own parameters, unless one that looks like it has led to some since, or their addresses differ only in stamps.
- A page with no fingerprint is never compared with another. Its links can still show a stamp, and its copies are revisits.
- A page is first compared once its files have been reported, and its copies are held until then. A file that redirects is known by where that ends. Files are compared in the order that they're embedded.
- A copy that went out before its parameter was learned doesn't count against its group, if it's compared afterward.
- A page with no new words is taken for a copy until it has been compared. One that looked like an earlier page has yielded material of its own once it has led to some, unless it may still be the same as that page. A page whose link is dead can pass for any other, so that one doesn't count if it differs in all the parameters that tell this page from the last to lead somewhere.
- A page is compared again when the first, second, fourth (and so on) of the links that were first found on it, or on its files, yields new material. It only counts against a parameter once.
- If a parameter could be ignored by itself, but not along with those that are, it takes their place if it leaves fewer distinct pages.
- A parameter that's refuted or counts again needs twice as many pairs the next time, unless it was refuted along with others.
- If several parameters couldn't be ignored together, pages that differ in all of them say nothing more about any.
- An address that differs from a fetched one only in ignored parameters moves to a group of repeats, such as `/forum?{repeats}`, which gets a minimum sample like any other. An address with no parameters is never a repeat.
- The ignored stamps are taken for session ids. If there are none, it's whichever of the ignored parameters and the stamps have had the most values. A repeat that differs from every fetched page in more than those is a variant, and is otherwise treated as a repeat. If it's different after all, that doesn't count against the ids.
- Parameters that only leave a page's looks the same are learned in the same way, but aren't listed. An address that differs from a fetched one only in those moves to a group of lookalikes, such as `/list?{lookalikes}`, which is judged like any other.
- A page stamps a parameter if over three quarters of its links that have it share a value that isn't its own. One link to its own path tells nothing, and nor does a value that has been a stamp before. The parameter is a stamp once MinAgreements pages have stamped it, and they're the majority. It stops being one when they're under a third. Pages with no telling links go by the site's other pages, and so do redirects, even those that were set aside before the stamp was known.
- A page with a digit in one of its parameters' names stamps `{token}` if over three quarters of its links that have such a name share one that isn't its own. A link with no new name counts against that if it keeps the page's first.
- A query's first word that's read as a value is one parameter for each path's shape, and groups are named for it as if it were a name, as in `/showthread.php?*&page`. A page only stamps it by its links of its own shape, and it never goes by the site's other pages.
- A redirect to a page that has yielded counts as a visit to it, but only the first with its parameters' names, since unrelated addresses may be sent to one error page. The parameters in which later ones differ from it become stamps once that's been so for MinAgreements pages, unless they also say which page is meant.
- Two dull redirects that differ only in stamps count as a visit too, so further copies of them are revisits. Among a shape's redirects that have parameters, the first MinSample that repeat an earlier one's target aren't dull, since a stamp is learned from them.
- When a parameter becomes a stamp, the groups of its path's shape get a fresh sample, apart from the repeats.
- An address is a repeat if it can be, or else a revisit, or else a lookalike.
- A page whose address is a fetched one's but for its spelling is a revisit, unless it's a repeat. It isn't held while the other is in flight, unless some parameter of its path's shape has been learned.
- When a parameter counts again, or starts or stops being a stamp or a session id, waiting repeats, variants, revisits and lookalikes move to the groups that they now belong in. Such a group's run of dull pages is cut to that of the group that they left, and the revisits get a fresh sample.
- An address that differs only in ignored parameters and stamps from one that's in flight is held, and stays pending. A revisit is only held if it differs in ignored parameters alone, since a stamp may be what selects the page, and a repeat isn't held. If that fetch brings no page, the copy that has been held longest goes next, unless its group is set aside or at a ceiling. An address with no parameters is never held. While none of a scope's parameters is ignored or a stamp, the first fetch of a page holds its lookalikes instead.
- Skipped isn't always final: a set-aside address may yet be sampled, or be pending again. So may one that was skipped for the allowance, a quota or its site, once the curator changes that. One that's `unwanted` only goes out if it's added as a seed, or turns out to be a page's own file.
- The same calls in the same order give the same crawl.
