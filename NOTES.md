# Notes

## Open questions
- **What is a content fingerprint?** One hash of a whole page can't expose a calendar, since each empty month has its own heading. So a fingerprint is a list of blocks, each with a hash and a size. A crawler that only has one digest sends one block, and then only exact copies count as old.
- **What is an accepted page?** Any that the crawler reports as fetched, even if it has nothing new. It's in the archive, so it needs its pictures and styles.
- **Does the allowance cover pictures and styles?** Here it does, and it's one number for the whole crawl. So the last pages of a crawl that runs out may lack some files, which are listed as skipped.

## Rules that must always hold
1. An accepted page's pictures and styles are handed out ahead of further pages from that site.
2. No group is set aside before its minimum sample has been fetched.
3. Every discovered address is fetched, pending or skipped with a recorded reason.
4. The crawl never goes over its allowance, and no address is handed out twice.
5. The crawl doesn't end while an address is pending.
6. An endless part of a site can't keep the rest from being fetched.
