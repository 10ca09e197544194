# Notes

## Open questions
None.

## Rules that must always hold
1. A page closes only at the next header in its own magazine, or at the end of the capture. A header
   in another magazine never closes it.
2. Each row joins the open page of its own magazine, and no other. A row that comes before any
   header in its magazine is discarded and counted.
3. Each decoded row is exactly forty characters, and a byte that fails its parity check is a space.
4. A later copy of a row number replaces the earlier one on the same page of the capture.
5. A capture that was accepted is decoded once, even if the server crashes. I see all of its pages
   or none of them.
6. Nobody else sees or deletes my captures.
7. A capture that says `decoded` can be browsed and downloaded, whole and promptly, whatever else the
   archive holds or has held. At the largest size, a download takes under 10 seconds, and listing
   pages or showing one takes under a second.
8. A download has exactly that capture's rows, by page and then by row number, and only its
   archivist can get it.
9. A decoded capture's saved pages are numbered from 1 with no gaps. Each has a header, and each saved
   row has a page.
10. Another archivist's slow requests don't hold up mine.
11. An upload gets `already_done` only if that very file was saved for me under that key.
12. Every issued token that works shows in the list of accounts, and one that was ended never works
    again.
13. A mended row is forty characters, and is made only from copies of that row of that page that
    don't contradict each other wherever they're readable.
14. Every showing is in just one edition page, or is counted as unlabeled.
15. Each reply shows one whole edition, and only the latest that I asked for, whatever crashes or
    overlaps.
16. An edition that was accepted is made once and whole, even if the server crashes, unless I replace
    it or delete its capture. At the largest size, an idle server makes it within a minute.
17. An edition is as private and as prompt as its capture's own pages, which it never changes, and
    which stay readable while it's made.
18. An edition has every page with at least `min_showings` showings, and no other.
19. A page that's kept has the same sources and rows as it would have with `min_showings` 1.
20. A request with a query name that its route doesn't take changes nothing.
21. Every copy of a row that joined one of a page's showings takes part in mending it, and no other does.
22. `/healthz` gets 503 within 10 seconds of the database refusing or dropping its connections, and 200
    within 10 seconds of its return. A server that's only busy still gets 200.

## Other rules
- A capture is a run of 42-byte packets, and each byte has odd parity.
- A packet whose magazine or row number fails its parity check is left out, and counted apart from
  the rows that came before any header.
- A control code is a space.
- A repeated header opens a new page, so each showing in the broadcast is a page of its own.
- A capture's pages are numbered from 1 in the order of their headers. No number is read from a
  header's text.
- A page has only the rows that were sent for it, in order of their numbers. Gaps aren't filled.
- Each capture is decoded by itself, so no page carries on into the next. An empty one has no pages.
- Until a capture is decoded, its pages and its download get 409 `not_decoded`.
- A try at decoding a capture has 30 minutes, and is then begun again. Deleting a capture while its
  pages are being saved waits for that, and times out after 30 seconds.
- Someone else's capture gets 404, even for staff. But staff can issue a token for any account, the
  admin's too, and whoever has an account's token counts as that archivist in rules 6 and 8.
- Staff may end any account's token, their own too. That takes effect every time, even under a used
  `idempotency-key`, and gets 204 even if there was none. The account keeps its captures, any that
  are waiting are still decoded, and a new token opens it again.
- A request that had arrived when its token was replaced or ended may still be carried out, in the 30
  seconds that it has. But one that adds an account, or issues or ends a token, is either done first
  or refused.
- An archivist keeps at most 1,000 captures, and an upload past that gets 409 `quota`. A file that's
  too large gets 413, and one whose name is over 255 characters gets 400.
- Uploading a file again makes another capture, unless it's under a key that's in use. Each archivist
  has their own keys, and an upload that's refused doesn't use one up. Of uploads that are sent at
  once under one key, only one is saved.
- A key that's shared between an upload and a deletion gets the later one 409 `key_reused`. So does
  any upload under a key that an older build accepted without recording its file.
- A form that can't be read, or hasn't just one file in `capture`, gets 400 whatever its key. The
  limits on a file's name and size, and the quota, come after the key.
- Under a key, file names are compared as they're saved, with U+FFFD for invalid UTF-8.
- The hash of a file that was saved under a key outlasts its capture. Once it's two days old, that
  archivist's next accepted upload with a key removes it.
- A request for an edition that gets 400 or 409 leaves the last one as it was. Its body is judged
  before its capture is looked up, so a bad one gets 400 for any id.
- Asking for an edition again makes it again, even with the same places and `min_showings`. The last
  one can't be read from then on.
- A request that leaves out `min_showings` asks for 1, whatever the last one asked for. A null gets
  400. An edition that was asked for before there was such a field has 1, even if it's still waiting.
- An edition that's ready stays as it is until it's asked for again, even if an older build mended it
  by another rule, and no reply says which. One that's still waiting is made by today's rules.
- A capture that's still waiting has no edition, so its edition's four reading routes get 404.
- A list's `after` goes by page number, so if the edition is replaced between two replies, the second
  goes on from that number in the new one.
- A try at making an edition has 30 minutes, and deleting its capture waits for its save, as with
  decoding. Asking for another doesn't wait for it.
- A download gives way to other requests, and gets 503 if the server is too busy to start it for 5 seconds.
- A query's names are judged just after the token, and before the caller's role, the ids in the path,
  the body and the key. An address that has no route still gets 404 or 405.
- A query's names are percent-decoded, and their case matters. An empty name, as in `?=1`, gets 400,
  but a spare `&` doesn't. `HEAD` takes the same names as `GET`.
- `/healthz` also gets 503 if the database is silent for 4 seconds. It only tries a read, so a database
  that refuses writes still gets 200. It uses the requests' pool, so `SQL_POOL` has to be at least 2 for
  it to get past a long save or download.
