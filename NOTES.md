# Notes

## Open questions
- **What does a capture look like?** SPEC.md gives no format, so README.md invents one: packets of
  42 bytes, each byte with odd parity.
- **What if the magazine or the row number fails its parity check?** A space is no address, and a
  guess could put the row on the wrong page. So the packet is discarded, and counted apart from the
  rows that came before any header. If it was a header, nothing closes the page before it, and the
  next page's rows join that one.
- **What is a control code with good parity shown as?** A space, as on a teletext screen. The
  uploaded bytes are kept, so another answer could be applied to old captures.
- **Does a repeated header continue its earlier page?** No. SPEC.md says that a header opens a new
  page, so each showing of a page in the broadcast is a page of its own.

## Rules that must always hold
1. A page closes only at the next header in its own magazine, or at the end of the capture. A header
   in another magazine never closes it.
2. Each row joins the open page of its own magazine, and no other. A row that comes before any
   header in its magazine is discarded and counted.
3. Each decoded row is exactly forty characters, and a byte that fails its parity check is a space.
4. A later copy of a row number replaces the earlier one on the same page.
5. A capture that was accepted is decoded once, even if the server crashes. I see all of its pages
   or none of them.
6. Nobody else sees or deletes my captures.
