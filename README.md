# Teletext Page Assembler

An HTTP service on Postgres, which rebuilds text pages from captures of an invented broadcast.
