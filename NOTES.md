# Notes

## Open questions
- **How large is a record?** SPEC.md doesn't say. Here it's 22 bytes, in a row of 256 cells.
- **Must a write survive a power cut?** SPEC.md only speaks of stuck cells, so it doesn't. Records
  are overwritten in place, and a cut can leave the one that was being written unreadable.
- **What is a row's tolerance?** Here it's a guarantee: that many more cells can stick, wherever and
  however they like, and the row will still hold any record. Most rows last well beyond it.

## Rules that must always hold
1. Every acknowledged record reads back exactly until another cell fails, even after a restart, with
   no list of bad cells. That includes rows whose bookkeeping cells are the stuck ones.
2. A repair pointer is spent only when no mask fits, and no more are spent than it takes.
3. A row that can't hold a record is retired before success is reported. A row that can hold it
   isn't retired.
4. Writing one record never harms another, and a write that's refused leaves the old record readable,
   or says that it's lost.
5. A row never has less tolerance than it reports.
