# Reviews

## 2027-01-07, after the `!` mark
**No bug found.** Everything below ran through the built program.

### What I tried
- 160 random snapshots against a separate model that goes a page at a time. They had memory mapped many times, nested regions, every mark, and addresses at both ends of memory. The selected row or hit was right after each of 9,600 random lookups, moves, filters, jumps and resizes.
- Page Up and Page Down through all three lists, in both forms, and terminals from 1 column wide or 1 line high.
- Names with accents, wide letters, emoji, tabs, control codes or 20,000 characters, and searches in several scripts.
- Files that were empty, cut short, joined together, in UTF-16, or had a first line of about 4K, a stray byte-order mark or a `!` in an entry. Also a link, a pipe, and a file that was removed while in use.
- Pasting, typing during the loading, Ctrl-C and signals.
- 8 million entries, a million hits, 300,000 nested regions, and 4G that's mapped 100,000 times. The times were in line with README.md.

### For the owner to decide
README.md or NOTES.md names each of these, so they aren't counted as bugs. The worst is first.

1. **One page can put a `!` on a whole run.** This is the open question in NOTES.md. These records give one row of 2M, which reads `r!-`:

       region 0x200000 2M a
       guest 0x200000 0x0 2044K r--
       guest 0x3ff000 0x1ff000 4K rw-
       host 0x0 0x40000000 2044K rwx
       host 0x1ff000 0x401ff000 4K r-x

   Only the last of its 512 pages exits to the hypervisor on a write. On the other 511 it's the guest that refuses, and the host allows the write. The row doesn't say which page has the mark, so finding it means looking up addresses one at a time, which the ticket set out to end. Should a run be split where its mark changes?
2. **A small file can have a region that takes gigabytes, and Ctrl-C waits for it.** Take 7,000 scattered host pages that the guest maps 7,000 times in one region. The file is 465 KB. Pressing `n` from the neighboring region took 11 s and 3.8 GB, with no sign of work, and Ctrl-C took effect only afterwards. The rows go by those two numbers multiplied. Should there be a limit, or a way to cancel?
3. **Each key of an address is a whole lookup, even a leading zero.** With a million pages on host frame 0, sending `hpa:0000000000000010` as keys took 8 s. The details show addresses with those zeros, so a user may well type them.
4. **An Esc that's typed during the loading swallows the next key.** `ker`, Esc and `nginx` leave the search as `kerginx`.

Two edges of the format are unlikely to hurt anyone. A form feed straight after `guest` is refused, though it's allowed between the later fields. A comment that isn't UTF-8 is accepted.
