# Reviews

## 2027-01-07, after the `!` mark
**No bug found.** Everything below ran through the built program.

### What I tried
- 160 random snapshots against a separate model that goes a page at a time. They had memory mapped many times, nested regions, every mark, and addresses at both ends of memory. The selected row or hit was right after each of 9,600 random lookups, moves, filters, jumps and resizes.
- Page Up and Page Down through all three lists, in both forms, and terminals from 1 column wide or 1 line high.
- Names with accents, wide letters, emoji, tabs, control codes or 20,000 characters, and searches in several scripts.
- Files that were empty, cut short, joined together, in UTF-16, or had a first line of about 4K, a stray byte-order mark or a `!` in an entry. Also a link, a pipe, and a file that was removed while in use.
- Pasting, typing during the loading, Ctrl-C and signals.
- 8 million entries, a million hits, 300,000 nested regions, and 4G that's mapped 100,000 times. The times were in line with README.md.

### For the owner to decide
README.md or NOTES.md names each of these, so they aren't counted as bugs. The worst is first.

1. **One page can put a `!` on a whole run.** This is the open question in NOTES.md. These records give one row of 2M, which reads `r!-`:

       region 0x200000 2M a
       guest 0x200000 0x0 2044K r--
       guest 0x3ff000 0x1ff000 4K rw-
       host 0x0 0x40000000 2044K rwx
       host 0x1ff000 0x401ff000 4K r-x

   Only the last of its 512 pages exits to the hypervisor on a write. On the other 511 it's the guest that refuses, and the host allows the write. The row doesn't say which page has the mark, so finding it means looking up addresses one at a time, which the ticket set out to end. Should a run be split where its mark changes?
2. **A small file can have a region that takes gigabytes, and Ctrl-C waits for it.** Take 7,000 scattered host pages that the guest maps 7,000 times in one region. The file is 465 KB. Pressing `n` from the neighboring region took 11 s and 3.8 GB, with no sign of work, and Ctrl-C took effect only afterwards. The rows go by those two numbers multiplied. Should there be a limit, or a way to cancel?
3. **Each key of an address is a whole lookup, even a leading zero.** With a million pages on host frame 0, sending `hpa:0000000000000010` as keys took 8 s. The details show addresses with those zeros, so a user may well type them.
4. **An Esc that's typed during the loading swallows the next key.** `ker`, Esc and `nginx` leave the search as `kerginx`.

Two edges of the format are unlikely to hurt anyone. A form feed straight after `guest` is refused, though it's allowed between the later fields. A comment that isn't UTF-8 is accepted.

## 2027-01-07, a second look
**One bug, in the keys.** I saw no wrong address, run or permission for a file that stayed as it was. Everything below ran through the built program.

### The bug
**An Esc is lost while a region opens or a lookup runs, and the next letters can quit the program.** This snapshot's first region takes over a second to open:

    {
      echo guest-snapshot 1
      echo region 0x0 1T all
      echo region 0x20000000000 4K irq stack
      for i in $(seq 0 2999); do
        printf 'host 0x%x000 0x%x000 4K rwx\nguest 0x%x000000 0x0 12000K rw-\n' $i $((2*i)) $i
      done
      echo end
    } > slow.snap

- **Input:** once the list shows, press Enter, Esc, `i`, `r` and `q`, a fifth of a second apart. That's a user who opens the wrong region, goes back and searches again.
- **The right answer:** the search reads `irq` and lists `irq stack`, as it does when the region has opened before the Esc. README.md says that Esc goes back to the search, and NOTES.md says that keys wait until a region is open or a lookup is done. It makes an exception for Esc only during the loading, which is gap 4 of the review above.
- **What it did:** the program quit, with exit code 0, three times out of three. So it did with README.md's 16 GiB in scattered pages, where the region took 3.5 s to open. With `stack` in place of `irq`, it stayed on the region's screen.
- **In a lookup:** with 4 million pages on host frame 0x7000, `hpa:7123` took 1.6 s. Typing that, Esc and `gva:10` at the same pace left the search as `hpa:7123va:10`, where it should be `gva:10`.

### What I tried
- The mouse, Home, End and Tab, mixed with filters, resizes, stray bytes and other terminals' key codes. The selected row matched a model after each of 4,800 random steps.
- 1,016 searches among 4,197 names, such as real library paths, punctuation and very long names. Every count of matches agreed with a model.
- A real terminal emulator, tmux, with emoji, Indic, Thai, Korean and right-to-left names. Scrolling and searching left nothing stale or out of line.
- Ctrl-Z, `bg` and `fg`, also during the loading. A terminal that's closed, has no size, or is 1,000 by 500. `NO_COLOR`, piped output, a truncated `zcat`, and running out of memory, which exits with 102 and puts the terminal back.
- Input that's meant to be slow: addresses at six strides, a million regions that are reversed or identical, host permissions that alternate under 200,000 aliases, and a paste of 1 MB. Each took under a second. A key took about 0.1 s among 200,000 names with accents.
- A snapshot that's renamed over, truncated or overwritten during the loading.

### For the owner to decide
1. **A region's whole name can select another region.** Take the 64 names `nic 0 queue 0` to `nic 3 queue 15`, in that order. Typing `nic 2 queue 1` selects `nic 1 queue 2`. Typing `nic 3 queue 3` selects `nic 0 queue 3`, with the exact name seventh. That happened for 15 of the 64, and Enter then opens a region that looks much like the right one. README.md does say that fragments match in any order. Should an exact name come first?
2. **A snapshot that's overwritten in place during the loading is shown as a mix of both.** I wrote a second snapshot of the same length over one with 2 million host entries, without truncating it. Each has one run, but the screen showed two, one from each file, with no warning. Renaming a file over it gave the old snapshot whole, and truncating it first got it refused.
