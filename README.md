# Guest Snapshot Region Picker

This is a full-screen terminal program for people who debug virtual machines. It loads a snapshot of a guest's memory layout, finds a region such as a driver or a heap by name or by address, and shows where that region really lives on the host.

A guest's address is translated in two *stages*. First the guest's own page tables take a guest-virtual address to a guest-physical one. Then the host's second-stage tables take that to a host-physical one. Each stage has its own permissions, and an access works only if both stages allow it. A snapshot is a text file that lists the named regions and the entries of both stages.

## A first look
Build the program, and run it in a terminal on the example, which is a made-up Linux guest:

    stet build
    tmp/main examples/linux-guest.snap

The first screen lists the regions. Type `e1drv` to find `e1000e driver`, and press Enter. The second screen has that region's totals, and these rows:

    Guest virtual     Size  Guest physical     Host physical        Perm
    ffffffffc0100000   12K  06000000-06002fff  2c9400000-2c9402fff  r-x
    ffffffffc0103000    4K  06003000-06003fff  2c9403000-2c9403fff  r--
    ffffffffc0104000    4K  061ff000-061fffff  2c95ff000-2c95fffff  rw-
    ffffffffc0105000    4K  06200000-06200fff  2c9600000-2c9600fff  r!-
    ffffffffc0106000    4K  not mapped         -                    hole
    ffffffffc0107000    4K  0c100000-0c100fff  not backed           hole

The first four rows are *runs*. A run is as many pages as have consecutive addresses at both stages and allow the same accesses. Its row gives its guest-physical range, its host-physical range and the permissions that both stages allow, with a `!` where only the host refuses.

The last two rows are *holes*. A hole is `not mapped` if the guest's table lacks its pages, and `not backed` if the host's does.

Press `w` to see only the run that can be written, `n` to jump to the next region, and `q` to quit.

## The keys
| Screen | Key | What it does |
|-|-|-|
| Search | Letters | Narrow the list, or look up an address. Fragments of a name with spaces between them match in any order |
| | Enter | Opens the selected region, or a hit's region at the row that holds its address |
| | Esc | Clears the search, or quits if it's empty |
| Region | ← →, or `p` `n` | Jump to the previous or next region, by address |
| | `r` `w` `x` | Show only the runs with that permission, then only those without it, then both. The three combine |
| | `a` | Clears the filter |
| | Esc | Goes back to the search |
| | `q` | Quits |
| Both | ↑ ↓, Page Up, Page Down | Move the selection |

Names that equal the search, apart from spaces around it, are listed first. Next come the matches that differ from it only in capitals, and then the rest, with the best match first.

A filter acts on the open region's runs, and hides its holes. It lasts through a jump, and the totals are always for the whole region. Jumping stops at the first and last regions.

Keys that you type while the picker is loading, opening a region or looking up an address wait, and then do what they usually do. Esc is a key of its own, however soon the next one follows, so there are no Alt keys: Alt-B is Esc and then `b`. Typing ahead has two limits.
- An Esc that arrives together with a `[` or an `O` after it may be misread, because that's how the arrows and similar keys begin.
- The picker takes over the terminal only once the snapshot has loaded. Until then, the terminal itself echoes and edits what you type, with Backspace, Ctrl-U, Ctrl-W and its other control keys. So a Backspace straight after an Esc erases that Esc, and one after an arrow spoils the arrow.

## Permissions and the `!` mark
Each access shows as its letter if both stages allow it, as `!` if the guest allows it and the host refuses it, and as `-` if the guest refuses it. So a write to the `r--` run is a page fault inside the guest, and a write to the `r!-` run exits to the hypervisor. To the filters, an access that's marked is one that the run doesn't have.

Permissions split a run only where what both stages allow changes. Marks don't split it, so a run has a `!` if at least one of its pages in the open region would. If the guest has one page `rw-` and the next `r--`, and they're consecutive on a host that's `r-x`, they make one run, which reads `r!-`. When you select a run in which some pages have a `!` and others have none, the line under the rows counts those that do, within the open region, and gives the first one's guest-virtual address:

    ─ ! on 1 page, first at 00000000003ff000 ──────

Otherwise that line says what `!` means. So it does for a run whose pages all have marks, even if their marks differ. To see one page's own marks, look up its address.

## Searching by address
A search that begins with `gva:`, `gpa:` or `hpa:` looks up a guest-virtual, guest-physical or host-physical address. The address is hexadecimal, with or without `0x`, and capitals and spaces around it make no difference. In the example, type `hpa:2c9600a10` and press ↓:

    > hpa:2c9600a10                           2 hits
    ────────────────────────────────────────────────
    Region                    Guest virtual    Perm
    kernel direct map         ffff888006200a10 r!-
    e1000e driver             ffffffffc0105a10 r!-
    ────────────────────────────────────────────────
    Offset          0x5a10
    Guest virtual   ffffffffc0105a10
    Guest physical  0000000006200a10
    Host physical   00000002c9600a10
    Permissions     guest rw-  host r-x

Two regions share that page. The details are the selected hit's: the byte is 0x5a10 into the driver, and each stage's own permissions show why the write has a `!`. Enter opens the driver at that row, and Esc comes back.

A *route* follows one byte from guest-virtual to guest-physical to host-physical, as far as the tables go.
- `gva:` has one route, even if it ends in `not mapped` or `not backed`. Its line then says `hole`.
- `gpa:` has one for each guest-virtual address that maps to it. If none does, it has one without a virtual address.
- `hpa:` has the routes of every guest-physical address that maps to it, and so may have none.

A route is a *hit* once for each region whose exact bytes hold its guest-virtual address. Any other route is one hit, named `no region` or `no virtual address`, on which Enter does nothing. A `-` stands for what a hit lacks. A hit has a `!` only if its own page does, so one that reads `r--` can open at a row that reads `r!-`. Hits are in order of guest-virtual address, then with the smaller region first, and then as in the list of regions. Those with no virtual address come last, in order of guest-physical address.

A lookup's time goes by the entries, regions and hits. On one test machine, 200,000 hits took 0.05 s. Among 8 million entries, one hit took 0.1 s, and 4 million hits took 4 to 7 s.

## Narrow terminals and long names
If the table of runs and holes is too wide for the terminal, each row takes three lines.

A name that doesn't fit loses its middle, in the list, in the title and as a neighbor. So two names that differ only in the middle can still look alike in the list, though the search uses all of each. When the title cuts a name, the region's screen also shows it in full, on up to three lines, unless those would leave no room for a row. A name that's too long for them loses its middle there too.

## The snapshot format
A snapshot is UTF-8 text, though a comment needn't be UTF-8. Its first line is `guest-snapshot 1`, and its last record is `end`. Between them are the records below, one to a line, in any order, with spaces or tabs between their fields. Blank lines are ignored, and so are comments, which are lines that begin with `#`.

| Record | What it says |
|-|-|
| `region ADDRESS SIZE NAME` | A range of guest-virtual memory. The name is the rest of the line. Regions may overlap, share a name, and begin or end inside a page |
| `guest ADDRESS TARGET SIZE PERMISSIONS` | A leaf entry of the guest's page tables, from a guest-virtual address to a guest-physical one |
| `host ADDRESS TARGET SIZE PERMISSIONS` | A leaf entry of the host's second-stage tables, from a guest-physical address to a host-physical one |

An address is `0x` and up to 64 bits in hexadecimal. A size is in bytes, as in `4096`, `0x1000`, `4K`, `2M`, `1G` or `1T`. It can't be 0, or take a range past the top of memory. Permissions are three characters, as in `r-x`, and a `!` in them is refused.

An entry's addresses and size are multiples of 4K, so it can stand for a page, a huge page or any consecutive pages. Neither table may map a page twice.

A line ends in LF or CR LF. A CR in the white space at either end of a line is harmless, and one anywhere else gets the snapshot refused, even in a comment. A form feed doesn't end a line. One that's straight after a record's first word is refused, unless it's in the white space that ends the line. Between an entry's later fields, it counts as a space.

If an ordinary file's size or time of modification changes while it's read, it's refused with exit code 1, and the message says that it changed. A file that's removed, or has another renamed over it, loads as it was. These changes can't be noticed, and may show as a mix of two snapshots:
- One that keeps the size and the time. A writer may put the time back, as `cp -p` can, or write through a memory mapping, or write within the same tick of the disk's clock as the change before. A tick is a few milliseconds, or 2 s on FAT.
- One that was begun before the loading, if the writer pauses, or is still in the same write, until the loading ends.
- Any change to a file that comes through a pipe.

Time and memory go by the entries and rows, and not by a region's size. On one test machine, a snapshot of 16 GiB in scattered 4K pages (8 million entries and 200,000 regions) loaded in 3 s. A region that had all of them opened in 5 s, and the program used 790 MB. A row takes about 80 bytes, and scattered memory that's mapped many times has its rows each time.

## What's proved
Stet's compiler proves what this section says for every input, when you run `stet prove`. The next section lists what is only tested, which `stet test --scripts` runs.

**From a file's lines to the tables.** These hold for any lines:
- They're accepted exactly when they follow the format above, have an `end`, and map no page twice in one table.
- No accepted line has a CR with more than white space on both sides, so a CR can't hide a record in a comment or a name.
- The snapshot then has just the regions and entries that the lines give, with the same names, addresses, sizes and permissions, and each entry is in its own stage's table. A table maps a page exactly when a line does, and in the way that the line says.
- The regions are in order of address, with the larger first where two begin together.
- Reading a line and building the tables don't panic.

**From the tables to runs and holes.** These hold for any two page tables and any region:
- Each page that the region touches is in exactly one run or hole, and no other page is in any.
- Every page of a run has the guest and host frames that the tables give it, and just the permissions that both stages allow.
- A run has a `!` for an access exactly when the guest allows it and the host refuses it on at least one of the run's pages.
- A run gets a count of marked pages exactly when some of its pages have a `!` of their own and others have none. The count and the first such page are then exact, and belong to the selected run, whatever was selected before.
- A page is in a hole exactly when a stage doesn't map it, and the hole says which stage.
- The runs and holes are in order of address, and no two neighbors could be merged. Permissions split a run only where what both stages allow changes.
- Working them out always ends, and doesn't panic, though it could run out of memory.
- The work goes by the rows and the guest's entries, however finely the host's table is divided. Only part of that is proved: one step can cross any number of the host's entries. The number of steps, and so the time, is only tested.

**From the tables to hits.** These hold for any snapshot that's accepted, and any address in any of the three spaces:
- A lookup has every hit that's described above, once each, in that order, and no other.
- A hit's route has the exact addresses and each stage's permissions that the tables give, and ends just where a stage doesn't map the byte.
- Opening a region at one of its bytes gives that region's usual runs, holes and totals, with no filter. The selected row holds the byte, and agrees with its route on the addresses, the permissions that both stages allow and the kind of hole. The row has every `!` that the hit has, and may have more from its other pages.
- The permissions for a hit's line have a letter exactly where both stages allow the access, and a `!` exactly where only the guest does. They say `hole` if a stage doesn't map the byte, and `-` if it has no virtual address.

**From runs and holes to text.** These hold for any region that's open:
- A row's text has its exact address, size, guest range, host range and permissions, in that order, or says which stage leaves the hole. Its permissions have just the run's letters and `!` marks. The same goes for the three lines that a row takes in a narrow terminal. No size is rounded.
- The totals are the numbers of runs and of holes, of the pages that the region touches, and of those that both stages map. A filter doesn't change them.
- A filter keeps exactly the runs that meet it, unchanged and in order. Holes are kept only when there's no filter.
- A jump goes to the next region in that direction, stops at either end, and keeps the filter. Whatever keys are pressed, the runs, holes and totals that the picker holds are those of the open region.

The claims are written against the definitions in these files. That those say what this page does is for a reader to judge.

| File | What it defines |
|-|-|
| src/snapshot/words.stet | What an address, a size and permissions mean |
| src/snapshot/format.stet | What the lines mean, and which snapshot they give |
| src/snapshot/table_rules.stet | Which entry a table has for a page |
| src/translation/rules.stet | What the runs, holes and marks have to be |
| src/translation/hit_rules.stet | What a lookup has to list |
| src/screen/inspector_rules.stet | What the picker has to hold for the open region, including its totals of pages |
| src/screen/reading.stet | What a row's text and a hit's permissions tell a reader |

## What's only tested
The proofs begin at lines, and end at each row's text, the totals' numbers, the count of a run's marked pages, and each hit's route and the text of its permissions. Tests cover the rest.
- **Before the proofs,** tests cover splitting the file into lines, also on a failing disk, and noticing that the file has changed. They also cover the reason and the line number in a refusal, and the order of regions that have the same range.
- **After the proofs,** tests cover putting the text on the screen. Generated regions go from their records to the screen, with addresses up to the top of memory, every permission and both kinds of hole, as a table and as three-line rows. Those tests check the rows, the lines with the totals, and that scrolling up or down, by a row or a page, shows every row of a long region whole. Others check that a three-line row never loses its first line, and that both screens say so when the terminal is too short.
- **Around a lookup,** they cover reading the typed address, a hit's offset, the rest of its line, its details, passing the selected hit to Enter, scrolling its row into sight, and the time. Lookups in generated guests go from their records to the screen, and are compared with a slow model and with the row that Enter selects.
- **Elsewhere,** they cover the search by name and the order of its matches, that Enter opens the match that's selected, what each key does, keys that are typed while the picker is busy, where a filter leaves the selection, the exit codes, the text of the line that explains `!` or counts its pages, and lining up the columns. They also check that long names are cut and wrapped, and never hide a row.

## What's checked at run time
The screen's code, the lookup and the counting of marked pages aren't proved free of panics. An index or an address that's out of range there would panic, and wouldn't be drawn as a wrong number.
