# Guest Snapshot Region Picker

A full-screen picker that finds a guest's memory regions in a snapshot, and shows where they live on the host.

    stet build
    tmp/main examples/linux-guest.snap

Type `e1drv` and press Enter. The region's pages are merged into runs, each with its guest-physical range, its host-physical range and the permissions that both stages allow:

    Guest virtual     Size  Guest physical     Host physical        Perm
    ffffffffc0100000   12K  06000000-06002fff  2c9400000-2c9402fff  r-x
    ffffffffc0103000    4K  06003000-06003fff  2c9403000-2c9403fff  r--
    ffffffffc0104000    4K  061ff000-061fffff  2c95ff000-2c95fffff  rw-
    ffffffffc0105000    4K  06200000-06200fff  2c9600000-2c9600fff  r--
    ffffffffc0106000    4K  not mapped         -                    hole
    ffffffffc0107000    4K  0c100000-0c100fff  not backed           hole

A hole is `not mapped` if the guest's table lacks it, and `not backed` if the host's does.

| Screen | Key | What it does |
|-|-|-|
| Search | Letters | Narrow the list. Fragments with spaces between them match in any order |
| | Enter | Opens the selected region |
| | Esc | Clears the search, or quits if it's empty |
| Region | ← →, or `p` `n` | Jump to the previous or next region, by address |
| | `r` `w` `x` | Show only the runs with that permission, then only those without it, then both. The three combine |
| | `a` | Clears the filter |
| | Esc | Goes back to the search |
| | `q` | Quits |
| Both | ↑ ↓, Page Up, Page Down | Move the selection |

## The snapshot format
A snapshot is UTF-8 text. Its first line is `guest-snapshot 1`, and its last record is `end`. Between them are these records, one to a line, in any order. Blank lines, and lines that begin with `#`, are ignored.

| Record | What it says |
|-|-|
| `region ADDRESS SIZE NAME` | A range of guest-virtual memory. The name is the rest of the line. Regions may overlap, share a name, and begin or end inside a page |
| `guest ADDRESS TARGET SIZE PERMISSIONS` | A leaf entry of the guest's page tables, from a guest-virtual address to a guest-physical one |
| `host ADDRESS TARGET SIZE PERMISSIONS` | A leaf entry of the host's second-stage tables, from a guest-physical address to a host-physical one |

An address is `0x` and up to 64 bits in hexadecimal. A size is in bytes, as in `4096`, `0x1000`, `4K`, `2M`, `1G` or `1T`. Permissions are three characters, as in `r-x`.

An entry's addresses and size are multiples of 4K, so it can stand for a page, a huge page or any consecutive pages. Neither table may map a page twice.

Time and memory go by the entries and rows, and not by a region's size. On one test machine, a snapshot of 16 GiB in scattered 4K pages (8 million entries and 200,000 regions) loaded in 3 s. A region that had all of them opened in 5 s, and the program used 750 MB.

## What's proved
For any two page tables and any region:
- Each page that the region touches is in exactly one run or hole, and no other page is in any.
- Every page of a run has the guest and host frames that the tables give it, and just the permissions that both stages allow.
- A page is in a hole exactly when a stage doesn't map it, and the hole says which stage.
- The runs and holes are in order of address, and no two neighbors could be merged.
- Working them out always ends, and doesn't panic, though it could run out of memory.

A page table that's accepted has all the entries that it was given, and maps no page twice. A filter keeps exactly the runs that meet it, unchanged and in order, and keeps holes only when it's clear.

## What's only tested
Reading the file, and refusing a bad one. The search, the keys and the order of neighbors. Writing frames, permissions and totals as the text on the screen.
