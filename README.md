# Guest Snapshot Region Picker

A full-screen picker that finds a guest's memory regions in a snapshot, and shows where they live on the host.

## The snapshot format
A snapshot is UTF-8 text. Its first line is `guest-snapshot 1`, and its last record is `end`. Between them are these records, one to a line, in any order. Blank lines, and lines that begin with `#`, are ignored.

| Record | What it says |
|-|-|
| `region ADDRESS SIZE NAME` | A range of guest-virtual memory. The name is the rest of the line. Regions may overlap, share a name, and begin or end inside a page |
| `guest ADDRESS TARGET SIZE PERMISSIONS` | A leaf entry of the guest's page tables, from a guest-virtual address to a guest-physical one |
| `host ADDRESS TARGET SIZE PERMISSIONS` | A leaf entry of the host's second-stage tables, from a guest-physical address to a host-physical one |

An address is `0x` and up to 64 bits in hexadecimal. A size is in bytes, as in `4096`, `0x1000`, `4K`, `2M`, `1G` or `1T`. Permissions are three characters, as in `r-x`.

An entry's addresses and size are multiples of 4K, so it can stand for a page, a huge page or any consecutive pages. Neither table may map a page twice.
