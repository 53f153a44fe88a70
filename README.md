# Guest Snapshot Region Picker

A full-screen picker that finds a guest's memory regions in a snapshot, and shows where they live on the host.

## The snapshot format
A snapshot is UTF-8 text. Its first line is `guest-snapshot 1`, and its last record is `end`. Between them are these records, one to a line, in any order. Blank lines, and lines that begin with `#`, are ignored.

| Record | What it says |
|-|-|
| `region ADDRESS SIZE NAME` | A range of guest-virtual memory. The name is the rest of the line. Regions may overlap, share a name, and begin or end inside a page |

An address is `0x` and up to 64 bits in hexadecimal. A size is in bytes, as in `4096`, `0x1000`, `4K`, `2M`, `1G` or `1T`.
