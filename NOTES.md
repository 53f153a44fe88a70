# Notes

## Rules that must always hold
1. Every page of the region that I open is in exactly one run or hole, and no other page is. A page that either stage leaves unmapped is in a hole, and never joins a run.
2. The addresses that I see for a page are the ones that the guest's table and then the host's table give.
3. In a run's or a hit's permissions, I see a letter exactly where both stages allow the access. One that the guest allows and the host refuses, on any of the run's pages or on the hit's own, is never shown as a plain `-`.
4. No two neighboring runs could be merged, so a run is never split where only its marks change.
5. When only some of the selected run's pages in the open region have a `!` of their own, I'm told how many, and the first one's guest-virtual address.
6. A region shows the same runs, holes and totals however I reach it, and the totals count the whole region's runs, holes and pages exactly.
7. A filter only hides rows. It never changes one, or hides a run that I asked for.
8. I never see a guess. A snapshot is refused if it's cut short, is malformed, maps a page twice or has a CR that could hide a record in a comment or a name. So is an ordinary file whose size or time of modification changes while it's read, and I'm told that it changed. Any other is accepted, and has just the regions and entries that its lines give.
9. Typing a region's whole name as a search by name selects a region with that name.
10. A lookup lists every hit that the tables and regions give, once each, and no other. What a hit lacks is never shown as a number or as `---`.
11. A hit and the row that Enter selects agree on addresses and letters, and the row has every mark that the hit has.
12. Scrolling can bring every row onto the screen, or else the screen says that it has no room. A long name never hides a row that I could reach with a short one, and I never see a row's `guest` or `host` line without its first line.
13. From 44 columns up, no address or offset is cut.
14. The time to open a region goes by its rows and the guest's entries, however often it maps the same memory. A lookup's goes by the entries, regions and hits, and never by two of those multiplied. Neither goes by a region's size.
15. Keys that I type while the picker is busy do what they would have done if I had waited, within README.md's limits.

## Other rules
### The snapshot
- A snapshot is for 4K pages and one guest address space. Whatever writes it has to fold the upper levels' permissions into the leaf entries.
- The file may begin with a byte-order mark, and white space around a line is ignored.
- A file whose first line isn't UTF-8 is said not to be a snapshot, even if that line has a stray CR. Only the first 4K of that line are looked at.
- A file that changed during the loading is said to have changed, even if it also has a wrong line, or was only touched or added to.
- Regions that have the same range are in the order of the file.

### Runs, holes and hits
- A page that both stages map is in a run, and its hit isn't a hole, even if they have no permission in common. Either then shows no letter, as in `---` or `-!-`.
- Pages that the host doesn't back are one hole only while their guest-physical frames are consecutive.
- A region that begins or ends inside a page shows that whole page.
- In the count of a run's marked pages, a page counts once however many marks it has, and is given by its first byte even if the region begins inside it. Where the line is too narrow for a large count, its words are shortened, at most to `! xCOUNT at ADDRESS`.
- No region is refused for its number of rows, and no lookup for its number of hits. Even Ctrl-C waits until either is done.

### Searching, jumping and filtering
- A search by name ignores case unless it has a capital letter. An empty one lists every region by address.
- Capitals in any script count for the order of matches. A name that differs from the search in an accent, or in the spaces inside it, is listed with the rest.
- A search is a lookup only if `gva:`, `gpa:` or `hpa:` is its very start. With a space in front it's by name, which is how to find a region whose name begins like that.
- An address may have any number of leading zeros, since it's the value that has to fit in 64 bits. It can't have a sign, or a space or `_` inside it.
- The three prefixes are named in the line under the search, when the search is empty or no name matches.
- A jump ignores the search, and starts at the top of the new region.
- Going back to the search clears the filter.
- A new filter keeps the selection on its row, or moves it to the next that's shown, or else to the last. A filter that shows no rows keeps my place for the next one.

### A small terminal
- A list whose rows take three lines has only whole rows, with any spare lines blank at its bottom, and Page Up and Page Down go by those rows.
- A line that doesn't fit, unless it's a name, ends in `…`.
- A cut name's start and end share the room about equally. No character is split, and the neighbors' arrows and the matched letters that remain still show. A tab in a cut name counts as 8 columns.
- The full name is broken wherever a line is full, even inside a word, and a tab in it shows as one space. Its lines need room for a whole row below them even while the filter shows none.
- If there's no room for all of a row's lines, or for one hit and its details, either screen says that the terminal is too short. Enter, Esc, typing, jumping and filtering still work then, but the selection doesn't move.

### The terminal and the command
- While the snapshot loads, the terminal sends Enter as Ctrl-J, so Ctrl-J opens a region too.
- A terminal's reply to another program is ignored if it arrives whole. Typed keys are taken for one only if they arrive together, begin with Esc and `P`, `]` or `_`, and end with Ctrl-G or with Esc and `\`.
- Standard input has to be the terminal. A snapshot can come from another program as `<(zcat vm.snap.gz)`, but not through `/dev/stdin`.
- The exit code is 0 after quitting, 130 after Ctrl-C, 2 for a wrong command line, 1 if the snapshot or the terminal can't be used, and 102 if the program is refused more memory. A refused snapshot's message has the line's number.
