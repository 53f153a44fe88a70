# Notes

## Open questions about the spec
- **Should the picker take over the terminal before the snapshot has loaded?** Until then the terminal does its own line editing, so a Backspace straight after an Esc or an arrow erases that key. README.md gives this as a second limit on rule 19, where the ticket gave only the first. Taking over sooner would end it, but the picker would then have to read keys as it loads to notice Ctrl-C, and would take a password that's meant for `<(ssh …)`.

## Rules that must always hold
1. Every page of the region that I open is in exactly one run or hole, and no other page is.
2. The addresses that I see for a page are the ones that the guest's table and then the host's table give.
3. In a page's permissions, I see a letter exactly where both stages allow the access.
4. A page that either stage leaves unmapped is listed as a hole, and never joins a run.
5. No two neighboring runs could be merged. A run is never split where only its marks change, and keeps every mark of its pages.
6. A filter only hides rows. It never changes one, or hides a run that I asked for.
7. A snapshot that's cut short, malformed or maps a page twice is refused, so I never see a guess. Any other is accepted, unless rule 21 refuses it, and has just the regions and entries that its lines give.
8. The totals count the whole region's runs, holes and pages exactly.
9. Scrolling can bring every row onto the screen, or else the screen says that it has no room.
10. The time to open a region goes by its rows and the guest's entries, however large it is and however often it maps the same memory.
11. No record is ever silently taken as part of a comment or a name because of a CR.
12. A long name never hides the rows. At any size of terminal, I can reach the rows that I could with a short one.
13. A lookup lists every hit that the tables and regions give, once each, and no other.
14. A hit and the row that Enter selects agree on addresses and letters, and the row has every mark that the hit has.
15. Every region shows the same runs, holes and totals, however I reach it.
16. What a hit lacks is never shown as a number or as `---`, and from 44 columns up no address or offset is cut.
17. A lookup's time goes by the numbers of entries, regions and hits, and never by two of those multiplied, or by a region's size.
18. An access that the guest allows and the host refuses is never shown as a plain `-` in a run's or a hit's permissions.
19. Keys that I type while the picker is busy do what they would have done if I had waited, within README.md's limits.
20. Typing a region's whole name as a search by name selects a region with that name.
21. An ordinary file whose size or time of modification changes while it's read is refused, and I'm told that it changed.
22. I never see a row's `guest` or `host` line without its first line.
23. When only some of the selected run's pages in the open region have a `!` of their own, I'm told how many, and the first one's guest-virtual address. From 44 columns up, that address isn't cut.

## Other rules
- A snapshot holds each stage's leaf entries, for 4K pages and one guest address space. Whatever writes it has to fold the upper levels' permissions into the leaves.
- A snapshot's lines end in LF or CR LF, and the file may begin with a byte-order mark. White space around a line is ignored, and an entry's fields may have any ASCII white space between them, including a form feed.
- A file whose first line isn't UTF-8 is said not to be a snapshot, even if that line has a stray CR. Only the first 4K of that line are looked at.
- A file that changed during the loading is said to have changed, even if it also has a wrong line, or was only touched or added to.
- Runs merge on the intersected permissions, even where one stage's differ. A page that is `rw-` in the guest merges with one that is `r--`, if both are `r--` on the host.
- A run has a `!` if any of its pages in the open region would. A hit has one only if its own page does, so a hit that reads `r--` can open at a row that reads `r!-`. Their letters are always the same.
- The meaning of `!` is in the line under a region's rows, whether or not any row has one, unless rule 23 needs that line.
- A page counts once for rule 23, however many marks it has, and is given by its first byte even if the region begins inside it. A run whose pages all have marks gets no count, even if their marks differ. Where the line is too narrow for a large count, its words are shortened, at most to `! xCOUNT at ADDRESS`.
- No region is refused for its number of rows. Keys wait until it's open, even Ctrl-C.
- Holes merge as runs do. Pages that the host doesn't back are one hole only while their guest-physical frames are consecutive.
- A page that both stages map is in a run even if they have no permission in common. It shows no letter, as in `---` or `-!-`.
- A region that begins or ends inside a page shows that whole page.
- Regions that begin at the same address are ordered with the larger first, and then as in the file. Jumping stops at the first and last regions, and ignores the search.
- A search by name ignores case unless it has a capital letter. An empty one lists every region by address.
- Capitals in any script count for the order of matches. A name that differs from the search in an accent, or in the spaces inside it, is listed with the rest.
- A search is a lookup only if `gva:`, `gpa:` or `hpa:` is its very start. With a space in front it's by name, which is how to find a region whose name begins like that.
- An address may have any number of leading zeros, since it's the value that has to fit in 64 bits. It can't have a sign, or a space or `_` inside it.
- The three prefixes are named in the line under the search, when the search is empty or no name matches. That costs the list no row.
- No lookup is refused for its number of hits. Keys wait until it's done.
- A hit that both stages map shows no letter if they have no permission in common, as in `---` or `-!-`.
- Keys that are typed while the snapshot loads take effect once it has. The terminal sends such an Enter as Ctrl-J, so Ctrl-J opens a region too.
- A terminal's reply to another program is ignored if it arrives whole. Typed keys are taken for one only if they arrive together, begin with Esc and `P`, `]` or `_`, and end with Ctrl-G or with Esc and `\`.
- A filter acts on the open region's runs, and not on the list of regions. It hides the holes. It lasts through a jump, and is cleared by going back to the search. The totals above it are always for the whole region.
- A new filter keeps the selection on its row, or moves it to the next that's shown, or else to the last. A filter that shows no rows keeps my place for the next one. A jump starts at the top.
- If the table is too wide for the terminal, each run or hole takes three lines. The list then has only whole rows, with any spare lines blank at its bottom, and Page Up and Page Down go by those rows. Any address fits in 44 columns, and a line that doesn't fit, unless it's a name, ends in `…`.
- A cut name's start and end share the room about equally. No character is split, and the neighbors' arrows and the matched letters that remain still show. A tab in a cut name counts as 8 columns.
- The full name is broken wherever a line is full, even inside a word, and a tab in it shows as one space. Its lines need room for a whole row below them even while the filter shows none.
- If there's no room for all of a row's lines, or for one hit and its details, either screen says that the terminal is too short. Enter, Esc, typing, jumping and filtering still work then, but the selection doesn't move.
- Standard input has to be the terminal. A snapshot can come from another program as `<(zcat vm.snap.gz)`, but not through `/dev/stdin`.
- The exit code is 0 after quitting, 130 after Ctrl-C, 2 for a wrong command line, 1 if the snapshot or the terminal can't be used, and 102 if the program is refused more memory. A refused snapshot's message has the line's number.
