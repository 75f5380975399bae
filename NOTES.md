# Notes

## Rules that must always hold
README.md's limits give the few cases in which an atlas from an earlier version bends one of these.

1. Every service has exactly one home page.
2. A call that's cut has two tabs with the same number. Each names the other's page and grid square,
   and points toward it.
3. Services that I marked to stay together are on the same page.
4. No text is smaller than the size that I chose. If something can't fit, I'm told so.
5. I can follow every call that I listed from its caller to its callee, and I can't follow one that
   I didn't list.
6. Nothing is printed over a name, and no name is cut short or runs off the paper.
7. Every tab, repeat and index entry sends me to the right square, as that page's own letters and
   numbers name it.
8. A call between two pages has tabs, unless one of its services is repeated. Only a heavily used
   service, a wide caller or a crowded service is ever repeated.
9. Wires that join have a dot, and wires that cross have a gap.
10. The overview shows where each page hangs, and has a line between any two that share tabs. It
    leads me to those two pages, across any sheets between them, and touches no other page's number.
11. Two versions of one sheet have different edition codes, short of a chance in four billion.
12. If a run is refused, the folder is left as it was.
13. A file that no atlas made is never replaced or removed. A run removes only the files of the
    atlas that was in the folder, under the names that it gave them.
14. No call from a wide caller is cut.
15. A long name costs no room on a map page that doesn't show it.
16. Swapping the reprinted sheets into my old printout gives exactly the new atlas, and no page is
    listed that would differ only in its code. With the same input, an update reprints nothing.
17. An update moves a service to another page only if a `together:` line joins it to services
    there, or its own page can no longer be drawn.
18. The index gives each service just the contact that my input gives it, whole.
19. Contacts never change which page or square a box is in.
20. No update loses my edit to a page that it doesn't list, even if its save fails.

## Other rules
These are the ones that neither SPEC.md nor README.md gives.

### The input
- Names are case-sensitive, and names that only look alike, such as `pay` with a Latin and a
  Cyrillic `a`, are different services. Runs of spaces count as one, and so do two spellings of the
  same accent. Invisible characters, such as a zero-width space, don't tell two names apart.
- A name can't have a comma, `->` or a control character, or start with `#` or one of the keywords,
  which are `title:`, `services:`, `together:` and `contact:`.
- Any of Unicode's line breaks ends a line, including a lone carriage return.
- Listing a service twice is a mistake. Listing a call twice isn't, and it's drawn once.
- A service may call itself, which is drawn as a loop and doesn't count toward `--repeat-from`.
- `together:` lines that share a service make one group.
- Two contacts are the same if they differ only in spacing, or in how an accent was typed. Giving a
  service a different one is a mistake on the later line. One that's all invisible counts as
  missing.
- The same input and options always give the same fresh atlas, but a small change may rearrange all
  of it.

### Repeats
- A call to or from a repeat is drawn whole, and isn't counted as cut.
- A wide caller is repeated once on each other page where it calls a service that isn't heavily
  used. Calls to it are drawn like any others.
- A crowded service is repeated on the pages at the other ends of its calls. That happens to:
  - a service with more tabs than a page can hold
  - a service whose page would fill up with repeats of its wide or crowded callers
  - a group's member, if the group's page has no room for a name at the other end of its call
  - the busiest members of a group that leaves no room for its tabs, by an estimate that counts the
    calls inside the group too

  In an update it stays repeated, also in place of tabs for its new calls, for as long as it counts
  as crowded. It's tried again only if its group or the group's calls have changed.

### The sheets
- A long name is wrapped. A page's squares are sized for the names in its homes, tabs and repeats,
  and are made larger if a group's wires don't fit between them.
- A title that's too long for the heading ends in "…". With no title, it's "Service atlas".
- A tab points up, down, left or right. It sits at that edge, unless the page is much tidier with it
  further in.
- A page is named after the three services with the most arrows on it, as far as they fit. The
  overview gives at least the busiest of them whole, however long its name.
- An overview line keeps apart from other lines where there's room. It never crosses a sheet's
  corner, or a sheet that's left out for having no pages.
- The key on each sheet says that wires join only at a dot.
- The index ignores case and accents, and puts `node-2` before `node-10`.
- The overview and the index take as many sheets as they need. The index wraps up to a twentieth of
  the names, longest first, if that saves a sheet. That's decided as if there were no contacts.
- A contact is indented, and wrapped to its column. It's in the same column as its service's name,
  unless the two are too long for one. Then they start a column, and run on into the next.

### Updates
- New pages follow the last. A page that loses all of its services stays, says that it's empty, and
  still counts.
- A group gathers on the page that has most of its members, the lowest on a tie, if it fits there.
  Otherwise it tries its members' other pages, and then any page.
- A new service joins those that it calls or is called by, if their page has a free square.
  Otherwise it takes a page that's less full than a fresh one would be, an empty one or a new one.
  New services that call each other are kept together where they can be. A renamed service is new.
- A page that can't be drawn first turns away new services. Then a service that's crowded even by
  itself is repeated, or the squares are made larger, before any service is moved off it.
- New tabs are numbered on from the highest.
- Squares keep the room for captions that the first atlas gave them. Only a page whose own tabs have
  outgrown it gets wider ones.
- A page is redrawn only if its boxes, captions, arrows or title must change, and never for the
  order of the input. Its boxes then keep their squares, as far as its grid and wires allow, even a
  tab that now points another way.
- Contacts, and who is heavily used or a wide caller, go by the new input alone.
- If any sheet or contact changes, the listed pages, the overview and the index get one new code,
  and `reprint.html` has just those. Otherwise no code changes, and `reprint.html` is left alone.
  An older atlas whose record doesn't describe its overview and index also gets that new code if it
  has lost one of those sheets, and the sheet may not come out as it was.
- Updating 900 services after a small change takes no longer than starting afresh.

### The folder
- A file counts as an atlas's if it has an edition line, or is an atlas's page for printing or
  record, even if it's a copy or was edited by hand. A record that has lost its first line doesn't.
- The earlier atlas's record tells which names and codes it gave its files. Where an older or a lost
  record doesn't, `print.html` does.
- An update makes a sheet again if its file is missing, cut short or has the wrong code, and doesn't
  list it for that.
- An update is refused if the record is damaged, or isn't from the atlas in the folder's
  `print.html`. So after a failed save, any input but the same one may be refused.
