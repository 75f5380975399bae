# Notes

## Open questions
- **May an atlas saved before records had groups keep a repeat that it no longer needs?** Its record
  can't show that a `together:` line has gone. If its next update changes only groups, a service
  that calls itself and was repeated as crowded stays repeated, even if only its old group crowded
  it. That bends rule 8. Trying it again could list pages when nothing had changed.
- **Should a fresh atlas's code change with the program?** Its map pages have to stay as they were,
  and all of its sheets share their code. So an overview from before lines were kept clear of other
  numbers has the same code as the one that the same input gives now, which bends rule 11.

## Rules that must always hold
1. Every service has exactly one home page.
2. A call that's cut has two tabs with the same number. Each names the other's page and grid square,
   and points toward it.
3. Services that I marked to stay together are on the same page.
4. No text is smaller than the size that I chose. If something can't fit, I'm told so.
5. I can follow every call that I listed from its caller to its callee, and I can't follow one that
   I didn't list.
6. Nothing is printed over a name, and no name is cut short or runs off the paper.
7. Every tab, repeat and index entry sends me to the right square, as that page's own letters and
   numbers name it.
8. A call between two pages has tabs, unless one of its services is repeated. Only a heavily used
   service, a wide caller or a crowded service is ever repeated.
9. Wires that join have a dot, and wires that cross have a gap.
10. The overview shows where each page hangs, and has a line between any two that share tabs. It
    leads me to those two pages, across any sheets between them, and touches no other page's number.
11. Two versions of one sheet have different edition codes, short of a chance in four billion.
12. If a run is refused, the folder is left as it was.
13. A file that no atlas made is never replaced or removed. A run removes only the files of the
    atlas that was in the folder, under the names that it gave them.
14. No call from a wide caller is cut.
15. A long name costs no room on a map page that doesn't show it.
16. Swapping the reprinted sheets into my old printout gives exactly the new atlas, and no page is
    listed that would differ only in its code. With the same input, an update reprints nothing.
17. An update moves a service to another page only if a `together:` line joins it to services
    there, or its own page can no longer be drawn.
18. The index gives each service just the contact that my input gives it, whole.
19. Contacts never change which page or square a box is in.
20. No update loses my edit to a page that it doesn't list, even if its save fails.

## Other rules
- A call to or from a repeat isn't a cut connection. It's drawn whole, and has no tabs.
- A service is a wide caller if it calls at least twice `--repeat-from` others, on whatever pages
  and paper. It's repeated once on each other page that has one of its callees, except that its call
  to a heavily used service goes to that service's repeat. Calls to it are drawn like any others.
- A crowded service, which has more tabs than a page can hold, is repeated on the pages at their
  other ends. So are the busiest members of a group that leaves no room for its tabs. For a group
  that's an estimate, which counts the calls inside it too, so a very dense one may have a member
  repeated although its tabs might have fitted.
- A service whose page would fill up with repeats of its wide or crowded callers is crowded too, and
  is repeated on their pages instead.
- A tab points up, down, left or right, toward its partner's page on a wall where the pages hang in
  rows, as the overview shows them.
- Names that look alike in different alphabets, such as `pay` with a Latin and a Cyrillic `a`, are
  different services.
- Names are case-sensitive. Runs of spaces count as one, and so do two spellings of the same accent.
  Invisible characters, such as a zero-width space, don't tell two names apart. But direction marks
  are refused, in a name, a title or a contact.
- A name can't have a comma, `->` or a control character, or start with `#` or one of the keywords,
  which are `title:`, `services:`, `together:` and `contact:`. A `#` after its start is part of it.
- Any of Unicode's line breaks ends a line, including a lone carriage return.
- Listing a service twice is a mistake. Listing a call twice isn't, and it's drawn once.
- A service may call itself, which is drawn as a loop and doesn't count toward `--repeat-from`.
- `together:` lines that share a service make one group.
- Two contacts are the same if they differ only in spacing, or in how an accent was typed. Giving a
  service a different one is a mistake on the later line. One that's all invisible counts as missing.
- A long name is wrapped. Each page has its own grid, whose squares are sized for the names that it
  shows in homes, tabs and repeats. They're made larger if a group's wires don't fit between them.
- If a group's page has no room for an outside name, the member that calls it or is called by it is
  repeated on that name's page, and counts as crowded.
- A title that's too long for the heading ends in "…". With no title, it's "Service atlas".
- A tab sits at the edge that it points to, unless the page is much tidier with it further in.
- A page is named after the three services with the most arrows on it, as far as they fit.
- The overview names every page by at least its busiest service, whole, however long the name.
- An overview line bends to pass other pages' numbers, and to keep apart from other lines where
  there's room. It never crosses a sheet's corner, or a sheet that's left out for having no pages.
- The key on each sheet says that wires join only at a dot.
- The index ignores case and accents, and puts `node-2` before `node-10`.
- The overview and the index take as many sheets as they need. The index wraps up to a twentieth of
  the names, longest first, if that saves a sheet. That's decided as if there were no contacts, so
  they never change a column's width or how a name is wrapped.
- A contact is indented and in italics, directly under its service's entry and before any repeats,
  and is wrapped to the column. It's in the same column as the name, unless the two are too long for
  one. Then they start a column, and run on into the next.
- A phone number after a Hebrew or Arabic word has its groups printed in reverse.
- Contacts count toward a fresh atlas's edition code, which all of its sheets share.
- A file may be replaced if the new atlas needs its name, and it has an edition line or is an
  atlas's page for printing or record. That goes for a copy, and for a sheet that you've edited by
  hand. A sheet that has lost its edition line, or a record that has lost its first line, counts as
  yours, and has to be moved.
- A file is removed only if it has a name and the code that the earlier atlas gave it. That atlas's
  record tells those. Where an older or a lost record doesn't, `print.html` does, and where neither
  does, the file stays.
- The same input and options always give the same atlas. Without `--update`, a small change may
  rearrange all of it, and an earlier `reprint.html` is removed.

## Other rules for updates
- Pages keep their numbers and their places on the wall, and new ones follow the last. A wall never
  gains columns. A page that loses all of its services stays, says that it's empty, and still counts.
- A group gathers on the page that has most of its members, the lowest on a tie, if it fits there.
  Otherwise it tries its members' other pages, and then any page.
- New services join those that they call or are called by, where there's room. Otherwise they take
  another page, or a new one. A renamed service is a new one.
- Beside a neighbor, any free square is room. A page with no neighbor is only filled as far as a
  fresh one would be, and an empty page may be used again. New services that call each other are
  kept together where they can be.
- A page that can't be drawn first turns away new services. Then a service that's crowded even by
  itself is repeated, or the squares are made larger, before any service is moved off it.
- A crowded service stays repeated, for its new calls too, for as long as it counts as crowded. It
  still counts if its group and the group's calls are as they were, and is only tried again if not.
- A call that's still cut keeps its tab number. New tabs are numbered on from the highest.
- Squares keep the room for captions that the first atlas gave them. Only a page whose own tabs have
  outgrown it gets wider ones.
- A page is redrawn only if its boxes, captions, arrows or title must change. Its boxes then keep
  their squares, as far as its grid and wires allow, even a tab that now points another way.
  The same network, in any order and at any text size, changes nothing.
- Who is heavily used or a wide caller goes by the new input.
- Listed pages, the overview and the index get a new code, and the overview gives every page's. If
  no sheet and no contact has changed, the sheets and `reprint.html` are left alone.
- If the overview or the index changes and no page is listed, both get a new code and are in
  `reprint.html`. The report keeps its three lines, and a note on standard error says to print it.
- An atlas saved before its record described the overview and the index keeps them until the input
  changes a sheet. If one is lost and may not come out as it was, both get a new code.
- Contacts come from the new input alone. Adding, changing or removing one lists no page, but the
  overview and the index get a new code, and `reprint.html` has them.
- `reprint.html` has only the sheets of the last update that changed any. It doesn't add up.
- An update makes a sheet again if its file is missing, cut short or has the wrong code, and doesn't
  list it for that. But one that has lost its edition line has to be moved first. Otherwise an
  unlisted page's file is left alone, even if it was edited by hand.
- Files are renamed when their numbers need another digit, so `page-1.svg` becomes `page-01.svg`. An
  unlisted page keeps its exact contents.
- With large text, an update may be refused although a fresh run fits.
- The rules hold for one update of a folder at a time. After a failed save, the same input finishes
  the update, and any other may be refused.
- A record that isn't from the atlas in the folder's `print.html` is refused, like a damaged one.
- An update inherits the paper, the way up, the text size and `--repeat-from`, and refuses others.
- Updating 900 services after a small change takes no longer than starting afresh.
