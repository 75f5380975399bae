# Notes

## Open questions
- **Is a call to a repeated service a "cut connection"?** We say no. It's drawn whole, to a small
  reference that names the service's home page and square, and it has no tabs. The index lists every
  reference. `--repeat-from` sets how many callers make a service "heavily used".
- **What if one service has more tabs than a page can hold,** as a gateway that calls a hundred
  others does? We repeat it too, on the pages of the services at the other end. The same goes for
  the busiest members of a group that leaves no room for its tabs. For a group that's an estimate,
  which counts the calls inside it too, so a very dense one may have a member repeated although its
  tabs might have fitted. We also repeat a service whose page would fill up with repeats of its
  crowded callers.
- **Should a service be repeated when its tabs fit, but only just?** We keep the tabs. So larger
  paper can cut many more calls: three monitors of 200 services give 609 cuts on A2, and 40 on A3.
- **Should names that look alike in different alphabets be refused,** such as `pay` with a Latin and
  a Cyrillic `a`? We take them as two services.
- **What does a tab point toward?** We take the pages to be hung on a wall in rows, as the overview
  shows them. A tab points up, down, left or right, toward its partner's page on that wall.

## Rules that must always hold
1. Every service has exactly one home page.
2. A call that's cut has two tabs with the same number. Each names the other's page and grid square,
   and points toward it.
3. Services that I marked to stay together are on the same page.
4. No text is smaller than the size that I chose. If something can't fit, I'm told so.
5. I can follow every call that I listed from its caller to its callee, and I can't follow one that
   I didn't list.
6. Nothing is printed over a name, and no name is cut short or runs off the paper.
7. The index and the references send me to the square where the service really is.
8. A call between two pages has tabs, unless one of its services is repeated. Only a heavily used or
   a crowded service is ever repeated.
9. Wires that join have a dot, and wires that cross have a gap.
10. The overview shows where each page hangs, and has a line between any two that share tabs.
11. Sheets from different atlases have different edition codes, short of a chance in four billion.
12. If the input is refused, the folder is left as it was.
13. A file that no atlas made is never replaced or removed.

## Other rules
- Names are case-sensitive. Runs of spaces count as one, and so do two spellings of the same accent.
  Invisible characters, such as a zero-width space, don't tell two names apart.
- A name can't have a comma, `->` or a control character, or start with `#` or one of the keywords.
- Any of Unicode's line breaks ends a line, including a lone carriage return.
- Listing a service twice is a mistake. Listing a call twice isn't, and it's drawn once.
- A service may call itself, which is drawn as a loop and doesn't count toward `--repeat-from`.
- `together:` lines that share a service make one group.
- A long name is wrapped, and the longest sets the size of the grid squares on every page.
- A title that's too long for the heading ends in "…". With no title, it's "Service atlas".
- A tab sits at the edge that it points to, unless the page is much tidier with it further in.
- A page is named after the three services with the most arrows on it, as far as they fit.
- The index ignores case and accents, and puts `node-2` before `node-10`.
- The overview and the index take as many sheets as they need.
- A file counts as an atlas's if it has a sheet's name and an edition line, or is its `print.html`.
  So a sheet that you've edited by hand may be replaced.
- The same input and options always give the same atlas. A small change may rearrange all of it.
