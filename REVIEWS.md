# Reviews

## 2027-01-09, at 7123dd8

Two bugs, both in `--update`. Neither loses data, or gives a wrong address, call or contact.

### What I tried
- About 1,100 generated networks on three papers, at 6 to 18 points, each with up to six updates,
  and the shop through 36 runs of up to 40 small updates. A separate reader of the SVG checked the
  homes, groups, tabs, repeats, wires, index, contacts and margins, and for the generated networks
  the pages listed and the services moved. It found nothing wrong.
- Putting evicted services back, to see whether their page could have been drawn. It never could.
- 900 services from A4 at 8 points to A2 at 4. A fresh atlas took at most 5.3 s, small updates took
  less, and rewiring everything took 12 s. Also dense groups, and a contact of 3,000 words.
- Printing from Chromium on all five papers, which gave one sheet to a page at the right size.
- Odd text, the same input twice, the program's output as its input, sheets that were cut short or
  missing, failed writes, linked copies of the folder, and two updates at once.

### Bugs
**1. An update refuses to make a sheet again that was cut short, and says it isn't an atlas's.**

    ./atlas examples/shop.txt --out out
    truncate -s 17000 out/page-02.svg      # about half of it
    ./atlas examples/shop.txt --out out --update

It should make `page-02.svg` again and exit with 0. NOTES.md says "An update makes a sheet again if
its file is missing, cut short or has the wrong code". It exits with 3 and saves nothing: `the
folder has a page-02.svg that isn't an atlas's; move it, or choose another --out`. So does an empty
sheet, or an overview that has lost its last tenth. A page that had lost only a tenth was made
again. Deleting the file gets the update through.

**2. After a new title, the index can keep the old one, or differ under the same code.**

    printf 'title: Northwind Shop, production services in Europe, v1\nservices: a\n' > in
    ./atlas in --out out --portrait --text-size 14
    sed s/v1/v2/ in | ./atlas - --out out --update

The index has room for this whole title, so it should now say `v2`, have a new code and be in
`reprint.html` (rules 11 and 16). The update says `pages to reprint: none`, and `index-1.svg` still
says `v1`. Delete that file and update again, and it says `v2` with the same code, 39ae1cbc. This
is rare: the change has to be in the few characters that the index shows and the map pages cut off.

### For the owner to decide
- **A copy of a sheet is removed without a word if its name ends in a number.** I saved
  `index-1.svg` as `index-20270109.svg`, and an update that changed nothing deleted it. NOTES.md
  counts such a file as the atlas's, but README.md says that your own files are left alone.
- **After an update fails on its last file, only the very same input is accepted.** With 900
  services and too little room for `atlas-record.txt`, the update exits with 3. The earlier input,
  or the new one with one more contact, then gets `no atlas to update: atlas-record.txt is from
  another atlas than the folder's sheets`. That suggests starting afresh and reprinting everything,
  although running the failed input again mends it.
- **Two updates of one folder at once both report success.** Usually one's change is lost. Once in
  15 tries the folder had a page from each, and an index that lacked one of the new services.
- **A phone number with invisible direction marks is refused,** as one pasted from an address book
  may be. `contact: a -> ` with U+200E or U+202A before `+1 555 0100` gets `the line has a character
  that can't be printed`, and there's nothing to see on that line.
- **A phone number after a Hebrew or Arabic word has its groups reversed on paper.**
  `Dana דנה 054 123 4567` shows as `4567 123 054`. That's the usual ordering of such text, but the
  marks that would prevent it are refused. Putting the number first works.

## 2027-01-09, second review, at 23e75e8

Four more bugs. One loses a hand edit, and none gives a wrong address or contact. The program hasn't
changed since the review above, so its findings still stand.

### What I tried
I looked where that review didn't: large text, overviews of several sheets, and atlases that grow.
- About 2,800 generated networks on all five papers, both ways up, up to the largest text that fits,
  with `--repeat-from` from 1 to 1000. Each had up to five updates, which added as many as 100
  services at once or removed most of them, and each input was then given again. A separate reader
  of the 16,600 atlases checked homes, groups, tabs, repeats, the index, margins, overlapping text
  and the pages listed, but didn't follow the wires. It found only bugs 3 and 4, and no panic.
- 1,400 more networks at 8 to 14 points, with hubs, or with groups and self-calls that fill a page.
- Updating an atlas made before there were contacts, and one whose files had become CRLF. One core
  against four, each way of writing `--out`, pipes and links as input, and markup in names. All fine.
- 3,000 services took 16 s. Small updates, even beside a dense group, took under half a second.

### Bugs
**1. On an overview of several sheets, lines break off, and seem to join pages that share no tabs.**

    ./atlas examples/shop.txt --out out --text-size 13

Pages 64 and 71 share tabs, so there should be a line between them (rule 10). They're on sheets A3
and C3, and B3, which lies between (`overview-8.svg`), has no part of that line. Seven pairs of
pages have such a gap. On A3 (`overview-7.svg`) the line runs straight through the numbers of pages
65 and 66, so it reads as 65 to 66 and onward, although 66 has no tabs at all. Within one sheet,
such a line is bowed. Running through numbers also happens with the default options: 900
services had 30 such lines on two sheets, each through a page that shares no tab with its start.

**2. An update that reaches ten pages throws away hand edits on unlisted pages, without a word.**

    seq -f 'services: s%g' 60 | ./atlas - --out out --text-size 14
    sed -i 's|</svg>|<text y="300">MY NOTE</text></svg>|' out/page-2.svg
    seq -f 'services: s%g' 120 | ./atlas - --out out --update

Page 2 isn't listed, so `page-02.svg` should have the note. NOTES.md says that an unlisted page's
file "is left alone, even if it was edited by hand", and that files are "renamed" when they need
another digit. The update exits with 0, `page-2.svg` is gone, and no file has the note. With 70
services, which need no more digits, it's kept. NOTES.md also says that an edited sheet "may be
replaced", but its rules for updates say when, and this isn't one of those cases.

**3. With very large text, an update with the same network redraws pages, and may move services.**

    printf 'services: a, b, c\na -> a, b\nb -> a, b, c\nc -> b, c\n' > in
    ./atlas in --out out --text-size 21
    echo 'contact: a -> ext. 4411' >> in
    ./atlas in --out out --update

It should say `pages to reprint: none`, since NOTES.md says that adding a contact lists no page, and
that a page is redrawn only if it must change. It says `pages to reprint: 1, 2, 3`, and the two
repeats have become four cut calls. The contact isn't the cause: the unchanged input does the same.
Twelve generated networks did this, and in some it also moved up to three services to other pages
(rule 17). All had text of 21 points on A4, or 28 or more on A3 or tabloid, and the five that I
shrank had a service that calls itself.

**4. With large text, an update says that services don't fit, although they do.**

    printf 'services: a, b\ntogether: a, b\n' > in
    ./atlas in --out out --paper letter --text-size 18
    L='gateway reconciliation payment search reconciliation inventory api77'
    printf "services: $L, c, d\nb -> $L\nc -> $L, d\n" >> in
    ./atlas in --out out --update

It should keep `a` and `b` on page 1 and add pages, since a fresh run with the same options draws
these five services on three. It exits with 1: `the 2 services that stay together with "a" don't fit
on one page; try a larger --paper or a smaller --text-size, without --update`. README.md allows for
refusing a very dense network, but this has three calls. Fourteen generated networks did this, none
with text under 18 points.
