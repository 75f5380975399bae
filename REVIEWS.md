# Reviews

## 2027-01-09, at 7123dd8

Two bugs, both in `--update`. Neither loses data, or gives a wrong address, call or contact.

### What I tried
- About 1,100 generated networks on three papers, at 6 to 18 points, each with up to six updates,
  and the shop through 36 runs of up to 40 small updates. A separate reader of the SVG checked the
  homes, groups, tabs, repeats, wires, index, contacts and margins, and for the generated networks
  the pages listed and the services moved. It found nothing wrong.
- Putting evicted services back, to see whether their page could have been drawn. It never could.
- 900 services from A4 at 8 points to A2 at 4. A fresh atlas took at most 5.3 s, small updates took
  less, and rewiring everything took 12 s. Also dense groups, and a contact of 3,000 words.
- Printing from Chromium on all five papers, which gave one sheet to a page at the right size.
- Odd text, the same input twice, the program's output as its input, sheets that were cut short or
  missing, failed writes, linked copies of the folder, and two updates at once.

### Bugs
**1. An update refuses to make a sheet again that was cut short, and says it isn't an atlas's.**

    ./atlas examples/shop.txt --out out
    truncate -s 17000 out/page-02.svg      # about half of it
    ./atlas examples/shop.txt --out out --update

It should make `page-02.svg` again and exit with 0. NOTES.md says "An update makes a sheet again if
its file is missing, cut short or has the wrong code". It exits with 3 and saves nothing: `the
folder has a page-02.svg that isn't an atlas's; move it, or choose another --out`. So does an empty
sheet, or an overview that has lost its last tenth. A page that had lost only a tenth was made
again. Deleting the file gets the update through.

**2. After a new title, the index can keep the old one, or differ under the same code.**

    printf 'title: Northwind Shop, production services in Europe, v1\nservices: a\n' > in
    ./atlas in --out out --portrait --text-size 14
    sed s/v1/v2/ in | ./atlas - --out out --update

The index has room for this whole title, so it should now say `v2`, have a new code and be in
`reprint.html` (rules 11 and 16). The update says `pages to reprint: none`, and `index-1.svg` still
says `v1`. Delete that file and update again, and it says `v2` with the same code, 39ae1cbc. This
is rare: the change has to be in the few characters that the index shows and the map pages cut off.

### For the owner to decide
- **A copy of a sheet is removed without a word if its name ends in a number.** I saved
  `index-1.svg` as `index-20270109.svg`, and an update that changed nothing deleted it. NOTES.md
  counts such a file as the atlas's, but README.md says that your own files are left alone.
- **After an update fails on its last file, only the very same input is accepted.** With 900
  services and too little room for `atlas-record.txt`, the update exits with 3. The earlier input,
  or the new one with one more contact, then gets `no atlas to update: atlas-record.txt is from
  another atlas than the folder's sheets`. That suggests starting afresh and reprinting everything,
  although running the failed input again mends it.
- **Two updates of one folder at once both report success.** Usually one's change is lost. Once in
  15 tries the folder had a page from each, and an index that lacked one of the new services.
- **A phone number with invisible direction marks is refused,** as one pasted from an address book
  may be. `contact: a -> ` with U+200E or U+202A before `+1 555 0100` gets `the line has a character
  that can't be printed`, and there's nothing to see on that line.
- **A phone number after a Hebrew or Arabic word has its groups reversed on paper.**
  `Dana דנה 054 123 4567` shows as `4567 123 054`. That's the usual ordering of such text, but the
  marks that would prevent it are refused. Putting the number first works.
