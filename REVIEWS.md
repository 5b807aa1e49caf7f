# Reviews

Since these were written, the first review's bug 3 and question 6 have been dealt with, and so have
the second's bugs 1, 2 and 3. A share that leaves someone out of its whole now counts only those in
both views, and has no warning. The rest are open.

## 2027-01-08, of dadbd78

I read the code, and tried the page in page tests and as built, in Chromium. "The sample" is the
made-up charity, and "the small book" is the tests'.

These held up:

- 3,000 counts and shares in 150 random books, read off the page and compared with a separate model
  of who really came. The truth was always in range, no verdict went against it, and each share that
  left someone out of its whole had its warning.
- Sheets with semicolons, a byte-order mark, repeated or blank headings, short rows, and the years 0
  and 9999. Pasted sign-ins, half-typed dates, undo, signing, exports and restoring a backup.
- A full browser with two tabs open. The tab that couldn't save said so, and erased nothing.
- 100,000 sign-ins by 20,000 people. Each step took under 3 s, but for a breakdown into 300 areas,
  which took 14 s.

### Bugs, worst first

**1. An untrue sentence is supported, with no warning, on a number that isn't its figure.** In the
sample, add each claim, pick its view, and save the form as it filled itself in.

| Sentence | View | Checked as | Records |
|-|-|-|-|
| We supported 900 over-65 residents. | Older neighbors | more than 65 | 105 people |
| Most children came at least three times. | Children who came often | at least 3 | 52 people, of 180 |
| Thousands of people came to over 20 events. | Event visitors | more than 20 | 340–755 people |

All three are untrue, so each should be contradicted, or have a warning that must be checked before
signing. README.md calls the reading a guess, but promised a warning for a figure like "hundreds".
Each was marked Supported, with no warning in the form or the list.

**2. A correction is blamed for a sentence that was never true.** In the sample, press Try the
correction, and Merge. Edit that claim to "This year we helped over 900 families", and save.

There were 501 families before the merge, so this sentence was never supported, and the merge didn't
make it untrue. Showing which correction did that is the page's job in SPEC.md. Under the new
sentence it says "Was supported until [date]. Merged household H-417 into H-093". The evidence and
the list say so even if the claim becomes "over 900 older people" on Older neighbors, a count that
the merge didn't move.

**3. Common marks for "not known" are imported as facts.** In the small book, add "At most 2 families
came from South" on Food and Advice's households in South. Import:

    date,program,activity,participant,household,area
    2026-05-01,Food,P,P1,H9,#N/A

README.md says that a mark such as "n/a" makes a row bad, and "#N/A" is how Excel writes it. So the
sheet should be refused. With the cell blank, the claim goes to Uncertain, at 2–3 households. Instead
the row is taken with no warning, H9 is ruled out of South, and the claim stays Supported at exactly
2. "Not recorded", the page's own words for a blank, does the same, and a later sheet that says South
doesn't mend it. Likewise three people whose household is "NA", "N.A." or "NULL" count as exactly
one family.

**4. A corrected head count is left out, and the page says that the book has one.** In the small
book, import `2026-08-01,Events,Fete,,34` under `date,program,activity,participant,head count`.
Remove Fete. Correct 34 to 340 on the sheet, add the row `2026-08-02,Events,Walk,,5`, and import it.

README.md says that a row that has been edited is a new row, so Fete should be added with 340, which
makes Everyone 340–366 people. The form says "1 row has been imported before", and it and the log say
"The book keeps its own figure for 1 head count". The book has no Fete and no such figure, and
Everyone is 10–26 people.

### For the owner to decide

I saw each of these. They may be meant, but could hurt someone.

1. **Should a share that can't be under 100% have a warning?** In the sample, "Over 90% of children
   came to Homework Club" on Homework Club members starts out of everyone who came, which is that
   same view. It's supported at 100.0% (139 of 139 people), with no warning. It's really 139 of 180.
2. **Should fractions, and sentences with two figures, have a warning?** README.md names these gaps.
   In the sample, each of these is supported with none:
   - "Over two-thirds of families came for the first time", as more than 2. It's 79 of 501.
   - "Of our 501 families, over 90% came back", as exactly 501. It's 83.4%.
   - "Over 2,000 pupils from over 100 homes came", as more than 100 households.
3. **What should happen when the log fills the browser?** In the sample, adding one activity by hand
   moved seven claims, and took 4.8 KB of log. A book with 1,100 such entries couldn't be saved. The
   page says so, but a backup brings the log back with it, and only starting over shortens it.
4. **Should an import say which details it left out?** A sheet with participants and areas but no
   households loses every area. One that gives P3 as H8, aged 30, and then as H9, aged 7, keeps the
   first and counts one person, though a code may have been given out twice. Neither gets a word.
5. **Should a sheet's old rows be known under a program's new name?** Import two people, remove one,
   and rename the program in both the book and the sheet. Importing it again brings them back. As
   README.md says, only the form's new counts show it.
6. **Should a pasted sign-in sheet refuse what an import does?** Pasting "n/a", "-" and "unknown"
   offers three new participants. They're marked as new, but would raise the low end.
7. **Should "100% of families" need all of them?** "Exactly" rounds, so 499 of 501 supports it.

## 2027-01-08, a second look, of e2c1e21

I read the code, and tried the built page in Chromium, where the review above didn't look. Its bugs
and questions aren't repeated, and no code has changed since.

These held up:

- Codes that are typed into a sign-in sheet and saved with no Enter. A view ending on 31 June or in
  the year 20266, and group sizes such as 2.5 or twenty digits, are refused.
- Sheets with tabs, or with accents typed two ways. Empty ones, Latin-1 and UTF-16 are refused.
- A backup comes back byte for byte. One that's cut short, doubled or has a stray code is refused.
- Exports of programs named with formulas, quotes or markup.
- Six forms left open while another tab replaced the book. None could be saved.
- A tab whose import didn't fit, which then undid it or got room. It kept its warning, and didn't
  erase the merge that another tab had saved meanwhile.

### Bugs, worst first

**1. Equal head counts for one activity are counted once, with no warning.** In the sample, add
"Fewer than 145 children came to Homework Club" on Homework Club members. Import a sheet that has a
row for each of twelve visitors who gave no code:

    date,program,activity,participant,head count
    2026-05-01,Homework Club,Open evening,,1
    (and eleven more of that row)

The form asks for "a row for each sign-in or head count", and a row with no code has to have a head
count. So the claim should go to Uncertain at 139–151 people, as it does for one row of 12. Or the
sheet should be refused, as it is for rows of 20 and 21, or the form should say what it left unused,
as README.md promises. Instead it takes "12 rows" and records a head count of 1. The claim stays
Supported at 139–140. A morning and an afternoon of 40 each likewise come to 40.

**2. A form says "No claim would be affected", and then takes a signature off.** In the sample, open
the headline claim and sign it as Ruth. Edit it, and change only Published in, to page 3.

The name is meant to come off, and README.md says that each form shows what it would do to your
claims. So the form should say so. It says "No claim would be affected", and saving removes the name
without a word. Undo doesn't bring it back, and the log never had it, so nothing shows that Ruth ever
signed. Moving the view's To date to 2026-12-30 gets the same forecast, and removes the name too.

**3. A space that can't be seen makes a second area, and a false sentence stays supported.** In the
sample, save a view of the four support programs' households in Old Town. Add "At most 171 families
came from Old Town" on it. Import this, which has two spaces in "Old  Town":

    date,program,activity,participant,household,area
    2026-05-04,Food Pantry,Pantry day,X1,HX1,Old  Town

Records shows HX1 in "Old Town", so the claim should be contradicted at 172, or the form should say
that there's a new area. It says nothing of one, and the claim stays Supported at 171. A no-break
space, which comes with text pasted from the web, also makes a second area. With both kinds, a
breakdown has three rows that all read "Old Town", of 1, 171 and 1.

**4. Typing one sentence can take minutes in a large book.** Import 100,000 sign-ins by 20,000 people
into the sample's support programs, and have 40 claims. I copied ten of them in a backup. Add a claim,
pick its view, and then type a sentence of 62 characters, at 150 ms a key.

That's 9 s of typing, and the form should keep up, since saving the claim takes only 5 s. It took
147 s to catch up, and 39 s with the sample's nine claims. With 40,000 sign-ins, the size that
README.md mentions, and 40 claims, it took 35 s, and 20 characters of an activity's title took 15 s.
These are single timings.

**5. An import leaves a blank that its sheet fills.** In the sample, P-005 moves house. Import the
first of these rows, which rightly leaves them in H-004. Correct their household to H-600 by hand,
which adds it with no area. Then import the second row, as a new sheet.

    date,program,activity,participant,household,area
    2026-06-04,Food Pantry,Pantry day,P-005,H-600,Northfield
    2026-07-04,Food Pantry,Pantry day,P-900,H-600,Northfield

The form and README.md say that an import fills in blanks. This row is new, and nobody has corrected
that area, so H-600 should be in Northfield. It stays "Not recorded", and the form says nothing of it.
Likewise, if someone is removed and comes back by a row with just their code, a later new row with
the household and age that they had before fills in neither.

**6. README.md's way to reuse an old name loses sign-ins.** In an empty book, import P1 and P2 at
Club's "Session" of 2026-05-08. It was really on 05-01, so correct that. A session is then held on
05-08, so add it by hand first, as README.md says to. Import its sheet, which has P1, P2 and P3.

It should have 3 sign-ins, since whatever has the name today comes first. It gets only P3, and the
form says "2 rows have been imported before". The box that enters old rows again does add them, but
it warns of undoing corrections, and README.md doesn't say that it's needed here.

### For the owner to decide

I saw each of these. They may be meant, but could hurt someone.

1. **Should a wording that isn't known have a warning?** It's taken as "exactly". In the sample, with
   501 families, "above 501", "below 501" and "in excess of 501 families" are all supported, and
   "upwards of 500 families" is contradicted. None has a warning.
2. **Should an export warn that nothing is earlier?** In the sample, a view of new households from
   2026-01-01 exports all 501 families as "new only". Only a claim gets that warning, so the view's
   form, its page and the file have none.
3. **Should a wrong merge be reversible after a reload?** Merge P-001, an adult, into P-002, a child.
   Nothing warns that their ages differ. After a reload there's no undo, P-001 can't be added again,
   and the log doesn't say whose sign-ins were whose. Only an earlier backup parts them.
4. **Should Undo say what it will undo, or have a redo?** Add a claim, sign it, and press Undo to
   take the name back. The claim itself is removed, and there's no getting it back.
5. **Should adding an activity twice have a warning?** In the sample, a second "Pantry day" of
   2026-01-04 in Food Pantry is added with none. Anyone entered on both would have two visits.
