# Reviews

## 2027-01-08, of dadbd78

I read the code, and tried the page in page tests and as built, in Chromium. "The sample" is the
made-up charity, and "the small book" is the tests'.

These held up:

- 3,000 counts and shares in 150 random books, read off the page and compared with a separate model
  of who really came. The truth was always in range, no verdict went against it, and each share that
  left someone out of its whole had its warning.
- Sheets with semicolons, a byte-order mark, repeated or blank headings, short rows, and the years 0
  and 9999. Pasted sign-ins, half-typed dates, undo, signing, exports and restoring a backup.
- A full browser with two tabs open. The tab that couldn't save said so, and erased nothing.
- 100,000 sign-ins by 20,000 people. Each step took under 3 s, but for a breakdown into 300 areas,
  which took 14 s.

### Bugs, worst first

**1. An untrue sentence is supported, with no warning, on a number that isn't its figure.** In the
sample, add each claim, pick its view, and save the form as it filled itself in.

| Sentence | View | Checked as | Records |
|-|-|-|-|
| We supported 900 over-65 residents. | Older neighbors | more than 65 | 105 people |
| Most children came at least three times. | Children who came often | at least 3 | 52 people, of 180 |
| Thousands of people came to over 20 events. | Event visitors | more than 20 | 340–755 people |

All three are untrue, so each should be contradicted, or have a warning that must be checked before
signing. README.md calls the reading a guess, but promised a warning for a figure like "hundreds".
Each was marked Supported, with no warning in the form or the list.

**2. A correction is blamed for a sentence that was never true.** In the sample, press Try the
correction, and Merge. Edit that claim to "This year we helped over 900 families", and save.

There were 501 families before the merge, so this sentence was never supported, and the merge didn't
make it untrue. Showing which correction did that is the page's job in SPEC.md. Under the new
sentence it says "Was supported until [date]. Merged household H-417 into H-093". The evidence and
the list say so even if the claim becomes "over 900 older people" on Older neighbors, a count that
the merge didn't move.

**3. Common marks for "not known" are imported as facts.** In the small book, add "At most 2 families
came from South" on Food and Advice's households in South. Import:

    date,program,activity,participant,household,area
    2026-05-01,Food,P,P1,H9,#N/A

README.md says that a mark such as "n/a" makes a row bad, and "#N/A" is how Excel writes it. So the
sheet should be refused. With the cell blank, the claim goes to Uncertain, at 2–3 households. Instead
the row is taken with no warning, H9 is ruled out of South, and the claim stays Supported at exactly
2. "Not recorded", the page's own words for a blank, does the same, and a later sheet that says South
doesn't mend it. Likewise three people whose household is "NA", "N.A." or "NULL" count as exactly
one family.

**4. A corrected head count is left out, and the page says that the book has one.** In the small
book, import `2026-08-01,Events,Fete,,34` under `date,program,activity,participant,head count`.
Remove Fete. Correct 34 to 340 on the sheet, add the row `2026-08-02,Events,Walk,,5`, and import it.

README.md says that a row that has been edited is a new row, so Fete should be added with 340, which
makes Everyone 340–366 people. The form says "1 row has been imported before", and it and the log say
"The book keeps its own figure for 1 head count". The book has no Fete and no such figure, and
Everyone is 10–26 people.

### For the owner to decide

I saw each of these. They may be meant, but could hurt someone.

1. **Should a share that can't be under 100% have a warning?** In the sample, "Over 90% of children
   came to Homework Club" on Homework Club members starts out of everyone who came, which is that
   same view. It's supported at 100.0% (139 of 139 people), with no warning. It's really 139 of 180.
2. **Should fractions, and sentences with two figures, have a warning?** README.md names these gaps.
   In the sample, each of these is supported with none:
   - "Over two-thirds of families came for the first time", as more than 2. It's 79 of 501.
   - "Of our 501 families, over 90% came back", as exactly 501. It's 83.4%.
   - "Over 2,000 pupils from over 100 homes came", as more than 100 households.
3. **What should happen when the log fills the browser?** In the sample, adding one activity by hand
   moved seven claims, and took 4.8 KB of log. A book with 1,100 such entries couldn't be saved. The
   page says so, but a backup brings the log back with it, and only starting over shortens it.
4. **Should an import say which details it left out?** A sheet with participants and areas but no
   households loses every area. One that gives P3 as H8, aged 30, and then as H9, aged 7, keeps the
   first and counts one person, though a code may have been given out twice. Neither gets a word.
5. **Should a sheet's old rows be known under a program's new name?** Import two people, remove one,
   and rename the program in both the book and the sheet. Importing it again brings them back. As
   README.md says, only the form's new counts show it.
6. **Should a pasted sign-in sheet refuse what an import does?** Pasting "n/a", "-" and "unknown"
   offers three new participants. They're marked as new, but would raise the low end.
7. **Should "100% of families" need all of them?** "Exactly" rounds, so 499 of 501 supports it.
