# Impact Report Evidence Book

The annual report says that over five hundred families were helped, and someone has to stand behind
that. This page keeps a charity's register of who came, by codes and not names, beside the sentences
that it has published. It counts each person or household once, checks each sentence against its
count, and shows which correction made one untrue.

Records often can't give one number. If 4 people signed in at a pantry, and a fair recorded only a
head count of 30, then between 30 and 34 people came. The page calls that a **range**, and writes it
as 30–34. A sentence is **supported** if every number in its range makes it true, **contradicted** if
none does, and otherwise **uncertain**.

The page runs in the browser, with no server, and keeps your book only there. Try the example below,
and then read [What could mislead you](#what-could-mislead-you) before you sign a real claim.

## A first book

Run `stet run --watch` in this folder, and open the address that it prints. A first visit shows a
made-up charity.

1. Press **Start your own book**.
2. Save this sheet as march.csv. It has a row for each sign-in, and one for a head count.

   ```csv
   date,program,activity,participant,household,area,age,head count
   2026-03-04,Food Pantry,Pantry day,P-001,H-001,Old Town,34,
   2026-03-04,Food Pantry,Pantry day,P-002,H-001,Old Town,8,
   2026-03-04,Food Pantry,Pantry day,P-003,H-002,Riverside,71,
   2026-03-11,Food Pantry,Pantry day,P-001,H-001,Old Town,34,
   2026-03-11,Food Pantry,Pantry day,P-004,H-003,Riverside,68,
   2026-03-21,Events,Spring fair,,,,,30
   ```

3. Press **Records**, **Import a sheet** and **Choose a file**, and pick it. The form says "march.csv
   has 6 rows, with 2 new programs, 3 new activities and 4 new participants." Press **Import**.
4. A *view* is a saved count. Press **Views** and **Add a view**. Name it "Families helped", and set
   **Count distinct** to households. It counts 3–33 households, since nobody knows who was at the
   fair. Tick **Food Pantry**, which makes it 3 households, and press **Save**.
5. A *claim* ties a sentence to a view. Press **Claims** and **Add a claim**, and type "We helped at
   least three families." The form fills in "at least" and 3. Under **Saved view**, choose Families
   helped, and press **Save**. The claim is Supported, at 3 households.
6. Press the sentence to open its evidence, which shows 5 sign-ins, less 2 repeats, and lists the 3
   households. Type "Ruth" in **Your name**, and press **Stand behind this**.
7. P-004 turns out to live with P-003. Press **Records**, **Participants** and **P-004**, and change
   **Household code** to H-002. The form shows "Supported → Contradicted" and "3 households → 2
   households", and says that Ruth's name would come off. Press **Save**.
8. Press **Claims**. The sentence is Contradicted, and is no longer signed. Under it is "Was supported
   until", with the date and "Corrected participant P-004: household H-003 → H-002".

**Log** lists every change that you made. **Book** has backups, which you should download often,
since clearing the browser's data erases the book.

## What could mislead you

### In claims

- **The form can check the wrong number, with no warning.** It reads "900 over-65 residents" as more
  than 65, "most children came at least three times" as at least 3, and "over two-thirds" as more
  than 2. It checks only one of a sentence's figures. Look at the figure before you sign, write
  fractions as percentages, and give each figure its own claim.
- **A wording that isn't known is checked as "exactly".** So "above 501" and "below 501" are both
  supported at 501, and "upwards of 500" is contradicted. Choose the wording by hand.
- **"Exactly 100%" rounds,** so 499 of 501 supports "100% of families". Check it as "at least" 100%.
- **A share may be out of itself.** If its view limits only programs and dates, that view is everyone
  who came, so the share is 100%, with no warning, until you choose a view under Out of.
- **"Was supported until" may blame a correction for a sentence that was never true,** if the claim
  has been edited since. Its History shows what the sentence was at the time.

### In imports

- **A head count that's corrected on a sheet is left out.** The form says that the book keeps its own
  figure, even if the activity has been removed and it has none. Correct it by hand.
- **Details can be left out without a word.** That happens to an area on a row with no household, to
  a second household or age for one code, and to a detail that would fill a blank, if an earlier
  sheet gave it too. Enter those by hand.
- **An old row that has been edited is a new row,** even if only its program's name was brought up to
  date, and so it can undo a correction. Leave old rows as they were.
- **A sheet can't show that an old name is meant for something new,** so add that program or activity
  by hand first. Even then, anyone who was on the earlier sheet under that name, date and title loses
  their sign-in, so add them by hand too. The box for old rows also adds them, but can undo
  corrections.
- **"TBC", "nil" and "0" are taken for real codes and areas,** in forms too, and so is any mark for
  "not known" that an older page saved. Correct those records by hand.

### Elsewhere

- **A view of the new with nothing earlier counts everyone as new.** Only a claim is warned of that,
  and not the view's page or its export. Enter the earlier records first.
- **An activity can be added twice, with no warning.** Anyone on both has two visits until you remove
  one.
- **Undo doesn't say what it will undo, and there's no redo.** It takes back the last change to a
  record, a view or a claim, so after signing a new claim it removes the claim. It can take a name
  off, which only the log tells you, and never puts one back. To take back a signature, use Withdraw.
- **A merge can't be reversed after a reload,** and nothing warns that the two have different ages.
  Download a backup first.
- **The log only grows.** A browser allows the book about 5 MB. One with 40,000 imported sign-ins took
  1.4 MB, but about 1,100 entries that each move seven claims can fill it. Only starting over
  shortens the log.
- **A form can lag minutes behind your typing** in a book with 100,000 sign-ins and 40 claims. Paste
  the text in, or type a claim's sentence before you choose its view.

## The rules

### Records

A participant or a household counts once, however often they came, and a household is helped if any
member came. Each person has one household and one age band for all dates, and their area is their
household's.

A head count is of those who gave no code, so an activity can have sign-ins as well. It's blank until
one is recorded, and a blank counts as nobody. Emptying a recorded one corrects it to 0.

A merge moves the duplicate's sign-ins or members to the one that's kept, which takes only the
details that it lacked. The merged code goes on standing for the kept one, even after that is
removed, when a new sign-in under either code brings it back.

Removing a participant takes their sign-ins, but isn't erasing. Their code, and what sheets said of
them, stay in the book and its backups, as the form says. A code that has been used is never
suggested for a newcomer, though a removed one can be typed or imported.

Areas, activities' titles, and programs' and views' names are the same if they differ only in
capitals, or in the kind or number of spaces between words.

A mark for "not known" is refused as a code or an area in a sheet, and as a new one in a form, so
leave the cell or the field empty. It's a mark if, ignoring capitals, spaces, punctuation and symbols
such as `<`, it has nothing left, or reads NA, NULL, NONE, UNKNOWN, NOT KNOWN or NOT RECORDED.

### Sheets

A sheet is a CSV file with these columns. The form names any other column, and leaves it out.

| Column | What it holds |
|-|-|
| date, program, activity | Every row needs all three. A date is written as 2026-03-04. |
| participant | This is the code of someone who signed in. A row needs this or a head count. |
| household | This is the code of the participant's household, so it needs a participant. |
| area | This is where that household lives. |
| age | This is in years, up to 125, or is one of 0-11, 12-17, 18-64 and 65+. |
| head count | This is a whole number, up to a million. A 0 is a blank. |

One bad row stops the whole sheet. So does a row that could be for either of two programs or two
activities. So does a second head count for one activity, equal or not, even under an old name and a
new one. Give one total, or a title for each session.

An import adds records and fills in blanks, and overwrites nothing. So head counts on separate sheets
aren't added up. The book keeps the first, and the import says how many it left unused.

The book remembers what sheets have said, and passes over those rows, unless you tick the box that
enters them again. So a sheet that has grown gives just its new rows, and undoes no correction.

A sheet may use a program's old name, or an activity's old program, date and title, and the form says
what it will read each as. Whatever has the name today comes first. If it's only an old name, and two
have had it, the refusal names both. An old name of something that has been removed stands for
nothing. But an activity keeps its old name even if the program in it has been removed, or has lost
its name to another. So a late row still finds it, while other rows go to a new program, or to the
one that has the name today.

### Views and their ranges

A view counts people or households, and can be limited by program, date, area and age. Those who fit
it and signed in at one of its activities are certain. Someone who signed in, but lacks a household,
age or area that the view needs, is in doubt.

- The low end is those who are certain, or the turnout of the fullest activity if that's more. A
  crowd is only certain to hold one household, and may have nobody of a given age or area.
- The high end is those who are certain, plus those in doubt, plus every head in a head count.

A view can also ask for at least so many visits, from 1 to 1,000. A visit is one of the view's
activities that someone came to, and a household makes one if any members who fit the view came.

It can ask for only the new or only the returning, if it has a From date. Someone is returning if
they came to an *earlier* activity, which is one in the view's programs before that date, and
otherwise they're new. Any member's earlier visit, at any age, makes a household returning.

Each head in a head count is a *stranger*. When counting households, so is each person who signed in
and has no household, once however often they came, and once more as an earlier stranger if they came
earlier. With a limit on visits or newness, the range is found like this:

- The low end is those whom the sign-ins show for certain. The fullest activity doesn't raise it.
- The high end adds those whom only a missing age or area leaves in doubt, and each of the view's
  strangers, unless a recorded age rules them out.
- Each earlier stranger lowers the low end of "new" by one, stopping at 0, and raises the high end of
  "returning" by one.
- No high end passes that of the same view without these two limits.

In a view's sum, someone whom both limits leave out is taken off for their visits. In its list, visits
are a range if a missing age or area leaves some in doubt. "First came" is the first sign-in to the
view's programs, even before its dates, and by any member of a household.

### Claims

A verdict is on the wording and the figure in the claim's form, and not on its sentence. The wordings
are at least, more than, about, nearly, exactly, at most and fewer than. "At least" is supported only
by the low end, and "over 500" needs 501. "About" allows a tenth of the figure either way. "Nearly"
and "almost" run from nine tenths of the figure, rounded down, to one below it.

The form guesses both from the sentence. It reads "60%", "60 percent" and "60 per cent" as a share.
If a count of people or households comes before a percentage, it takes the count, which you can
change to the share with no warning.

A claim has a warning, shown wherever its verdict is and in the log too, in these cases:

- What's checked seems to differ from the sentence, as when a percentage is checked as a count, or
  the reverse, or "nearly" is checked as "about".
- The figure couldn't be read, so you entered it. That goes for "two in three", "two dozen", "1.5
  million", "66.7%", "up by 40%", "hundreds of families" and a figure after "not".
- A view that it rests on asks for the new or the returning, and no activity is earlier. An earlier
  activity stops this warning even if nobody came to it.

### Shares

A claim can be a share, which is a whole percentage from 0 to 100. You choose its *whole* under **Out
of**, and that's never guessed from the sentence or checked against it. It starts as everyone who
came, meaning the claim's view with no limit on age, area, visits or newness. So "60% of children came
back" isn't out of children until you choose a view of them.

A share rests on both of its views, so neither can be removed, or switched between people and
households, and both must count the same thing. To switch one, set the share to "Everyone who came"
first. In a claim's form, choosing a view of the other kind does that.

Its *part* is those of the whole who are also in the claim's own view. The share runs from the part's
low end over the whole's high end, to the part's high end over the whole's low end, and stops at 100%.
If the whole may be nobody, the high end is 100% even for a part of 0, and if it's certainly nobody,
the claim is contradicted.

A share is shown to one decimal place beside both counts, and is judged unrounded. "Exactly" means
that it rounds to the figure, with halves going up, and "nearly" runs from nine tenths of the figure
to anything below it. The other wordings are as they are for counts.

The part is all of the claim's view if their limits show that the whole takes it in, whoever happens
to have come. For that, the view must be at least as narrow in programs, dates, areas, ages and
visits. If the whole is of the new or the returning, it must also ask the same, with the same programs
and From date.

Otherwise the part is the two views' *overlap*, which the evidence lists under "Who is in both". A
household is in both if each counts it, even for different members.

- The low end is those whom both count for certain, less each earlier stranger of either view that
  asks for the new, stopping at 0. If neither limits age, area, visits or newness, it's at least the
  turnout of the fullest activity that's in both, or one household.
- The high end is those whom both count for certain, plus those whom both list but a missing age or
  area leaves in doubt, plus each stranger in either view. It adds each earlier stranger of either
  view that asks for the returning, and never passes either view's high end.

That can be wider than it need be, since a stranger is taken to fit both views even if nobody could,
as with two age bands.

### Signing

Only a supported claim can be signed. If it has a warning, you must tick a box to say that you've
checked it, and the signature records that. The tick clears if the claim changes.

A name stays on its claim until it's withdrawn, or one of these happens:

- The claim is edited or removed, or is no longer supported.
- A view that it rests on is edited in more than its name.
- Such a view has just got the warning that nothing is earlier.

### Forms, the log and undo

Before you save, a form shows what it would do to your claims, and whose name would come off which.
Escape closes it as Cancel does, and drops what was typed. A change that's refused does nothing.

Each change adds an entry to the log, even an undo or withdrawing a name. The entry has your note,
each claim whose count, verdict or wording moved, and each name that came off, with the sentence that
it was on. A removed claim's last verdict isn't listed. The log and the signatures are a working
record, and aren't proof against someone who edits a backup.

Undo goes back up to 30 changes. A reload, or a change in another tab, clears it. A name or a code
that was only given in a change that's been undone is forgotten.

A tab that turns out to be behind another catches up, and asks you to try again. A form can't be saved
once another tab has changed the record that it was opened on.

### Breakdowns and exports

Open a view to break it down into groups, and to export those as CSV. A breakdown splits just those
whom the view counts, so visits and newness are judged on the whole view. With a limit on visits, any
of the view's strangers may be the visit that someone lacks, so each raises every group's high end, up
to its count without the limits. With only a limit on newness, just the group's own strangers and the
earlier ones do.

An export withholds groups that are smaller than the size you choose, and alters no figure.

- It gives no group or total whose low end is under that size. That includes an empty group, so a
  blank doesn't show that someone is there.
- If any group is shown, the low ends of the withheld ones add up to at least that size, unless all of
  them are certainly empty. Among several groups, one that may have someone in it is never the only
  one withheld.
- A group that's large enough is withheld only when the small ones need that cover, and then it's just
  one, and the smallest that would do.
- If a group is withheld and the total is given, taking the shown groups from the total never leaves a
  number from 1 to just under that size, in the low ends, the high ends or the gaps between them. The
  total is withheld only for that, or for being small itself.

This protects one file at a time, and only against subtraction. Two exports of views that differ by a
few people give those people away, and so may a total that's printed elsewhere, or a sum that only one
set of groups could make, such as 4 + 4 + 4. The screens, their printouts and backups are for staff,
and withhold nothing.

### Backups and older books

Restoring a backup, or starting over, replaces the records, the signatures and the log together. While
the saved book can't be read, it can be downloaded or replaced, but nothing else is saved.

A book is recounted when it's opened or restored, since an older page may have counted it otherwise.
That takes the name off any claim that isn't supported, and logs those names and any count that
differs from the log's last. Older entries keep their shares and warnings, such as "3 of 2 people".

- An older book doesn't know the sheets, renames or removals from before the page kept them. To teach
  it a program's old name, rename the program to that, and then back.
- Two of its programs or activities that differ only in spaces stay two, so a new row for either is
  refused until you rename or remove one. Such areas count as one.
- A head count of 0 from before blanks were kept apart is a count, so no import fills it in.
- A signature from before there was a box doesn't say that a warning was checked.

## What is proved, and what is only tested

The proofs are about site/src/rules, and cover calls that return. All that the page draws is only
tested, by reading it back and comparing it with answers that were worked out by hand. So are the
example above, that a form saves the change that you asked for, and any rule that isn't listed here.

That the truth lies in a range supposes that what the records do say is right: no duplicate is still
unmerged, everyone who came either signed in or is in the head count, and the recorded ages,
households and areas are true. rules/truth.stet spells that out. Tests make up populations, take them
through imports and merges, and check that they meet those conditions.

| Subject | Proved | Only tested |
|-|-|-|
| Counting | Those who are counted by code are exactly those who fit and signed in, each once. None is both new and returning, and those two add up to the count without that limit. | Comparing names, and the sum and the list that explain a count. |
| Ranges | A view's ends are just those above, and the true count lies within them. It's one number if there are no strangers and nobody is in doubt. A view of the new or the returning can't be saved without a From date. | |
| Merges and codes | A merge moves just the duplicate's sign-ins or members, and fills only blanks. Removing a participant takes just their sign-ins. A merged code has no record. No change but an undo splits merged codes, or forgets a used one. | A suggested code is checked against the used ones on every call, and showing it is tested. So is refusing marks for "not known". |
| Loose ends | Every sign-in is a registered participant's. Every household, program and view that a record or a claim names exists. | |
| Imports | Every record, sign-in, detail and merge is still there afterwards, even a head count of 0, and views and claims are untouched. Each row is remembered through every change but an undo. A sheet of such rows changes no record, unless you tick the box. | Reading the file, telling new rows from remembered ones, filling in blanks, and refusing a sheet. |
| Old names | No change but an undo loses a name that a program or an activity in the book has had. The step that adds a sheet's new program is never given such a name. | Finding the right program and activity for a row, and the form's list of old names. |
| Verdicts | For all seven wordings, of counts and of shares, a claim is supported just when all of its range makes it true, and contradicted just when none of it does, or its whole is nobody. It has a warning if either of its views has nothing earlier. | The guess at a sentence's figure, and the warnings that come from it. |
| Shares | A share has the two counts and the ends that are given above, and both views count the same thing. The true share is in its range, for any two views. The part is one number if there are no strangers and nobody is in doubt. | That an overlap's ends are no wider than those above, and rounding a share to show it. |
| Signing | A claim can be signed just when it's supported and any warning is checked, and the signature records whether there was one. A change takes a name off just in the cases above, and a recount just when its claim isn't supported. | That the sentence signed is the one on the screen, and the box. |
| The log | A change's entry has just the claims that it moved, each once, with its true before and after. Whatever takes a name off logs it with its sentence, and logs no name that stayed. Earlier entries are left alone, and a refused change does nothing. | An entry's summary, "Was supported until", and a form's forecast, which comes from the same code as the entry. That the page runs a recount, and the counts in its entry. |
| Breakdowns | The way that a group is counted keeps its true count in range. | Picking the groups, counting each in that way, and a group's being one number when nothing is missing. |
| Exports | The figures that are prepared for an export are unaltered, and keep the four rules above. | The subtraction that the last rule's proof relies on, and writing the file. |

## The code

The page is written in Stet, whose pages are experimental.

    stet test           # runs the tests, some of them in Chromium
    stet prove          # proves the rules
    stet release        # writes the site to site/dist

Each screen has its own address, so a static host should serve index.html for any path that isn't a
file.

In site/src, rules/ has the plain functions and their claims, with the longer proofs in rules/proofs/,
and state.stet has the saved book. screens/ has a file for each part of the page, editors/ has the
dialogs, and parts/ has what they share. older_books/ has books that earlier versions saved, with
their tests. The code calls a published claim a `Statement`, since `claim` is one of Stet's own words,
and a signature a `SignOff`.

The page uses Stet's look, data_table, undo, uploads, icons, dialog, toasts, tabs and combobox. It
leaves out diff_view, since a correction is a value or two and not a document, and sortable, since
claims just keep the order that they were added in. This copy of Stet has no charts, so the gauges,
dots and bars are plain markup.
