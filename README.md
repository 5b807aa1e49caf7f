# Impact Report Evidence Book

The annual report says that over five hundred families were helped, and someone has to stand behind
that. This page keeps a charity's coded register beside the sentences that it has published. It
counts people once, marks each sentence as supported, uncertain or contradicted, and shows which
correction made one untrue.

It runs in the browser, with no server. It's written in Stet, whose pages are experimental.

    stet run --watch    # serves the page
    stet test           # runs the tests, some of them in Chromium
    stet prove          # proves the rules
    stet release        # writes the site to site/dist

Each screen has its own address, so a static host should serve index.html for any path that isn't a
file.

## Using it

A first visit opens on a made-up charity. Press **Try the correction** to see its headline fail.

- **Records** has activities, participants, households and programs. Open a row to correct it,
  remove it or merge a duplicate, or import attendance from a CSV file. Each form shows what it
  would do to your claims before you save.
- **Views** are saved counts of people or households, limited by program, date, area or age, to
  those with at least so many visits, or to those who are new or returning. Open one to break it
  down and export that as CSV.
- **Claims** ties each sentence to a view, as a count, or as a share of everyone who came or of
  another view. Open one for its sum, its list of who was counted, and its history. If it's
  supported, you can put your name to it, once you've checked any warning.
- **Log** lists each change, with its note, the claims that it moved and the names that it took off.
  An undo is logged too, and so is withdrawing a name.
- **Book** has backups. The book is kept only in this browser, which allows it about 5 MB. One with
  40,000 imported sign-ins took 1.4 MB.

## What could mislead you

These are known, and REVIEWS.md has the steps for each.

In claims:

- **The form can check the wrong number, with no warning.** "900 over-65 residents" is read as more
  than 65, "most children came at least three times" as at least 3, and "over two-thirds" as more
  than 2. A sentence with two figures has only one checked.
- **A wording that isn't known is checked as "exactly".** So "above 501" and "below 501" are both
  supported at 501, and "upwards of 500" is contradicted.
- **"Exactly 100%" rounds,** so 499 of 501 supports "100% of families".
- **A share may be out of itself.** If its view limits only programs and dates, that view is everyone
  who came, so the share is 100%, with no warning, until you choose a view under Out of.
- **"Was supported until" may blame a correction for a sentence that was never true,** if the claim
  has been edited since.

In imports:

- **A head count that's corrected on a sheet is left out.** The form says that the book keeps its own
  figure, even if the activity has been removed and it has none. Correct it by hand.
- **Details can be left out without a word:** an area on a row with no household, a second household
  or age for one code, and a detail that would fill a blank, if an earlier sheet gave it too.
- **An old row with its program's name brought up to date is a new row,** and can undo a correction.
- **A sheet that reuses an activity's old name loses the sign-ins of anyone on the earlier sheet,**
  even if you add the new activity by hand first. Add them by hand too. The box for old rows also
  adds them, but can undo corrections.

Elsewhere:

- **A view of the new with nothing earlier counts everyone as new.** Only a claim is warned of that,
  and not the view's page or its export.
- **An activity can be added twice, with no warning.** Anyone on both then has two visits.
- **Undo doesn't say what it will undo, and there's no redo.** It takes back the last change to a
  record, a view or a claim, and not a signature, so after signing a new claim it removes the claim.
  It can take a name off, which only the log tells you, and never puts one back.
- **A merge can't be reversed after a reload,** except from a backup, and nothing warns that the two
  have different ages.
- **The log only grows,** and about 1,100 entries that each move seven claims can fill the browser.
- **A form can lag minutes behind your typing** in a book with 100,000 sign-ins and 40 claims.

## The rules, and how they're checked

The proofs are about site/src/rules, and cover calls that return. All that the page draws is only
tested, by reading it back and comparing it with answers that were worked out by hand. That a form
saves the change that you asked for is only tested too.

**Everyone counts once.** It's proved that the people or households that are counted by code are
exactly those who fit the view and signed in at one of its activities, each once. If the view asks
for an age or an area, someone who has none recorded is in doubt, and is neither counted for certain
nor ruled out. Any limit on visits or newness is applied after that. Comparing names is only
tested, as are the sum and the list of sign-ins that explain a count.

**A merge loses nothing but the duplicate.** It's proved that merging participants moves the
duplicate's sign-ins and no others, and that merging households moves its members and no others. The
one that's kept takes only the details that it lacked. Removing a participant is proved to take just
their own sign-ins.

**Merged codes never count as two, and a used code is never suggested.** It's proved, for people and
for households, that codes which stand for one go on doing so through every change but an undo, even
a removal, and that a merged code has no record of its own. It's also proved that no other change
forgets a code that has been in the register. A suggested code is checked against all of those on
every call. That the forms show it is only tested.

**A head count gives a range.** The low end is those who are certain, or the turnout of the fullest
activity if that's more. A crowd is only certain to hold one household, and may have nobody of a
given age or area. The high end is those who are certain, plus every head in a head count, plus each
who signed in but is left in doubt by a missing household, age or area. It's proved that the ends
are just these, in a view with no limit on visits or newness.

It's also proved that the true count lies within both ends, for people and for households, with any
limits on program, date, age and area. That supposes that what the records do say is right: no
duplicate is still unmerged, everyone who came either signed in or is in the head count, and the
recorded ages, households and areas are true. rules/truth.stet spells that out. Tests make up
populations, take them through imports and merges, and check that they meet those conditions.

**A view can ask for regulars, newcomers or those who returned.** A visit is one of the view's
activities that someone came to, and a view can ask for 1 to 1,000. A household makes one visit if
any members who fit the view came. Someone is returning if they also came to an earlier activity,
which is one in the view's programs before its From date, and otherwise they're new. Any member's
earlier visit, at any age, makes a household returning. Such a view needs a From date.

Each head in a head count is a stranger, and when counting households so is each person who signed
in and has no household. With either limit:

- The low end is those whom the sign-ins show for certain. The fullest activity doesn't raise it.
- The high end adds those whom only a missing age or area leaves in doubt, and one for each of the
  view's strangers who may fit it.
- Each earlier stranger lowers the low end of "new" by one, stopping at 0, and raises the high end
  of "returning" by one.
- No high end passes that of the same view without these two limits.

It's proved that a view's ends are just these, that they're one number if there are no strangers and
nobody is in doubt, and that the true count lies within them, on the same suppositions as above. It's
also proved that nobody who is counted by code is both new and returning, and that those two add up
to the ones counted by code without that limit.

A breakdown splits just those whom the view counts, so visits and newness are judged on the whole
view. It's proved that this way of counting a group keeps its true count in range. That a breakdown
picks the right groups and counts each in that way is only tested, on made-up populations too. So is
a group's being one number when nothing is missing.

If no activity is earlier, everyone looks new. It's proved that a claim on a new or returning view
then has a warning, and that such a view can't be saved without a From date.

**A claim can be a share,** which is a whole percentage from 0 to 100. It's out of a whole, which you
choose under **Out of**. That starts as everyone who came, meaning the same view with no limit on
age, area, visits or newness. Or it's any saved view that counts the same thing, people or
households. Its part is those of the whole who are also in the claim's own view. The share runs from
the part's low end over the whole's high end, to the part's high end over the whole's low end, and
stops at 100%. If the whole counts nobody, the claim is contradicted.

A share is shown to one decimal place beside both counts, and is judged unrounded. "Exactly" means
that it rounds to the figure, with halves going up, and "nearly" runs from nine tenths of the figure
to anything below it. The other wordings are as they are for counts.

It's proved that a share has those two counts and those ends. It's proved that a claim is supported
just when every share in the range makes it true, and contradicted just when none does or the whole
counts nobody. The log's proof, below, covers a move in either count, and a form's forecast is worked
out by the same code. Rounding a share to show it is only tested.

**A share counts only those who are in both of its views.** If the two views' limits show that the
whole takes in all of the claim's view, the part is just that view's count. Otherwise the evidence
lists who is in both, and the part's range is found like this:

- The low end is those whom both views count for certain by code, less one for each earlier stranger
  of either view that asks for the new, stopping at 0. If neither view limits age, area, visits or
  newness, it's at least the turnout of the fullest activity that's in both, or one household.
- The high end is those whom both count for certain, plus each whom both list but a missing age or
  area leaves in doubt, plus one for each stranger in either view, who may be someone in the other.
  It adds each earlier stranger of either view that asks for the returning.
- The high end never passes that of either view.

It's proved that the true share lies within its range, whichever two views it's between, on the same
suppositions as for counts. It's proved that the part is one number if there are no strangers and
nobody is in doubt. That its ends are no wider than these is only tested. They can be wider than
they need be, since a stranger is taken to fit both views even if nobody could, as with two age bands.

It's also proved that both views count the same thing, and that the warning of nothing earlier covers
both. Nothing checks that the whole is the one that your sentence means.

**A mark for "not known" isn't taken for a code or an area.** It's a mark if, ignoring capitals, spaces
and punctuation, it has nothing left, or reads NA, NULL, NONE, UNKNOWN, NOT KNOWN or NOT RECORDED.
Symbols such as `<` count as punctuation. A sheet with a mark is refused, and so is a form that would
add one as a code, or give one to a household as its area. Leave the cell or the field empty instead.
**Other marks, such as "TBC", "nil" or "0", are taken at their word,** and so are any that were saved
earlier, until you correct them. This is only tested, on drawn spellings too.

**An import overwrites nothing.** It's proved that after an import every record, sign-in and merge
is still there, with each detail that it had, even a head count of 0, and that views and claims are
untouched. What an import adds is only tested: reading the file, getting every new row to the right
activity, refusing a second head count, and filling in blanks. A row's area is left out, with no
warning, unless the row has a household too.

**Importing a sheet again undoes no correction.** The book remembers what sheets have said. It's
proved that each imported row is remembered through every change but an undo, and that a sheet of
such rows changes no record, unless you tick the box that enters them again. Telling a new row from
a remembered one is only tested, and so is the rule that a sheet which has grown gives just its new
rows.

A row that has been edited is a new row, even if only its program's name was brought up to date, so
it can undo a correction. An edited head count is missed, which is a known bug. An older book doesn't
know the sheets, renames or removals from before the page kept them. The form shows what an import
would do to your claims first.

**An old name goes on standing for what had it.** In sheets, that goes for a program's name, and for
an activity's program, date and title. Whatever has the name today comes first. If it's only an old
name, and two programs or two activities have had it, the sheet is refused, and the message names
both. An old name of something that has been removed stands for nothing. Before you import, the
form says which old names it will read as what.

A sheet can't show whether an old name is meant for something new. **If it is, add that program or
activity by hand first,** and check its sign-ins afterwards, since a row that an earlier sheet had
under that name is passed over. To teach an older book a name that a program once had, rename the
program to that, and then back.

It's proved that no change but an undo loses a name that a program or an activity in the book has
had, and that looking up a program by any such name doesn't add a new one. Finding the right program
and activity for a row, refusing a sheet, and the form's list are only tested, on random histories of
renames, corrections and removals too.

**"At least" is supported only by the low end.** That's proved. So is the general rule, for all seven
wordings: a claim is supported when every count in its range makes it true, contradicted when none
does, and otherwise uncertain.

**A verdict is on the wording and figure in the claim's form, and not on its sentence.** The form
guesses those from the sentence, and warns if what's checked seems to differ. That's only tested, and
**it can pick the wrong number with no warning,** so check the figure before you sign.

- "60%", "60 percent" and "60 per cent" fill in the form as a share. A percentage that's checked as a
  count gets a warning, and so does the reverse.
- These aren't understood: "two in three", "two dozen", "1.5 million", "66.7%", "up by 40%", a figure
  after "not", and a sentence with no number, such as "hundreds of families". You enter the figure,
  and a warning says that it couldn't be read, and what it's checked as.
- Only one number in a sentence is checked, and it may be an age or a number of visits. "900 over-65
  residents" is read as more than 65.
- "Two out of three" and "two-thirds" may be read as counts, so write fractions as percentages.

A warning is shown wherever the claim's verdict is, in the log too.

**No verdict changes unnoticed.** It's proved that each change's log entry has every claim whose
count, verdict or wording it moved, each once, with its true before and after, and no other claim. A
change leaves the earlier entries alone, and does nothing if it's refused. A removed claim is named
only in the entry's summary. The summary's words are only tested, and so is the "Was supported until"
line that blames a correction. If a claim has been edited since, that line may be about its old
sentence.

**A name stays only on what was signed.** It's proved that only a supported claim can be signed off,
and that a change takes a name off just when:

- the claim is no longer supported, or has been edited;
- its view, or the one that it's out of, has been edited in more than its name; or
- either view has just got the warning that nothing is earlier.

That the sentence signed is the one on the screen is only tested.

**A book is recounted when it's opened or restored,** since an older page may have counted it
otherwise. It's proved that a recount takes off just the names on claims that aren't supported. That
the page runs it, and that its entry has each count that differs from the log's last, is only tested.
Otherwise a backup's log and names are taken as they are.

**No name comes off without the log saying so.** It's proved that whatever takes a name off, even
withdrawing it, an undo or removing its claim, adds an entry with that name and the sentence that it
was on, and that an entry has no name that stayed. Before you save, a form says whose name would come
off which claim. That's worked out by the same code, and showing it is only tested. Restoring a backup
or starting over replaces the names and the log together.

**A warning has to be checked.** It's proved that a claim with a warning is signed only by someone
who says that they've checked it, that a signature records that just when there was a warning, and
that any other supported claim can be signed. Which sentences get a warning is the guess above. The
form's box is only tested, as is its clearing when the claim changes. Names from before there was a
box stay, and don't say that a warning was checked.

**Exports withhold small groups.** These are proved of the figures prepared for an export:

- They include no group or total whose low end is under the chosen size, and those given are
  unaltered.
- If any group is shown, the low ends of the withheld groups add up to at least the chosen size,
  unless all of those groups are certainly empty. Among several groups, one that may have someone in
  it is never the only one withheld.
- A group that's large enough is withheld only when the small ones need that cover, and then it's
  just one, and the smallest that would do.
- If a group is withheld and the total is given, taking the shown groups from the total never leaves
  a number from 1 to just under the chosen size. That goes for the low ends, the high ends and the
  gaps between them. The total is withheld only for that, or for being small itself.

The last proof relies on the page's own subtraction, which is only tested, on generated input too. So
are splitting a view into groups and writing the file.

Exports are exact, with no rounding, so this protects one file at a time, and only against
subtraction. Two exports of views that differ by a few people give those people away, and so may a
total that's printed elsewhere, or a sum that only one set of groups could make, such as 4 + 4 + 4.
The screens, their printouts and backups are for staff, and withhold nothing.

**There are no loose ends.** It's proved that every sign-in is a registered participant's, that any
household which a participant names exists, that every activity has a program, that every claim has
a view, and that any view which a share is out of exists.

## Where the brief was silent

- A head count is of those who gave no code, so an activity can have a sign-in sheet as well.
- "Over 500" needs 501. "About" allows a tenth of the figure either way. "Nearly" and "almost" are
  true from nine tenths of the figure, rounded down, to one below it. A claim that was saved as
  "about" stays so, with a warning if its sentence says "nearly".
- A household is helped if any member came. Each person has one household and one age band, for all
  dates, and their area is their household's.
- Areas, activities' titles, and programs' and views' names are the same if they differ only in
  capitals, or in the kind or number of spaces between words. That goes for areas that were saved
  already. Two such programs or activities in an older book stay two, and a sheet with a new row for
  either is refused until you rename or remove one.
- A stranger "may fit" a view unless a recorded age rules them out. A person with no household is one
  stranger however often they came, and is also one earlier stranger if they came earlier.
- In a breakdown with a limit on visits, any of the view's strangers may be the visit that someone in
  a group lacks, so each raises every group's high end, up to its count without the limits. With only
  a limit on newness, just the group's own strangers and the earlier ones do.
- An earlier activity that nobody came to is still earlier, so it stops the warning of nothing
  earlier.
- In a view's sum, someone whom both limits leave out is taken off for their visits. In its list,
  "First came" is the first sign-in to the view's programs, even before its dates, and by any member
  of a household. Visits are a range if a missing age or area leaves some in doubt.
- What a share is out of is never guessed from its sentence. So "60% of children came back" is
  checked as 60% of everyone who came, until you choose a view of children under Out of.
- Whether a whole takes in all of a claim's view goes by their limits, and not by who happens to have
  come. It does if the claim's view is at least as narrow in programs, dates, areas, ages and visits,
  and, where the whole is of the new or the returning, asks the same with the same programs and From
  date. A household is in both views if each counts it, even for different members.
- A log's older entries keep the shares and warnings that they had, such as "3 of 2 people".
- A share rests on the view that it's out of, as it does on its own. That view can't be removed, a
  change to its question takes a name off, and its having nothing earlier gives a warning.
- Neither of a share's two views can be switched between people and households. Set the share to
  "Everyone who came" first. In a claim's form, choosing a view of the other kind does that.
- If the whole may be nobody, as with 0–3 people, the share's high end is 100%, even for a part of 0.
- If a sentence has a count of people or households and then a percentage, the form takes the count.
  It can be changed to the share with no warning.
- An empty group is withheld like any other small one, so a blank doesn't show that someone is there.
- A code that has been merged goes on standing for the one that was kept, even in a later import, and
  even after that one is removed. A new sign-in under either code then brings back the kept one.
- A code that has been removed isn't suggested for a newcomer, but can still be typed or imported.
- An import adds records and fills in blanks. One bad row stops all of it, and so does one that
  could be for either of two activities with the same program, title and date.
- An activity keeps a program, date and title that it has had even if that program has since been
  removed, or another has taken its name. So a late row still finds it, and other rows under that
  name go to a new program, or to the one that has the name today.
- A row is bad if it has a mark for "not known" as a code or an area, an age over 125, or a household
  with no participant. A column that isn't the template's is named, and left out.
- A sheet is refused if it gives one activity a head count above 0 on more than one row, equal or
  not, and even under an old name and a new one. Give one total, or a title for each session. Head
  counts on separate sheets aren't added up either, and the book keeps the first.
- A head count is blank until one is recorded, and a blank counts as nobody. Emptying a recorded one
  corrects it to 0. A 0 on a sheet is a blank, but a 0 in a book saved before blanks were kept apart
  is a count. An import says how many of its head counts it left unused.
- Removing isn't erasing. A removed participant's code, and what sheets said of them, stay in the
  book and its backups, and the form that removes them says so.
- Escape closes a form as Cancel does, and drops what was typed.
- Undo goes back up to 30 changes. A reload, or a change in another tab, clears it. A name or a code
  that was only given in a change that's been undone is forgotten.
- A tab that turns out to be behind another catches up, and asks you to try again. While the saved
  book can't be read, it can be downloaded or replaced, but nothing else is saved.
- A form can't be saved once another tab has changed the record that it was opened on.
- The log and the sign-offs are a working record, and aren't proof against someone who edits a
  backup.

## The code

In site/src, rules/ has the plain functions and their claims, with the longer proofs in
rules/proofs/, and state.stet has the saved book. screens/ has a file for each part of the page,
editors/ has the dialogs, and parts/ has what they share. The code calls a published claim a
`Statement`, since `claim` is one of Stet's own words.

The page uses Stet's look, data_table, undo, uploads, icons, dialog, toasts, tabs and combobox. It
leaves out diff_view, since a correction is a value or two and not a document, and sortable, since
claims just keep the order that they were added in. This copy of Stet has no charts, so the gauges,
dots and bars are plain markup.
