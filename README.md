# Impact Report Evidence Book

The annual report says that over five hundred families were helped, and someone has to stand behind
that. This page keeps a charity's coded register beside the sentences that it has published. It
counts people once, marks each sentence as supported, uncertain or contradicted, and shows which
correction made one untrue.

It runs in the browser, with no server. It's written in Stet, whose pages are experimental.

    stet run --watch    # serves the page
    stet test           # runs the tests, some of them in Chromium
    stet prove          # proves the rules
    stet release        # writes the site to site/dist

Each screen has its own address, so a static host should serve index.html for any path that isn't a
file.

## Using it

A first visit opens on a made-up charity. Press **Try the correction** to see its headline fail.

- **Records** has activities, participants, households and programs. Open a row to correct it,
  remove it or merge a duplicate, or import attendance from a CSV file. Each form shows what it
  would do to your claims before you save.
- **Views** are saved counts of people or households, limited by program, date, area or age. Open
  one to break it down and export that as CSV.
- **Claims** ties each sentence to a view. Open one for its sum, its list of who was counted, and
  its history. If it's supported, you can put your name to it.
- **Log** lists each change, with its note and the claims that it moved. An undo is logged too.
- **Book** has backups. The book is kept only in this browser, which allows it about 5 MB. One with
  40,000 sign-ins took under 1 MB.

## The rules, and how they're checked

The proofs are about site/src/rules, and cover calls that return. All that the page draws is only
tested, by reading it back and comparing it with answers that were worked out by hand.

**Everyone counts once.** It's proved that the people or households that are counted by code are
exactly those who fit the view and signed in at one of its activities, each once. It's also proved
that merging two participants loses no attendance and makes none up. Whether someone fits a view's
ages and areas, and finding their household, are only tested.

**A head count gives a range.** The high end supposes that everyone who gave no code was new, and
came once. The low end is those who are certain, or the turnout of the fullest activity if that's
more. A crowd shows only one household, and nobody of a particular age or area. A missing household,
age or area widens a range in the same way.

- For a view of people with no limit on age or area, it's proved that the low end is never more than
  the number who really came.
- That the true count is within both ends, for every kind of view, is only tested. The test makes up
  a population, and records just part of it.

**"At least" is supported only by the low end.** That's proved. So is the general rule, for all six
wordings: a claim is supported when every count in its range makes it true, contradicted when none
does, and otherwise uncertain. The verdict is on the wording and figure in the claim's form. Reading
those from its English sentence, and warning if the two differ, is a guess that's only tested.

**No verdict changes unnoticed.** It's proved that a change adds a log entry with every claim whose
count or verdict it moved, leaves the earlier entries alone, and changes nothing if it's refused.
It's proved that only a supported claim can be signed off, and that a change leaves no name on one
that isn't supported. It's only tested that a name comes off a reworded claim, and that the page
blames the right correction.

**Exports withhold small groups.** It's proved that the figures prepared for an export include no
group or total whose low end is under the chosen size, and that those given are unaltered. It's also
proved that, among several groups, one that may have someone in it is never the only one withheld,
and that at most one large enough group is withheld to cover for it. Splitting a view into groups,
and writing the file, are only tested.

This protects one file at a time. Comparing several exports, or knowing how groups overlap, may
still reveal a small number. The screens, their printouts and backups are for staff, and withhold
nothing.

**There are no loose ends.** It's proved that every sign-in is a registered participant's, that any
household which a participant names exists, that every activity has a program, and that every claim
has a view.

## Where the brief was silent

- A head count is of those who gave no code, so an activity can have a sign-in sheet as well.
- "Over 500" needs 501. "About" allows a tenth of the figure either way.
- A household is helped if any member came. Each person has one household and one age band, for all
  dates, and their area is their household's.
- An empty group is withheld like any other small one, so a blank doesn't show that someone is there.
- A code that has been merged goes on standing for the one that was kept, even in a later import.
- An import adds records and fills in blanks, and overwrites nothing. One bad row stops all of it.
  Importing an old sheet again does bring back a sign-in that was removed.
- Undo goes back up to 30 changes. A reload, or a change in another tab, clears it.
- The log and the sign-offs are a working record, and aren't proof against someone who edits a backup.

## The code

In site/src, rules/ has the plain functions and their claims, and state.stet has the saved book.
screens/ has a file for each part of the page, editors/ has the dialogs, and parts/ has what they
share. The code calls a published claim a `Statement`, since `claim` is one of Stet's own words.

The page uses Stet's look, data_table, undo, uploads, icons, dialog, toasts, tabs and combobox. It
leaves out diff_view, since a correction is a value or two and not a document, and sortable, since
claims just keep the order that they were added in. This copy of Stet has no charts, so the gauges,
dots and bars are plain markup.
