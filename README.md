# Independent Reviewer Finder

A web page for a council's secretary, who needs three security reviewers that cover a change's subjects and have no recent ties to its authors or to each other. It has no server, and keeps its records in the browser. Everyone in the sample directory is invented. It's written in Stet, whose pages are experimental.

1. Under **Find a panel**, enter a change's authors, subjects and days, or open one of the three samples.
2. Pick a reviewer. The list narrows to those who can still complete a panel, and everyone else is listed with the reason. A card warns of a tie that's still to begin, or that nothing has been declared. Point at someone, or tab to them, to see their ties on the ring, or choose their name for a timeline. If someone says no, mark them as having declined.
3. After the third pick, copy the record for the minutes, or give the review a last day and appoint the panel. If no panel is possible, the page says why, and looks for a day to wait for.

**Volunteers** is where people and their declarations are kept up to date. **Register** lists the appointments, with their records, and one that's coming or sitting can be extended or withdrawn there or on its change. **Rules and records** has the lapse periods, the limit on panels, the takeovers and backups.

    stet run --watch    # serves the page
    stet test           # runs the tests
    stet prove          # proves the claims
    stet release        # writes the site to site/dist

## The rules

- Two people are tied if they had one employer on the same day, were named on one piece of work, or one mentored the other. Both working there now is an overlap.
- Takeovers are followed through any number of steps. They don't reach back, so someone who left before one isn't tied to the other company's staff.
- A tie counts while it lasts, and through the last day of its lapse period. That's the same date so many months on, or the end of that month if it's too short. The periods are 24 months after a shared employer, 36 after joint work and 60 after mentoring, and the secretary can change all three.
- A review begins on its date or today, whichever is later, so no panel is called complete on the strength of a day that has gone by. If the review date is after today, the record says that the review mustn't begin before it.
- A review runs through its last day. Without one it takes one day, and a last day before the first is ignored, with a notice.
- A conflict on any of the review's days excludes. One that begins in mid-review shows its first day.
- A tie that's still to begin is mentioned, and excludes nobody. Two people have one if they aren't in conflict on any of the review's days, but the records put them in conflict on a later day, however far off. The card of anyone on offer names each author or seated reviewer with whom they have one, and its first day. The record gives that day and the cause.
- Someone whom no job, joint work or mentoring names is still offered, and their card says "Nothing declared". The record names each such reviewer or author, and says that their ties couldn't be checked.
- The record never says "No tie found" of a pair who have a tie still to begin, or one of whom has declared nothing.
- A panel is three available people who together know every subject. None is an author, has declined the change, is busy, or is tied to an author or to another member.
- Every reviewer knows at least one of the change's subjects, unless the change's box is ticked. That never relaxes a conflict.
- Everyone on offer is in at least one such panel with those who are already picked.
- Expertise never outweighs a conflict, and nobody can be seated in spite of one on any of the review's days.
- Every exclusion shows a reason, and it's true. Declined and then busy come just after "Not available".
- Anyone on offer or seated can be marked as having declined, and that can be undone. It rules them out of that change alone.
- If there's no panel, the day to wait for is the first on which a review of the same length could begin with one. Its button moves both dates.
- Nothing newly written tells of a day after today as past. A tie, a declaration, a takeover or a lapse that's still ahead reads as still to come, wherever it's mentioned and whatever the review's days. A tie hasn't lapsed until its last counting day has gone by, so a dossier lists those that will lapse before the review apart.
- A declaration is saved only for the people whom the secretary chose.
- Withdrawing joint work withdraws it for everyone on it, and the question names them all. If it has three or more people, the one whose dossier it is can be taken off instead, after a yes. That ends no tie between the others, and the work keeps its title, dates and other people, whatever has been typed in the form. The form says that its dates apply to everyone.
- An edit changes only what it's about, and the page never saves records that it would refuse to open.

Appointments:

- A complete panel that has a last day can be appointed, after a yes. It's refused if it has changed or no longer holds by then.
- Nobody is appointed who has declined, or who has a conflict or would be over the limit on any day of the review.
- No panel is appointed while an author is typed but not chosen, and no new record is copied or downloaded. The message quotes the text. Spaces alone don't count, and picking and the summary go on as usual.
- The limit is two panels on any one day, and can be set from 1 to 9. Someone who's at it on some day of a review is busy. Picks and withdrawn appointments don't count, and lowering the limit undoes no appointment.
- Cards show each person's number of appointments, past ones included. Those with fewest come first, and then those who are in most panels.
- An appointed change can't be edited, and only an extension moves its last day. It can't be deleted, nor its reviewers removed, until its last day has gone by. No edit unseats an appointed reviewer.
- The register lists every appointment, newest first, as coming, sitting, over or withdrawn. A record in it never changes. Backups keep it, and only replacing all the records takes an entry away.
- If an appointed panel has a conflict on any of its remaining days, every screen warns of it, with the change, the pair, the cause and the first such day. Only its kept record then calls it free of conflicts.
- An appointment that isn't over can be withdrawn, after a yes. The register keeps it with that day, and it counts for nobody. The change can be edited again, and its picks are checked as any others are.
- Records from before there was a register open with an empty one, and a limit of two. Those from before there were extensions open with none.

Extensions:

- An appointment that's coming or sitting can be given a later last day, any number of times. That day then counts wherever the old one did, and is the change's last day too.
- An extension moves one appointment's last day later, and alters no other appointment. It keeps its place in the register, its first day and its reviewers, even one who has become unavailable.
- Every extension stays in the register, with the day on which it was made. Each follows the kept record on a line of its own, oldest first, wherever that's shown, copied or downloaded. Backups and withdrawals keep these lines.
- An extension is refused, with the reason, if it has no day, if the day isn't later than the present last day, or if the appointment has ended, or been withdrawn, extended or replaced, since the question was asked.
- It's also refused if a reviewer would have a conflict, or be over the limit, on any day that it adds, since nobody is appointed for such a day. The days that the panel already has aren't judged again, so neither a late conflict that lapses within them nor a lowered limit on them stands in the way. A conflict that began earlier is dated from the first added day.

Some smaller things that you may notice:

- The review date is today unless you set it. Once it has gone by, the field keeps it, and a notice says that ties are judged from today. A tab that's left open follows the calendar.
- A tie doesn't pass through a third person, so sharing a mentor isn't one.
- Nobody is offered until a change has an author and a subject. Authors have to be in the directory, and can't be removed from it.
- A name that's typed under Authors or With counts only once it's chosen. Until then the field says so, and joint work can't be saved. The text belongs to its own tab, and goes when another screen or change is opened.
- Enter adds the first person in that field's list, while it's open. If the text is someone's whole name, as names are compared, that person is first. If they're already chosen, or the form is their own, the list says so and has nobody, so Enter adds nobody. Nor does it guess between two older names that both only look like the text.
- Picks are checked again, in order, whenever anything changes. One that no longer holds is unseated with a notice. It comes back if the cause goes, unless you've dismissed the notice or changed the picks since.
- A pick who declines is unseated in the same way, so undoing it can give them the seat back. If they're also tied or unavailable, that's the reason shown, and the decline can still be undone there.
- The ring, the dossiers and the counts under Volunteers show the ties that count on any day of the open change's review. A ring of more than 45 fades all but the authors, the picks and their ties.
- A review whose last day is missing or ignored waits as a one-day review, and only its date is moved.
- An appointment is refused if, since the question was asked, the change was edited, one of its people was removed or replaced, or midnight moved its first day. Any other edit that leaves the panel standing doesn't refuse it, and the record is written from the records as they are at the yes.
- Appointing sets the review date to the first day, and drops any picks that were unseated. Withdrawing leaves both so.
- A yes to withdrawing is refused if another tab has extended the appointment meanwhile. An extension can't be undone.
- A change stays locked when its appointment is over, so its authors can be removed only once it's deleted. Before that, withdrawing the appointment frees the change too. The refusal says which she can do.
- Changes whose appointments are over are in one menu, which gives their number. If one of them is open, it also shows in the row of titles.
- An appointed reviewer who becomes unavailable, or loses a subject, brings no warning. A late conflict is dated from today if it began earlier, and also shows in the dossiers of its two people.
- On a phone, a change that has its authors and subjects starts with its fields folded behind Edit. On any narrow screen the ring comes after the lists.
- All tabs show the same open change. If another tab has altered a change, a volunteer or a declaration since you were shown it, your edit or removal of it isn't saved, and the page says so. A pick is an edit of the change. Close the form to see the newer version.
- A declaration is refused if anyone that it names has been removed since they were chosen, and so is taking such a person off a piece of work. A newcomer of the same name is someone else, but an edit of someone's details doesn't count. Replacing the records removes everyone who isn't in the new ones with the same id and name.
- Volunteers gives each person's employers on the review's first day, with the day on which a job begins if that's after today.
- A subject that a backup lists twice for one person is kept once.
- Names of companies and people are compared without regard to case, extra spaces, hidden characters, or the style of a space, an apostrophe or a dash. The letters i, I, ı and İ are one. The apostrophes are ', ‘, ’, ʼ, ´ and `, and the dashes are the hyphens, the figure, en and em dashes and the minus.
- Any other spelling is another company, so the form flags a new one. If a backup or older records have two names that only look alike, they open, and stay apart until you correct one. Any correction of the last job under one spelling gives it the other, unless a takeover has that spelling too.
- If the saved records can't be read, the page shows the sample. They're kept, and can be downloaded under **Rules and records**.

## Limits

- A company can't be spun off, or sold twice. Record the sale of its owner only if the whole group was sold. Otherwise end its staff's jobs, and enter new ones at the buyer, or under a new name for a spin-off.
- Apart from the dot on an i, an accent makes another name. "Muller" and "Müller" are two companies, and their staff aren't tied.
- The records are in the browser's plain storage. A browser that's killed can lose the last minute of saves, and if two tabs save within a few milliseconds, one save can be lost. It holds about 5 MB, and an appointment takes about 2 KB.
- A backup's register is taken as it's written. Nothing shows whether its records were altered by hand.
- An older version of the page can't read what this one saves, so reload any open tabs after a release.
- The search looks at every trio, which suits a council's directory. With 150 volunteers and 30 takeovers, opening a change or altering its authors, subjects or dates, declining or appointing takes about half a second, and a pick a tenth. With 90 takeovers, that half second is five, and a pick takes up to a second. Extending runs the same search.
- The eight subjects are fixed. The page knows only what has been declared.

## What's proved

These hold for every directory, policy, register, change and date. They're about the answers that the page works out. Putting those on the screen, or into the words of a record, is only tested. The names in brackets are the files, in or above site/src/rules, that have the claims.

**Ties**

- Two people are found to be in conflict exactly when there's a day, not yet lapsed, on which they had one employer, worked together or were mentor and mentee. They're in conflict during a review exactly when they are on one of its days (conflict_rule, ties). Lapse periods go by calendar months (period).
- The day that a tie is said to count through is the last on which it does count. A tie that's found to have lapsed counts on no day from today on, and any other that has begun counts today (ties).
- A tie that's still to begin is found exactly when two people aren't in conflict during the review, and are on a day after it. Its day is the first such, and its cause was declared and brings them together on that day (coming_ties).
- The day from which two people are said to be tied is the review's first on which they are (first_conflict).
- People who both work for a company on a day are in conflict on it, whatever the lapse period, and two jobs that never overlapped never make a tie (ties).
- Companies have one owner from the day of a takeover, they stay joined, and nothing but takeovers joins them (takeovers).

**Offers and reasons,** until a change is appointed

- Someone who isn't seated is offered exactly when a complete, conflict-free panel has them and all who are seated. Nobody on such a panel has declined, or is at the limit on any day of the review. Nobody else can be seated (panels, review).
- The panels that are counted, in all and for each person, are just those that can still be completed (panels, review). That none is counted twice is only tested.
- An author, or anyone in conflict with an author or a seated reviewer, is excluded whatever they know. For anyone but an author, the reason given is a tie (review).
- Whichever reason is given is true: an author, tied to an author, tied to a pick, not available, declined, busy, expert in other subjects, no seat left, or can't complete a panel. Once a change has its authors and subjects, the last two go only to people who have nothing else against them. Declined and then busy come after not available, and before expert in other subjects (review).
- Anyone who's excluded for a tie has evidence to show. Each piece was declared, still counts, and joins them to an author or a pick (reasons).
- The facts in the explanation of a person's dead end are true (dead_ends). If the page gives a day to wait for, a review of the same length that begins then has a panel (waiting).
- Someone is found to be busy exactly when they're at the limit on some day of the review, and each change that's named has them on such a day (workload).

**The verdict**

- Until a change is appointed, its saved picks are seated again in order, and each is kept exactly when some panel has them and those kept before. Picks that all belong to one panel are all kept (changes).
- The summary is "Complete, with no conflicts" exactly when the three who are seated are a panel for the open change, in the saved records, from its review date or today, whichever is later, through its last day. A new record for the minutes can be made just then, and at no other time. Neither happens once the change is appointed (sitting, changes).
- Those three are a panel from today, unless the record has a later day before which the review mustn't begin. Then they're a panel from that day (sitting).
- The pairs to be cleared are each reviewer with each author and each other reviewer, and none of them has a conflict (sitting). That the record lists every one is only tested.
- A pair is marked as having a tie to come exactly when it has one, and as not checked exactly when no declaration names one of the two. Either way it has a note (minutes, declarations). The list of those who couldn't be checked has just the reviewers and authors who have declared nothing (sitting).

**Appointments**

- Nobody is appointed who has declined, or who has a conflict or would be over the limit on any day of the review (appointing).
- An appointment is refused if the text under Authors is anything but spaces (appointing). What counts as spaces, that the page hands over the field's text, and the refusal to copy or download are only tested.
- An appointment is accepted only for the change, the days and the reviewers that were put to the secretary. The change has to have a last day, on or after its first, and no appointment that stands. It adds one entry to the register, fixes that change's days and picks, and alters nothing else. One that's refused alters nothing (appointing).
- No edit of the directory or the limit, and no starting, revising or deleting of a change, alters an entry or its extensions (edits, workspace). Replacing all the records replaces the register too.
- Withdrawing sets the day of withdrawal and nothing else. It's accepted exactly when the register has an appointment just like the one that was shown, and that's neither over nor withdrawn (register). It isn't proved to be the same entry, and may not be: see REVIEWS.md.
- An appointed change can't be revised. While its panel is coming or sitting, it can't be deleted, and no edit takes a reviewer out of the directory. Its seats are the appointment's, whatever the directory says (edits, workspace, sitting).
- An extension is accepted exactly when the appointment is still in its place as it was shown, it's coming or sitting, the day is later than its last, and on no added day is a reviewer at the limit or in conflict with an author or another reviewer. One that's refused alters nothing (extending).
- An extension gives that appointment and its change the new last day, and is kept after any earlier ones, with the day on which it was made. It alters nothing else, and keeps the records sound. No review loses a day by it, and nobody gains one on which they're over the limit or have a conflict (extending).
- A change that the secretary starts, or a volunteer whom she adds, never inherits an appointment from one that's gone (workspace, edits). That's neither proved nor tested of the blank change that appears when the last is deleted.
- Every pair of an appointed panel who have a conflict on a remaining day is found, and no other, with the first such day (late_conflicts).

**Edits and records**

- An edit that's refused changes nothing. One that's accepted does what was asked, and leaves every other volunteer, declaration, takeover, lapse period and change as it was. Removing a volunteer also takes away what names them (edits, edit_rule).
- Taking one person off a piece of work ends no tie between the others, and the work keeps its title, dates and other people (kept_ties, edit_rule).
- Two people's conflict outlasts every edit, unless it removes one of them, takes one off work that they share, withdraws or corrects a job of theirs or a declaration that names both, shortens a lapse period, or removes a takeover when both have declared jobs (kept_ties).
- A backup or saved records open only if they're sound: everyone whom a declaration or a change names is in the directory, each name has one spelling, nobody has a subject twice, no takeover loops or sells a company twice, and so on. The check passes exactly such records (problems, soundness). It doesn't look at the register, so what's proved of appointing and extending says nothing of entries that were altered by hand.
- Edits of the directory, and starting, revising and deleting a change, keep the records sound (edits, workspace).
- Short of replacing all the records, a volunteer, a declaration or a change is overwritten or removed only if it's still as the secretary was shown it (edits, workspace).
- A declaration is accepted only if everyone that it names was chosen, and hasn't left the directory since. Someone leaves when they're removed, or the records are replaced by ones without them. A volunteer who's added is never taken for one who has left (edits, edit_rule, workspace).
- In sound records, withdrawing a declaration and removing someone who is neither an author nor on a coming or sitting panel are never refused, unless another tab has altered them (removals).
- The page never withdraws a declaration, takes someone off work from their own dossier, removes a volunteer or a takeover, deletes a change, appoints or withdraws a panel, or replaces the records, without first getting a yes to a question (app). What the question says isn't covered, and nor is any new code that saves without desk.stet's functions for these jobs. This relies on Stet's experimental model of a page.

The search for panels is kept between picks. Before each use, the page checks that it's for the present records and the open change, and searches again if not.

## What's only tested

The proofs stop at the values that the rules return. These are only tested:

- That the page hands the rules the saved records, today's date, what was typed, each person as they were chosen and the version of a record that it showed, and draws what they return: the lists, their order and their counts, the register, the warnings on the cards, in the record and on each screen, the ring and the timelines.
- That an open tab notices midnight. That it notices a new day when it's shown again, or before the record is copied or downloaded, has only been checked by hand, since a test can't make a page's clock jump. Appointing, extending and withdrawing look at the date in the same way, and are tested only across an ordinary midnight.
- The words for each reason, for the evidence and for the minutes, and which message a refusal gets.
- The reason that someone's dossier gives once the change is appointed.
- The day on which a present or lapsed tie through takeovers is said to have begun, the takeovers that any tie cites, and "Close, but not a tie".
- The reason why a change has no panel at all, that the day to wait for is the first, that there's none when the page gives none, and that its button moves both dates.
- That a fair appointment is accepted, the words that it keeps, and that a backup keeps them too.
- That an extension waits for her to confirm it, the reason that a refused one is given, and the lines that follow a record, in a backup too.
- Which changes are folded as finished, and which ties, jobs, takeovers and lapses read as still to come.
- That all the changes in a busy person's way are named, and that a late conflict's cause is the one that ties the two. It's proved only to be one that they declared.
- Whom Enter adds under Authors and With, and whom the questions about joint work name.
- When two spellings count as one name. The claims on edits and records take that from the code.
- That the other fair edits are accepted, and that records with a repeated subject open and lose nothing else.
- The looks at 1280 by 900 and on a phone. How a crowded ring fades has only been looked at.
- Writing and reading the JSON, the browser's storage, and what happens between tabs.

A slow, plain model goes through the calendar a day at a time. On random directories, it's compared with the rules (rules/model.tests) and with the screen (views/whole_page.tests).

## The code

In site/src, rules/ has no vars or views. Its conflict_rule, edit_rule, kept_ties, removals and soundness never run: they state what the code is proved to do, so keep them apart from it. desk.stet has the saved state, the files beside it work out words and layout, and views/ draws them.

The page uses Stet's look, icons, avatars, tabs, menus, dialogs, toasts, comboboxes, file button and data table. It leaves out tree_view, since takeovers are dated events that read best in order; tooltips, since reasons should be in plain sight; code_view, since a kept record is prose; and zoomable, since the ring is only an overview of the lists.
