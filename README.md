# Independent Reviewer Finder

Before a software project accepts a sensitive change, its council wants three security reviewers. Together they have to know the change's subjects, and none may have a recent tie to an author or to the other two. This web page helps the council's secretary to find them. It checks the jobs, joint work and mentoring that volunteers have declared, offers only those who can complete a panel, and says why everyone else is ruled out.

The page has no server, and keeps its records in the browser. It's written in Stet, whose pages are experimental.

## Appoint your first panel

Run `stet run --watch`, and open http://127.0.0.1:8080. The page starts with a sample directory, in which everyone is invented.

This example's numbers hold on any day from 1 Jul 2026 through 30 Jun 2027. On other days they differ, because the sample's ties begin and lapse.

1. **Find a panel** opens on the change "Post-quantum handshake", by Amara Okafor and Tomas Lindqvist. Set its last day to 30 Jun 2027.
2. There are 31 possible panels, and 11 people are on offer. Ingrid Halvorsen knows all four subjects, but she's ruled out, because two takeovers made her Amara's colleague.
3. Pick Noor Siddiqui, which leaves 16 possible panels. Farid Haddad's card warns that a tie with Noor begins on 1 Oct 2027. That's after the review, so he's still on offer.
4. Pick Farid Haddad, and then Hana Kovač. The summary says "Complete, with no conflicts", and the record for the minutes can be copied or downloaded.
5. Press **Appoint this panel**, and then **Appoint**. **Register** now lists the panel as "Sitting".

Point at someone, or tab to them, to see their ties on the ring. Choose a name to open that person's dossier, which has their declarations and ties on a timeline. **Volunteers** lists the whole directory. **Rules and records** has the lapse periods, the limit on panels, the takeovers and backups, and can restore the sample or start empty.

## The rules

### What must always hold

- Everyone on offer is in at least one complete, conflict-free panel with those who are already picked.
- Expertise never outweighs a conflict, and nobody can be seated in spite of one on any of the review's days.
- Every exclusion shows a reason, and it's true.
- No panel is called complete on the strength of a day that has gone by.
- A tie that's still to begin is mentioned exactly when there is one, with its true first day.
- Nobody is appointed who has declined, or who has a conflict or would be over the limit on any day of the review.
- No panel is appointed while an author is typed but not chosen.
- A record in the register never changes.
- An extension moves one appointment's last day later, and alters no other appointment.
- Every extension stays in the register, with the day on which it was made.
- A declaration is saved only for the people whom the secretary chose.
- Taking one person off a piece of work ends no tie between the others.
- An edit changes only what it's about, and the page never saves records that it would refuse to open.
- Nothing newly written tells of a day after today as past. Whatever the review's days, a tie, a declaration, a takeover or a lapse that's still ahead reads as still to come.

### Ties

- Two people are tied if they had one employer on the same day, were named on one piece of work, or one mentored the other. Both working there now is an overlap. A tie doesn't pass through a third person, so sharing a mentor isn't one.
- Takeovers are followed through any number of steps. They don't reach back, so someone who left before one isn't tied to the other company's staff.
- A tie counts while it lasts, and through the last day of its lapse period. That's the same date so many months on, or the end of that month if it's too short. The periods are 24 months after a shared employer, 36 after joint work and 60 after mentoring, and the secretary can change all three.
- Two people are in conflict if a tie between them counts on any of the review's days. A conflict that begins in mid-review shows its first day.
- Two people who aren't in conflict during the review, but will be on any later day, have a tie that's still to begin. It excludes nobody. The card of anyone on offer names each author or pick with whom they have one, and the record gives its cause too.
- The ring, the dossiers and the counts under Volunteers show the ties that count on any remaining day of the open change's review, or today if it's over.
- A tie hasn't lapsed until its last counting day has gone by, so a dossier lists apart those that will lapse before the review.

### A review's days

- A review begins on its date or today, whichever is later. The date is today unless you set it, and a tab that's left open follows the calendar.
- If the date is after today, the record says that the review mustn't begin before it. Once it has gone by, the field keeps it, and a notice says that ties are judged from today.
- A review runs through its last day. Without one it takes one day, and a last day before the first is ignored, with a notice.
- If there's no panel, the page says why, and looks for the first day on which a review of the same length could begin with one. Its button moves both dates, or only the first if the last day is missing or ignored.

### Picking a panel

- A panel is three available people who together know every subject. None is an author, has declined the change, is busy, or is in conflict with an author or another member.
- Every reviewer knows at least one of the change's subjects, unless the change's box is ticked. That never relaxes a conflict.
- Nobody is offered until the change has an author and a subject. Authors have to be in the directory.
- One person may sit on two panels on any one day, and that limit can be set from 1 to 9. Someone who's at it on some day of a review is busy. Picks and withdrawn appointments don't count, and lowering the limit undoes no appointment.
- Cards show each person's number of appointments, past ones included. Those with fewest come first, and then those who are in most panels.
- Anyone on offer or seated can be marked as having declined, which rules them out of that change alone. It can be undone, whichever reason is shown for them.
- If several reasons apply, being an author or tied comes first, and then "Not available", "Declined" and "Busy", in that order.
- Picks are checked again, in order, whenever anything changes. One who declines or no longer fits is unseated, with a notice. They come back if the cause goes, unless you've dismissed the notice or changed the picks since.
- Someone whom no declaration names is still offered, and their card says "Nothing declared". The record names each such reviewer or author, and says that their ties couldn't be checked.
- The record never says "No tie found" of a pair who have a tie still to begin, or one of whom has declared nothing.

### Appointments

- A complete panel that has a last day can be appointed, after a yes. That sets the review date to the first day, and drops any picks that were unseated.
- The yes is refused if, since the question was asked, the panel has stopped holding, the change was edited, one of its people was removed or replaced, or midnight moved its first day. No other edit refuses it, and its record is written from the records as they are at the yes.
- The register lists every appointment, newest first, as coming, sitting, over or withdrawn. Backups keep it, and only replacing all the records takes an entry away.
- An appointed change can't be edited, even when its review is over, and only an extension moves its last day. It can't be deleted, nor its reviewers removed, until that day has gone by.
- No edit unseats an appointed reviewer. One who becomes unavailable, or loses a subject, brings no warning.
- If an appointed panel has a conflict on any of its remaining days, every screen warns of it, and so do the two people's dossiers. The warning gives the change, the pair, the cause and the first such day, which is today if it began earlier. Only the kept record then calls the panel free of conflicts.
- An appointment that's coming or sitting can be withdrawn, after a yes, from the register or its change. The yes is refused if another tab has extended it meanwhile.
- The register keeps a withdrawn appointment with that day, and it counts for nobody. The change keeps its days and picks, and can be edited and is checked as any other.

### Extensions

- An appointment that's coming or sitting can be given a later last day, from the register or its change, any number of times. That can't be undone.
- The new day counts wherever the old one did, and is the change's last day too. The appointment keeps its place in the register, its first day and its reviewers, even one who has become unavailable.
- Each extension follows the kept record on a line of its own, oldest first, wherever that's shown, copied or downloaded. Backups and withdrawals keep these lines.
- An extension is refused, with the reason, if it has no day or its day isn't later. So it is if the appointment has ended, or been withdrawn, extended or replaced, since the question was asked.
- It's also refused if a reviewer would have a conflict, or be over the limit, on a day that it adds. A conflict that began earlier is dated from the first added day. The days that the panel already has aren't judged again.

### Names

- Names of companies and people are compared without regard to case, extra spaces, hidden characters, or the style of a space, an apostrophe or a dash. The letters i, I, ı and İ are one. The apostrophes are ', ‘, ’, ʼ, ´ and `, and the dashes are the hyphens, the figure, en and em dashes and the minus.
- Any other spelling is another company, so the form flags a new one.
- Older records and backups may have two names that only look alike. They open, and the two stay apart until you correct one. Any correction of the last job under one spelling gives it the other, unless a takeover has that spelling too.
- A name that's typed under Authors or With counts only once it's chosen, and until then the field says so. The text belongs to its own tab, and goes when another screen or change is opened. Spaces alone don't count.
- Text under With stops joint work from being saved. Text under Authors also stops a new record from being copied or downloaded, with a message that quotes it. Picking and the summary go on as usual.
- While that field's list is open, Enter adds the first person in it. If the text is someone's whole name, that person is first. If they're already chosen, or the form is their own, the list says so and has nobody. Nor does Enter guess between two older names that both only look like the text.

### Editing the directory

- Removing a volunteer also takes away their jobs and mentoring, and takes them off any joint work or picks.
- An author can't be removed while a change names them. If that change is appointed, it has to be deleted once it's over, or the appointment withdrawn before then. The refusal says which is possible.
- The dates of joint work apply to everyone on it, and the form says so. Withdrawing it withdraws it for everyone, and the question names them all.
- If the work has three or more people, the one whose dossier it is can be taken off instead, after a yes. The work keeps its title, dates and other people, whatever has been typed in the form.
- A declaration is refused if anyone that it names has been removed since they were chosen, and so is taking such a person off work. A newcomer of the same name is someone else, but a person whose details were edited isn't. Replacing the records removes everyone who isn't in the new ones with the same id and name.

### Tabs and saved records

- All tabs show the same open change.
- If another tab has altered a change, a volunteer or a declaration since you were shown it, your edit or removal of it isn't saved. The page says so, unless the dossier has closed because its person was removed. A pick is an edit of the change. Close a form to see the newer version.
- If the saved records can't be read, the page shows the sample. They're kept, and can be downloaded under **Rules and records**.
- Records from before there was a register open with an empty one, and a limit of two. Those from before there were extensions open with none. A subject that a backup lists twice for one person is kept once.

### The screens

- Changes whose appointments are over are in one menu, which gives their number. If one of them is open, it also shows in the row of titles.
- Volunteers gives each person's employers on the review's first day, with the day on which a job begins if that's after today.
- A ring of more than 45 people fades all but the authors, the picks and their ties.
- On a phone, a change that has its authors and subjects starts with its fields folded behind Edit. On any narrow screen, the ring comes after the lists.

## Limits

These are known gaps, and are left as they are:

- A yes to withdrawing can take an identical appointment that another tab has made since.
- A finished change's ring and dossiers show today's ties, and not its review's.
- A conflict that comes to light after the last day brings no warning.
- A withdrawn appointment's record doesn't say that it was withdrawn. Only its status in the register does.
- A backup with no list of jobs opens without a warning, and so has no ties through employers. A job that's listed twice shows twice.
- If anyone is busy, the day to wait for is put down to people becoming free, even when it's ties that lapse.
- The register can't be searched by status.
- The notice of unreadable records stays up just after "Restore the sample".
- A dossier closes without a message when another tab removes its person.

These come from how the page is made:

- The page knows only what has been declared, and its eight subjects are fixed.
- A company can't be spun off, or sold twice. Record the sale of its owner only if the whole group was sold. Otherwise end its staff's jobs, and enter new ones at the buyer, or under a new name for a spin-off.
- Apart from the dot on an i, an accent makes another name, so the staff of "Muller" and "Müller" aren't tied.
- A browser that's killed can lose the last minute of saves, and if two tabs save within a few milliseconds, one save can be lost. The browser's storage holds about 5 MB, and an appointment takes about 2 KB.
- A backup's register is taken as it's written, and nothing shows whether it was altered by hand.
- An older version of the page may not read what this one saves, so reload any open tabs after a release.
- The search looks at every trio, and runs whenever a change is opened, or its authors, subjects, days or appointment change, or someone declines. With 150 volunteers and 30 takeovers, that takes from half a second to about three, and a pick about a tenth. With 90 takeovers it can take eight seconds, and a pick up to one.

## What's proved

The proofs hold for all records and dates. They cover the answers that the page works out, and not how it shows or words them. The names in brackets are the files that have the claims.

- **Ties.** Two people are found to be in conflict exactly when the rules under Ties say so, through any chain of takeovers. A conflict's first day in the review is right, and so is the last day on which a tie counts. A tie that's still to begin is found exactly when there is one, with its first day and a true cause (conflict_rule, ties, takeovers, period, first_conflict, coming_ties).
- **Offers.** Until a change is appointed, someone is offered, and a saved pick is kept, exactly when a panel has them and those who were picked before. The panels that are counted are just those that can still be completed (panels, review, changes).
- **Reasons.** Until then, each reason for an exclusion is true, and so are the facts given for a tie, a busy person or a panel that can't be completed. A conflict is never hidden behind a lesser reason, and always has evidence. If there's a day to wait for, it has a panel (review, reasons, dead_ends, workload, waiting).
- **The verdict.** The summary is "Complete, with no conflicts", and a new record can be made, exactly when the change isn't appointed and the three who are seated are a panel for its days. Each pair is marked as having a tie to come, or as not checked, exactly when that's so (sitting, minutes).
- **Appointing.** It's accepted only for the change, days and people that were put to the secretary, only if they're a panel on all those days, and never while the rule is given typed text. It adds one entry, fixes the change's days and picks, and alters nothing else (appointing).
- **The register.** No edit alters an entry. An appointed change can't be edited, and keeps its seats. Neither the change nor a reviewer can be removed while the panel is coming or sitting. A change that the secretary starts, or a volunteer whom she adds, inherits no appointment. Every conflict on a remaining day is found, and no other (edits, revising, workspace, sitting, late_conflicts).
- **Extending and withdrawing.** Each is accepted exactly when its rules allow, and alters only what they say. A withdrawal goes by how the appointment reads, so it isn't proved to take the very entry that was shown (extending, register).
- **Edits.** One that's refused alters nothing. One that's accepted does just what was asked, to a record that's still as it was shown, and declares nothing for anyone who wasn't chosen or has left since. No edit clears a conflict unless it removes one of the two people or a takeover, takes one off work that they share, withdraws or corrects a job of theirs or a declaration that names both, or shortens a lapse period (edits, edit_rule, kept_ties, revising, workspace).
- **Removals.** Unless another tab has altered them, a declaration can always be withdrawn, and a volunteer who is neither an author nor on a coming or sitting panel can always be removed (removals).
- **Sound records.** Records open only if they pass a check, and edits, appointing and extending keep them passing it. It passes exactly those in which each name has one spelling, no takeover loops or sells a company twice, everyone in a declaration or a change is in the directory, and so on. It doesn't look at the register, or notice a missing list (problems, soundness).
- **Asking first.** Without a yes, the page never withdraws a declaration, takes someone off work from their own dossier, removes a volunteer or a takeover, deletes a change, appoints or withdraws a panel, or replaces the records (app). This relies on Stet's experimental model of a page. It doesn't cover what the question says, or new code that saves without desk.stet's functions for these jobs.

## What's only tested

A slow, plain model goes through the calendar a day at a time. On random directories, tests compare it with the rules (rules/model.tests) and with the screen (views/whole_page.tests). These things are tested, and not proved:

- The page hands the rules the right records, date, typed text and chosen people, and draws all that they return, in the right order and with no panel counted twice.
- The words and their tenses are right, and each refusal gets the right message.
- The details of the evidence are right. Those are a tie's first day and its takeovers, "Close, but not a tie", a late conflict's cause, the changes in a busy person's way, and a dossier's reason once the change is appointed.
- The reason why a change has no panel is true. The day to wait for is the first, and there's none when the page gives none.
- A fair appointment is accepted, and so are the other fair edits. An extension waits to be confirmed.
- Finished changes are folded away, and the blank change that follows the last inherits no appointment.
- Names are compared as the rules say, which the proofs take on trust. Enter adds the right person, spaces alone don't count as text, and a typed author stops copying and downloading.
- Records and backups are written and read back whole, older ones open, and tabs keep in step.
- The page fits a phone and a screen of 1280 by 900, and notices an ordinary midnight.

Two things have only been checked by hand. One is how a crowded ring looks. The other is that the page notices a jump in its clock, as after sleep, when it's shown again or a record is copied or downloaded.

## The code

    stet test       # runs the tests
    stet prove      # proves the claims
    stet release    # writes the site to site/dist

The code is in site/src.

- rules/ has no vars or views. Its conflict_rule, edit_rule, kept_ties, removals and soundness never run. They state what the code is proved to do, so keep them, the other spec functions and the slow model apart from it.
- edits, revising, appointing and extending are the rules that alter the records, along with methods in workspace and register. The words for all their refusals are in refusals.stet.
- desk.stet has the saved state. It keeps the search for panels between picks, and the rules check before each use that it's for the present records and the open change.
- The files beside desk.stet work out words and layout, and views/ draws them. The words take their tenses from rules/tense.stet.
- Tests are filed by subject, and share views/visits.tests and rules/helpers.tests.
- A file imports Stet's own modules first, then those from the folder above, and then those from its own.

The page uses Stet's look, icons, avatars, tabs, menus, dialogs, toasts, comboboxes, file button and data table. It leaves out tree_view, since takeovers are dated events that read best in order; tooltips, since reasons should be in plain sight; code_view, since a kept record is prose; and zoomable, since the ring is only an overview of the lists.
