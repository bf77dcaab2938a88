# Independent Reviewer Finder

A web page for a council's secretary, who needs three security reviewers that cover a change's subjects and have no recent ties to its authors or to each other. It has no server, and keeps its records in the browser. Everyone in the sample directory is invented. It's written in Stet, whose pages are experimental.

1. Under **Find a panel**, enter a change's authors and subjects, or open one of the three samples.
2. Pick a reviewer. The list narrows to those who can still complete a panel, and everyone else is listed with the reason. Point at someone to see their ties on the ring, or choose their name for a timeline.
3. After the third pick, copy the record for the minutes. If no panel is possible, the page says why, and looks for a day by which enough ties will have lapsed.

**Volunteers** is where people and their declarations are kept up to date. **Rules and records** has the lapse periods, the takeovers and backups.

    stet run --watch    # serves the page
    stet test           # runs the tests
    stet prove          # proves the claims
    stet release        # writes the site to site/dist

## Open questions

The brief is silent on these, so the page makes a choice.

- **Must every reviewer be an expert?** Here each has to know at least one of the change's subjects. A checkbox on the change relaxes that, and never a conflict.
- **How long do ties last?** 24 months after a shared employer, 36 after joint work and 60 after mentoring. The secretary can change all three.
- **Does a takeover reach back in time?** Here it doesn't. Someone who left before its day isn't tied to the other company's staff.
- **Can a company be spun off, or sold twice?** Not here. End its staff's jobs, and enter them again under a new name.

## The rules

- Two people are tied if they had one employer on the same day, were named on one piece of work, or one mentored the other. Both working there now is an overlap.
- Takeovers are followed through any number of steps.
- A tie counts while it lasts, and through the last day of its lapse period.
- A panel is three available people who together know every subject. None is an author, or is tied to an author or to another member.
- Everyone on offer is in at least one such panel with those who are already picked.
- Expertise never outweighs a conflict, and nothing on the page overrides one.

Some smaller things that you may notice:

- Ties are judged on the review date, which is today unless you set it. Whatever begins after that date doesn't count.
- A tie doesn't pass through a third person, so sharing a mentor isn't one.
- Nobody is offered until a change has an author and a subject. Authors have to be in the directory, and can't be removed from it.
- Picks are checked again, in order, whenever anything changes. One that no longer holds is unseated with a notice. It comes back if the cause goes, unless you've dismissed the notice or changed the picks since.
- Names of companies and people are compared without regard to case or extra spaces. Any other spelling is another company, so the form flags a new one.
- The search looks at every trio, which suits a council's directory. With 150 volunteers, it takes about a second.
- The eight subjects are fixed. The page knows only what has been declared.

## What's proved

These hold for every directory, policy, change and date. The claims are in site/src/rules.

- Two people are found to be in conflict exactly when there's a recent enough day on which they had one employer, worked together or were mentor and mentee (conflict_rule, ties). Counting the calendar months in "recent enough" is only tested.
- People who both work for a company today are always in conflict, and two jobs that never overlapped never make a tie (ties).
- Companies have one owner from the day of a takeover, they stay joined, and nothing but takeovers joins them (takeovers).
- Someone who isn't seated is offered exactly when a complete, conflict-free panel has them and all who are seated. Nobody else can be seated, and three who are seated are such a panel (panels, review).
- An author, or anyone in conflict with an author or a seated reviewer, is excluded whatever they know (review).
- Anyone who's excluded for a tie really has one, and there's evidence to show for it. Apart from an author, nobody with such a conflict is given a lesser reason (review).
- An edit that's refused changes nothing (edits).

## What's only tested

- All that's drawn or put into words: the lists and counts, the ring, the timelines and the minutes, and that the page hands the rules the right change and date.
- The explanation of a dead end, and the day to wait for.
- Editing, the matching of names, saving and backups.

The rules are also compared with a slow, plain model on random directories (rules/model.tests).

## The code

In site/src, rules/ has no vars or views. desk.stet has the saved state, the files beside it work out words and layout, and views/ draws them.

The page uses Stet's look, icons, avatars, tabs, dialogs, toasts, comboboxes, file button and data table. It leaves out tree_view, since takeovers are dated events that read best in order; tooltips, since reasons should be in plain sight; and zoomable, since the ring is only an overview of the lists.
