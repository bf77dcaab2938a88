# Reviews

## 9 Jan 2027, at 49d3af9

Two small bugs. I found no case in which a conflict was missed, or the wrong person was offered.

**What I tried,** on the built page in Chromium:

- 300 random directories and registers, against a day-by-day model of my own. The offers, seats, counts of panels, days to wait for, late warnings and 210 extensions all agreed.
- Typed dates (30 Feb, two- and five-digit years, 31 Dec 9999), double clicks, a clock that jumps past the last day, a time zone 14 hours ahead, and the register on a phone.
- Extending from a searched register of 41, withdrawing afterward, copying and downloading. A backup opened twice over other records, cut short, and altered by hand. Full storage, which is warned of. Two tabs, and a tab of the previous version, which can't save over the new records.
- Size. With 150 volunteers and 30 takeovers, opening a change took up to 1.3 s, or 2 s if it had no panel. With 90 takeovers those were 3 s and 8 s.

### Bugs

Each starts from the sample on 9 Jan 2027, with "Post-quantum handshake" open.

**1. A yes to withdrawing can withdraw a newer appointment than the one it asked about.** This is rare, but can't be undone.

- Input: appoint Noor Siddiqui, Farid Haddad and Hana Kovač through 5 Feb. Press Withdraw, and leave the question open. In a second tab, withdraw the appointment, and then appoint the same panel again. Say yes in the first tab.
- Right answer: a refusal, with the new appointment still sitting. The one that she was asked about is already withdrawn, and README.md lets only an appointment that's "neither over nor withdrawn" be withdrawn. Extend is refused after the same steps.
- What it did: it withdrew the new appointment too, with no message. The register has two withdrawals, and the change has no panel.

**2. The kept record tells of things that are still to come as if they had happened.** The verdicts are right, but these words go into the minutes and never change.

- Input: give Farid a job at Marlowe University from 1 Feb 2027. Set the review to run from 1 to 20 Mar 2027, and appoint Noor, Farid and Hana.
- Right answer: the job reads as still to come. README.md says that a declaration that begins after today does so, "whatever the review's days".
- What it did: the record, kept on 9 Jan, says "Both have worked at Marlowe University" of Farid and Amara, and of Farid and Hana. He hasn't yet. His dossier says the same under "Close, but not a tie".
- The untouched sample shows the like. Set the review to run from 1 to 20 Oct 2027, and appoint Noor, Hana and Rafael Costa. The record says "Oxbow Security and Ferrule Systems are one employer now", though that takeover is on 1 Oct, and that Rafael's tie with Tomas "Lapsed after 29 Aug 2027". Rules and records says "Ferrule Systems bought Oxbow Security".

### For the owner to decide

README.md names each of these gaps. I tried them, and each could hurt.

1. **An author who's typed but not chosen doesn't stop an appointment.** Type "Dmitri Volkov" under Authors, press Tab, and appoint Noor, Farid and Hana. Hana is tied to Dmitri. The field says "Not added yet", but the summary is "Complete, with no conflicts", and the question names no authors. The change is then locked without him, and the warning is gone. Should Appoint wait, as saving joint work does?
2. **A mistyped extension can't be shortened.** "Image decoder sandbox", with Zainab Musa, Ingrid Halvorsen and Chen Meiling, was extended to 19 Feb 2072 at one press. The only way back is the false withdrawal that Extend was meant to end.
3. **A conflict that comes to light after the last day brings no warning.** If Hana has been at Halcyon Cloud with Amara since 2024, the handshake's panel is warned of on 5 Feb, its last day. On 6 Feb it's just "Appointed", and its record says "no conflict". The council may not have voted yet.
4. **An extension is refused for a conflict, or the limit, on an added day,** which the ticket doesn't list. So its case 5 depends on the order: enter Hana's job from 19 Feb first, and the extension to 19 Feb is refused.
5. **A backup that was altered by hand can open without a word.** One opened whose appointment ends on 20 Jan, under the line "the last day is now 19 Feb 2027". So did one with a sitting reviewer who isn't in the directory, and one with no list of jobs, which drops every tie through an employer.
