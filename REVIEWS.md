# Reviews

## 9 Jan 2027, at 49d3af9

Two small bugs. I found no case in which a conflict was missed, or the wrong person was offered.

**What I tried,** on the built page in Chromium:

- 300 random directories and registers, against a day-by-day model of my own. The offers, seats, counts of panels, days to wait for, late warnings and 210 extensions all agreed.
- Typed dates (30 Feb, two- and five-digit years, 31 Dec 9999), double clicks, a clock that jumps past the last day, a time zone 14 hours ahead, and the register on a phone.
- Extending from a searched register of 41, withdrawing afterward, copying and downloading. A backup opened twice over other records, cut short, and altered by hand. Full storage, which is warned of. Two tabs, and a tab of the previous version, which can't save over the new records.
- Size. With 150 volunteers and 30 takeovers, opening a change took up to 1.3 s, or 2 s if it had no panel. With 90 takeovers those were 3 s and 8 s.

### Bugs

Each starts from the sample on 9 Jan 2027, with "Post-quantum handshake" open.

**1. A yes to withdrawing can withdraw a newer appointment than the one it asked about.** This is rare, but can't be undone.

- Input: appoint Noor Siddiqui, Farid Haddad and Hana Kovač through 5 Feb. Press Withdraw, and leave the question open. In a second tab, withdraw the appointment, and then appoint the same panel again. Say yes in the first tab.
- Right answer: a refusal, with the new appointment still sitting. The one that she was asked about is already withdrawn, and README.md lets only an appointment that's "neither over nor withdrawn" be withdrawn. Extend is refused after the same steps.
- What it did: it withdrew the new appointment too, with no message. The register has two withdrawals, and the change has no panel.

**2. The kept record tells of things that are still to come as if they had happened.** The verdicts are right, but these words go into the minutes and never change.

- Input: give Farid a job at Marlowe University from 1 Feb 2027. Set the review to run from 1 to 20 Mar 2027, and appoint Noor, Farid and Hana.
- Right answer: the job reads as still to come. README.md says that a declaration that begins after today does so, "whatever the review's days".
- What it did: the record, kept on 9 Jan, says "Both have worked at Marlowe University" of Farid and Amara, and of Farid and Hana. He hasn't yet. His dossier says the same under "Close, but not a tie".
- The untouched sample shows the like. Set the review to run from 1 to 20 Oct 2027, and appoint Noor, Hana and Rafael Costa. The record says "Oxbow Security and Ferrule Systems are one employer now", though that takeover is on 1 Oct, and that Rafael's tie with Tomas "Lapsed after 29 Aug 2027". Rules and records says "Ferrule Systems bought Oxbow Security".

### For the owner to decide

README.md names each of these gaps. I tried them, and each could hurt.

1. **An author who's typed but not chosen doesn't stop an appointment.** Type "Dmitri Volkov" under Authors, press Tab, and appoint Noor, Farid and Hana. Hana is tied to Dmitri. The field says "Not added yet", but the summary is "Complete, with no conflicts", and the question names no authors. The change is then locked without him, and the warning is gone. Should Appoint wait, as saving joint work does?
2. **A mistyped extension can't be shortened.** "Image decoder sandbox", with Zainab Musa, Ingrid Halvorsen and Chen Meiling, was extended to 19 Feb 2072 at one press. The only way back is the false withdrawal that Extend was meant to end.
3. **A conflict that comes to light after the last day brings no warning.** If Hana has been at Halcyon Cloud with Amara since 2024, the handshake's panel is warned of on 5 Feb, its last day. On 6 Feb it's just "Appointed", and its record says "no conflict". The council may not have voted yet.
4. **An extension is refused for a conflict, or the limit, on an added day,** which the ticket doesn't list. So its case 5 depends on the order: enter Hana's job from 19 Feb first, and the extension to 19 Feb is refused.
5. **A backup that was altered by hand can open without a word.** One opened whose appointment ends on 20 Jan, under the line "the last day is now 19 Feb 2027". So did one with a sitting reviewer who isn't in the directory, and one with no list of jobs, which drops every tie through an employer.

## 9 Jan 2027, at 86bd72a

A second look at the same code, where the first didn't look. Six bugs, of which the last three are slight. The first two can hide a conflict, by saving something other than what the secretary meant. I found no lost data and no panic.

**What I tried,** on the built page in Chromium:

- The forms, by keyboard: the fields for people and companies, half-typed and cleared dates, a held Enter or Backspace, and odd lapse periods. Names with markup, emoji, Arabic and control characters, and five languages, some with other calendars.
- The words of the evidence, which are only tested. In 120 random directories, 3,197 ties through employers had the same first day, last day, lapse and takeovers as in a model of my own.
- 12,800 random presses and entries in two tabs, with the calendar moving on, which made 62 appointments and 48 extensions. The records always opened again, and no kept record changed.
- Finished changes months later, a menu of 72 of them, an empty directory, dark mode, and a phone on its side. Unreadable records, and backups with a byte order mark or Windows line ends.
- Size. With 150 volunteers, 64 of them in one group of 31 companies, and 900 jobs, opening a change took up to 3.3 s. With 1,000 appointments and 600 pieces of joint work it took 1.1 s.

### Bugs

Each starts from the sample on 9 Jan 2027, with "Post-quantum handshake" open.

**1. Typing someone's whole name and pressing Enter can add someone else.** It takes a name that's part of another, which sorts before it. "Ana Costa" gives Adriana Costa in the same way.

- Input: add Riya Raman, with a job at Oxbow Security from 6 Jan 2025. Under Authors, type "Riya Raman" and press Enter. Appoint Noor Siddiqui, Farid Haddad and Hana Kovač through 5 Feb.
- Right answer: Riya is the author, since that's exactly her name. Noor, her colleague, is then ruled out, as happens if Riya is chosen with the arrow keys.
- What it did: it added Priya Raman, and appointed Noor with no warning. The list highlights Priya, and the field and the record name her, so a secretary who reads them closely can catch it.
- With does the same. Joint work for Amara Okafor with "Riya Raman" was saved with Priya, and Riya stayed on offer, once she knew Protocols.

**2. Some differences of case, apostrophe or dash make two companies of one.** The form does say "New here. Check the spelling."

- Input: give Amara a job at "Yapı Kredi" from 6 Jan 2025, and Hana one at "YAPI KREDİ", which is the same name in Turkish capitals.
- Right answer: Hana is tied to Amara. README.md says that names are compared "without regard to case" or "the style of a space, an apostrophe or a dash".
- What it did: Hana stayed on offer, in 14 of 31 panels. So she did for "O'Neill Labs" against "OʼNeill Labs" (U+02BC) or "O´Neill Labs" (U+00B4), and for "Nord-Sec" against "Nord−Sec" (U+2212).

**3. A finished change shows today's ties, and not those of its review.** The kept record is right.

- Input: appoint Noor, Farid and Hana through 5 Feb. Open the change on 2 Oct 2027.
- Right answer: the ties of 9 Jan to 5 Feb, which the change gives as its days. README.md says that the ring and the dossiers "show the ties that count on any day of the open change's review".
- What it did: the ring, which has no date, draws a tie between Noor and Farid that began eight months after their review. Rafael Costa, who was tied to Tomas Lindqvist all through it, is no longer "In conflict", and his dossier has that tie as lapsed. The dossier does say that it's as of today.

**4. Two companies are called "already one employer" before they are.**

- Input: record that Ferrule Systems bought Oxbow Security on 4 Jan 2027, as she might if the sale that's down for 1 Oct had closed early.
- Right answer: a refusal that's true, such as that this sale is recorded for 1 Oct and has to be removed first.
- What it did: it said "Those two are already one employer", which sounds as if there's nothing to do. It still treats them as two, so Noor, Farid and Hana are "Complete, with no conflicts".

**5. Searching the register for a status finds nothing.**

- Input: appoint a panel and withdraw it. Under Register, search for "withdrawn".
- Right answer: its row, which reads "Withdrawn on 9 Jan 2027". Searches for a reviewer or a day find it.
- What it did: "No results".

**6. The day to wait for can be given the wrong reason.** The day is right.

- Input: appoint Zainab Musa, Ingrid Halvorsen and Chen Meiling to "Image decoder sandbox" through 5 Feb. Set the limit to 1, and open "Private crash reports".
- Right answer: "By 1 Nov 2028, enough ties will have lapsed", as it says with no appointment. Those three are free from 6 Feb 2027.
- What it did: it said "By 1 Nov 2028, enough people will be free".

### For the owner to decide

1. **Joint work that's withdrawn or ended in one person's dossier goes for everyone on it.** Say that Uma Farahani was never on "Mixnet study". Withdraw it from her dossier, in the form "Joint work: Uma Farahani", and Hana's tie with Dmitri Volkov goes too, so she's offered for his "Private crash reports". The question says "Any tie that rests on it goes at once", and names nobody. Uma can be taken off only from someone else's dossier. Should the question name the others, or offer to take off just her?
2. **A withdrawn appointment's record doesn't say that it was withdrawn.** Appoint the handshake's panel, give Hana a job at Halcyon Cloud from 2025, and withdraw it for that conflict. Its record still reads and downloads as "Appointed", with "Hana Kovač and Amara Okafor: no conflict". Only the register's row tells. Should a line follow it, as one does for an extension?
3. **An appointed panel that no longer covers a subject brings no warning,** as README.md says. Take Cryptography from Hana, and nobody on the handshake's panel knows it. That subject loses its tick, but the summary is still "Appointed".
