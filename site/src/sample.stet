// The directory that the page starts with. Every person, company and project in it is invented.
import ./rules/changes { Change }
import ./rules/directory { Directory, Job, JointWork, Mentorship, Person, PersonId, Subject }
import ./rules/panels { Brief }
import ./rules/period { Period, between, date, since }
import ./rules/takeovers { Takeover }
import ./rules/workspace { Workspace }

pub table Cast | full_name: Str     | subjects: List<Subject> {
  amara        | "Amara Okafor"     | [:cryptography, :protocols]
  tomas        | "Tomas Lindqvist"  | [:protocols, :memory_safety]
  ingrid       | "Ingrid Halvorsen" | [:cryptography, :protocols, :authentication, :memory_safety]
  priya        | "Priya Raman"      | [:cryptography, :privacy]
  mateo        | "Mateo Quiroga"    | [:memory_safety, :parsers]
  yuki         | "Yuki Tanabe"      | [:cryptography, :authentication]
  farid        | "Farid Haddad"     | [:protocols, :parsers]
  wren         | "Wren Calloway"    | [:memory_safety, :sandboxing]
  lucia        | "Lucía Ferreira"   | [:authentication, :privacy]
  kwame        | "Kwame Boateng"    | [:cryptography, :supply_chain]
  noor         | "Noor Siddiqui"    | [:protocols, :authentication]
  oskar        | "Oskar Brandt"     | [:memory_safety, :parsers]
  chen         | "Chen Meiling"     | [:sandboxing, :supply_chain]
  dmitri       | "Dmitri Volkov"    | [:protocols, :privacy]
  saoirse      | "Saoirse Byrne"    | [:memory_safety, :supply_chain]
  hana         | "Hana Kovač"       | [:cryptography, :memory_safety]
  elias        | "Elias Nyberg"     | [:authentication, :supply_chain]
  zainab       | "Zainab Musa"      | [:parsers, :sandboxing]
  rafael       | "Rafael Costa"     | [:protocols, :sandboxing]
  vusi         | "Vusi Dlamini"     | [:authentication, :privacy]
  jonas        | "Jonas Weber"      | [:parsers, :supply_chain]
  greta        | "Greta Mori"       | [:protocols, :memory_safety]
  bram         | "Bram Visser"      | [:memory_safety, :sandboxing]
  uma          | "Uma Farahani"     | [:parsers, :privacy]
}

pub fn Cast.id(self) -> PersonId { Int(self) }

fn person(who: Cast) -> Person {
  Person { name: who.full_name, subjects: who.subjects, is_available: who != :bram }
}

fn job(who: Cast, employer: Str, period: Period) -> Job {
  Job { person: who.id(), employer, period }
}

fn work(title: Str, members: [Cast], period: Period) -> JointWork {
  JointWork { title, members: members.map(who => who.id()), period }
}

fn mentored(mentor: Cast, mentee: Cast, period: Period) -> Mentorship {
  Mentorship { mentor: mentor.id(), mentee: mentee.id(), period }
}

fn change(id: Int, title: Str, authors: [Cast], subjects: List<Subject>) -> Change {
  Change { id, title, brief: Brief { authors: authors.map(who => who.id()), subjects } }
}

pub const sample_directory = Directory {
  people: Map.of(Cast.all, who => (who.id(), person(who))),
  jobs: [
    job(:amara, "Marlowe University", between("2017-09-04", "2021-03-31")),
    job(:amara, "Halcyon Cloud", since("2021-04-12")),
    job(:tomas, "Ferrule Systems", between("2017-05-02", "2023-01-31")),
    job(:tomas, "Norrvik Telecom", since("2023-02-06")),
    job(:ingrid, "Brightkey", since("2016-08-15")),
    job(:priya, "Marlowe University", since("2015-09-01")),
    job(:mateo, "Quillon Labs", since("2020-01-13")),
    job(:yuki, "Halcyon Cloud", between("2016-03-01", "2021-02-26")),
    job(:yuki, "Kestrel Bank", since("2021-03-08")),
    job(:farid, "Ferrule Systems", since("2019-10-01")),
    job(:wren, "Umbra Browser", since("2018-06-04")),
    job(:lucia, "Lantern Foundation", since("2020-02-03")),
    job(:kwame, "Tessellate", between("2019-01-07", "2025-03-28")),
    job(:kwame, "Saltmarsh Audit", since("2025-04-14")),
    job(:noor, "Quillon Labs", between("2017-02-01", "2022-04-29")),
    job(:noor, "Oxbow Security", since("2022-05-16")),
    job(:oskar, "Umbra Browser", since("2021-11-01")),
    job(:chen, "Pinewright", since("2019-03-18")),
    job(:dmitri, "Kestrel Bank", since("2022-07-04")),
    job(:saoirse, "Pinewright", between("2018-09-03", "2024-05-31")),
    job(:saoirse, "Ferrule Systems", since("2024-06-17")),
    job(:hana, "Marlowe University", between("2014-09-01", "2023-08-31")),
    job(:elias, "Pinewright", since("2023-01-09")),
    job(:zainab, "Saltmarsh Audit", since("2021-05-03")),
    job(:rafael, "Norrvik Telecom", between("2020-04-01", "2025-08-29")),
    job(:rafael, "Cobalt Rail", since("2025-09-15")),
    job(:vusi, "Marlowe University", since("2021-09-06")),
    job(:jonas, "Lantern Foundation", since("2022-10-03")),
    job(:greta, "Cobalt Rail", since("2019-07-01")),
    job(:bram, "Oxbow Security", since("2018-01-08")),
    job(:uma, "Umbra Browser", between("2016-02-01", "2022-12-16")),
  ],
  joint_work: [
    work("Passkey rollout", [:amara, :elias], between("2024-02-05", "2024-11-29")),
    work("Mixnet study", [:dmitri, :hana, :uma], between("2024-09-02", "2025-10-31")),
    work("Signed mirrors", [:dmitri, :kwame], since("2026-05-04")),
    work("Fuzzing corpus", [:oskar, :farid, :mateo], between("2025-01-06", "2026-02-27")),
    work("Allocator audit", [:tomas, :wren], between("2022-03-01", "2023-06-30")),
    work("Reproducible builds", [:chen, :jonas, :saoirse], since("2025-11-03")),
    work("Token binding draft", [:noor, :lucia], between("2023-05-01", "2025-04-30")),
  ],
  mentorships: [
    mentored(:priya, :amara, between("2017-09-04", "2022-06-30")),
    mentored(:priya, :hana, between("2015-09-01", "2019-06-28")),
    mentored(:ingrid, :noor, between("2021-01-11", "2023-12-15")),
    mentored(:greta, :tomas, between("2016-01-11", "2018-12-21")),
    mentored(:wren, :saoirse, since("2026-02-02")),
    mentored(:yuki, :vusi, between("2022-03-01", "2024-02-29")),
  ],
  takeovers: [
    Takeover { bought: "Brightkey", buyer: "Tessellate", date: date("2022-09-01") },
    Takeover { bought: "Tessellate", buyer: "Halcyon Cloud", date: date("2025-06-02") },
    Takeover { bought: "Quillon Labs", buyer: "Norrvik Telecom", date: date("2026-03-16") },
    Takeover { bought: "Oxbow Security", buyer: "Ferrule Systems", date: date("2027-10-01") },
  ],
}

pub const sample_changes: List<Change> = [
  change(
    0,
    "Post-quantum handshake",
    [:amara, :tomas],
    [:cryptography, :protocols, :authentication, :memory_safety],
  ),
  change(1, "Image decoder sandbox", [:wren], [:memory_safety, :parsers, :sandboxing]),
  change(2, "Private crash reports", [:amara, :dmitri], [:cryptography, :privacy]),
]

pub const sample_workspace = Workspace { directory: sample_directory, changes: sample_changes }
