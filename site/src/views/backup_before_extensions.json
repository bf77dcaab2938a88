{"directory":{"people":[[0,{"name":"Amara Okafor","subjects":["cryptography","protocols"],"is_available":true}],[1,{"name":"Tomas Lindqvist","subjects":["protocols","memory_safety"],"is_available":true}],[2,{"name":"Ingrid Halvorsen","subjects":["cryptography","protocols","authentication","memory_safety"],"is_available":true}],[3,{"name":"Priya Raman","subjects":["cryptography","privacy"],"is_available":true}],[4,{"name":"Mateo Quiroga","subjects":["memory_safety","parsers"],"is_available":true}],[5,{"name":"Yuki Tanabe","subjects":["cryptography","authentication"],"is_available":true}],[6,{"name":"Farid Haddad","subjects":["protocols","parsers"],"is_available":true}],[7,{"name":"Wren Calloway","subjects":["memory_safety","sandboxing"],"is_available":true}],[8,{"name":"Lucía Ferreira","subjects":["authentication","privacy"],"is_available":true}],[9,{"name":"Kwame Boateng","subjects":["cryptography","supply_chain"],"is_available":true}],[10,{"name":"Noor Siddiqui","subjects":["protocols","authentication"],"is_available":true}],[11,{"name":"Oskar Brandt","subjects":["memory_safety","parsers"],"is_available":true}],[12,{"name":"Chen Meiling","subjects":["sandboxing","supply_chain"],"is_available":true}],[13,{"name":"Dmitri Volkov","subjects":["protocols","privacy"],"is_available":true}],[14,{"name":"Saoirse Byrne","subjects":["memory_safety","supply_chain"],"is_available":true}],[15,{"name":"Hana Kovač","subjects":["cryptography","memory_safety"],"is_available":true}],[16,{"name":"Elias Nyberg","subjects":["authentication","supply_chain"],"is_available":true}],[17,{"name":"Zainab Musa","subjects":["parsers","sandboxing"],"is_available":true}],[18,{"name":"Rafael Costa","subjects":["protocols","sandboxing"],"is_available":true}],[19,{"name":"Vusi Dlamini","subjects":["authentication","privacy"],"is_available":true}],[20,{"name":"Jonas Weber","subjects":["parsers","supply_chain"],"is_available":true}],[21,{"name":"Greta Mori","subjects":["protocols","memory_safety"],"is_available":true}],[22,{"name":"Bram Visser","subjects":["memory_safety","sandboxing"],"is_available":false}],[23,{"name":"Uma Farahani","subjects":["parsers","privacy"],"is_available":true}]],"jobs":[{"person":0,"employer":"Marlowe University","period":{"from":"2017-09-04","until":"2021-03-31"}},{"person":0,"employer":"Halcyon Cloud","period":{"from":"2021-04-12"}},{"person":1,"employer":"Ferrule Systems","period":{"from":"2017-05-02","until":"2023-01-31"}},{"person":1,"employer":"Norrvik Telecom","period":{"from":"2023-02-06"}},{"person":2,"employer":"Brightkey","period":{"from":"2016-08-15"}},{"person":3,"employer":"Marlowe University","period":{"from":"2015-09-01"}},{"person":4,"employer":"Quillon Labs","period":{"from":"2020-01-13"}},{"person":5,"employer":"Halcyon Cloud","period":{"from":"2016-03-01","until":"2021-02-26"}},{"person":5,"employer":"Kestrel Bank","period":{"from":"2021-03-08"}},{"person":6,"employer":"Ferrule Systems","period":{"from":"2019-10-01"}},{"person":7,"employer":"Umbra Browser","period":{"from":"2018-06-04"}},{"person":8,"employer":"Lantern Foundation","period":{"from":"2020-02-03"}},{"person":9,"employer":"Tessellate","period":{"from":"2019-01-07","until":"2025-03-28"}},{"person":9,"employer":"Saltmarsh Audit","period":{"from":"2025-04-14"}},{"person":10,"employer":"Quillon Labs","period":{"from":"2017-02-01","until":"2022-04-29"}},{"person":10,"employer":"Oxbow Security","period":{"from":"2022-05-16"}},{"person":11,"employer":"Umbra Browser","period":{"from":"2021-11-01"}},{"person":12,"employer":"Pinewright","period":{"from":"2019-03-18"}},{"person":13,"employer":"Kestrel Bank","period":{"from":"2022-07-04"}},{"person":14,"employer":"Pinewright","period":{"from":"2018-09-03","until":"2024-05-31"}},{"person":14,"employer":"Ferrule Systems","period":{"from":"2024-06-17"}},{"person":15,"employer":"Marlowe University","period":{"from":"2014-09-01","until":"2023-08-31"}},{"person":16,"employer":"Pinewright","period":{"from":"2023-01-09"}},{"person":17,"employer":"Saltmarsh Audit","period":{"from":"2021-05-03"}},{"person":18,"employer":"Norrvik Telecom","period":{"from":"2020-04-01","until":"2025-08-29"}},{"person":18,"employer":"Cobalt Rail","period":{"from":"2025-09-15"}},{"person":19,"employer":"Marlowe University","period":{"from":"2021-09-06"}},{"person":20,"employer":"Lantern Foundation","period":{"from":"2022-10-03"}},{"person":21,"employer":"Cobalt Rail","period":{"from":"2019-07-01"}},{"person":22,"employer":"Oxbow Security","period":{"from":"2018-01-08"}},{"person":23,"employer":"Umbra Browser","period":{"from":"2016-02-01","until":"2022-12-16"}}],"joint_work":[{"title":"Passkey rollout","members":[0,16],"period":{"from":"2024-02-05","until":"2024-11-29"}},{"title":"Mixnet study","members":[13,15,23],"period":{"from":"2024-09-02","until":"2025-10-31"}},{"title":"Signed mirrors","members":[13,9],"period":{"from":"2026-05-04"}},{"title":"Fuzzing corpus","members":[11,6,4],"period":{"from":"2025-01-06","until":"2026-02-27"}},{"title":"Allocator audit","members":[1,7],"period":{"from":"2022-03-01","until":"2023-06-30"}},{"title":"Reproducible builds","members":[12,20,14],"period":{"from":"2025-11-03"}},{"title":"Token binding draft","members":[10,8],"period":{"from":"2023-05-01","until":"2025-04-30"}}],"mentorships":[{"mentor":3,"mentee":0,"period":{"from":"2017-09-04","until":"2022-06-30"}},{"mentor":3,"mentee":15,"period":{"from":"2015-09-01","until":"2019-06-28"}},{"mentor":2,"mentee":10,"period":{"from":"2021-01-11","until":"2023-12-15"}},{"mentor":21,"mentee":1,"period":{"from":"2016-01-11","until":"2018-12-21"}},{"mentor":7,"mentee":14,"period":{"from":"2026-02-02"}},{"mentor":5,"mentee":19,"period":{"from":"2022-03-01","until":"2024-02-29"}}],"takeovers":[{"bought":"Brightkey","buyer":"Tessellate","date":"2022-09-01"},{"bought":"Tessellate","buyer":"Halcyon Cloud","date":"2025-06-02"},{"bought":"Quillon Labs","buyer":"Norrvik Telecom","date":"2026-03-16"},{"bought":"Oxbow Security","buyer":"Ferrule Systems","date":"2027-10-01"}],"policy":{"employer":24,"joint_work":36,"mentoring":60}},"changes":[{"id":0,"title":"Post-quantum handshake","brief":{"authors":[0,1],"subjects":["cryptography","protocols","authentication","memory_safety"],"allows_generalists":false,"declined":[]},"review_date":"2027-01-09","last_day":"2027-02-05","picks":[10,6,15]},{"id":1,"title":"Image decoder sandbox","brief":{"authors":[7],"subjects":["memory_safety","parsers","sandboxing"],"allows_generalists":false,"declined":[]},"picks":[]},{"id":2,"title":"Private crash reports","brief":{"authors":[0,13],"subjects":["cryptography","privacy"],"allows_generalists":false,"declined":[]},"picks":[]}],"open_id":0,"departed":[],"register":{"appointments":[{"change_id":0,"title":"Post-quantum handshake","authors":[0,1],"reviewers":[10,6,15],"reviewer_names":"Noor Siddiqui, Farid Haddad and Hana Kovač","days":{"first":"2027-01-09","last":"2027-02-05"},"appointed_on":"2027-01-09","record":"Review panel for “Post-quantum handshake”\nWritten by Amara Okafor and Tomas Lindqvist\nAppointed on 9 Jan 2027, for a review from 9 Jan 2027 to 5 Feb 2027\n\nReviewers\n- Noor Siddiqui covers protocols and authentication\n- Farid Haddad covers protocols\n- Hana Kovač covers cryptography and memory safety\n\nDeclared ties, from 9 Jan 2027 to 5 Feb 2027\n- Noor Siddiqui and Amara Okafor: no conflict.\n- Noor Siddiqui and Tomas Lindqvist: no conflict.\n  Quillon Labs and Norrvik Telecom are one employer now, but never were while both worked there.\n- Noor Siddiqui and Farid Haddad: no conflict yet.\n  A tie begins on 1 Oct 2027: they will be colleagues at Oxbow Security and Ferrule Systems, through the takeover of Oxbow Security by Ferrule Systems on 1 Oct 2027.\n- Noor Siddiqui and Hana Kovač: no conflict.\n- Farid Haddad and Amara Okafor: no conflict.\n- Farid Haddad and Tomas Lindqvist: no conflict.\n  Both at Ferrule Systems from 1 Oct 2019 to 31 Jan 2023. Lapsed after 31 Jan 2025.\n- Farid Haddad and Hana Kovač: no conflict.\n- Hana Kovač and Amara Okafor: no conflict.\n  Both at Marlowe University from 4 Sep 2017 to 31 Mar 2021. Lapsed after 31 Mar 2023.\n- Hana Kovač and Tomas Lindqvist: no conflict.\n\nTies count for 24 months after a shared employer, 36 after joint work and 60 after mentoring.\n"}],"limit":2}}