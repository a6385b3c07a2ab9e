# Reviews

## 2027-01-08: a second review, after plans, reloads and trims
### Bugs
1. **Expiring one customer's long lines sheds the lines of a neighbor that's within its share.** ann's shop had 40,000 stored lines of 60,000 bytes (random hex), all over a minute old. The server was started on that data with `--budget 10000000 --backlog 2000000 --keep 60s`, and bob, the only other customer, sent 10,000 lines of cost 400 a second for 25 s, which is 80% of his share. The disk was healthy and no datagram was dropped, so by rule 1 all 250,000 should be stored. In three runs, 34,224, 20,129 and 32,241 were shed for `storage`. None was shed without `--keep`, or when ann removed the same lines with `TRIM shop 40000`.
   - With the default backlog, `--budget 40000000` and 40,000 lines a second, bob lost 8,044, and his lines were saved over 4 s late. Without `--keep` he lost none.
   - It needs no restart. With `--budget 10000000 --burst 60s --backlog 1000000 --keep 30s`, ann stored 7,200 such lines within a few seconds, and when they expired bob lost 2,006 at 10,000 a second. With twice that backlog he lost none.
   - The 40,000 lines' expiry also took the process to 154 MB under `STET_MEMORY=96M --budget 100000 --backlog 1000000`. Under `64M`, it reset bob's connection.
2. **A token with a role that doesn't exist is accepted, and gets the rights of its name's other token.** The accounts file had `ann 0 A`, `ops 1 B` and `ops 1 C`, with C signed in. Its last line was changed to `ops 2 C`, and `ann 9 D` was added. A role is 0 or 1, so `RELOAD` should give `ERR accounts`, as it does for `bob 2 E`, and a start should exit with 2. At the least C's connection should close, since its token no longer has the same role. The reload succeeded, C's connection stayed open and could still `RELOAD`, and D could `TRIM` ann's log. The server also started on that file.

### A question for the owner
1. **Should a name's logs pass to whoever has that name next?** bob was removed by one reload, and a later one added `bob` with a new token, which then read the first bob's lines. That's as the ticket asked, but an operator who reuses a name for another person gives away the logs, with no warning in `RELOADED`. An operator can't remove a departed customer's logs either, except by `--keep`, or by giving the name a token and trimming each site with it.

### What else was tried
The built program gave right answers for:
- **Trims:** odd numbers and names, and names that begin alike; 3,000,000 lines, and reads afterwards; 60 trims of one log at once; a trim beside 64 others and 100,000 lines a second; and one cut off by a kill, a shutdown, a removed token or a disk that refused writes. Trimmed text was still in the data files after a restart, as README.md warns.
- **Reloads:** plans with CR LF, a byte order mark, tabs and bad weights; files that were empty, missing, cut short or behind a link that moved; and a change of plan every second through a flood, in which a quiet site and rare urgent lines lost nothing.
- **Load:** floods beside 20,000 idle customers, which divided the budget by weight; 64 readers with 100 large pages each in line, beside a neighbor at 80% of its share; expiring 3,000,000 short lines under `--backlog 100000`; and a minute of floods, expiry, 2,000 trims, 120 reloads and 19 kills, with every page checked against its numbers and the confirmed trims.

## 2027-01-08: an independent review
### Bugs, both since fixed
1. **A pause of the server shed the lines of a customer within its share.** With two customers and `--budget 40000`, bob sent 90 lines of cost 200 a second, which is 90% of his share, and the server was stopped for 30 s with SIGSTOP. No datagram was dropped, so by rule 1 all 2,970 lines should be stored. 689 were shed as `over_share`. With `--burst 1s`, a pause of 10 s did it.
2. **A quiet site was silenced for as long as a flood lasted, if other sites were sending too.** One customer had 300 idle sites. By rule 5, its quiet sites should keep their lines once the reserve has had time to fill.
   - With `--budget 1000`, five sites each sent 50 lines of cost 80 a second. From 30 s on, blog sent a line of cost 500 every 10 s. It lost 10 of 10.
   - With `--budget 10000`, one site sent three times the share, and twenty each sent a line of cost 3,000 every 7.5 s. The twenty lost 32 of 267, while the flood stored 16 times as much as each of them.

### Questions for the owner, all since decided
The measurements are of the program as it was then. The first four had one customer, and ran for two minutes.
1. **Is a larger burst a larger share?** A flood can't spend an idle sibling's part of the second burst, and more sites make that part smaller. With `--budget 10000`, one idle site, and 3,000 lines of cost 100 every 30 s, one site stored 6,039 lines, and 100 sites stored 7,800. A customer's only site can spend both bursts, so no number of sites beats that. Ending the difference means giving up the sites' own credit. **Decided:** no. Rule 2 covers the share and the limit on savings.
2. **Should rule 5 come before a flooding customer's credit?** Today a round that the credit covers is stored whole, whoever sent it. The other way is to withhold credit from a customer that was just limited. **Decided:** such a round is still stored whole.
   - With `--budget 10000` and 300 idle sites, one site used up the savings and then sent exactly the share. A sibling with a line of cost 5,000 every 10 s lost 8 of 10.
   - With `--budget 100000`, two sites each sent 1 MB every 5 s, half a second apart. The first stored 11,612 lines, and the second 2,382.
3. **Should the reserve be larger?** It's 65,600 bytes at any budget, and idle sites hold most of the second burst. **Decided:** its size stays.
   - With `--budget 100000`, 300 idle sites and a flood, a site that sent 200 KB at once every 30 s lost 540 of 800 lines.
   - With `--budget 10000 --burst 0s`, 300 idle sites and a flood of lines of cost 65,000, a site with a line of cost 50,000 every 20 s lost 3 of 5.
4. **Should severity count across rounds?** With `--budget 1000`, a site that flooded with `debug` lines of cost 200 stored 736 lines, and none of its ten `emerg` lines of cost 1,000. Keeping those would take a reserve for severe lines. **Decided:** yes, and a site now keeps its rare urgent lines.
5. **Should markers and names be charged for?** A flood over 1,000 sites with 250-byte names wrote 11 MB a second to the disk under `--budget 2000`, since each site's marker and account are saved in every round. Saving markers less often would cut that, and lose more of the count in a crash. **Decided:** they stay free, and README.md says what they add.
6. **Should a line dated in the future hold up expiry?** In a simulation with `--keep 1m`, a line arrived while the clock was ten days fast. Once the clock was put right, neither it nor its site's next line expired. Expiring them would also let a clock that's wrongly set back remove good lines. **Decided:** it still does.
7. **Should a customer's connections be limited, and the backlog fit the memory?** Under `STET_MEMORY=1G`, a customer that asked for large pages on 1,500 connections and read none held up other readers for 50 s, though no line was lost. Under `STET_MEMORY=128M`, which is less than README.md asks for, the server starts, and a flood then fills memory and resets readers. The other way round, `--budget 2000000 --backlog 10000` is accepted, and a customer at 40% of its share then lost 4,500 of 6,000 lines on a healthy disk. **Decided:** an account now has 64 connections, and a healthy disk sheds nothing. The backlog still isn't checked against the memory.
8. **Should a site's name ever be freed?** Past 1,000 names, all new sites share `*` and nothing protects them from each other. With `--budget 10000`, one that flooded cost another all ten of its `emerg` lines. **Decided:** no.

### What else was tried
The built program gave right answers for floods of 790,000 short lines and of 1 GB of long ones a second beside a quiet customer; 20,000 customers; 300 busy readers in a flood; reading and expiring a log of 8 million lines; expiring the longest lines; `--burst 0s` on a busy machine; kills and a shutdown in a flood; a journal cut short; a second copy on either port, or on the same data through a link; a repeated token; and empty datagrams, bad UTF-8 and overlong commands. The meters were also run on 4,000 mixes of flooding, quiet and idle sites.
