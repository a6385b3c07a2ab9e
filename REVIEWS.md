# Reviews

## 2027-01-08: a third review, of busy readers, short lines and damaged files
The program hadn't changed since the second review. These runs were on four cores, with a disk on which `dd` wrote 1.2 GB a second, synced.

### Bugs, all since fixed
1. **One customer's reading sheds the lines of a neighbor that's within its share.** The customers were ann, bob and cy, with `--budget 20000000` and the default backlog. ann's site had 2,000 lines of 200 bytes. On each of her 64 connections she sent 10,000 `READ`s of it without waiting for the replies, and read those as they came. Meanwhile bob sent 20,000 lines of cost 200 a second, which is 60% of his share. Nobody flooded and no datagram was dropped, so by rule 1 all should be stored. 312,726 of 1,200,000 were shed for `storage` in 60 s, and 439,695 of 1,600,000 in a run of 80 s. cy's few lines took up to 55 s to become readable, and `STATUS` said `disk=ok`.
   - Without ann's reading, bob lost none, and cy's lines took 0.14 s at most. He also lost none when her 64 connections each waited for a reply before asking again.
   - With 32 connections he lost none in 60 s, but cy's lines took up to 28 s.
   - With `--budget 10000000 --backlog 2000000`, and bob at half the rate, he lost 182,644 of 600,000.
2. **A flood of short lines sheds a neighbor's lines within its share, at a budget far below what the disk can write.** There were 1,000 customers, with `--budget 20000000` and the default backlog. For 60 s, ann sent 250,000 lines of 40 bytes a second, over 100 sites with 20-byte names. bob sent 80 lines of cost 200 a second, which is 80% of his share. The budget was a sixtieth of the disk's speed, as README.md advises, and no datagram was dropped, so by rule 1 all 4,800 should be stored. In two runs, 500 and 68 were shed for `storage`, and a third customer's lines took up to 11 s to become readable. The server wrote about 50 MB a second at most.
   - When ann's flood was 20,000 lines of 2,000 bytes a second, which costs more, the server wrote 80 MB a second and bob lost none.
   - He lost none in three floods of short lines under `--budget 10000000`. But in one of them, of 200,000 empty lines a second over 1,000 sites, the third customer's lines took up to 17 s.
3. **One damaged row makes the whole server panic, and a trim of it gets no reply.** The server was stopped with 500,000 lines stored, and one bit was flipped in a row a megabyte or more into a `.table` file in data/store. It then started, and a `READ` that reached the row rightly gave `ERR down`. A trim should give that too, and leave the connection open. An expiry or a save should report the fault, while other customers' logs stay readable.
   - With `--keep 1s`, the server panicked with "the task gave up" and exited with 101, 10 s after it started. It did so again after a restart. Neither time did it name the damaged file.
   - Without `--keep`, and with the damage in the last line of bob's blog, it panicked in the same way as soon as blog had a line shed. A line of cy's that was sent with that one was lost, with no marker.
   - A `TRIM` that reached the row had its connection reset, each time that it was repeated.

### A question for the owner, since decided
1. **Should README.md say how many open files the logs need?** The server holds about 20 for each GB stored, and logs are kept forever by default. Under `ulimit -n 256`, saves began to fail at 11.5 GB, and over 75,000 lines within their customer's share were shed for `storage`. `STATUS` said `disk=failing`, and standard error said to raise the limit. At that rate a limit of 1,024 would last for about 50 GB. **Decided:** yes, and it now does.

### What else was tried
The built program gave right answers for:
- **Stored data:** a table that was missing or cut short, and a missing journal, none of which it starts on; a folder that was moved or removed while in use; 14 pauses of 12 s or 35 s during an expiry; and a shutdown that took 56 s to save 8,000,000 waiting lines.
- **Load:** 1,000,000 sites among 2,000 customers, through a reload, a restart and their expiry; strangers in every one of the listener's slots; and 64 connections full of `SITES`.
- **Edges:** the largest budget, burst and weight together; `--keep` from 1 ms to 292 years; the longest and empty messages; and clients that close their sending side after a command.
- **Markers:** 23,000 lines of mixed sizes and severities, followed while they were shed and expired, with each row's number, count, text and `worst` checked against what was sent.

In a simulation with a small store, trimmed text was gone from the data files within five hours, even with a restart every four. That wasn't tried on a large store.

## 2027-01-08: a second review, after plans, reloads and trims
### Bugs, both since fixed
1. **Expiring one customer's long lines sheds the lines of a neighbor that's within its share.** ann's shop had 40,000 stored lines of 60,000 bytes (random hex), all over a minute old. The server was started on that data with `--budget 10000000 --backlog 2000000 --keep 60s`, and bob, the only other customer, sent 10,000 lines of cost 400 a second for 25 s, which is 80% of his share. The disk was healthy and no datagram was dropped, so by rule 1 all 250,000 should be stored. In three runs, 34,224, 20,129 and 32,241 were shed for `storage`. None was shed without `--keep`, or when ann removed the same lines with `TRIM shop 40000`.
   - With the default backlog, `--budget 40000000` and 40,000 lines a second, bob lost 8,044, and his lines were saved over 4 s late. Without `--keep` he lost none.
   - It needs no restart. With `--budget 10000000 --burst 60s --backlog 1000000 --keep 30s`, ann stored 7,200 such lines within a few seconds, and when they expired bob lost 2,006 at 10,000 a second. With twice that backlog he lost none.
   - The 40,000 lines' expiry also took the process to 154 MB under `STET_MEMORY=96M --budget 100000 --backlog 1000000`. Under `64M`, it reset bob's connection.
2. **A token with a role that doesn't exist is accepted, and gets the rights of its name's other token.** The accounts file had `ann 0 A`, `ops 1 B` and `ops 1 C`, with C signed in. Its last line was changed to `ops 2 C`, and `ann 9 D` was added. A role is 0 or 1, so `RELOAD` should give `ERR accounts`, as it does for `bob 2 E`, and a start should exit with 2. At the least C's connection should close, since its token no longer has the same role. The reload succeeded, C's connection stayed open and could still `RELOAD`, and D could `TRIM` ann's log. The server also started on that file.

### A question for the owner, since decided
1. **Should a name's logs pass to whoever has that name next?** bob was removed by one reload, and a later one added `bob` with a new token, which then read the first bob's lines. That's as the ticket asked, but an operator who reuses a name for another person gives away the logs, with no warning in `RELOADED`. An operator can't remove a departed customer's logs either, except by `--keep`, or by giving the name a token and trimming each site with it. **Decided:** they still do, and README.md warns of it.

### What else was tried
The built program gave right answers for:
- **Trims:** odd numbers and names, and names that begin alike; 3,000,000 lines, and reads afterwards; 60 trims of one log at once; a trim beside 64 others and 100,000 lines a second; and one cut off by a kill, a shutdown, a removed token or a disk that refused writes. Trimmed text was still in the data files after a restart, as README.md warns.
- **Reloads:** plans with CR LF, a byte order mark, tabs and bad weights; files that were empty, missing, cut short or behind a link that moved; and a change of plan every second through a flood, in which a quiet site and rare urgent lines lost nothing.
- **Load:** floods beside 20,000 idle customers, which divided the budget by weight; 64 readers with 100 large pages each in line, beside a neighbor at 80% of its share; expiring 3,000,000 short lines under `--backlog 100000`; and a minute of floods, expiry, 2,000 trims, 120 reloads and 19 kills, with every page checked against its numbers and the confirmed trims.

## 2027-01-08: an independent review
### Bugs, both since fixed
1. **A pause of the server shed the lines of a customer within its share.** With two customers and `--budget 40000`, bob sent 90 lines of cost 200 a second, which is 90% of his share, and the server was stopped for 30 s with SIGSTOP. No datagram was dropped, so by rule 1 all 2,970 lines should be stored. 689 were shed as `over_share`. With `--burst 1s`, a pause of 10 s did it.
2. **A quiet site was silenced for as long as a flood lasted, if other sites were sending too.** One customer had 300 idle sites. By rule 5, its quiet sites should keep their lines once the reserve has had time to fill.
   - With `--budget 1000`, five sites each sent 50 lines of cost 80 a second. From 30 s on, blog sent a line of cost 500 every 10 s. It lost 10 of 10.
   - With `--budget 10000`, one site sent three times the share, and twenty each sent a line of cost 3,000 every 7.5 s. The twenty lost 32 of 267, while the flood stored 16 times as much as each of them.

### Questions for the owner, all since decided
The measurements are of the program as it was then. The first four had one customer, and ran for two minutes.
1. **Is a larger burst a larger share?** A flood can't spend an idle sibling's part of the second burst, and more sites make that part smaller. With `--budget 10000`, one idle site, and 3,000 lines of cost 100 every 30 s, one site stored 6,039 lines, and 100 sites stored 7,800. A customer's only site can spend both bursts, so no number of sites beats that. Ending the difference means giving up the sites' own credit. **Decided:** no. Rule 2 covers the share and the limit on savings.
2. **Should rule 5 come before a flooding customer's credit?** Today a round that the credit covers is stored whole, whoever sent it. The other way is to withhold credit from a customer that was just limited. **Decided:** such a round is still stored whole.
   - With `--budget 10000` and 300 idle sites, one site used up the savings and then sent exactly the share. A sibling with a line of cost 5,000 every 10 s lost 8 of 10.
   - With `--budget 100000`, two sites each sent 1 MB every 5 s, half a second apart. The first stored 11,612 lines, and the second 2,382.
3. **Should the reserve be larger?** It's 65,600 bytes at any budget, and idle sites hold most of the second burst. **Decided:** its size stays.
   - With `--budget 100000`, 300 idle sites and a flood, a site that sent 200 KB at once every 30 s lost 540 of 800 lines.
   - With `--budget 10000 --burst 0s`, 300 idle sites and a flood of lines of cost 65,000, a site with a line of cost 50,000 every 20 s lost 3 of 5.
4. **Should severity count across rounds?** With `--budget 1000`, a site that flooded with `debug` lines of cost 200 stored 736 lines, and none of its ten `emerg` lines of cost 1,000. Keeping those would take a reserve for severe lines. **Decided:** yes, and a site now keeps its rare urgent lines.
5. **Should markers and names be charged for?** A flood over 1,000 sites with 250-byte names wrote 11 MB a second to the disk under `--budget 2000`, since each site's marker and account are saved in every round. Saving markers less often would cut that, and lose more of the count in a crash. **Decided:** they stay free, and README.md says what they add.
6. **Should a line dated in the future hold up expiry?** In a simulation with `--keep 1m`, a line arrived while the clock was ten days fast. Once the clock was put right, neither it nor its site's next line expired. Expiring them would also let a clock that's wrongly set back remove good lines. **Decided:** it still does.
7. **Should a customer's connections be limited, and the backlog fit the memory?** Under `STET_MEMORY=1G`, a customer that asked for large pages on 1,500 connections and read none held up other readers for 50 s, though no line was lost. Under `STET_MEMORY=128M`, which is less than README.md asks for, the server starts, and a flood then fills memory and resets readers. The other way round, `--budget 2000000 --backlog 10000` is accepted, and a customer at 40% of its share then lost 4,500 of 6,000 lines on a healthy disk. **Decided:** an account now has 64 connections, and a healthy disk sheds nothing. The backlog still isn't checked against the memory.
8. **Should a site's name ever be freed?** Past 1,000 names, all new sites share `*` and nothing protects them from each other. With `--budget 10000`, one that flooded cost another all ten of its `emerg` lines. **Decided:** no.

### What else was tried
The built program gave right answers for floods of 790,000 short lines and of 1 GB of long ones a second beside a quiet customer; 20,000 customers; 300 busy readers in a flood; reading and expiring a log of 8 million lines; expiring the longest lines; `--burst 0s` on a busy machine; kills and a shutdown in a flood; a journal cut short; a second copy on either port, or on the same data through a link; a repeated token; and empty datagrams, bad UTF-8 and overlong commands. The meters were also run on 4,000 mixes of flooding, quiet and idle sites.
