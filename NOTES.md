# Notes
README.md explains the terms that are used here.

## Rules that must always hold
1. If I stay within my plan's share, and the server can save all that's within everyone's shares, none of my lines is shed, whatever my neighbors send, read or have expiring, whatever their plans are and whatever `--backlog` is.
   - A customer's one burst counts as within its share, even at the start of a flood.
   - The disk counts as behind whenever a save is held up: by a disk that fails, by a pause of the server, or by a step of a trim or of expiry that has begun. If two more rounds end before that save does, and the first of them fills `--backlog`, the second sheds for `storage`, so that memory stays bounded.
2. Nobody gets more by creating more sites.
   - This covers the share and the limit on savings. How much of the savings a flood can spend at once may vary. It can't spend its idle siblings' credit, so spread over more sites it can spend more, though never more than a customer with one site.
3. For each of my sites, the stored lines plus the counts in the gap markers equal the lines received, and each marker stands where its lines were.
   - A line is received once it, or its marker, is saved. What the network drops, and what was still in memory at a crash, is on neither side.
4. No more is stored than the budget and the saved credit pay for, and a share that one customer doesn't use goes to those who need it.
5. My broken site doesn't silence my other sites: one that sends far less than a flooding sibling keeps its lines, however long they are. These are the limits.
   - What's over the quiet site's own part can be shed while the reserve fills. It gains half of the share from when lines are first shed, so under `--budget 1000` one customer's reserve holds a line of cost 1,000 after 2 s, and is full after 131 s. It fills more slowly, or never, if the flood stays near the share or comes in spurts that the credit covers, since rule 1 comes first: a round that the credit covers is stored whole, whoever sent it.
   - It can be shed if quiet sites and urgent lines need more at once than the reserve holds. That's half of it while several siblings flood, or while a flood that has turned urgent is borrowing. It may be less for a while after quiet sites or very long lines have drawn on it, if one round's urgent lines just fit in it, or if several sites turn urgent at once.
   - It can be shed if the flood's lines are over half the reserve, or a burst is too small to hold one of them and the quiet line.
   - When the disk is behind, a flooding customer's own share goes to its earliest lines of each round, whatever their site or severity. So any line of a quiet site can then be shed for `storage`.
6. Nobody but me reads my logs, and no text in a line can pass for a marker or for another line.
   - Operators see counts, and can't read lines. A customer that's over its share can tell, from how much it gets, how much of the budget its neighbors left unused.
7. No other account's connections, alone, can keep me from signing in.
8. My site's chatter doesn't drown its rare urgent lines, and calling everything urgent takes nothing from anyone else.
   - The reserve pays for them, so rule 5's limits apply here too, and quiet sites go first.
   - They have to be rare. A site has a second allowance, which counts only its urgent lines, as if those came from a quiet site. One whose lines are all urgent gets just what it would if none were.
   - A site leaves as much in the reserve as it still owes. So one round's urgent lines may take all of it, but a run of them over several rounds, or more than it holds, gets about half.
   - A flood that turns urgent borrows as rare urgent lines would, until its urgent allowance is used up, and repays that from its own part. Meanwhile it's ahead of its siblings by up to about a reserve.
9. A reload loses no line and gives no listed customer extra savings. Reloading unchanged files, however often, changes nobody's share, savings or protection.
10. Once its removal is confirmed, a token can't ask for anything more.
    - An operator whose token is removed by another connection's reload gets no reply to a `RELOAD` that's still waiting its turn, and that one isn't carried out.
11. A trim removes no stored line numbered above its NUMBER, and changes no other log.
12. Once my trim is confirmed, those lines can't be read again, even after a crash.
13. Trimming earns me no credit, and doesn't change `LIMITED`.
14. A token has only the role on its own line.
15. Damage to another log's rows never stops the server, or keeps my undamaged log from being read, as far as the store allows.
    - The store checks rows in blocks, which several logs may share, and it can't search a damaged block. Rows in that block are lost, whoever's they are.
    - A log whose name falls between the block's first row and its last is read by looking up each row. About one lookup in a hundred needs the block too, unless the row was saved after it. So such a log gets `ERR down`, and stops expiring, at many of its older pages, and at most markers of over 100 lines.
    - Its new lines are always saved, and go to a spare table once the block is in their way. A gap that goes on then gets a second marker.

## Other rules that a user would notice
### Sending
- One LF at the end of a datagram is dropped, but a CR isn't.
- A line for a customer that isn't in the accounts file, or a malformed datagram, is only counted in `STATUS`.
- A site's name is never freed, even by a trim. A line in the log `*` is accounted for there, and comes after its site's name and a space, which are then part of the message and of its cost.
- A line's time is when the collector received it. It can be read once it's on disk, normally within 200 ms.
- After a pause of the server, the lines that waited in the socket are one round, which has the whole pause's income. Their time is the pause's end.

### Savings
- Every customer has full credit at each start of the server. So does one that a reload adds, even if an earlier reload removed it.
- What's spent from the reserve while it fills is paid back before the loudest site gets more. A site that's behind its siblings only because its lines were shed may spend half of the reserve, or more for a line that's longer than that.
- Once a customer has saved a whole burst again, none of its sites is behind another. A site that's created before then starts as far behind as any, and with the allowance that it would have if it had been idle.
- When a burst shrinks, what a site holds over its new part goes to its siblings, and then to the customer's credit, as far as two bursts allow. If those can't hold everything, one burst of credit and the sites' own parts come before the reserve, since rule 1 comes first.

### Replies and connections
- In a reply, a message's backslashes, control characters and bytes that aren't UTF-8 are written as `\xHH`. So are those of the name in `TRIMMED`.
- A marker that has grown since a reader saw it is sent again with only the new count. If a trim's NUMBER falls inside a marker, the later lines stay in it. Each part keeps the whole marker's times and `worst`, since nothing more is known of its lines.
- Lines that are shed right after a `storage` marker join it, if it's still waiting to be saved.
- `READ` of a site that has no log, or `SITES` of an unknown customer, gives `OK 0`.
- In `LIMITED`, `shed` and `since` cover each site's current spell, which ends after a minute with nothing shed. Lines shed for `storage` count too. Like `SITES`, it shows only what has been saved.
- A reader that's silent for five minutes, or sends a line of over 1,024 bytes, is disconnected with no reply.
- An account's 64 connections are counted together, whichever of its tokens they used. `TRIM` and `RELOAD` don't wait for the account's turn.

### Trims and expiry
- The `expired` marker takes in older markers, so a site's `shed` falls as its `expired` rises. A log expires in order, so a line that a fast clock dated in the future holds up those after it.
- A trim's NUMBER is any run of digits, so one that's too large for any log gets `ERR range`.
- Trims and expiry go in steps of up to 2,000 rows or 4 MiB, and each step waits up to 200 ms for lines that are being saved. Trims take turns at their steps. A shutdown, or the removal of its token, cuts a trim off with no reply.
- While expiry has work to do, it removes a quarter more than is saved, and extra lines wait for that. It falls behind only if lines within the shares leave it too little time.

### Starting and stopping
- A server may start with no operator, though nobody can then reload it.
- The server doesn't check that `--backlog` fits in its memory.
- A shutdown saves all that was received. If the disk then saves nothing for 10 s, the server gives up and exits with 1.
