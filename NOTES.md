# Notes

## Open questions about the spec
REVIEWS.md has measurements for several of these, and some further choices for the owner.
- **What is a fair share?** I took it to be the budget divided equally among the customers that the operator lists, counted in the bytes of each message as it's stored, plus 64. There are no weights.
- **Should the budget bound the disk's bytes?** It bounds the lines' costs. The 64 bytes are flat, though a line's row holds its customer's and its site's names, and markers are free. So empty lines from a site with a very long name take several times their cost on disk, and a flood over 1,000 sites rewrites 1,000 markers in each round.
- **What if the disk can't keep up, or fails?** "Never has a line shed" can't then hold in bounded memory. Lines wait in memory. Once `--backlog` is waiting from earlier rounds, each customer is sure of an equal part of that room, and what doesn't fit is shed with a marker that says so.
- **When is a line "received"?** UDP has no acknowledgment. A line counts once it, or its marker, is saved. What the network drops, and what was still in memory at a crash, is in neither side of the account.
- **How long are logs kept?** The spec doesn't say, so forever, unless the operator passes `--keep`. Expired lines become a marker, so that rule 3 still holds.
- **How much does rule 5 promise?** The spec only says that sites share. I took it that a site which sends far less than a flooding sibling keeps its lines, however long they are. What's over the site's own part can still be shed:
  - while the reserve fills, which may never happen if the flood stays near the share or comes in spurts that the credit covers, since rule 1 comes first;
  - if quiet sites need more at once than the reserve holds, which is half of it while several siblings flood;
  - if the flood's lines are over half the reserve, or a burst is too small to hold one of them and the quiet line.
- **Does rule 2 cover bursts?** I took it to cover the share and the limit on savings. A flood can't spend its idle siblings' credit, so spread over more sites it can spend more of the savings at once, though never more than a customer with one site.
- **Who may send?** The spec has servers tag the lines, so the tags are believed. The UDP port belongs on a network that only those servers can reach.

## Rules that must always hold
1. If I stay within my fair share and the disk keeps up, none of my lines is shed, whatever my neighbors send and whatever `--backlog` is.
2. Nobody gets more by creating more sites.
3. For each of my sites, the stored lines plus the counts in the gap markers equal the lines received, and each marker stands where its lines were.
4. No more is stored than the budget and the saved credit pay for, and a share that one customer doesn't use goes to those who need it.
5. My broken site doesn't silence my other sites.
6. Nobody but me reads my logs, and no text in a line can pass for a marker or for another line.
7. No other account's connections, alone, can keep me from signing in.
8. My site's chatter doesn't drown its rare urgent lines, and calling everything urgent takes nothing from anyone else.

## Other rules that a user would notice
- A customer has up to 1,000 sites, and a name is never freed. Lines for further sites go to its log `*`, each after its site's name and a space, and are accounted for there. Those are then part of the message, and of its cost.
- A line for a customer that isn't in the accounts file, or a malformed datagram, is only counted in `STATUS`. A removed customer's logs stay, and come back with the name.
- One LF at the end of a datagram is dropped, but a CR isn't. In a reply, a message's backslashes, control characters and bytes that aren't UTF-8 are written as `\xHH`.
- A line's time is when the collector received it. It can be read once it's on disk, normally within 200 ms.
- After a pause of the server, the lines that waited in the socket are one round, which has the whole pause's income. Their time is the pause's end.
- A marker that has grown since a reader saw it is sent again with only the new count. Its times and `worst` still cover the whole marker.
- `READ` of a site that has no log, or `SITES` of an unknown customer, gives `OK 0`.
- Operators see counts, and can't read lines.
- A customer that's over its share can tell, from how much it gets, how much of the budget its neighbors left unused.
- In `LIMITED`, `shed` and `since` cover each site's current spell, which ends after a minute with nothing shed. Lines shed for `storage` count too. Like `SITES`, it shows only what has been saved.
- The `expired` marker takes in older markers, so a site's `shed` falls as its `expired` rises. A log expires in order, so a line that a fast clock dated in the future holds up those after it.
- Once a customer has saved a whole burst again, none of its sites is behind another. A site that's created before then starts as far behind as any, and with the allowance that it would have if it had been idle.
- Every customer starts with full credit, at each start of the server.
- A shutdown saves all that was received. If the disk then saves nothing for 10 s, the server gives up and exits with 1.
- A reader that's silent for five minutes, or sends a line of over 1,024 bytes, is disconnected with no reply.
