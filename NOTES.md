# Notes

## Open questions about the spec
- **What is a fair share?** I took it to be the budget divided equally among the customers that the operator lists, counted in bytes as the lines arrive. There are no weights.
- **What if the disk can't keep up, or fails?** "Never has a line shed" can't then hold in bounded memory. Lines wait in memory, each customer is sure of an equal part of that room, and what doesn't fit is shed with a marker that says so.
- **When is a line "received"?** UDP has no acknowledgment. A line counts once it, or its marker, is saved. What the network drops, and what was still in memory at a crash, is in neither side of the account.
- **Who may send?** The spec has servers tag the lines, so the tags are believed. The UDP port belongs on a network that only those servers can reach.

## Rules that must always hold
1. If I stay within my fair share, none of my lines is shed, whatever my neighbors send.
2. Nobody gets more by creating more sites.
3. For each of my sites, the stored lines plus the counts in the gap markers equal the lines received, and each marker stands where its lines were.
4. No more is stored than the budget and the saved credit pay for, and a share that one customer doesn't use goes to those who need it.
5. My broken site doesn't silence my other sites.
6. Nobody but me reads my logs, and no text in a line can pass for a marker or for another line.
