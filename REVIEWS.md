# Reviews

## 2027-01-07, after `ring` was added
No bug was found.

### What was tried
- 400 towns, 275 of them to the end of the lease, played through the built program and compared with a
  separate model that reads only what's printed. It checked cash, hours, prices, each wreck's books, the
  calls, `ring`'s list, and that the notebook never changes or drops an answer. That took in about 31,700
  sales, 12,000 rings and 5,500 bolts, with repeats, buried hulls, a full yard and debt.
- 1,500 random seeds with random commands, none of which crashed. With `ring` left out, 300 of them printed
  the same as the program from before the ticket.
- The 21 given cases, README.md's three examples, and keeping a game at a terminal and picking it up.
- Signed, padded and huge numbers, the seed's limits, CR LF, tabs, bytes that aren't text, a 100 MB line,
  a closed input, a full disk, and the game piped into itself.

### For the owner to decide
The program does what NOTES.md says in each of these, but a player might not expect it.
1. **One dollar of debt saves the last week's rent.** In town 20, `bid 1 1350`, `next`, `quit` scores $14.
   Bidding $1,351 for the same wreck scores $163, since a player in debt doesn't pay as the yard closes.
2. **About one call in seven that runs out can't be rung back,** because its car was scrapped that same
   week. In town 1, call 3 runs out in week 1, but `next`, `ring 3` says there's nobody to ring back. The
   ticket doesn't name this case, and the help doesn't mention it. SPEC.md does need the car to be in town.
3. **Ringing back and not selling can send the caller's car to auction.** In town 20, `next`, `ring 2`,
   `next` makes Yuki Voss's '73 Garnet lot 5. So a player can spend an hour on a second chance at a wreck.
4. **A game kept from before the ticket changes if its moves have a line like `ring 1`,** which used to be
   a mistake. In town 20, `next`, `ring 1`, `next` now has five lots in week 3, where it had six, so later
   bids may land on other wrecks, with no warning. Few players will have typed such a line.
