# Reviews

## 2027-01-07, after `ring` was added
No bug was found.

### What was tried
- 400 towns, 275 of them to the end of the lease, played through the built program and compared with a
  separate model that reads only what's printed. It checked cash, hours, prices, each wreck's books, the
  calls, `ring`'s list, and that the notebook never changes or drops an answer. That took in about 31,700
  sales, 12,000 rings and 5,500 bolts, with repeats, buried hulls, a full yard and debt.
- 1,500 random seeds with random commands, none of which crashed. With `ring` left out, 300 of them printed
  the same as the program from before the ticket.
- The 21 given cases, README.md's three examples, and keeping a game at a terminal and picking it up.
- Signed, padded and huge numbers, the seed's limits, CR LF, tabs, bytes that aren't text, a 100 MB line,
  a closed input, a full disk, and the game piped into itself.

### For the owner to decide
The program does what NOTES.md says in each of these, but a player might not expect it.
1. **One dollar of debt saves the last week's rent.** In town 20, `bid 1 1350`, `next`, `quit` scores $14.
   Bidding $1,351 for the same wreck scores $163, since a player in debt doesn't pay as the yard closes.
2. **About one call in seven that runs out can't be rung back,** because its car was scrapped that same
   week. In town 1, call 3 runs out in week 1, but `next`, `ring 3` says there's nobody to ring back. The
   ticket doesn't name this case, and the help doesn't mention it. SPEC.md does need the car to be in town.
3. **Ringing back and not selling can send the caller's car to auction.** In town 20, `next`, `ring 2`,
   `next` makes Yuki Voss's '73 Garnet lot 5. So a player can spend an hour on a second chance at a wreck.
4. **A game kept from before the ticket changes if its moves have a line like `ring 1`,** which used to be
   a mistake. In town 20, `next`, `ring 1`, `next` now has five lots in week 3, where it had six, so later
   bids may land on other wrecks, with no warning. Few players will have typed such a line.

## 2027-01-07, a second look, at the pages and the notebook
No bug was found. The four points above still stand.

### What was tried
- 300 towns, 217 of them to week 60, played through the built program and compared with a separate model
  that was given each town's true swaps. It checked what the first review didn't:
  - the Leads and "In town" columns on 75,000 pages, and 17,800 stacks that `bid` picked;
  - 12,700 trials and 4,000 manuals, and that `notes` prints all that follows from them and no more;
  - `town` against `town MODEL` and the calls, and that no page is given for a model before its launch;
  - 3,800 papers, with their launches, favorites and rumors;
  - the closing page's count of swaps, and that no line is over 80 columns.
- That each of those games ends the same when it's replayed without its lookups.
- The opening and closing of 20,000 more seeds, and that a town with no `--seed` replays from its number.
- The 14 cases of the two tickets before `ring`, which still print the same.
- A kept game that's cut off by Ctrl-C or a closed terminal, and one that's ended by `quit` and got back by
  deleting that line. Odd options, and a folder as input.

### For the owner to decide
None of these breaks a written rule, but each can cost a player something.
1. **`sell` with no place robs a shelved assembly though a loose spare is at hand.** In town 1, type
   `bid 2 263 A`, `bid 6 332 B`, `pull nose A`, `pull headlamp B`, `sell 6`. It sells the headlamp off the nose
   in S1, without saying so, and leaves the loose one in S2. Bolting that on takes an hour. `bolt` with no
   place never robs an assembly, so a player may expect the same here.
2. **A robbed assembly's lead hides a whole one that's buried.** In town 186, `bid 3 474 A`, `bid 2 492 A`,
   `look` shows just "FITS A for $630" on call 3. After `move A B`, the same call pays $780.
3. **"crushed in '85" hides what's left to try,** and did so in about one lead in five of the games above.
   In town 8, `bid 2 238 A`, `bid 5 462 B`, `crush B`, `look` shows only that on call 3, which reads as a lost
   sale. Yet `try 3 A`, `sell 3` earns $104. The help does give the leads in this order.
4. **A comma anywhere in a bid is ignored.** In town 7, `bid 3 12,50` pays $1,250 for a lot whose guide is
   $192, though `bid 3 250.00` is refused.

## 2027-01-07, what the owner decided
The first review's four points are settled, and stay as they are. The second review's four have been fixed,
and NOTES.md has the new rules.
