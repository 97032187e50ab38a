Buy wrecks, sell their parts to the people who call, and end the lease rich.
You work one week of each season, so the town ages a year in four turns.

  bid 2 250 [A]    Make your one sealed bid on lot 2. A win goes on stack A, or
                   on a quiet one. Rivals bid within a quarter of the guide.
  sell 7 [A]       Sell caller 7 a part that's known to fit. Off a hull, that
                   takes as long as pulling it. Off the shelf, it takes no time.
  ring 7           Reopen call 7, which ran out last week, for this week.   1 h
                   It works once, and they pay no more than the usual price.
  ring             List the calls that you can ring back.
  try 7 A          Try the part at A on caller 7's car.                     2 h
  try door S1 B    Try the door in slot S1 on the hull at B.                2 h
  try mirror A S1  Try the mirror at A on the door in slot S1.              2 h
  manual wren      Learn what a model shares with its maker's          $90, 3 h
                   earlier ones. Only a trial finds a swap between makers.
  pull engine A    Move a part to the shelf, from a hull or an assembly.  1-4 h
  bolt starter S1  Put a starter that's known to fit on the engine in S1. 1-2 h
                   It takes a loose one (1 h), or else a top hull's (2 h). To
                   choose, or to rob another assembly: bolt starter S2 S1
  move A B         Lift the top hull of stack A onto stack B.               1 h
  crush A          Sell a hull for its weight. A slot is emptied at once.   1 h
  next             Pay the rent and go on to the next week.
  quit             Pay this week's rent, scrap what's left and end the game.

  look   town [MODEL]   notes [MODEL or PART]   books   help

A to D are the tops of your stacks, and S1 to S10 are the shelf. A place in
parentheses, like (A1), is buried: move what's on top before you touch it.

A call waits 0 to 2 more weeks. Its leads are what's known to FIT, or else a lot
that has the part, or else the year that you crushed one and what's left to try.
A + means that there are more places. Of equal offers, leads and sell take a
loose part first, then one on a shelved assembly, and then a hull's.
If a buried part fits and fetches more, a second line says so: or (A1) for $780

"Eas G Nrh Dm" is a whole car, and a dot is a part that's ruined or gone:
  Engine $420, 4 h, carrying the alternator $130 and starter $110
  Gearbox $380, 3 h
  Nose $240, 3 h, carrying the radiator $140 and headlamp $90
  Door $190, 2 h, carrying the mirror $70
An assembly is sold with whatever is still on it, and fetches less without.
In the books, a component that you bolted on earns its own wreck a share.
"In town 12 +30" means 12 cars of that model, and 30 more that you know to
share a part with it. Makers have habits, so old swaps hint at new ones.
