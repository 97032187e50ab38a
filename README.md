# The Salvage Yard

A terminal game. You run a cramped car scrapyard from 1985 to 1999: bid on wrecks, stack the hulls,
sell their parts to the people who call, and crush what you can't keep. Three makers quietly share
parts between their models, and manuals and trial fittings fill your notebook with what fits what.
The town's new cars are its customers and wrecks ten years on. Your score is the cash that's left.

## Playing

    stet build
    tmp/main             # a new town
    tmp/main --seed 7    # the same town each time

Type one command on each line, and `help` for the list. In town 7, try this:

    bid 3 250
    sell 2
    manual zonda
    next
    sell 4
    notes

That buys a wrecked Zonda and sells its door. Its manual shows that the nose also fits a Flurry, whose
owner calls the next week. `town` shows who will be calling in years to come, and `books` shows which
wrecks have paid. A game is 60 weeks, one for each season.

The game saves nothing, but a seed and its commands always replay. To keep a game, start it like this
each time, and leave by Ctrl-D, since `quit` would be replayed too:

    touch moves; { cat moves; tee -a moves; } | tmp/main --seed 7

## What's proved
- No part is in two sales, alone or inside an assembly. A sale lists exactly the parts that left, and
  nothing that's sold, crushed or ruined comes back into stock.
- What fits what never changes during a game, and everything that's sold fits the buyer's model.
- Every call on the list, and every buyer, is a car in town. A call is closed by its sale.
- No part comes off a hull that has another on top of it.
- When the notebook says that a part fits or won't fit, it's right.
- No stack is over three high. Your hours stay between 0 and 12, and only a new week adds any.
- Your cash matches the books, only the rent can put you in debt, and a refused move changes nothing.

## What's only tested
- That fair moves are allowed, at the right prices and hours, and that a shelf slot holds one piece.
- That the notebook draws its conclusions from your trials, and that the rumors are true.
- How the town ages, how commands are read, and all that's printed.
- The balance: simple players show that crushing alone fails, and that learning swaps and keeping
  young wrecks pay.

Indexes and arithmetic that aren't proved safe are checked at run time.
