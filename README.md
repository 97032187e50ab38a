# The Salvage Yard

A terminal game. You run a cramped car scrapyard from 1985 to 1999: bid on wrecks, stack the hulls,
sell their parts to the people who call, and crush what you can't keep. Three makers quietly share
parts between their models, and manuals and trial fittings fill your notebook with what fits what.
The town's new cars are its customers and wrecks ten years on. Your score is the cash that's left.

## Playing

    stet build
    tmp/main             # a new town
    tmp/main --seed 7    # the same town each time

Type one command on each line, and `help` for the list. In town 7, try this:

    bid 3 250
    sell 2
    manual zonda
    next
    sell 4
    notes

That buys a wrecked Zonda and sells its door. Its manual shows that the nose also fits a Flurry, whose
owner calls the next week. `town` shows who will be calling in years to come, and `books` shows which
wrecks have paid. A game is 60 weeks, one for each season.

An engine, nose or door that lacks a component fetches less, but once it's on the shelf you can bolt on
a spare that's known to fit. `try alternator B S1` finds out whether one does. In town 3:

    bid 1 210 A
    bid 3 190 B
    pull engine A
    bolt alternator B S1
    sell 1

The whole engine fetches $785, and the books credit $154 of it to the alternator's wreck.

A caller who gave up last week can be rung back, once, for an hour of your time. They wait just this
week, and pay no more than the usual price. `ring` alone lists them. In town 20:

    next
    ring
    ring 1
    bid 3 297
    sell 1

June Judd had offered $426 for a door, and now pays $260. If a caller's car has gone to auction, there's
nobody to ring.

The game saves nothing, but a seed and its commands always replay. To keep a game, start it like this
each time, and leave by Ctrl-D, since `quit` would be replayed too:

    echo >> moves; { cat moves; tee -a moves; } | tmp/main --seed 7

## What's proved
Parts
- No part is in two sales, alone or inside an assembly. A sale lists exactly the parts that left, and
  nothing that's sold, crushed or ruined comes back into stock. A lot can't be bought twice.
- When a buyer's car comes to auction, the parts that you sold them are ruined.
- Nothing is put back on a hull, a shelf slot holds one piece, and no part is left on a hull that has gone.
- Bolting moves just the component that you named, so it never makes, loses or copies a part. It's
  allowed only if that's known to fit, and every component on a shelved assembly does fit its model.
- `bolt` with no place picks a spare that's known to fit, if there is one: the loose one in the lowest
  slot, or else the first top hull's. It never robs a shelved assembly.
- What fits what never changes during a game, and everything that's sold fits the buyer's model,
  including each part of a rebuilt assembly.
- When the notebook says that a part fits or won't fit, it's right. A trial uses the part that you
  named, on the caller's car, the stack's top hull or the model of the slot's assembly, and its answer
  is written down.

Stacks
- No part comes off a hull that has another on top of it, and no stack is over three high.
- A new hull goes on top, only a top hull is moved, and a hull leaves only by being crushed.

Calls and the auction
- Every open call comes from a car in town, and so does every buyer. Each open call is among the week's
  calls, under a number of its own. A sale closes its own call, and no other.
- A call is rung back once at most, and is never paid for twice.
- Only a call that was still open as last week ended can be rung back. That takes 1 hour, and reopens it
  with the same number and part. No other call is touched. That it closes again as the week ends is
  only tested.
- Ringing back never raises a caller's offer. An offer above the usual price drops to that price, and
  any other stays as it was.
- `sell` with no place picks an uncovered part that's known to fit, if there is one. No other such part
  fetches more, and the shelf wins a tie. It never robs a shelved assembly while a loose part is known
  to fit.
- If any part in the yard is known to fit a call, then its first lead or the buried part that's picked for
  a second line fetches most. That part is known to fit, is at the place given, and fetches more than the
  first lead. That the page prints them is only tested.
- Each week has a lot for every car that left the road, of the same model and year.
- The only cars in town that raise a lot's guide price are those of its own model that are 7 or older.
  Rivals bid within a quarter of the guide, and a tie goes to them.

Cash and hours
- A bid, a sale, a trial, a manual and the work of pulling, bolting, moving and crushing are each allowed
  exactly when the rules say, and take their stated cash and hours. A caller pays what they offered,
  or less in proportion if a component is missing.
- Every dollar from parts or scrap is credited to exactly one wreck, which had a part or its hull in that
  deal, and no share is negative. A bolted component earns its wreck a share by usual price, or as scrap
  by weight, rounded down, and the assembly's wreck gets the rest.
- The manual of a maker's first model is never sold, and that's the reason given, even if you're short
  of cash or hours.
- Your hours stay between 0 and 12, and only a new week adds any.
- Your cash matches the books, and only the rent can put you in debt. If you type `next` while you're in
  debt, you're evicted. Otherwise the lease ends after week 60.
- Closing the yard scraps all that's in it, and no command is carried out after that.
- Each week's rent is paid once, as you end that week or quit in it, unless you're already in debt.
  Quitting in week 60 leaves exactly the cash that `next` would.
- A command that's refused changes nothing, and nor does looking something up.

The proofs are about the moves themselves. That your line makes the move you meant, and that the screen
shows the result truly, are only tested. Nor do the proofs rule out a crash. They take as given the
parts' prices, weights and hours, what a hull or a piece is worth as scrap, the calendar, and the order
in which the models were launched.

The compiler also checks that only trials, manuals, the paper and the final reckoning can look up what
really fits, and that a rival's bid stays sealed until you make yours.

## What's only tested
- How a line is read, that each command makes the move it names, and all that's printed. In random
  play, the calls, lots, stacks, shelf and notes on the page are compared with the game.
- That a sum's commas may only mark the thousands. Every placing of them in up to eight digits is tried.
- The leads, on the week's page and on `ring`'s list: their second lines, and which slot or stack comes
  first in a tie, there and for `sell`. In crowded yards, they're compared with a plain model.
- That no line of leads is over 19 columns, and no line of a table of calls is over 80.
- That every call that ran out last week can be rung back if its car is still in town, and that `ring`
  lists just those. In whole leases of random ringing and selling, the calls, the offers and the answers
  to `ring` are compared with a plain model.
- Which stack `bid` picks when you name none. It's only proved to pick one with room, if there is one.
- Which refusal `bolt` or a trial on a slot gives when several apply. In random play, the answers to
  `bolt`, the shelf and each wreck's takings are compared with a plain model.
- The scrap value of a hull or a piece, what closing the yard pays, the calendar, and that lots are
  appraised with that week's town and prices.
- What a manual teaches, that each one that's sold lists all nine parts, and that a first model's weak
  spot is never told.
- That the catalog is in order of launch.
- That the notebook draws its conclusions and keeps them, and that the rumors are true.
- How the town ages: who calls, for what and for how long, that an offer stays the same while its
  caller waits, and which cars leave the road.
- That the end of input is taken as `quit`, and that a seed replays.
- That a seed gives the same town from one version to the next, in 21 towns over the whole lease.
- The balance: simple players show that crushing alone fails, and that learning swaps and keeping
  young wrecks pay.
