# The Salvage Yard

The Salvage Yard is a terminal game about guessing which junk will be worth keeping. You run a cramped car
scrapyard from 1985 to 1999. You bid on wrecks, sell their parts to the people who call, and crush what you
have no room for. Three makers quietly share parts between their models, and manuals and trial fittings fill
your notebook with what fits what. The town's new cars are its customers and wrecks ten years on.

You start with $1,500, four stacks that each hold three hulls, and a shelf of ten slots for one piece each.
You work one week of each season, which gives you 12 hours and costs $150 in rent. The lease ends after 60
weeks, but you're evicted sooner if you end a week while you're in debt. However the game ends, all that's
left is sold as scrap, and your score is your cash.

## Building and playing

You need the Stet toolchain. `stet build` writes the game to `tmp/main`. Run that by itself for a new town,
or with `--seed` and a number for the same town each time. Type one command on each line. In this example,
the lines that you type are marked with `>`, which the game doesn't print.

    $ tmp/main --seed 362
    == THE SALVAGE YARD: town 362 ==================================================
    It's 1985, and you hold the lease on a cramped scrapyard until the end of 1999.
    Bid on wrecks, sell their parts to callers, and crush what you have no room for.
    The makers share more parts than they admit, and today's best sellers will all
    break down one day.
    Type help to learn the trade, or jump in with: bid 1 250

    == Week 1 of 60: Winter 1985 ===================================================
    GAZETTE  Last year's favorite was the Corvane Solano. A mechanic swears he's
             seen the Halden Egret's alternator in some Corvane.

    CALL  From  Car                  Wants  Offer  Waits  Leads
       1  Judd  '72 Okuda Garnet     nose    $582  1 wk   on lot 1
       2  Shah  '74 Corvane Pampero  door    $273  2 wk

    LOT  Wreck                Good parts    In town  Scrap  Guide  Story
      1  '70 Okuda Garnet     .a. G Nr. Dm   18        $95   $210  worn out
      2  '72 Okuda Garnet     .as . .r. Dm   18        $80   $144  worn out
      3  '81 Corvane Pampero  Eas G Nrh ..   28       $115   $266  side crash

    The yard is empty. Room on the stacks: A 3, B 3, C 3, D 3

    The shelf is empty. Room on the shelf: 10

    [$1,500, 12 hours left] Rent is $150. The crusher pays $142 a tonne.
    > bid 1 270
    Sold! Dev Eng's '70 Okuda Garnet is yours, on top of stack A.
    [$1,230, 12 hours left]
    > sell 1
    Finn Judd pays $471 for the nose with radiator from the '70 Okuda Garnet.
    [$1,701, 9 hours left]
    > try 2 A
    It fits! The Okuda Garnet's door bolts straight onto the Corvane Pampero. Into
    the notebook it goes.
    To close the deal: sell 2 A
    [$1,701, 7 hours left]
    > sell 2
    Lois Shah pays $273 for the door with mirror from the '70 Okuda Garnet. The
    Pampero will never know.
    [$1,974, 5 hours left]

A part can only be sold once you know that it fits, and a model's own parts always do. So the first caller
bought at once, though for less because the nose had no headlamp, and the second needed a trial. From here,
`next` begins another week and `quit` ends the game. `help` explains all the commands, including those that
pull parts, rebuild an engine from spares and ring back a caller who gave up. [NOTES.md](NOTES.md) has the
finer rules.

The game touches no files, but a seed and its commands always replay. To keep a game, start it like this
each time, and leave by Ctrl-D, since `quit` would be replayed too:

    echo >> moves; { cat moves; tee -a moves; } | tmp/main --seed 7

## What's proved

`stet prove` shows that these hold in every game.

- No part is sold twice, alone or inside an assembly, and nothing that's sold, crushed or ruined comes back
  into stock. Bolting never makes, loses or copies a part.
- What fits what never changes, the notebook is never wrong, and every part that's sold fits its buyer's car.
- No part comes off a buried hull, no stack is over three high, and a slot holds one piece.
- Every call comes from a car in town, and every car that leaves the road goes to that week's auction.
- A call is never paid for twice. It's rung back once at most, and that never raises its offer.
- Bids, sales, trials, manuals, ringing back and the work of the yard are allowed exactly when the rules
  say, and take their stated cash and hours. A command that's refused changes nothing.
- Your cash matches the books, and every dollar from parts or scrap is credited to exactly one wreck, which
  had a part or its hull in that deal.
- Only the rent can put you in debt, no week's rent is paid twice, and quitting in week 60 gains nothing.
- With no place named, `sell` picks an uncovered part that's known to fit and fetches most, if there is one.
  It never robs a shelved assembly while a loose part is known to fit, and `bolt` never picks from one.
- If a part in the yard is known to fit a call, the leads that are chosen include one that fetches most.

The proofs are about the moves and choices themselves, and they don't rule out a crash. They take as given
the parts' prices, weights and hours, the scrap values, the calendar, the order of the models' launches, and
that no offer is negative. The compiler also checks that only trials, manuals, the paper and the final
reckoning can look up what really fits, and that a rival's bid stays sealed until you make yours.

## What's only tested

`stet test --scripts` checks the rest, on examples and in random play.

- Each line that you type makes the move that it names, and the pages show the game truly within 80 columns.
  Whole games in `src/golden/` are compared letter for letter.
- The printed leads and the order of their ties, `ring`'s list, the closing of a call that was rung back and
  `bolt`'s refusals all agree with plain models. The stack that `bid` picks is tested on examples.
- Manuals teach what they should, the notebook draws its conclusions and keeps them, and the rumors are true.
- The town's cars age, break down and leave the road as they should, and the crusher pays by weight.
- A seed gives the same town from one version to the next, in 21 towns over the whole lease.
- Simple players show that crushing alone fails, and that learning swaps and keeping young wrecks pay.

## Finding your way in the code

`src/session.stet` carries out each line, and `game.stet`, `yard.stet` and `town.stet` hold the state. A
module's moves, the terms of its claims and its lemmas may be in files of the same name in `src/moves/`,
`src/specs/` and `src/proofs/`. The helpers that tests share are in `src/testing/`, and `src/main.tests` says
how to add a game to `src/golden/`.
