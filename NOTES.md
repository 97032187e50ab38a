# Notes

## Rules that must always hold

### Parts
1. A part is sold only once, whether alone or inside an assembly, however often it's moved, and even if the
   player buys its buyer's wreck. Bolting never makes, loses or copies one.
2. Whether a part fits a model never changes during a game.
3. The notebook never says anything false, and every part that's sold fits the buyer's car, including each
   part of a rebuilt assembly.
4. A buried wreck can't be stripped until it's uncovered.
5. `sell` with no place never robs a shelved assembly while a loose part is known to fit.

### Calls
6. Every request comes from a car that exists in town.
7. A call is never paid for twice. It's rung back once at most, and that never raises the caller's offer.
8. If a part in the yard is known to fit a call, the leads name one that fetches most, buried or not.
9. No line of a table of calls is over 80 columns.

### Cash and hours
10. The player never gets more room, hours or cash than they have. A command that's refused costs nothing
    and teaches nothing, even if it's for a manual.
11. Only rent can put the player in debt, and no week's rent is paid twice. Quitting in week 60 leaves
    exactly the cash that `next` would have left.
12. Every dollar from parts or scrap is credited to exactly one wreck, which had a part or its hull in that
    deal.

### Seeds
13. A seed gives the same town from one version to the next, since a kept game depends on it.

## Other rules

### Typing
- A seed is from 0 to 4,294,967,295. Commands ignore case, and a part can be named by its first letters.
- Looking something up is free, and no line is carried out once the yard has closed.
- A sum with commas has one to three digits before the first, and exactly three after each, so `0,050` is
  $50. Any other comma makes the bid a badly written line.

### The town
- Every car that leaves the road goes to that week's auction, with the parts that it had from the player
  ruined.
- A car of 11 or older whose call goes unanswered, for the first time or after it's rung back, may be
  scrapped, and come to auction without that part.
- A model has a weak spot, which its owners ask for most.
- The paper's favorite is the model that has the most of last year's cars still on the road.
- Two owners may share a name.

### The auction
- The guide price is a wreck's scrap value and 4% of its good parts' prices, with 1% more for every three
  cars of that very model that are 7 or older. So young wrecks and swaps are bargains.
- Rivals bid within a quarter of the guide, even after rounding, and a tie goes to them. A lot takes one
  bid, and unsold lots go at the end of the week.
- `bid` with no stack takes the lowest that holds nothing a caller is waiting for, if there is one, or
  else the lowest with room. Any part on a hull that's known to fit an open call counts, even if the yard
  has another.

### Stacks and the shelf
- A new hull goes on top of its stack, only a top hull can be moved, and only the crusher removes one.
- A ruined part can't be pulled or sold, but the good components on it can. Nothing can be put back
  on a hull.

### Trials, manuals and the notebook
- A trial needs a part that isn't buried, and leaves it where it was. On a stack, it's tried on the top
  hull. One whose answer is already known is refused.
- `try PART PLACE SLOT` is a trial on the model of that slot's assembly, even a complete one, or one whose
  hull is gone. It first refuses a part that no assembly carries, and a slot without that assembly.
- An assembly fits only if its components do. The notebook works that out, and follows chains of swaps.
  It keeps all that's been learned, even about models that have no cars in town.
- The manual of a maker's first model is refused, before any refusal for cash or hours, and whether or
  not it has cars in town. Each maker has exactly one: the one that no manual compares with an earlier
  model, even if two came out in the same year. Any other manual is sold, even if it has nothing new.
- Only a manual names a model's weak spot, so that of a maker's first model is never told.

### Selling
- A caller pays what they offered, or less in proportion to the usual prices if a component is missing.
  The sale closes their call, and no other.
- `sell` with no place takes the uncovered part that fetches most. Among equal offers, a loose part comes
  first, then one on a shelved assembly, and then a hull's, each from S1 or from A. If there's no time to
  pull that part, it's refused, and doesn't settle for a cheaper one.

### Leads
- A call's leads are what's known to fit, or else the lots that have such a part, or else the year that one
  was last crushed, or else what's left to try. `ring`'s list has the same leads as the week's page.
- The FITS and try leads list places in the order that `sell` takes them, with the buried ones last.
- No line of leads is over 19 columns, however narrow the table. It lists up to three places, or two where
  three would pass that, and a plus if there are more.
- A second line starts under the Leads heading, and has nothing else on it. There are two kinds:
  - If a buried part is known to fit, and fetches more than the one on the call's row, it's named, as in
    `or (A1) for $780`. Of several, it's the one that fetches most, then the earlier stack's, and then the
    higher hull's.
  - Under `crushed in '85` is what's left to try, if anything.

### Ringing back
- `ring CALL` takes 1 hour, and reopens a call that ran out unanswered at the end of last week. If its car
  was scrapped then, there's nobody to ring back (rule 6).
- The call keeps its number and part, and is in its last week. A rate above the usual price drops to the
  usual price of what the caller gets, and any other rate stays.
- Until it's rung back, a call that ran out is closed to `sell` and `try`, isn't on the week's page or in
  `town MODEL`, and doesn't sway the stack that `bid` picks.
- `ring` alone is free, and lists the calls that can be rung back as they'd look once reopened, even with
  no hours left.
- `ring` gives the first refusal that applies: a badly written line, a call that can't be rung back, and
  too few hours.

### Bolting
- `bolt` moves a component onto a shelved assembly that lacks one, if it's known to fit the assembly's
  model. A loose one takes 1 hour and frees its slot. One on a top hull or another shelved assembly
  takes 2, and needs no free slot.
- `bolt` with no place takes one that's known to fit: the loose one in the lowest slot, or else that of
  the first top hull from A to D. It never robs a shelved assembly, or picks by the hours that are left.
- `bolt` gives the first refusal that applies: a badly written line, a part that no assembly carries, a
  slot without that assembly, an assembly that has the part, no such part to be had, a fit that's
  unknown or known to be bad, and too few hours.

### The books
- A rebuilt assembly is one piece, named after the wreck of its engine, nose or door, and selling it is
  one sale, which is that wreck's. A bolted component that's tried, pulled, sold or bolted by itself is
  named after its own wreck, which gets the money.
- When a rebuilt assembly is sold, each bolted component earns its own wreck a share by usual price,
  rounded down by itself even if two came from one wreck. The assembly's wreck gets the rest. As scrap,
  the piece is weighed whole, and the sum is shared in the same way by weight.
- The Earned, Parts, Scrap and Profit columns use those shares, and "Now at" lists a slot for every wreck
  that has a part in it.

### The end of a game
- `quit` and the end of input pay that week's rent before the stock is scrapped, so the score can be
  below zero. A player with exactly $0 pays it, and one who's already in debt doesn't, as at eviction.
