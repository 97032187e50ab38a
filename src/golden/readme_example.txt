# README.md's example, in which one wreck serves its own model and another.
$ tmp/main --seed 362
== THE SALVAGE YARD: town 362 ==================================================
It's 1985, and you hold the lease on a cramped scrapyard until the end of 1999.
Bid on wrecks, sell their parts to callers, and crush what you have no room for.
The makers share more parts than they admit, and today's best sellers will all
break down one day.
Type help to learn the trade, or jump in with: bid 1 250

== Week 1 of 60: Winter 1985 ===================================================
GAZETTE  Last year's favorite was the Corvane Solano. A mechanic swears he's
         seen the Halden Egret's alternator in some Corvane.

CALL  From  Car                  Wants  Offer  Waits  Leads
   1  Judd  '72 Okuda Garnet     nose    $582  1 wk   on lot 1
   2  Shah  '74 Corvane Pampero  door    $273  2 wk

LOT  Wreck                Good parts    In town  Scrap  Guide  Story
  1  '70 Okuda Garnet     .a. G Nr. Dm   18        $95   $210  worn out
  2  '72 Okuda Garnet     .as . .r. Dm   18        $80   $144  worn out
  3  '81 Corvane Pampero  Eas G Nrh ..   28       $115   $266  side crash

The yard is empty. Room on the stacks: A 3, B 3, C 3, D 3

The shelf is empty. Room on the shelf: 10

[$1,500, 12 hours left] Rent is $150. The crusher pays $142 a tonne.
> bid 1 270
Sold! Dev Eng's '70 Okuda Garnet is yours, on top of stack A.
[$1,230, 12 hours left]
> sell 1
Finn Judd pays $471 for the nose with radiator from the '70 Okuda Garnet.
[$1,701, 9 hours left]
> try 2 A
It fits! The Okuda Garnet's door bolts straight onto the Corvane Pampero. Into
the notebook it goes.
To close the deal: sell 2 A
[$1,701, 7 hours left]
> sell 2
Lois Shah pays $273 for the door with mirror from the '70 Okuda Garnet. The
Pampero will never know.
[$1,974, 5 hours left]
> quit

== The yard closes: Winter 1985 ================================================
You hand in the keys, and the crusher takes what's left.

WRECK             Bought  Paid  Parts  Scrap  Profit
'70 Okuda Garnet  '85     $270   $744    $82    $556

You made 2 sales, 1 of them to another model's owner.
Your notebook holds 2 of the makers' 314 swaps.

Starting cash  $1,500
Parts sold       $744
Scrap             $82
Wrecks          -$270
Manuals            $0
Rent            -$150
CASH           $1,906
