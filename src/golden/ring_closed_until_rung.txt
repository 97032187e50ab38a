# A call is closed until it's rung back, and is then tried and sold like any other.
$ tmp/main --seed 16
== THE SALVAGE YARD: town 16 ===================================================
It's 1985, and you hold the lease on a cramped scrapyard until the end of 1999.
Bid on wrecks, sell their parts to callers, and crush what you have no room for.
The makers share more parts than they admit, and today's best sellers will all
break down one day.
Type help to learn the trade, or jump in with: bid 1 250

== Week 1 of 60: Winter 1985 ===================================================
GAZETTE  Okuda unveils the Agate, an "all-new" wagon. Last year's favorite was
         the Okuda Quartz. A mechanic swears he's seen the Halden Plover's
         gearbox in some Corvane.

CALL  From   Car                  Wants        Offer  Waits  Leads
   1  Lund   '70 Corvane Squall   alternator    $133  1 wk
   2  Judd   '71 Okuda Pearl      radiator      $112  2 wk   on lot 1
   3  Gill   '73 Halden Finch     door          $293  1 wk
   4  Frost  '74 Halden Finch     engine      $1,075  no     on lot 2
   5  Zale   '74 Okuda Pearl      alternator    $171  no     on lot 1
   6  Abbot  '74 Corvane Flurry   alternator    $141  1 wk
   7  Shah   '74 Corvane Flurry   engine        $726  2 wk
   8  Shah   '74 Corvane Norther  starter       $111  1 wk
   9  Cole   '79 Corvane Norther  starter        $94  1 wk
  10  Cole   '81 Halden Raven     door          $296  1 wk

LOT  Wreck             Good parts    In town  Scrap  Guide  Story
  1  '70 Okuda Pearl   .a. G Nr. Dm    6       $152   $221  worn out
  2  '72 Halden Finch  E.s . Nr. .m   16       $109   $197  worn out

The yard is empty. Room on the stacks: A 3, B 3, C 3, D 3

The shelf is empty. Room on the shelf: 10

[$1,500, 12 hours left] Rent is $150. The crusher pays $149 a tonne.
> next

== Week 2 of 60: Spring 1985 ===================================================
CALL  From   Car                  Wants       Offer  Waits  Leads
   1  Lund   '70 Corvane Squall   alternator   $133  no     on lot 3
   2  Judd   '71 Okuda Pearl      radiator     $112  1 wk
   3  Gill   '73 Halden Finch     door         $293  no     on lot 1, 4
   6  Abbot  '74 Corvane Flurry   alternator   $141  no
   7  Shah   '74 Corvane Flurry   engine       $726  1 wk
   8  Shah   '74 Corvane Norther  starter      $111  no
   9  Cole   '79 Corvane Norther  starter       $94  no
  10  Cole   '81 Halden Raven     door         $296  no     on lot 6
  11  Haas   '71 Halden Finch     door         $218  2 wk   on lot 1, 4
  12  Moss   '75 Halden Finch     door         $270  1 wk   on lot 1, 4
  13  Webb   '76 Halden Finch     door         $296  1 wk   on lot 1, 4
  14  Haas   '77 Corvane Flurry   nose         $841  no

LOT  Wreck               Good parts    In town  Scrap  Guide  Story
  1  '70 Halden Finch    .a. . N.. Dm   14        $71   $121  worn out
  2  '71 Halden Heron    .as . Nrh Dm    9       $117   $184  worn out
  3  '71 Corvane Squall  .a. G Nrh D.    7       $124   $194  worn out
  4  '74 Halden Finch    Ea. G Nr. Dm   14       $101   $226  worn out
  5  '79 Halden Plover   Eas G ... Dm   13       $137   $189  front crash
  6  '84 Halden Raven    Eas G Nrh Dm   22       $102   $190  rear crash

The yard is empty. Room on the stacks: A 3, B 3, C 3, D 3

The shelf is empty. Room on the shelf: 10

[$1,350, 12 hours left] Rent is $150. The crusher pays $121 a tonne.
> sell 4
Nobody is waiting on call 4.
> try 4 A
Nobody is waiting on call 4.
> ring 4
Ada Frost still needs the engine, and offers $660 this week.
[$1,350, 11 hours left]
> bid 4 283
Sold! Milo Bassi's '74 Halden Finch is yours, on top of stack A.
[$1,067, 11 hours left]
> ring 5
Bert Zale still needs the alternator, and offers $130 this week.
[$1,067, 10 hours left]
> try 5 A
The Halden Finch's alternator won't go on the Okuda Pearl: the pulley misses the
belt. You note it down.
[$1,067, 8 hours left]
> sell 4
Ada Frost pays $550 for the engine with alternator from the '74 Halden Finch.
[$1,617, 4 hours left]
> ring
There's nobody to ring back.
> ^D

== The yard closes: Spring 1985 ================================================
You hand in the keys, and the crusher takes what's left.

WRECK             Bought  Paid  Parts  Scrap  Profit
'74 Halden Finch  '85     $283   $550    $80    $347

You made 1 sale, 0 of them to another model's owner.
Your notebook holds 0 of the makers' 209 swaps.

Starting cash  $1,500
Parts sold       $550
Scrap             $80
Wrecks          -$283
Manuals            $0
Rent            -$300
CASH           $1,547
