# Town 9 opens and closes as it always has, with 193 swaps.
$ tmp/main --seed 9
== THE SALVAGE YARD: town 9 ====================================================
It's 1985, and you hold the lease on a cramped scrapyard until the end of 1999.
Bid on wrecks, sell their parts to callers, and crush what you have no room for.
The makers share more parts than they admit, and today's best sellers will all
break down one day.
Type help to learn the trade, or jump in with: bid 1 250

== Week 1 of 60: Winter 1985 ===================================================
GAZETTE  Halden unveils the Raven, an "all-new" wagon. Last year's favorite was
         the Corvane Squall. A mechanic swears he's seen the Corvane Vortex's
         starter in some Okuda.

CALL  From   Car                  Wants       Offer  Waits  Leads
   1  Abbot  '73 Okuda Onyx       alternator   $210  no
   2  Frost  '75 Okuda Beryl      nose         $752  no     on lot 4
   3  Roth   '76 Corvane Pampero  mirror        $65  2 wk
   4  Eng    '77 Okuda Jasper     alternator   $109  1 wk

LOT  Wreck               Good parts    In town  Scrap  Guide  Story
  1  '72 Okuda Agate     .a. G Nrh .m    1        $91   $133  worn out
  2  '73 Corvane Cirrus  .a. . Nrh .m   13        $81   $134  worn out
  3  '73 Okuda Beryl     .as G ... Dm   46        $88   $211  front crash
  4  '73 Okuda Beryl     Eas G Nrh .m   46       $115   $336  side crash
  5  '74 Halden Osprey   Eas G .rh D.   11       $161   $263  worn out

The yard is empty. Room on the stacks: A 3, B 3, C 3, D 3

The shelf is empty. Room on the shelf: 10

[$1,500, 12 hours left] Rent is $150. The crusher pays $141 a tonne.
> quit

== The yard closes: Winter 1985 ================================================
You hand in the keys, and the crusher takes what's left.

You made 0 sales, 0 of them to another model's owner.
Your notebook holds 0 of the makers' 193 swaps.

Starting cash  $1,500
Parts sold         $0
Scrap              $0
Wrecks             $0
Manuals            $0
Rent            -$150
CASH           $1,350
