# Another model's component is bolted on only after a trial that fits.
$ tmp/main --seed 250
== THE SALVAGE YARD: town 250 ==================================================
It's 1985, and you hold the lease on a cramped scrapyard until the end of 1999.
Bid on wrecks, sell their parts to callers, and crush what you have no room for.
The makers share more parts than they admit, and today's best sellers will all
break down one day.
Type help to learn the trade, or jump in with: bid 1 250

== Week 1 of 60: Winter 1985 ===================================================
GAZETTE  Last year's favorite was the Okuda Flint. A mechanic swears he's seen
         the Halden Tern's alternator in some Corvane.

CALL  From   Car                Wants   Offer  Waits  Leads
   1  Webb   '73 Halden Snipe   engine   $699  1 wk   on lot 2
   2  Tran   '75 Corvane Zonda  engine   $897  no
   3  Frost  '76 Okuda Topaz    mirror    $77  1 wk

LOT  Wreck                Good parts    In town  Scrap  Guide  Story
  1  '69 Corvane Norther  .as G N.h Dm    9       $112   $196  worn out
  2  '71 Halden Snipe     E.s G .rh .m   20       $126   $247  worn out
  3  '71 Halden Plover    Eas G Nrh Dm    2       $199   $269  rear crash
  4  '72 Halden Snipe     ..s . .rh D.   20        $92   $145  worn out

The yard is empty. Room on the stacks: A 3, B 3, C 3, D 3

The shelf is empty. Room on the shelf: 10

[$1,500, 12 hours left] Rent is $150. The crusher pays $166 a tonne.
> bid 2 310 A
Sold! Vic Kemp's '71 Halden Snipe is yours, on top of stack A.
[$1,190, 12 hours left]
> bid 1 250 B
Sold! Kofi Lund's '69 Corvane Norther is yours, on top of stack B.
[$940, 12 hours left]
> bid 3 340 C
Sold! Zeke Ito's '71 Halden Plover is yours, on top of stack C.
[$600, 12 hours left]
> pull engine A
The engine with starter goes on the shelf, at S1.
[$600, 8 hours left]
> bolt alternator S1
You have no alternator at hand that's known to fit.
> bolt alternator B S1
You don't know that it fits. Find out with: try alternator B S1
> try alternator B S1
The Corvane Norther's alternator won't go on the Halden Snipe: the pulley misses
the belt. You note it down.
[$600, 6 hours left]
> bolt alternator B S1
Your notebook says that it won't fit.
> try alternator C S1
It fits! The Halden Plover's alternator bolts straight onto the Halden Snipe.
Into the notebook it goes.
[$600, 4 hours left]
> try alternator C S1
You already know that it fits.
> bolt alternator S1
You bolt the '71 Halden Plover's alternator onto the engine at S1.
[$600, 2 hours left]
> sell 1
Zeke Webb pays $699 for the engine with alternator and starter from the '71
Halden Snipe.
[$1,299, 2 hours left]
> quit

== The yard closes: Winter 1985 ================================================
You hand in the keys, and the crusher takes what's left.

WRECK                Bought  Paid  Parts  Scrap  Profit
'71 Halden Snipe     '85     $310   $562    $97    $349
'71 Halden Plover    '85     $340   $137   $197     -$6
'69 Corvane Norther  '85     $250     $0   $112   -$138

You made 1 sale, 0 of them to another model's owner.
Your notebook holds 1 of the makers' 130 swaps.

Starting cash  $1,500
Parts sold       $699
Scrap            $406
Wrecks          -$900
Manuals            $0
Rent            -$150
CASH           $1,555
