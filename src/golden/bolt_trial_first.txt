Sold! Vic Kemp's '71 Halden Snipe is yours, on top of stack A.
[$1,190, 12 hours left]
Sold! Kofi Lund's '69 Corvane Norther is yours, on top of stack B.
[$940, 12 hours left]
Sold! Zeke Ito's '71 Halden Plover is yours, on top of stack C.
[$600, 12 hours left]
The engine with starter goes on the shelf, at S1.
[$600, 8 hours left]
You have no alternator at hand that's known to fit.
You don't know that it fits. Find out with: try alternator B S1
The Corvane Norther's alternator won't go on the Halden Snipe: the pulley misses
the belt. You note it down.
[$600, 6 hours left]
Your notebook says that it won't fit.
It fits! The Halden Plover's alternator bolts straight onto the Halden Snipe.
Into the notebook it goes.
[$600, 4 hours left]
You already know that it fits.
You bolt the '71 Halden Plover's alternator onto the engine at S1.
[$600, 2 hours left]
Zeke Webb pays $699 for the engine with alternator and starter from the '71
Halden Snipe.
[$1,299, 2 hours left]

== The yard closes: Winter 1985 ================================================
You hand in the keys, and the crusher takes what's left.

WRECK                Bought  Paid  Parts  Scrap  Profit
'71 Halden Snipe     '85     $310   $562    $97    $349
'71 Halden Plover    '85     $340   $137   $197     -$6
'69 Corvane Norther  '85     $250     $0   $112   -$138

You made 1 sale, 0 of them to another model's owner.
Your notebook holds 1 of the makers' 130 swaps.

Starting cash  $1,500
Parts sold       $699
Scrap            $406
Wrecks          -$900
Manuals            $0
Rent            -$150
CASH           $1,555
