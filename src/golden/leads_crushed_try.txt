# A call whose part was crushed still shows what's left to try.
$ tmp/main --seed 8
== THE SALVAGE YARD: town 8 ====================================================
It's 1985, and you hold the lease on a cramped scrapyard until the end of 1999.
Bid on wrecks, sell their parts to callers, and crush what you have no room for.
The makers share more parts than they admit, and today's best sellers will all
break down one day.
Type help to learn the trade, or jump in with: bid 1 250

== Week 1 of 60: Winter 1985 ===================================================
GAZETTE  Last year's favorite was the Halden Finch. A mechanic swears he's seen
         the Okuda Opal's nose in some Corvane.

CALL  From   Car                  Wants     Offer  Waits  Leads
   1  Haas   '70 Halden Heron     mirror      $75  1 wk   on lot 4
   2  Quinn  '74 Okuda Flint      nose       $446  1 wk
   3  Roth   '76 Corvane Pampero  starter    $104  2 wk   on lot 5
   4  Okoro  '77 Okuda Opal       door       $254  2 wk
   5  Judd   '78 Corvane Flurry   radiator   $140  1 wk
   6  Webb   '80 Halden Snipe     gearbox    $330  1 wk

LOT  Wreck                Good parts    In town  Scrap  Guide  Story
  1  '70 Halden Wren      .a. G N.h D.    5        $99   $150  worn out
  2  '70 Corvane Levant   Eas . .rh ..    1       $155   $190  worn out
  3  '71 Corvane Solano   ... . Nr. ..   18        $83   $121  worn out
  4  '71 Halden Heron     .a. G .rh Dm    8       $146   $206  worn out
  5  '76 Corvane Pampero  Eas G Nrh ..   35       $173   $369  side crash

The yard is empty. Room on the stacks: A 3, B 3, C 3, D 3

The shelf is empty. Room on the shelf: 10

[$1,500, 12 hours left] Rent is $150. The crusher pays $149 a tonne.
> bid 2 238 A
Sold! Uma Diaz's '70 Corvane Levant is yours, on top of stack A.
[$1,262, 12 hours left]
> bid 5 462 B
Sold! Ray Voss's '76 Corvane Pampero is yours, on top of stack B.
[$800, 12 hours left]
> crush B
CRUNCH. The '76 Corvane Pampero goes for $173, with $1,510 of parts still on it.
[$973, 11 hours left]
> look
== Week 1 of 60: Winter 1985 ===================================================
GAZETTE  Last year's favorite was the Halden Finch. A mechanic swears he's seen
         the Okuda Opal's nose in some Corvane.

CALL  From   Car                  Wants     Offer  Waits  Leads
   1  Haas   '70 Halden Heron     mirror      $75  1 wk   on lot 4
   2  Quinn  '74 Okuda Flint      nose       $446  1 wk
   3  Roth   '76 Corvane Pampero  starter    $104  2 wk   crushed in '85
                                                          try A
   4  Okoro  '77 Okuda Opal       door       $254  2 wk
   5  Judd   '78 Corvane Flurry   radiator   $140  1 wk   try A
   6  Webb   '80 Halden Snipe     gearbox    $330  1 wk

LOT  Wreck               Good parts    In town  Scrap  Guide  Story
  1  '70 Halden Wren     .a. G N.h D.    5        $99   $150  worn out
  3  '71 Corvane Solano  ... . Nr. ..   18        $83   $121  worn out
  4  '71 Halden Heron    .a. G .rh Dm    8       $146   $206  worn out

YARD  Hull                Good parts    In town  Scrap  Earned
A     '70 Corvane Levant  Eas . .rh ..    1       $155      $0
Room on the stacks: A 2, B 3, C 3, D 3

The shelf is empty. Room on the shelf: 10

[$973, 11 hours left] Rent is $150. The crusher pays $149 a tonne.
> try 3 A
It fits! The Corvane Levant's starter bolts straight onto the Corvane Pampero.
Into the notebook it goes.
To close the deal: sell 3 A
[$973, 9 hours left]
> look
== Week 1 of 60: Winter 1985 ===================================================
GAZETTE  Last year's favorite was the Halden Finch. A mechanic swears he's seen
         the Okuda Opal's nose in some Corvane.

CALL  From   Car                  Wants     Offer  Waits  Leads
   1  Haas   '70 Halden Heron     mirror      $75  1 wk   on lot 4
   2  Quinn  '74 Okuda Flint      nose       $446  1 wk
   3  Roth   '76 Corvane Pampero  starter    $104  2 wk   FITS A
   4  Okoro  '77 Okuda Opal       door       $254  2 wk
   5  Judd   '78 Corvane Flurry   radiator   $140  1 wk   try A
   6  Webb   '80 Halden Snipe     gearbox    $330  1 wk

LOT  Wreck               Good parts    In town  Scrap  Guide  Story
  1  '70 Halden Wren     .a. G N.h D.    5        $99   $150  worn out
  3  '71 Corvane Solano  ... . Nr. ..   18        $83   $121  worn out
  4  '71 Halden Heron    .a. G .rh Dm    8       $146   $206  worn out

YARD  Hull                Good parts    In town  Scrap  Earned
A     '70 Corvane Levant  Eas . .rh ..    1 +35   $155      $0
Room on the stacks: A 2, B 3, C 3, D 3

The shelf is empty. Room on the shelf: 10

[$973, 9 hours left] Rent is $150. The crusher pays $149 a tonne.
> sell 3
Finn Roth pays $104 for the starter from the '70 Corvane Levant. The Pampero
will never know.
[$1,077, 8 hours left]
> ^D

== The yard closes: Winter 1985 ================================================
You hand in the keys, and the crusher takes what's left.

WRECK                Bought  Paid  Parts  Scrap  Profit
'70 Corvane Levant   '85     $238   $104   $154     $20
'76 Corvane Pampero  '85     $462     $0   $173   -$289

You made 1 sale, 1 of them to another model's owner.
Your notebook holds 1 of the makers' 143 swaps.

Starting cash  $1,500
Parts sold       $104
Scrap            $327
Wrecks          -$700
Manuals            $0
Rent            -$150
CASH           $1,081
