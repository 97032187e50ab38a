# The buried nose that fetches most is named until it's dug out.
$ tmp/main --seed 516
== THE SALVAGE YARD: town 516 ==================================================
It's 1985, and you hold the lease on a cramped scrapyard until the end of 1999.
Bid on wrecks, sell their parts to callers, and crush what you have no room for.
The makers share more parts than they admit, and today's best sellers will all
break down one day.
Type help to learn the trade, or jump in with: bid 1 250

== Week 1 of 60: Winter 1985 ===================================================
GAZETTE  Last year's favorite was the Corvane Squall. A mechanic swears he's
         seen the Corvane Solano's headlamp in some Halden.

CALL  From  Car                 Wants     Offer  Waits  Leads
   1  Gill  '70 Corvane Breeze  starter    $100  2 wk   on lot 1, 2
   2  Cole  '70 Corvane Breeze  nose       $474  1 wk   on lot 1, 2, 3
   3  Tran  '72 Halden Swift    door       $293  1 wk
   4  Shah  '75 Okuda Flint     radiator   $156  1 wk
   5  Lund  '78 Okuda Flint     headlamp   $100  2 wk

LOT  Wreck               Good parts    In town  Scrap  Guide  Story
  1  '70 Corvane Breeze  Eas G N.. .m    9       $154   $248  worn out
  2  '72 Corvane Breeze  E.s G N.h ..    9       $153   $239  side crash
  3  '72 Corvane Breeze  Ea. G Nr. Dm    9       $158   $267  worn out
  4  '74 Halden Plover   .as G Nr. .m   10        $87   $161  worn out

The yard is empty. Room on the stacks: A 3, B 3, C 3, D 3

The shelf is empty. Room on the shelf: 10

[$1,500, 12 hours left] Rent is $150. The crusher pays $134 a tonne.
> bid 3 329 A
Sold! Sue Quinn's '72 Corvane Breeze is yours, on top of stack A.
[$1,171, 12 hours left]
> bid 2 240 A
Sold! Vic Haas's '72 Corvane Breeze is yours, on top of stack A.
[$931, 12 hours left]
> bid 1 241 A
Sold! Yuki Webb's '70 Corvane Breeze is yours, on top of stack A.
[$690, 12 hours left]
> look
== Week 1 of 60: Winter 1985 ===================================================
GAZETTE  Last year's favorite was the Corvane Squall. A mechanic swears he's
         seen the Corvane Solano's headlamp in some Halden.

CALL  From  Car                 Wants     Offer  Waits  Leads
   1  Gill  '70 Corvane Breeze  starter    $100  2 wk   FITS A (A2)
   2  Cole  '70 Corvane Breeze  nose       $474  1 wk   FITS A for $242
                                                        or (A1) for $383
   3  Tran  '72 Halden Swift    door       $293  1 wk   try (A1)
   4  Shah  '75 Okuda Flint     radiator   $156  1 wk   try (A1)
   5  Lund  '78 Okuda Flint     headlamp   $100  2 wk   try (A2)

LOT  Wreck              Good parts    In town  Scrap  Guide  Story
  4  '74 Halden Plover  .as G Nr. .m   10        $87   $161  worn out

YARD   Hull                Good parts    In town  Scrap  Earned
A      '70 Corvane Breeze  Eas G N.. .m    9       $154      $0
 (A2)  '72 Corvane Breeze  E.s G N.h ..    9       $153      $0
 (A1)  '72 Corvane Breeze  Ea. G Nr. Dm    9       $158      $0
Room on the stacks: A 0, B 3, C 3, D 3

The shelf is empty. Room on the shelf: 10

[$690, 12 hours left] Rent is $150. The crusher pays $134 a tonne.
> move A B
The crane swings the '70 Corvane Breeze onto stack B.
[$690, 11 hours left]
> look
== Week 1 of 60: Winter 1985 ===================================================
GAZETTE  Last year's favorite was the Corvane Squall. A mechanic swears he's
         seen the Corvane Solano's headlamp in some Halden.

CALL  From  Car                 Wants     Offer  Waits  Leads
   1  Gill  '70 Corvane Breeze  starter    $100  2 wk   FITS A B
   2  Cole  '70 Corvane Breeze  nose       $474  1 wk   FITS A for $333
                                                        or (A1) for $383
   3  Tran  '72 Halden Swift    door       $293  1 wk   try (A1)
   4  Shah  '75 Okuda Flint     radiator   $156  1 wk   try (A1)
   5  Lund  '78 Okuda Flint     headlamp   $100  2 wk   try A

LOT  Wreck              Good parts    In town  Scrap  Guide  Story
  4  '74 Halden Plover  .as G Nr. .m   10        $87   $161  worn out

YARD   Hull                Good parts    In town  Scrap  Earned
A      '72 Corvane Breeze  E.s G N.h ..    9       $153      $0
 (A1)  '72 Corvane Breeze  Ea. G Nr. Dm    9       $158      $0
B      '70 Corvane Breeze  Eas G N.. .m    9       $154      $0
Room on the stacks: A 1, B 2, C 3, D 3

The shelf is empty. Room on the shelf: 10

[$690, 11 hours left] Rent is $150. The crusher pays $134 a tonne.
> move A C
The crane swings the '72 Corvane Breeze onto stack C.
[$690, 10 hours left]
> look
== Week 1 of 60: Winter 1985 ===================================================
GAZETTE  Last year's favorite was the Corvane Squall. A mechanic swears he's
         seen the Corvane Solano's headlamp in some Halden.

CALL  From  Car                 Wants     Offer  Waits  Leads
   1  Gill  '70 Corvane Breeze  starter    $100  2 wk   FITS B C
   2  Cole  '70 Corvane Breeze  nose       $474  1 wk   FITS A for $383
   3  Tran  '72 Halden Swift    door       $293  1 wk   try A
   4  Shah  '75 Okuda Flint     radiator   $156  1 wk   try A
   5  Lund  '78 Okuda Flint     headlamp   $100  2 wk   try C

LOT  Wreck              Good parts    In town  Scrap  Guide  Story
  4  '74 Halden Plover  .as G Nr. .m   10        $87   $161  worn out

YARD  Hull                Good parts    In town  Scrap  Earned
A     '72 Corvane Breeze  Ea. G Nr. Dm    9       $158      $0
B     '70 Corvane Breeze  Eas G N.. .m    9       $154      $0
C     '72 Corvane Breeze  E.s G N.h ..    9       $153      $0
Room on the stacks: A 2, B 2, C 2, D 3

The shelf is empty. Room on the shelf: 10

[$690, 10 hours left] Rent is $150. The crusher pays $134 a tonne.
> sell 2
Ada Cole pays $383 for the nose with radiator from the '72 Corvane Breeze.
[$1,073, 7 hours left]
> ^D

== The yard closes: Winter 1985 ================================================
You hand in the keys, and the crusher takes what's left.

WRECK               Bought  Paid  Parts  Scrap  Profit
'72 Corvane Breeze  '85     $329   $383   $150    $204
'72 Corvane Breeze  '85     $240     $0   $153    -$87
'70 Corvane Breeze  '85     $241     $0   $154    -$87

You made 1 sale, 0 of them to another model's owner.
Your notebook holds 0 of the makers' 261 swaps.

Starting cash  $1,500
Parts sold       $383
Scrap            $457
Wrecks          -$810
Manuals            $0
Rent            -$150
CASH           $1,380
