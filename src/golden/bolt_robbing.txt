# A shelved assembly is robbed only when it's named.
$ tmp/main --seed 305
== THE SALVAGE YARD: town 305 ==================================================
It's 1985, and you hold the lease on a cramped scrapyard until the end of 1999.
Bid on wrecks, sell their parts to callers, and crush what you have no room for.
The makers share more parts than they admit, and today's best sellers will all
break down one day.
Type help to learn the trade, or jump in with: bid 1 250

== Week 1 of 60: Winter 1985 ===================================================
GAZETTE  Last year's favorite was the Okuda Onyx. A mechanic swears he's seen
         the Corvane Zonda's mirror in some Okuda.

CALL  From  Car                 Wants     Offer  Waits  Leads
   1  Gill  '72 Okuda Beryl     engine     $613  1 wk   on lot 5, 6
   2  Webb  '74 Corvane Cirrus  headlamp   $160  no     on lot 4
   3  Ito   '75 Okuda Topaz     headlamp    $99  2 wk
   4  Yoon  '75 Halden Raven    mirror      $74  2 wk
   5  Shah  '76 Okuda Topaz     mirror      $84  2 wk

LOT  Wreck               Good parts    In town  Scrap  Guide  Story
  1  '69 Okuda Beryl     .a. G N.h Dm    4       $105   $160  worn out
  2  '71 Corvane Breeze  Ea. . .rh Dm    2       $169   $210  worn out
  3  '71 Halden Snipe    E.. G Nrh D.    3       $130   $203  worn out
  4  '72 Corvane Cirrus  .as . .rh Dm   20       $145   $210  worn out
  5  '72 Okuda Beryl     Ea. . N.h Dm    4       $120   $177  worn out
  6  '73 Okuda Beryl     E.s G .r. ..    4       $118   $170  worn out
  7  '74 Okuda Amber     E.s . N.h D.   30       $119   $213  worn out

The yard is empty. Room on the stacks: A 3, B 3, C 3, D 3

The shelf is empty. Room on the shelf: 10

[$1,500, 12 hours left] Rent is $150. The crusher pays $158 a tonne.
> bid 5 225 A
Sold! Uma Eng's '72 Okuda Beryl is yours, on top of stack A.
[$1,275, 12 hours left]
> bid 6 215 B
Sold! Kofi Frost's '73 Okuda Beryl is yours, on top of stack B.
[$1,060, 12 hours left]
> bid 1 201 C
Sold! Yuki Zale's '69 Okuda Beryl is yours, on top of stack C.
[$859, 12 hours left]
> pull engine A
The engine with alternator goes on the shelf, at S1.
[$859, 8 hours left]
> pull engine B
The engine with starter goes on the shelf, at S2.
[$859, 4 hours left]
> bolt starter S1
You have no starter at hand that's known to fit.
> pull alternator C
The alternator goes on the shelf, at S3.
[$859, 3 hours left]
> bolt alternator S2
You bolt the '69 Okuda Beryl's alternator onto the engine at S2.
[$859, 2 hours left]
> bolt starter S2 S1
You bolt the '73 Okuda Beryl's starter onto the engine at S1.
[$859, 0 hours left]
> look
== Week 1 of 60: Winter 1985 ===================================================
GAZETTE  Last year's favorite was the Okuda Onyx. A mechanic swears he's seen
         the Corvane Zonda's mirror in some Okuda.

CALL  From  Car                 Wants     Offer  Waits  Leads
   1  Gill  '72 Okuda Beryl     engine     $613  1 wk   FITS S1 S2
   2  Webb  '74 Corvane Cirrus  headlamp   $160  no     on lot 4
   3  Ito   '75 Okuda Topaz     headlamp    $99  2 wk   try A C
   4  Yoon  '75 Halden Raven    mirror      $74  2 wk   try A C
   5  Shah  '76 Okuda Topaz     mirror      $84  2 wk   try A C

LOT  Wreck               Good parts    In town  Scrap  Guide  Story
  2  '71 Corvane Breeze  Ea. . .rh Dm    2       $169   $210  worn out
  3  '71 Halden Snipe    E.. G Nrh D.    3       $130   $203  worn out
  4  '72 Corvane Cirrus  .as . .rh Dm   20       $145   $210  worn out
  7  '74 Okuda Amber     E.s . N.h D.   30       $119   $213  worn out

YARD  Hull             Good parts    In town  Scrap  Earned
A     '72 Okuda Beryl  ... . N.h Dm    4        $93      $0
B     '73 Okuda Beryl  ... G .r. ..    4        $91      $0
C     '69 Okuda Beryl  ... G N.h Dm    4       $104      $0
Room on the stacks: A 2, B 2, C 2, D 3

SHELF  From             Part                                In town
S1     '72 Okuda Beryl  engine with alternator and starter    4
S2     '73 Okuda Beryl  engine with alternator                4
Room on the shelf: 8

[$859, 0 hours left] Rent is $150. The crusher pays $158 a tonne.
> quit

== The yard closes: Winter 1985 ================================================
You hand in the keys, and the crusher takes what's left.

WRECK            Bought  Paid  Parts  Scrap  Profit
'69 Okuda Beryl  '85     $201     $0   $105    -$96
'73 Okuda Beryl  '85     $215     $0   $117    -$98
'72 Okuda Beryl  '85     $225     $0   $120   -$105

You made 0 sales, 0 of them to another model's owner.
Your notebook holds 0 of the makers' 147 swaps.

Starting cash  $1,500
Parts sold         $0
Scrap            $342
Wrecks          -$641
Manuals            $0
Rent            -$150
CASH           $1,051
