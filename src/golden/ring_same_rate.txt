# A caller who offered less keeps their rate, and is back on every page.
$ tmp/main --seed 70
== THE SALVAGE YARD: town 70 ===================================================
It's 1985, and you hold the lease on a cramped scrapyard until the end of 1999.
Bid on wrecks, sell their parts to callers, and crush what you have no room for.
The makers share more parts than they admit, and today's best sellers will all
break down one day.
Type help to learn the trade, or jump in with: bid 1 250

== Week 1 of 60: Winter 1985 ===================================================
GAZETTE  Last year's favorite was the Okuda Onyx. A mechanic swears he's seen
         the Corvane Vortex's door in some Okuda.

CALL  From   Car                  Wants       Offer  Waits  Leads
   1  Moss   '70 Corvane Pampero  starter      $101  2 wk
   2  Abbot  '74 Okuda Jasper     radiator     $226  no     on lot 2
   3  Judd   '76 Okuda Flint      starter      $113  2 wk
   4  Ito    '76 Corvane Gale     mirror        $70  2 wk
   5  Judd   '76 Corvane Vortex   alternator   $107  1 wk
   6  Zale   '76 Corvane Vortex   headlamp      $81  1 wk

LOT  Wreck               Good parts    In town  Scrap  Guide  Story
  1  '70 Corvane Cirrus  Eas G .rh .m    1       $170   $223  worn out
  2  '71 Okuda Jasper    ..s . .r. ..   11       $132   $149  worn out
  3  '72 Corvane Cirrus  .a. . Nr. D.    1       $144   $172  worn out

The yard is empty. Room on the stacks: A 3, B 3, C 3, D 3

The shelf is empty. Room on the shelf: 10

[$1,500, 12 hours left] Rent is $150. The crusher pays $152 a tonne.
> next

== Week 2 of 60: Spring 1985 ===================================================
CALL  From  Car                  Wants       Offer  Waits  Leads
   1  Moss  '70 Corvane Pampero  starter      $101  1 wk
   3  Judd  '76 Okuda Flint      starter      $113  1 wk
   4  Ito   '76 Corvane Gale     mirror        $70  1 wk   on lot 2
   5  Judd  '76 Corvane Vortex   alternator   $107  no
   6  Zale  '76 Corvane Vortex   headlamp      $81  no
   7  Webb  '76 Corvane Gale     engine       $574  1 wk   on lot 2
   8  Voss  '76 Corvane Gale     mirror       $102  no     on lot 2

LOT  Wreck             Good parts    In town  Scrap  Guide  Story
  1  '72 Halden Finch  Eas . Nrh Dm    7       $142   $225  worn out
  2  '74 Corvane Gale  Ea. G N.. Dm   30       $148   $333  worn out

The yard is empty. Room on the stacks: A 3, B 3, C 3, D 3

The shelf is empty. Room on the shelf: 10

[$1,350, 12 hours left] Rent is $150. The crusher pays $126 a tonne.
> next

== Week 3 of 60: Summer 1985 ===================================================
CALL  From   Car                  Wants     Offer  Waits  Leads
   1  Moss   '70 Corvane Pampero  starter    $101  no     on lot 2
   3  Judd   '76 Okuda Flint      starter    $113  no
   4  Ito    '76 Corvane Gale     mirror      $70  no     on lot 3
   7  Webb   '76 Corvane Gale     engine     $574  no
   9  Quinn  '72 Okuda Jasper     door       $356  no
  10  Diaz   '73 Halden Raven     headlamp   $109  1 wk
  11  Okoro  '74 Corvane Gale     door       $379  no     on lot 3
  12  Quinn  '74 Okuda Jasper     door       $291  1 wk
  13  Abbot  '74 Okuda Jasper     door       $452  no
  14  Novak  '75 Halden Finch     gearbox    $364  1 wk
  15  Zale   '76 Corvane Vortex   door       $392  no     on lot 5
  16  Eng    '81 Halden Tern      headlamp    $86  2 wk

LOT  Wreck                Good parts    In town  Scrap  Guide  Story
  1  '72 Okuda Quartz     ..s G N.h D.    0        $81   $121  worn out
  2  '74 Corvane Pampero  Eas G Nrh Dm    2       $104   $174  rear crash
  3  '78 Corvane Gale     .as G Nrh Dm   29       $127   $302  rear crash
  4  '82 Okuda Onyx       Eas G Nr. D.   33       $146   $226  rear crash
  5  '82 Corvane Vortex   Eas G Nrh Dm   23       $104   $245  rear crash

The yard is empty. Room on the stacks: A 3, B 3, C 3, D 3

The shelf is empty. Room on the shelf: 10

[$1,200, 12 hours left] Rent is $150. The crusher pays $123 a tonne.
> ring
CALL  From  Car                 Wants       Offer  Waits  Leads
   5  Judd  '76 Corvane Vortex  alternator   $107  no     on lot 5
   6  Zale  '76 Corvane Vortex  headlamp      $81  no     on lot 5
   8  Voss  '76 Corvane Gale    mirror        $70  no     on lot 3
> ring 2
There's nobody to ring back on call 2.
> ring 6
Ray Zale still needs the headlamp, and offers $81 this week.
[$1,200, 11 hours left]
> ring 5
Tom Judd still needs the alternator, and offers $107 this week.
[$1,200, 10 hours left]
> look
== Week 3 of 60: Summer 1985 ===================================================
CALL  From   Car                  Wants       Offer  Waits  Leads
   1  Moss   '70 Corvane Pampero  starter      $101  no     on lot 2
   3  Judd   '76 Okuda Flint      starter      $113  no
   4  Ito    '76 Corvane Gale     mirror        $70  no     on lot 3
   5  Judd   '76 Corvane Vortex   alternator   $107  no     on lot 5
   6  Zale   '76 Corvane Vortex   headlamp      $81  no     on lot 5
   7  Webb   '76 Corvane Gale     engine       $574  no
   9  Quinn  '72 Okuda Jasper     door         $356  no
  10  Diaz   '73 Halden Raven     headlamp     $109  1 wk
  11  Okoro  '74 Corvane Gale     door         $379  no     on lot 3
  12  Quinn  '74 Okuda Jasper     door         $291  1 wk
  13  Abbot  '74 Okuda Jasper     door         $452  no
  14  Novak  '75 Halden Finch     gearbox      $364  1 wk
  15  Zale   '76 Corvane Vortex   door         $392  no     on lot 5
  16  Eng    '81 Halden Tern      headlamp      $86  2 wk

LOT  Wreck                Good parts    In town  Scrap  Guide  Story
  1  '72 Okuda Quartz     ..s G N.h D.    0        $81   $121  worn out
  2  '74 Corvane Pampero  Eas G Nrh Dm    2       $104   $174  rear crash
  3  '78 Corvane Gale     .as G Nrh Dm   29       $127   $302  rear crash
  4  '82 Okuda Onyx       Eas G Nr. D.   33       $146   $226  rear crash
  5  '82 Corvane Vortex   Eas G Nrh Dm   23       $104   $245  rear crash

The yard is empty. Room on the stacks: A 3, B 3, C 3, D 3

The shelf is empty. Room on the shelf: 10

[$1,200, 10 hours left] Rent is $150. The crusher pays $123 a tonne.
> town vortex
Corvane Vortex: 23 cars in town
  '75  Tom Gill, Bert Moss
  '76  Tom Judd (call 5), Sue Zale (call 15), Ray Zale (call 6)
  '77  Hana Judd, Gus Kemp, Finn Diaz, Lois Lund
  '78  Ray Gill, Ivo Kemp, Dev Shah, Hana Abbot
  '80  Dev Cole, Tom Gill, Lois Kemp
  '81  Uma Gill, Gus Quinn, Yuki Gill, Zeke Cole, Bert Kemp
  '82  Lois Frost, Zeke Novak
> bid 5 307
Sold! Edna Bassi's '82 Corvane Vortex is yours, on top of stack A.
[$893, 10 hours left]
> sell 5
Tom Judd pays $107 for the alternator from the '82 Corvane Vortex.
[$1,000, 9 hours left]
> sell 6
Ray Zale pays $81 for the headlamp from the '82 Corvane Vortex.
[$1,081, 8 hours left]
> ring
CALL  From  Car               Wants   Offer  Waits  Leads
   8  Voss  '76 Corvane Gale  mirror    $70  no     on lot 3
> ^D

== The yard closes: Summer 1985 ================================================
You hand in the keys, and the crusher takes what's left.

WRECK               Bought  Paid  Parts  Scrap  Profit
'82 Corvane Vortex  '85     $307   $188   $102    -$17

You made 2 sales, 0 of them to another model's owner.
Your notebook holds 0 of the makers' 230 swaps.

Starting cash  $1,500
Parts sold       $188
Scrap            $102
Wrecks          -$307
Manuals            $0
Rent            -$450
CASH           $1,033
