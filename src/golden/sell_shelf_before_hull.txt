# With no loose headlamp, `sell` takes a shelved nose's before a hull's.
$ tmp/main --seed 1
== THE SALVAGE YARD: town 1 ====================================================
It's 1985, and you hold the lease on a cramped scrapyard until the end of 1999.
Bid on wrecks, sell their parts to callers, and crush what you have no room for.
The makers share more parts than they admit, and today's best sellers will all
break down one day.
Type help to learn the trade, or jump in with: bid 1 250

== Week 1 of 60: Winter 1985 ===================================================
GAZETTE  Last year's favorite was the Corvane Cirrus. A mechanic swears he's
         seen the Corvane Gust's gearbox in some Halden.

CALL  From   Car                 Wants       Offer  Waits  Leads
   1  Haas   '71 Halden Wren     alternator   $159  2 wk
   2  Lund   '73 Corvane Flurry  nose         $376  1 wk   on lot 7
   3  Cole   '73 Okuda Onyx      door         $421  no     on lot 1
   4  Novak  '74 Corvane Flurry  gearbox      $315  2 wk   on lot 7
   5  Lund   '75 Okuda Topaz     starter      $125  1 wk
   6  Diaz   '76 Okuda Beryl     headlamp      $91  2 wk   on lot 2, 6
   7  Diaz   '78 Corvane Gust    radiator     $141  2 wk

LOT  Wreck               Good parts    In town  Scrap  Guide  Story
  1  '69 Okuda Onyx      Eas G Nrh Dm    3       $142   $230  worn out
  2  '69 Okuda Beryl     ..s . N.h .m   22       $154   $210  worn out
  3  '70 Halden Wren     ... G Nrh .m    4       $166   $212  worn out
  4  '72 Halden Raven    Ea. G N.h Dm    3       $139   $215  worn out
  5  '72 Corvane Squall  .as . Nr. Dm    5       $162   $206  worn out
  6  '72 Okuda Beryl     .a. G .rh D.   22       $163   $265  worn out
  7  '73 Corvane Flurry  Ea. G Nrh Dm   17       $141   $290  rear crash
  8  '80 Halden Lark     Eas G ... Dm   18       $190   $294  front crash

The yard is empty. Room on the stacks: A 3, B 3, C 3, D 3

The shelf is empty. Room on the shelf: 10

[$1,500, 12 hours left] Rent is $150. The crusher pays $168 a tonne.
> bid 2 263 A
Sold! Yuki Shah's '69 Okuda Beryl is yours, on top of stack A.
[$1,237, 12 hours left]
> bid 6 332 B
Sold! Lois Diaz's '72 Okuda Beryl is yours, on top of stack B.
[$905, 12 hours left]
> pull nose A
The nose with headlamp goes on the shelf, at S1.
[$905, 9 hours left]
> look
== Week 1 of 60: Winter 1985 ===================================================
GAZETTE  Last year's favorite was the Corvane Cirrus. A mechanic swears he's
         seen the Corvane Gust's gearbox in some Halden.

CALL  From   Car                 Wants       Offer  Waits  Leads
   1  Haas   '71 Halden Wren     alternator   $159  2 wk   try B
   2  Lund   '73 Corvane Flurry  nose         $376  1 wk   on lot 7
   3  Cole   '73 Okuda Onyx      door         $421  no     on lot 1
   4  Novak  '74 Corvane Flurry  gearbox      $315  2 wk   on lot 7
   5  Lund   '75 Okuda Topaz     starter      $125  1 wk   try A
   6  Diaz   '76 Okuda Beryl     headlamp      $91  2 wk   FITS S1 B
   7  Diaz   '78 Corvane Gust    radiator     $141  2 wk   try B

LOT  Wreck               Good parts    In town  Scrap  Guide  Story
  1  '69 Okuda Onyx      Eas G Nrh Dm    3       $142   $230  worn out
  3  '70 Halden Wren     ... G Nrh .m    4       $166   $212  worn out
  4  '72 Halden Raven    Ea. G N.h Dm    3       $139   $215  worn out
  5  '72 Corvane Squall  .as . Nr. Dm    5       $162   $206  worn out
  7  '73 Corvane Flurry  Ea. G Nrh Dm   17       $141   $290  rear crash
  8  '80 Halden Lark     Eas G ... Dm   18       $190   $294  front crash

YARD  Hull             Good parts    In town  Scrap  Earned
A     '69 Okuda Beryl  ..s . ... .m   22       $145      $0
B     '72 Okuda Beryl  .a. G .rh D.   22       $163      $0
Room on the stacks: A 2, B 2, C 3, D 3

SHELF  From             Part                In town
S1     '69 Okuda Beryl  nose with headlamp   22
Room on the shelf: 9

[$905, 9 hours left] Rent is $150. The crusher pays $168 a tonne.
> sell 6
Uma Diaz pays $91 for the headlamp from the '69 Okuda Beryl.
[$996, 9 hours left]
> look
== Week 1 of 60: Winter 1985 ===================================================
GAZETTE  Last year's favorite was the Corvane Cirrus. A mechanic swears he's
         seen the Corvane Gust's gearbox in some Halden.

CALL  From   Car                 Wants       Offer  Waits  Leads
   1  Haas   '71 Halden Wren     alternator   $159  2 wk   try B
   2  Lund   '73 Corvane Flurry  nose         $376  1 wk   on lot 7
   3  Cole   '73 Okuda Onyx      door         $421  no     on lot 1
   4  Novak  '74 Corvane Flurry  gearbox      $315  2 wk   on lot 7
   5  Lund   '75 Okuda Topaz     starter      $125  1 wk   try A
   7  Diaz   '78 Corvane Gust    radiator     $141  2 wk   try B

LOT  Wreck               Good parts    In town  Scrap  Guide  Story
  1  '69 Okuda Onyx      Eas G Nrh Dm    3       $142   $230  worn out
  3  '70 Halden Wren     ... G Nrh .m    4       $166   $212  worn out
  4  '72 Halden Raven    Ea. G N.h Dm    3       $139   $215  worn out
  5  '72 Corvane Squall  .as . Nr. Dm    5       $162   $206  worn out
  7  '73 Corvane Flurry  Ea. G Nrh Dm   17       $141   $290  rear crash
  8  '80 Halden Lark     Eas G ... Dm   18       $190   $294  front crash

YARD  Hull             Good parts    In town  Scrap  Earned
A     '69 Okuda Beryl  ..s . ... .m   22       $145     $91
B     '72 Okuda Beryl  .a. G .rh D.   22       $163      $0
Room on the stacks: A 2, B 2, C 3, D 3

SHELF  From             Part  In town
S1     '69 Okuda Beryl  nose   22
Room on the shelf: 9

[$996, 9 hours left] Rent is $150. The crusher pays $168 a tonne.
> ^D

== The yard closes: Winter 1985 ================================================
You hand in the keys, and the crusher takes what's left.

WRECK            Bought  Paid  Parts  Scrap  Profit
'69 Okuda Beryl  '85     $263    $91   $153    -$19
'72 Okuda Beryl  '85     $332     $0   $163   -$169

You made 1 sale, 0 of them to another model's owner.
Your notebook holds 0 of the makers' 173 swaps.

Starting cash  $1,500
Parts sold        $91
Scrap            $316
Wrecks          -$595
Manuals            $0
Rent            -$150
CASH           $1,162
