# A full shelf takes no more until a slot is emptied.
$ tmp/main --seed 7
== THE SALVAGE YARD: town 7 ====================================================
It's 1985, and you hold the lease on a cramped scrapyard until the end of 1999.
Bid on wrecks, sell their parts to callers, and crush what you have no room for.
The makers share more parts than they admit, and today's best sellers will all
break down one day.
Type help to learn the trade, or jump in with: bid 1 250

== Week 1 of 60: Winter 1985 ===================================================
GAZETTE  Corvane unveils the Norther, an "all-new" wagon. Okuda unveils the
         Quartz, an "all-new" compact. Last year's favorite was the Halden
         Raven. A mechanic swears he's seen the Corvane Zonda's alternator in
         some Halden.

CALL  From   Car                Wants   Offer  Waits  Leads
   1  Moss   '76 Okuda Flint    engine   $745  1 wk
   2  Okoro  '78 Corvane Zonda  door     $317  2 wk   on lot 3
   3  Lund   '81 Halden Raven   door     $299  1 wk

LOT  Wreck              Good parts    In town  Scrap  Guide  Story
  1  '73 Halden Swift   Eas G Nrh Dm   23       $165   $342  worn out
  2  '75 Corvane Zonda  .as G Nrh ..   43        $90   $177  side crash
  3  '79 Corvane Zonda  .a. G Nrh Dm   43        $93   $192  rear crash

The yard is empty. Room on the stacks: A 3, B 3, C 3, D 3

The shelf is empty. Room on the shelf: 10

[$1,500, 12 hours left] Rent is $150. The crusher pays $138 a tonne.
> bid 1 430 A
Sold! Tom Ito's '73 Halden Swift is yours, on top of stack A.
[$1,070, 12 hours left]
> bid 2 230 B
Sold! Finn Eng's '75 Corvane Zonda is yours, on top of stack B.
[$840, 12 hours left]
> pull mirror A
The mirror goes on the shelf, at S1.
[$840, 11 hours left]
> pull door A
The door goes on the shelf, at S2.
[$840, 9 hours left]
> pull headlamp A
The headlamp goes on the shelf, at S3.
[$840, 8 hours left]
> pull radiator A
The radiator goes on the shelf, at S4.
[$840, 7 hours left]
> pull nose A
The nose goes on the shelf, at S5.
[$840, 4 hours left]
> pull starter A
The starter goes on the shelf, at S6.
[$840, 3 hours left]
> pull alternator A
The alternator goes on the shelf, at S7.
[$840, 2 hours left]
> pull mirror S1
That mirror already has a slot of its own.
> next

== Week 2 of 60: Spring 1985 ===================================================
CALL  From   Car                 Wants       Offer  Waits  Leads
   1  Moss   '76 Okuda Flint     engine       $745  no     try A
   2  Okoro  '78 Corvane Zonda   door         $317  1 wk   try S2
   3  Lund   '81 Halden Raven    door         $299  no     try S2
   4  Pike   '73 Corvane Flurry  nose         $836  no     try B S5
   5  Quinn  '73 Halden Heron    door         $325  1 wk   try S2
   6  Diaz   '74 Okuda Jasper    door         $457  no     on lot 3
   7  Kemp   '75 Corvane Breeze  door         $444  no     on lot 4
   8  Ito    '76 Okuda Flint     starter      $128  2 wk   try S6 B
   9  Moss   '76 Corvane Zonda   alternator   $144  2 wk   FITS B
  10  Lund   '79 Halden Snipe    nose         $423  2 wk   try B S5

LOT  Wreck               Good parts    In town  Scrap  Guide  Story
  1  '69 Halden Heron    Eas . ..h .m    7       $111   $160  worn out
  2  '70 Halden Wren     ..s G ..h D.    1       $156   $186  worn out
  3  '71 Okuda Jasper    Eas G ... Dm   10       $183   $274  worn out
  4  '72 Corvane Breeze  Eas . .rh D.    7       $174   $238  worn out
  5  '73 Halden Swift    .as G N.. Dm   21       $166   $278  front crash
  6  '79 Halden Swift    Eas G Nrh ..   21       $188   $339  side crash

YARD  Hull               Good parts    In town  Scrap  Earned
A     '73 Halden Swift   E.. G ... ..   21       $174      $0
B     '75 Corvane Zonda  .as G Nrh ..   43       $106      $0
Room on the stacks: A 2, B 2, C 3, D 3

SHELF  From              Part        In town
S1     '73 Halden Swift  mirror       21
S2     '73 Halden Swift  door         21
S3     '73 Halden Swift  headlamp     21
S4     '73 Halden Swift  radiator     21
S5     '73 Halden Swift  nose         21
S6     '73 Halden Swift  starter      21
S7     '73 Halden Swift  alternator   21
Room on the shelf: 3

[$690, 12 hours left] Rent is $150. The crusher pays $162 a tonne.
> pull gearbox A
The gearbox goes on the shelf, at S8.
[$690, 9 hours left]
> pull engine A
The engine goes on the shelf, at S9.
[$690, 5 hours left]
> pull starter B
The starter goes on the shelf, at S10.
[$690, 4 hours left]
> pull radiator B
The shelf is full. Sell or crush something from it first.
> crush S1
The mirror goes for $0 as scrap.
[$690, 4 hours left]
> pull radiator B
The radiator goes on the shelf, at S1.
[$690, 3 hours left]
> crush A
CRUNCH. The '73 Halden Swift goes for $137, picked clean.
[$827, 2 hours left]
> bolt radiator S5
You bolt the '73 Halden Swift's radiator onto the nose at S5.
[$827, 1 hour left]
> bolt starter S9
You bolt the '73 Halden Swift's starter onto the engine at S9.
[$827, 0 hours left]
> look
== Week 2 of 60: Spring 1985 ===================================================
CALL  From   Car                 Wants       Offer  Waits  Leads
   1  Moss   '76 Okuda Flint     engine       $745  no     try S9
   2  Okoro  '78 Corvane Zonda   door         $317  1 wk   try S2
   3  Lund   '81 Halden Raven    door         $299  no     try S2
   4  Pike   '73 Corvane Flurry  nose         $836  no     try S5 B
   5  Quinn  '73 Halden Heron    door         $325  1 wk   try S2
   6  Diaz   '74 Okuda Jasper    door         $457  no     on lot 3
   7  Kemp   '75 Corvane Breeze  door         $444  no     on lot 4
   8  Ito    '76 Okuda Flint     starter      $128  2 wk   try S10 S9
   9  Moss   '76 Corvane Zonda   alternator   $144  2 wk   FITS B
  10  Lund   '79 Halden Snipe    nose         $423  2 wk   try S5 B

LOT  Wreck               Good parts    In town  Scrap  Guide  Story
  1  '69 Halden Heron    Eas . ..h .m    7       $111   $160  worn out
  2  '70 Halden Wren     ..s G ..h D.    1       $156   $186  worn out
  3  '71 Okuda Jasper    Eas G ... Dm   10       $183   $274  worn out
  4  '72 Corvane Breeze  Eas . .rh D.    7       $174   $238  worn out
  5  '73 Halden Swift    .as G N.. Dm   21       $166   $278  front crash
  6  '79 Halden Swift    Eas G Nrh ..   21       $188   $339  side crash

YARD  Hull               Good parts    In town  Scrap  Earned
B     '75 Corvane Zonda  .a. G N.h ..   43       $102      $0
Room on the stacks: A 3, B 2, C 3, D 3

SHELF  From               Part                 In town
S1     '75 Corvane Zonda  radiator              43
S2     '73 Halden Swift   door                  21
S3     '73 Halden Swift   headlamp              21
S5     '73 Halden Swift   nose with radiator    21
S7     '73 Halden Swift   alternator            21
S8     '73 Halden Swift   gearbox               21
S9     '73 Halden Swift   engine with starter   21
S10    '75 Corvane Zonda  starter               43
Room on the shelf: 2

[$827, 0 hours left] Rent is $150. The crusher pays $162 a tonne.
> books
WRECK              Bought  Paid  Parts  Scrap  Profit  Now at
'75 Corvane Zonda  '85     $230     $0     $0   -$230  S1 S10 B
'73 Halden Swift   '85     $430     $0   $137   -$293  S2 S3 S5 S7 S8 S9

Starting cash  $1,500
Parts sold         $0
Scrap            $137
Wrecks          -$660
Manuals            $0
Rent            -$150
CASH             $827
> quit

== The yard closes: Spring 1985 ================================================
You hand in the keys, and the crusher takes what's left.

WRECK              Bought  Paid  Parts  Scrap  Profit
'75 Corvane Zonda  '85     $230     $0   $104   -$126
'73 Halden Swift   '85     $430     $0   $189   -$241

You made 0 sales, 0 of them to another model's owner.
Your notebook holds 0 of the makers' 207 swaps.

Starting cash  $1,500
Parts sold         $0
Scrap            $293
Wrecks          -$660
Manuals            $0
Rent            -$300
CASH             $833
