# The notes fill up from trials and a manual, and then a swap is sold.
$ tmp/main --seed 7
== THE SALVAGE YARD: town 7 ====================================================
It's 1985, and you hold the lease on a cramped scrapyard until the end of 1999.
Bid on wrecks, sell their parts to callers, and crush what you have no room for.
The makers share more parts than they admit, and today's best sellers will all
break down one day.
Type help to learn the trade, or jump in with: bid 1 250

== Week 1 of 60: Winter 1985 ===================================================
GAZETTE  Corvane unveils the Norther, an "all-new" wagon. Okuda unveils the
         Quartz, an "all-new" compact. Last year's favorite was the Halden
         Raven. A mechanic swears he's seen the Corvane Zonda's alternator in
         some Halden.

CALL  From   Car                Wants   Offer  Waits  Leads
   1  Moss   '76 Okuda Flint    engine   $745  1 wk
   2  Okoro  '78 Corvane Zonda  door     $317  2 wk   on lot 3
   3  Lund   '81 Halden Raven   door     $299  1 wk

LOT  Wreck              Good parts    In town  Scrap  Guide  Story
  1  '73 Halden Swift   Eas G Nrh Dm   23       $165   $342  worn out
  2  '75 Corvane Zonda  .as G Nrh ..   43        $90   $177  side crash
  3  '79 Corvane Zonda  .a. G Nrh Dm   43        $93   $192  rear crash

The yard is empty. Room on the stacks: A 3, B 3, C 3, D 3

The shelf is empty. Room on the shelf: 10

[$1,500, 12 hours left] Rent is $150. The crusher pays $138 a tonne.
> notes
You know of no such swaps yet. Buy a manual, or try a fitting.
> bid 3 250 A
Sold! Cleo Quinn's '79 Corvane Zonda is yours, on top of stack A.
[$1,250, 12 hours left]
> sell 1
You have nothing that's known to fit. If you have a hunch: try 1 PLACE
> sell 1 A
There's no good engine at A.
> bid 1 430 B
Sold! Tom Ito's '73 Halden Swift is yours, on top of stack B.
[$820, 12 hours left]
> sell 1 B
You don't know that it fits. Find out with: try 1 B
> try door A B
The Corvane Zonda's door won't go on the Halden Swift: the hinges don't line up.
You note it down.
[$820, 10 hours left]
> try mirror A B
The Corvane Zonda's mirror won't go on the Halden Swift: the holes are too far
apart. You note it down.
[$820, 8 hours left]
> manual zonda
Corvane Zonda, a compact made '75-'83, with 43 in town
The manual's thickest chapter is on the engine.
  engine      FITS Flurry and Breeze
  alternator  FITS Flurry and Breeze
  starter     FITS Flurry and Breeze
  gearbox     FITS Flurry and Breeze
  nose        FITS Flurry; not Breeze
  radiator    FITS Flurry; not Breeze
  headlamp    FITS Flurry; not Breeze
  door        FITS Breeze; not Flurry, Swift
  mirror      FITS Breeze; not Flurry, Swift
[$730, 5 hours left]
> manual zonda
You have that manual. Type notes and the model's name to read it.
> manual lemon
Nobody has heard of that model. Type town for the list.
> notes
engine      Flurry = Breeze = Zonda (54 cars)
alternator  Flurry = Breeze = Zonda (54 cars)
starter     Flurry = Breeze = Zonda (54 cars)
gearbox     Flurry = Breeze = Zonda (54 cars)
nose        Flurry = Zonda (46 cars)
radiator    Flurry = Zonda (46 cars)
headlamp    Flurry = Zonda (46 cars)
door        Breeze = Zonda (51 cars)
mirror      Breeze = Zonda (51 cars)
> notes n
nose        Flurry = Zonda (46 cars)
> notes swift
Halden Swift, a wagon made '73-'79, with 23 in town
  engine      ?
  alternator  ?
  starter     ?
  gearbox     ?
  nose        ?
  radiator    ?
  headlamp    ?
  door        not Breeze, Zonda
  mirror      not Breeze, Zonda
> next

== Week 2 of 60: Spring 1985 ===================================================
CALL  From   Car                 Wants       Offer  Waits  Leads
   1  Moss   '76 Okuda Flint     engine       $745  no     try B
   2  Okoro  '78 Corvane Zonda   door         $317  1 wk   FITS A
   3  Lund   '81 Halden Raven    door         $299  no     try A B
   4  Pike   '73 Corvane Flurry  nose         $836  no     FITS A
   5  Quinn  '73 Halden Heron    door         $325  1 wk   try A B
   6  Diaz   '74 Okuda Jasper    door         $457  no     on lot 3
   7  Kemp   '75 Corvane Breeze  door         $444  no     FITS A
   8  Ito    '76 Okuda Flint     starter      $128  2 wk   try B
   9  Moss   '76 Corvane Zonda   alternator   $144  2 wk   FITS A
  10  Lund   '79 Halden Snipe    nose         $423  2 wk   try A B

LOT  Wreck               Good parts    In town  Scrap  Guide  Story
  1  '69 Halden Heron    Eas . ..h .m    7       $111   $160  worn out
  2  '70 Halden Wren     ..s G ..h D.    1       $156   $186  worn out
  3  '71 Okuda Jasper    Eas G ... Dm   10       $183   $274  worn out
  4  '72 Corvane Breeze  Eas . .rh D.    7 +46   $174   $238  worn out
  5  '73 Halden Swift    .as G N.. Dm   21       $166   $278  front crash
  6  '79 Halden Swift    Eas G Nrh ..   21       $188   $339  side crash

YARD  Hull               Good parts    In town  Scrap  Earned
A     '79 Corvane Zonda  .a. G Nrh Dm   43 +10   $110      $0
B     '73 Halden Swift   Eas G Nrh Dm   21       $194      $0
Room on the stacks: A 2, B 2, C 3, D 3

The shelf is empty. Room on the shelf: 10

[$580, 12 hours left] Rent is $150. The crusher pays $162 a tonne.
> sell 4
Finn Pike pays $836 for the nose with radiator and headlamp from the '79 Corvane
Zonda. The Flurry will never know.
[$1,416, 9 hours left]
> quit

== The yard closes: Spring 1985 ================================================
You hand in the keys, and the crusher takes what's left.

WRECK              Bought  Paid  Parts  Scrap  Profit
'79 Corvane Zonda  '85     $250   $836    $99    $685
'73 Halden Swift   '85     $430     $0   $194   -$236

You made 1 sale, 1 of them to another model's owner.
Your notebook holds 17 of the makers' 207 swaps.

Starting cash  $1,500
Parts sold       $836
Scrap            $293
Wrecks          -$680
Manuals          -$90
Rent            -$300
CASH           $1,559
