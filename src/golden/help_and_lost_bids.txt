# The help, some badly written lines, and bids that are lost or refused. A sum of 0,050 is $50.
$ tmp/main --seed 7
== THE SALVAGE YARD: town 7 ====================================================
It's 1985, and you hold the lease on a cramped scrapyard until the end of 1999.
Bid on wrecks, sell their parts to callers, and crush what you have no room for.
The makers share more parts than they admit, and today's best sellers will all
break down one day.
Type help to learn the trade, or jump in with: bid 1 250

== Week 1 of 60: Winter 1985 ===================================================
GAZETTE  Corvane unveils the Norther, an "all-new" wagon. Okuda unveils the
         Quartz, an "all-new" compact. Last year's favorite was the Halden
         Raven. A mechanic swears he's seen the Corvane Zonda's alternator in
         some Halden.

CALL  From   Car                Wants   Offer  Waits  Leads
   1  Moss   '76 Okuda Flint    engine   $745  1 wk
   2  Okoro  '78 Corvane Zonda  door     $317  2 wk   on lot 3
   3  Lund   '81 Halden Raven   door     $299  1 wk

LOT  Wreck              Good parts    In town  Scrap  Guide  Story
  1  '73 Halden Swift   Eas G Nrh Dm   23       $165   $342  worn out
  2  '75 Corvane Zonda  .as G Nrh ..   43        $90   $177  side crash
  3  '79 Corvane Zonda  .a. G Nrh Dm   43        $93   $192  rear crash

The yard is empty. Room on the stacks: A 3, B 3, C 3, D 3

The shelf is empty. Room on the shelf: 10

[$1,500, 12 hours left] Rent is $150. The crusher pays $138 a tonne.
> help
Buy wrecks, sell their parts to the people who call, and end the lease rich.
You work one week of each season, so the town ages a year in four turns.

  bid 2 250 [A]    Make your one sealed bid on lot 2. A win goes on stack A, or
                   on a quiet one. Rivals bid within a quarter of the guide.
  sell 7 [A]       Sell caller 7 a part that's known to fit. Off a hull, that
                   takes as long as pulling it. Off the shelf, it takes no time.
  ring 7           Reopen call 7, which ran out last week, for this week.   1 h
                   It works once, and they pay no more than the usual price.
  ring             List the calls that you can ring back.
  try 7 A          Try the part at A on caller 7's car.                     2 h
  try door S1 B    Try the door in slot S1 on the hull at B.                2 h
  try mirror A S1  Try the mirror at A on the door in slot S1.              2 h
  manual wren      Learn what a model shares with its maker's          $90, 3 h
                   earlier ones. Only a trial finds a swap between makers.
  pull engine A    Move a part to the shelf, from a hull or an assembly.  1-4 h
  bolt starter S1  Put a starter that's known to fit on the engine in S1. 1-2 h
                   It takes a loose one (1 h), or else a top hull's (2 h). To
                   choose, or to rob another assembly: bolt starter S2 S1
  move A B         Lift the top hull of stack A onto stack B.               1 h
  crush A          Sell a hull for its weight. A slot is emptied at once.   1 h
  next             Pay the rent and go on to the next week.
  quit             Pay this week's rent, scrap what's left and end the game.

  look   town [MODEL]   notes [MODEL or PART]   books   help

A to D are the tops of your stacks, and S1 to S10 are the shelf. A place in
parentheses, like (A1), is buried: move what's on top before you touch it.

A call waits 0 to 2 more weeks. Its leads are what's known to FIT, or else a lot
that has the part, or else the year that you crushed one and what's left to try.
A + means that there are more places. Of equal offers, leads and sell take a
loose part first, then one on a shelved assembly, and then a hull's.
If a buried part fits and fetches more, a second line says so: or (A1) for $780

"Eas G Nrh Dm" is a whole car, and a dot is a part that's ruined or gone:
  Engine $420, 4 h, carrying the alternator $130 and starter $110
  Gearbox $380, 3 h
  Nose $240, 3 h, carrying the radiator $140 and headlamp $90
  Door $190, 2 h, carrying the mirror $70
An assembly is sold with whatever is still on it, and fetches less without.
In the books, a component that you bolted on earns its own wreck a share.
"In town 12 +30" means 12 cars of that model, and 30 more that you know to
share a part with it. Makers have habits, so old swaps hint at new ones.
> dance
That isn't a command. Type help for the list.
>
> bid
Write it as: bid LOT DOLLARS [STACK]. For example: bid 2 250 A
> move a
Write it as: move STACK STACK. For example: move A B
> try door a b1
Write it as: try CALL PLACE, or try PART PLACE STACK. For example: try 7 A
> bid 2 0,050
Another dealer takes lot 2 for $182.
[$1,500, 12 hours left]
> bid 2 300
Lot 2 has been sold.
> bid 9 100
There's no lot 9 this week.
> bid 3 250
Sold! Cleo Quinn's '79 Corvane Zonda is yours, on top of stack A.
[$1,250, 12 hours left]
> bid 1 430
Sold! Tom Ito's '73 Halden Swift is yours, on top of stack B.
[$820, 12 hours left]
> n

== Week 2 of 60: Spring 1985 ===================================================
CALL  From   Car                 Wants       Offer  Waits  Leads
   1  Moss   '76 Okuda Flint     engine       $745  no     try B
   2  Okoro  '78 Corvane Zonda   door         $317  1 wk   FITS A
   3  Lund   '81 Halden Raven    door         $299  no     try A B
   4  Pike   '73 Corvane Flurry  nose         $836  no     try A B
   5  Quinn  '73 Halden Heron    door         $325  1 wk   try A B
   6  Diaz   '74 Okuda Jasper    door         $457  no     on lot 3
   7  Kemp   '75 Corvane Breeze  door         $444  no     on lot 4
   8  Ito    '76 Okuda Flint     starter      $128  2 wk   try B
   9  Moss   '76 Corvane Zonda   alternator   $144  2 wk   FITS A
  10  Lund   '79 Halden Snipe    nose         $423  2 wk   try A B

LOT  Wreck               Good parts    In town  Scrap  Guide  Story
  1  '69 Halden Heron    Eas . ..h .m    7       $111   $160  worn out
  2  '70 Halden Wren     ..s G ..h D.    1       $156   $186  worn out
  3  '71 Okuda Jasper    Eas G ... Dm   10       $183   $274  worn out
  4  '72 Corvane Breeze  Eas . .rh D.    7       $174   $238  worn out
  5  '73 Halden Swift    .as G N.. Dm   21       $166   $278  front crash
  6  '79 Halden Swift    Eas G Nrh ..   21       $188   $339  side crash

YARD  Hull               Good parts    In town  Scrap  Earned
A     '79 Corvane Zonda  .a. G Nrh Dm   43       $110      $0
B     '73 Halden Swift   Eas G Nrh Dm   21       $194      $0
Room on the stacks: A 2, B 2, C 3, D 3

The shelf is empty. Room on the shelf: 10

[$670, 12 hours left] Rent is $150. The crusher pays $162 a tonne.
> bid 1 210
Sold! Milo Quinn's '69 Halden Heron is yours, on top of stack C.
[$460, 12 hours left]
> bid 2 230
Sold! Bert Zale's '70 Halden Wren is yours, on top of stack D.
[$230, 12 hours left]
> bid 3 250
That takes $250, and you have $230.
> quit

== The yard closes: Spring 1985 ================================================
You hand in the keys, and the crusher takes what's left.

WRECK              Bought  Paid  Parts  Scrap  Profit
'70 Halden Wren    '85     $230     $0   $156    -$74
'69 Halden Heron   '85     $210     $0   $111    -$99
'79 Corvane Zonda  '85     $250     $0   $110   -$140
'73 Halden Swift   '85     $430     $0   $194   -$236

You made 0 sales, 0 of them to another model's owner.
Your notebook holds 0 of the makers' 207 swaps.

Starting cash   $1,500
Parts sold          $0
Scrap             $571
Wrecks         -$1,120
Manuals             $0
Rent             -$300
CASH              $651
