Provenance review: Harbour at Dusk
Recommendation: ESCALATE. A gap could overlap a period and place of concern, or the work was seized.

GAPS, MOST SERIOUS FIRST

1. Gap in ownership, 1931-01-01 to 1949-03-31 (escalate)
   No adequate evidence shows how ownership passed from Max Lindner to Galerie Roth. Possession by Galerie Roth doesn't prove ownership.
   Could overlap: Nazi Germany; Annexed Austria; Occupied France
   Accounts:
   - 1931: owned by Max Lindner, in Germany [Lindner inventory: documented]
       Lindner inventory, 1931, no. 44 (collection inventory)
   - 1949-03: sold by Galerie Roth to Anna Keller, in Switzerland [Keller purchase: documented]
       Roth to Keller, invoice 2207 (bill of sale)
   Documents that might close it:
   - From Max Lindner to Galerie Roth: bill of sale, auction record naming the buyer, deed of gift, will or probate record

2. Undocumented border crossing, 1931-01-01 to 1949-03-31 (escalate)
   No adequate evidence shows how the work moved from Germany to Switzerland.
   Could overlap: Nazi Germany; Annexed Austria; Occupied France
   Accounts:
   - 1931: owned by Max Lindner, in Germany [Lindner inventory: documented]
       Lindner inventory, 1931, no. 44 (collection inventory)
   - 1949-03: sold by Galerie Roth to Anna Keller, in Switzerland [Keller purchase: documented]
       Roth to Keller, invoice 2207 (bill of sale)
   Documents that might close it:
   - From Germany to Switzerland: export licence or customs record

3. Gap in ownership, 1949-03-01 to 2026-11-02 (research)
   No adequate evidence shows how ownership passed from Anna Keller to Edith Marsh.
   Accounts:
   - 1949-03: sold by Galerie Roth to Anna Keller, in Switzerland [Keller purchase: documented]
       Roth to Keller, invoice 2207 (bill of sale)
   - c. 1970: sold by Anna Keller to Edith Marsh [Marsh acquisition: disputed]
       Oster, Ida Varel (1994), no. 61 (catalogue raisonné)
   - 1978-06-09: given by Anna Keller to Edith Marsh [Marsh acquisition: disputed]
       Deed of gift, Basel, 9 June 1978 (deed of gift)
   - 2026-11-02: offered by Edith Marsh, in Switzerland [offer: taken as given]
   Documents that might close it:
   - For "Marsh acquisition": bill of sale or auction record naming the buyer
   - For "Marsh acquisition": deed of gift

4. Conflicting accounts, 1965-01-01 to 1978-06-09 (research)
   Accounts of "Marsh acquisition" differ on what happened and when it was.
   Accounts:
   - 1978-06-09: given by Anna Keller to Edith Marsh [Marsh acquisition: disputed]
       Deed of gift, Basel, 9 June 1978 (deed of gift)
   - c. 1970: sold by Anna Keller to Edith Marsh [Marsh acquisition: disputed]
       Oster, Ida Varel (1994), no. 61 (catalogue raisonné)
   Documents that might close it:
   - The originals of the sources cited, to check each account against them
   - An independent deed of gift, bill of sale or auction record naming the buyer

OWNERSHIP
- c. 1905: made by Ida Varel, in Germany [making: taken as given]
- 1912-05-04: sold by Ida Varel to Max Lindner, in Germany [first sale: documented]
    Varel papers, box 3, bill of 4 May 1912 (bill of sale)
- 1931: owned by Max Lindner, in Germany [Lindner inventory: documented]
    Lindner inventory, 1931, no. 44 (collection inventory)
- 1949-03: sold by Galerie Roth to Anna Keller, in Switzerland [Keller purchase: documented]
    Roth to Keller, invoice 2207 (bill of sale)
- c. 1970: sold by Anna Keller to Edith Marsh [Marsh acquisition: disputed]
    Oster, Ida Varel (1994), no. 61 (catalogue raisonné)
- 1978-06-09: given by Anna Keller to Edith Marsh [Marsh acquisition: disputed]
    Deed of gift, Basel, 9 June 1978 (deed of gift)
- 2026-11-02: offered by Edith Marsh, in Switzerland [offer: taken as given]

CUSTODY, WHICH ISN'T OWNERSHIP
- 1932: consigned by Max Lindner to Galerie Roth [Roth consignment: documented]
    Galerie Roth, stock book IV, p. 112 (dealer's stock book)
