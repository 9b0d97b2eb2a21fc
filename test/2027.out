Awards for 2027
  Project        Category    Phase  Homes  Sewer  Decided
  Orchard Hill   general         1     16  4,800  this round
  Mill Pond      general         2      6  1,800  earlier
  Depot Commons  affordable      1     12  2,600  this round
  14 Elm Street  single lot      1      1    300  this round

Commitments for 2028
  Project       Category  Phase  Homes  Sewer  Decided
  Orchard Hill  general       2     14  4,200  this round

Commitments for 2029
  Project       Category  Phase  Homes  Sewer  Decided
  Orchard Hill  general       3     12  3,600  this round

Capacity
  Year  Permits  Free   Sewer   Free
  2027       40     5  11,000  1,500
  2028       40    26  11,000  6,800
  2029       30    18   9,000  5,400

Waiting
  Project       Points  Next credit  Phase  Homes  Sewer  Why not this year
  Quarry Ridge      79           10      1     18  5,400  too few permits left
