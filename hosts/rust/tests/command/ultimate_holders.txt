Looking up Bakery
Looking up Mills
Looking up Apex
Looking up Freight
Looking up Trust
Looking up Nominees
Ultimate holders
  Bo: 37.0833% to 42.0834%, above the threshold
    15.0000% by Bo > Apex > Mills > Bakery
    13.3333% by Bo > Apex > Bakery
    1.3333% by Bo > Apex > Freight > Bakery
  Ann: 35.4166% to 40.4167%, above the threshold
    7.5000% by Ann > Mills > Bakery
    7.5000% by Ann > Apex > Mills > Bakery
    6.6667% by Ann > Apex > Bakery
  Trust: 22.5000% to 27.5000%, undecided
    18.0000% by Trust > Freight > Bakery
  anyone else: 0.0000% to 5.0000%, at or below the threshold
Attributed 95.0000%, unresolved 5.0000%, rounding 0.0000%
  3.7500% at Nominees: not in the registry
  1.2500% at Bakery: holders missing from its register
