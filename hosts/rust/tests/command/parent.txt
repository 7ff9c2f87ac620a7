Looking up Bakery
Looking up Mills
Parent
  Apex: 53.1250% to 83.1250%, above the threshold
    22.5000% by Apex > Mills > Bakery
    20.0000% by Apex > Bakery
Ultimate holders
  Ann: 16.8750% to 100.0000%, undecided
    7.5000% by Ann > Mills > Bakery
    6.0000% by Ann > Bakery
  anyone else: 0.0000% to 83.1250%, undecided
Attributed 70.0000%, unresolved 30.0000%, rounding 0.0000%
  25.0000% at Freight: not looked up
  3.7500% at Nominees: not looked up
  1.2500% at Bakery: holders missing from its register
