Ann switches plans on day 10 of 30.
This month's allowance goes from 9,000 MB to 4,800 MB.

Excess so far, through day 10
  Member  Without switch  With switch  New charge
  Ann               0 MB         0 MB        0.00
  Ben               0 MB         0 MB        0.00

Gifts that lack backing
  None

Excess expected by day 30
  Member  Without switch  With switch  New charge
  Ann               0 MB         0 MB        0.00
  Ben           2,000 MB     2,000 MB        0.00

Expected to carry into next month
  Member       Without switch          With switch
  Ann     6,000 MB rolls over  1,800 MB rolls over
  Ben         0 MB rolls over      0 MB rolls over

The family's expected bill
  Choice                                         Bill
  No switch                                     70.00
  Switch on day 10, as asked                    56.00
  Switch on day 10, the cheapest remaining day  56.00

The months ahead
  The family's bill  No switch  As asked: day 10  Advised: day 21
  This month             70.00             56.00            63.33
  Month 1                54.00             36.00            34.00
  Month 2                54.00             50.00            34.00
  Total                 178.00            142.00           131.33

  Runs out of data        No switch  As asked: day 10  Advised: day 21
  Ann                            no   month 1, day 29               no
  Ben               month 1, day 11   month 1, day 11  month 1, day 11

  Gift that falls short  Choice            Month   Planned     Given
  Ann to Ben, day 15     As asked: day 10      2  2,000 MB  1,600 MB

  The cheapest remaining day, day 10, goes by this month alone.
  Over this month and 2 months ahead, Ann should switch on day 21, for a total of 131.33.
