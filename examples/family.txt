Ann switches plans on day 12 of 30.
This month's allowance goes from 15,000 MB to 7,400 MB.

Excess so far, through day 12
  Member  Without switch  With switch  New charge
  Ann               0 MB     1,400 MB       14.00
  Ben               0 MB         0 MB        0.00

Gifts that lack backing
  Gift                  Given    Backed  Billed to giver  Withdrawn
  Ann to Ben, day 9  2,500 MB  2,150 MB           150 MB     200 MB

Excess expected by day 30
  Member  Without switch  With switch  New charge
  Ann               0 MB     1,600 MB       16.40
  Ben               0 MB       150 MB        1.80

Expected to carry into next month
  Member       Without switch                   With switch
  Ann     5,500 MB rolls over  0 MB rolls over, 300 MB owed
  Ben        50 MB rolls over               0 MB rolls over

The family's expected bill
  Choice                                         Bill
  No switch                                     60.00
  Switch on day 12, as asked                    59.20
  Switch on day 17, the cheapest remaining day  46.00

Where the data comes from
  Member  Day  For            Amount  From
  Ann       1  usage          400 MB  rollover through day 10
  Ann       2  usage          600 MB  rollover through day 10
  Ann       2  usage           50 MB  current plan
  Ann       3  usage          300 MB  current plan
  Ann       4  usage          900 MB  current plan
  Ann       5  usage          450 MB  current plan
  Ann       6  usage          500 MB  current plan
  Ann       7  usage          350 MB  current plan
  Ann       8  usage          800 MB  current plan
  Ann       9  gift to Ben  2,150 MB  current plan
  Ann       9  gift to Ben    150 MB  excess
  Ann       9  usage          600 MB  excess
  Ann      10  usage          400 MB  excess
  Ann      11  usage          300 MB  loan of day 11
  Ann      11  usage          250 MB  excess
  Ann      12  usage          300 MB  new plan
  Ben       1  usage          100 MB  current plan
  Ben       2  usage          150 MB  current plan
  Ben       3  usage           80 MB  current plan
  Ben       4  usage          200 MB  current plan
  Ben       5  usage          120 MB  current plan
  Ben       6  usage           90 MB  current plan
  Ben       7  usage          110 MB  current plan
  Ben       8  usage          140 MB  current plan
  Ben       9  usage          600 MB  Ann's gift of day 9
  Ben      10  usage          700 MB  Ann's gift of day 9
  Ben      11  usage          600 MB  Ann's gift of day 9
  Ben      12  usage          400 MB  Ann's gift of day 9
