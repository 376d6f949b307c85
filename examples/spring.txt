Run 1: Silk 300, finish gloss, due 2027-03-01
Impressions 2,060, sheets 2,160, positions 6 of 6, cost 644.40
Title          Due         Needed  Positions  Copies  Surplus   Paper  Setup+waste  Charge   Alone
The Salt Road  2027-03-01   6,180          3   6,180        0  221.45        73.13  294.58  422.95
Winter Bees    2027-03-08   4,120          2   4,120        0  147.63        73.16  220.79  349.21
Low Tide       2027-03-15   1,560          1   2,060      500   55.90        73.13  129.03  257.40

Run 2: Laid 270, finish none, due 2027-03-05
Impressions 687, sheets 787, positions 4 of 4, cost 449.55
Title        Due         Needed  Positions  Copies  Surplus   Paper  Setup+waste  Charge   Alone
Field Notes  2027-03-05   2,060          3   2,061        1  176.38       109.57  285.95  390.64
Early Poems  2027-03-12     630          1     687       57   53.94       109.66  163.60  268.37

Run 3: Silk 300, finish matte, due 2027-03-10
Impressions 430, sheets 530, positions 6 of 6, cost 293.95
Title        Due         Needed  Positions  Copies  Surplus  Paper  Setup+waste  Charge   Alone
Night Ferry  2027-03-10   2,575          6   2,580        5  92.27       201.68  293.95  293.95

Postponed     Due         Paper     Why                Sheets alone  Cost alone
Letters Home  2027-04-02  Laid 270  the paper ran out           410      320.43

Paper     Stock   Used   Left
Silk 300  4,000  2,690  1,310
Laid 270    900    787    113

Total 1,387.90, against 1,982.52 alone: 594.62 saved
