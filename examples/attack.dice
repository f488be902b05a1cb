# The damage of one attack against armor 14. A natural 1 misses, and a natural 20 doubles the dice.
roll = d20
if roll == 1 or roll + 5 < 14 { result 0 }

dice = 2
if roll == 20 { dice = 4 }
(dice d6 reroll <= 2) + 3
