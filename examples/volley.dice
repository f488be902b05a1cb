# Forty shots hit on 3 or more, wound on 4 or more, and are saved on 5 or more.
hits = 40d6 count >= 3
wounds = hits d6 count >= 4
wounds d6 count < 5
