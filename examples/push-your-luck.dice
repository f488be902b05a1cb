# Roll three dice. While any of them match, bank them and roll again. Three 1s lose it all.
bank = 0
pool dice = 3d6
while matches(dice) >= 2 {
  if (dice count 1) == 3 { result 0 }
  bank = bank + dice
  dice = 3d6
}

bank + dice
