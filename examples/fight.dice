# A hero and an ogre trade blows until one falls. The result is the hero's lead in hit points.
hero = 30
ogre = 30
while hero > 0 and ogre > 0 {
  if d20 + 5 >= 13 { ogre = ogre - (d8 + 3) }
  if ogre > 0 and d20 + 4 >= 15 { hero = hero - (2d6 + 2) }
}

hero - ogre
