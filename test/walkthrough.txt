ox
fish=ka star=ni
woman=ma star=ni
fish=ka jar=hint
jar=tu star man=hint
woman=ma barley=s
barley=s star fish
ox=a barley fish
arrow=t ox=a barley
arrow=t ox tree=l woman
house=b ox tree=l ox arrow
house=b owl=u tree ox arrow
owl=u barley house ox fish=k
fish=k tree owl water=m
water=m eye=i barley fish
arrow eye=i water house ox
tree eye barley ox snake=n mouth=hint
snake=n owl barley fish eye
ox snake arrow eye fish
barley fish owl tree water eye house ox snake arrow
snake eye barley ox house ox
