people ada, ben, cleo, dev, eve
age(cleo) = 9
income(ada) = 15000
income(ben) = 10000
income(cleo) = 0
income(dev) = 0
student(ben) = no
parent_of(ada, cleo) = yes
parent_of(ada, dev) = yes
every other parent_of = no
lives_with(ada, ben) = yes
lives_with(ada, cleo) = yes
lives_with(ada, dev) = yes
every other lives_with = no
