# Ada has moved here to live with Ben. Her mother Ida and his father Dev each live alone.
people ada, ben, cleo, dev, ida

age(ada) = 41
age(ben) = 44
age(cleo) = 17
age(dev) = 74
age(ida) = 71

citizen(ada) = no
years_here(ada) = 2
citizen(ben) = yes
citizen(dev) = yes
citizen(ida) = no

student(ada) = no
student(ben) = no
in_care_home(dev) = no

parent_of(ada, cleo) = yes
parent_of(dev, ben) = yes
parent_of(ida, ada) = yes
every other parent_of = no

partners(ada, ben) = yes
every other partners = no

lives_with(ada, ben) = yes
lives_with(ada, cleo) = yes
lives_with(ben, cleo) = yes
every other lives_with = no
