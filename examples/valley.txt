# An invented valley. Its main sites form a ring, with a spur up to the monastery.

site bazaar
site dam
site school
site ridge
site clinic
site pass
site gompa

gateway bazaar

link bazaar dam    95%
link bazaar school 90%
link dam    ridge  85%
link school clinic 90%
link ridge  clinic 70%
link ridge  pass   80%
link clinic pass   45%  # Trees are in the way.
link pass   gompa  75%

serves bazaar Tallo Bazaar
serves school Simal, Dhara
serves clinic Dhara, Kharka
serves ridge  Deurali
serves gompa  Gompa Gaun

note ridge Three hours above the dam. Pema at the tea house has the key.
note pass  Snow covers the solar panel from December. Take a brush.
