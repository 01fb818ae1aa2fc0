donor,pollinates
Cox,Bramley; Discovery
Gala,Bramley; Discovery
Discovery,Bramley; Cox; Gala
Evereste crab,Bramley; Cox; Gala; Discovery
