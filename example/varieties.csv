variety,wanted,pollen_only
Bramley,96,
Cox,44,
Gala,24,
Discovery,20,
Evereste crab,0,yes
