variety,season,first,last
Bramley,early,2024-04-18,2024-04-29
Cox,early,2024-04-17,2024-04-27
Gala,early,2024-04-22,2024-05-02
Discovery,early,2024-04-10,2024-04-20
Evereste crab,early,2024-04-12,2024-04-30
Bramley,late,2021-05-09,2021-05-19
Cox,late,2021-05-06,2021-05-16
Gala,late,2021-05-12,2021-05-22
Discovery,late,2021-04-28,2021-05-08
Evereste crab,late,2021-05-02,2021-05-18
