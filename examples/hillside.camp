# A made-up camp on a slope, fed by one water tower. Lengths and heights are in meters, diameters in
# millimeters, and volumes in liters.
pumping 06:00-14:00 slot=60
source tower head=672

# Every household has a 1,000 L tank on a stand, and each person needs 35 L a day.
default tank=1000 height=2 need=35 length=80 diameter=50

junction gate   from=tower  length=2200 diameter=75 elevation=648
junction wadi   from=gate   length=250 diameter=75 elevation=641
junction market from=gate   length=300 diameter=75 elevation=652
junction school from=market length=350 diameter=63 elevation=659

block A1 from=wadi   zone=low    elevation=640 households=70 people=410
block A2 from=wadi   zone=low    elevation=642 households=64 people=380
block A3 from=A2     zone=low    elevation=643 households=48 people=300
block B1 from=market zone=middle elevation=651 households=66 people=400
block B2 from=market zone=middle elevation=653 households=58 people=350
block C1 from=school zone=high   elevation=659 households=52 people=320
block C2 from=school zone=high   elevation=660 households=45 people=280 tank=500

# What the operator does today.
timetable current low=06:00-11:00 middle=06:00-14:00 high=09:00-14:00
