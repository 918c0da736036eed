job,from,to,excavator,type,km,m3,density,trucks
Bypass,Cut 1,Embankment,EX1,ADT30,2.2,45000,1.9,
Bypass with four,Cut 1,Embankment,EX1,ADT30,2.2,45000,1.9,4
Far tip,Cut 1,Spoil heap,EX1,ADT30,3,8000,1.9,6
Large trucks,Cut 1,Embankment,EX1,ADT40,2.2,45000,1.9,
