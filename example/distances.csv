from,to,km
Cut 1,Embankment,1.4
Cut 1,Spoil heap,0.8
