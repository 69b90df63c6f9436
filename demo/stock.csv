code,name
9521234104728,"Nitrile gloves, medium"
9521234104735,"Nitrile gloves, large"
9521234107408,Surgical masks
9521234205180,Syringe 5 ml
9521234205197,Syringe 10 ml
9521234338604,Saline 0.9% 500 ml
9521234462057,"Gauze swabs, sterile"
9521234589310,IV cannula 20G
19521234338601,"Saline 0.9% 500 ml, case of 20"
DP-482913-1,Infusion pump battery
DP-730458-7,Oxygen regulator
SH-C12-04-1,Cold room rack
SH-A07-31-5,Dressings bay
SH-Q01-02-3,Quarantine cage
