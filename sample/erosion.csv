stretch,toe_m,coefficient,loss_share
Gull Point,3,0.0014,0.2
Town Beach,3,0.0014,0.2
Reef Cove,3,0.0014,0.2
The Narrows,2.6,0.0014,0.2
Old Pier,3,0.0014,0.2
Long Sands,3,0.0014,0.2
