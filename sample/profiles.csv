stretch,distance_m,elevation_m
Gull Point,-900,-11
Gull Point,-500,-7.5
Gull Point,-200,-4
Gull Point,-60,-1.8
Gull Point,0,0
Gull Point,40,3
Gull Point,52,8.5
Gull Point,70,8
Gull Point,100,2.5
Town Beach,-900,-11
Town Beach,-500,-7.5
Town Beach,-200,-4
Town Beach,-60,-1.8
Town Beach,0,0
Town Beach,40,3
Town Beach,48,5.6
Town Beach,66,2.5
Reef Cove,-1400,-14
Reef Cove,-1250,-1
Reef Cove,-1100,-0.8
Reef Cove,-1000,-4
Reef Cove,-150,-3.5
Reef Cove,0,0
Reef Cove,40,3
Reef Cove,48,5.6
Reef Cove,66,2.5
The Narrows,-900,-11
The Narrows,-500,-7.5
The Narrows,-200,-4
The Narrows,-60,-1.8
The Narrows,0,0
The Narrows,30,2.6
The Narrows,36,4.2
The Narrows,50,2
Old Pier,-900,-11
Old Pier,-500,-7.5
Old Pier,-200,-4
Old Pier,-60,-1.8
Old Pier,0,0
Old Pier,40,3
Old Pier,50,
Old Pier,80,2.5
Long Sands,-900,-11
Long Sands,-500,-7.5
Long Sands,-200,-4
Long Sands,-60,-1.8
Long Sands,0,0
Long Sands,70,3
Long Sands,85,6.5
Long Sands,120,2.5
