Atlas
Beacon
Cinder
Drift
Echo
Flint
