judge,winner,loser
Ann,Atlas,Beacon
Ann,Beacon,Cinder
Ann,Cinder,Echo
Bo,Atlas,Drift
Bo,Drift,Echo
Bo,Cinder,Atlas
Cy,Atlas,Cinder
Cy,Beacon,Echo
