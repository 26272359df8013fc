judge,winner,loser
Ann,Atlas,Beacon
Ann,Beacon,Cinder
Ann,Cinder,Echo
